test "moves are read in either case, and the pin goes last unless it's placed" {
  expect parse("CTpCT") == [Move.cross, :twist, :pin, :cross, :twist]
  expect parse("ctlr") == [Move.cross, :twist, :twist_left, :twist_right, :pin]
  expect parse("P") == [Move.pin]
}

test "an unknown letter or a second pin is refused" {
  expect parse(each("CX", "C T", "CpTp", "Ç")) is none
}

test "moves read back as they're spelled" (before: List<Move>, after: List<Move>) {
  moves = before.filter(move => move != :pin) + [Move.pin] + after.filter(move => move != :pin)
  expect parse(spell(moves)) == moves
}
