import ./samples

test "stitches that are worked differently have different inks" {
  var ground = samples.rose()
  for twists, edit stitch in ground.stitches {
    stitch.moves = [moves.Move.cross, :pin] + List.filled(twists, moves.Move.twist)
  }

  dots = Key(Strip(ground)).kinds.map((_, kind) => kind.dot).filter(dot => not dot.is_hollow)
  expect Set.of(dots.map(dot => dot.ink)).size == 12
}

test "the letters run in order, as far as a strip could need them" {
  capitals =
    "ABCDEFGHIJKLMNOPQRSTUVWXYZ".char_list().filter(letter => not "CLPRTIO".contains("{letter}"))
  var words: List<Text> = [""], expected = List<Text>()
  while expected.size < 100_000 {
    words = words.flat_map(word => capitals.map(letter => "{word}{letter}"))
    expected += words
  }

  for kind, word in expected { expect letter_of(kind) == word }
}
