import ./moves

// Where the threads of two pairs lie after these moves.
fn worked(letters: Str) -> List<Size> {
  var pillow = Pillow.new(2)
  _ = pillow.work(0, moves.parse(letters) else panic("bad moves"))
  pillow.threads
}

test worked {
  "C"     => [0, 2, 1, 3]
  "T"     => [1, 0, 3, 2]
  "L"     => [1, 0, 2, 3]
  "R"     => [0, 1, 3, 2]
  "CT"    => [2, 0, 3, 1]
  "CTC"   => [2, 3, 0, 1]  // Cloth stitch takes each pair whole through the other.
  "CTpCT" => [3, 2, 1, 0]
}

test "a move leaves the other pairs alone, and records who passed whom" {
  var pillow = Pillow.new(4)
  crossings = pillow.work(1, [:cross, :twist])
  expect pillow.threads == [0, 1, 4, 2, 5, 3, 6, 7]
  expect crossings == [
    Crossing { swap: :middle, left: 3, right: 4 },
    Crossing { swap: :left_pair, left: 2, right: 4 },
    Crossing { swap: :right_pair, left: 3, right: 5 },
  ]
}
