// The moves of a stitch, and what they do to the bobbins.

// A stitch is worked with four bobbins: the left pair and then the right pair.
pub table Move | letter: Char {
  cross        | 'C'
  twist        | 'T'
  twist_left   | 'L'
  twist_right  | 'R'
  pin          | 'p'
}

// Reads moves such as CTpCT, in either case. If they don't say when the pin goes in, it goes last.
// Returns none for an unknown letter or a second pin.
pub fn parse(letters: Str) -> List<Move>? {
  var moves = List<Move>()
  for letter in letters.chars {
    moves.push(try Move.all.first_where(move => move.letter.lower_ascii() == letter.lower_ascii()))
  }

  if not moves.has(:pin) { moves.push(:pin) }
  if moves.count(move => move == :pin) > 1 { return none }
  moves
}

pub fn spell(moves: [Move]) -> Text { moves.map(move => "{move.letter}").join("") }

// Two neighboring threads that change places. `offset` is the left one's place among the four.
pub table Swap | offset: Int | is_left_on_top: Bool {
  left_pair    | 0           | false
  middle       | 1           | true
  right_pair   | 2           | false
}

pub fn Move.swaps(self) -> List<Swap> {
  match self {
    :cross => [:middle]
    :twist => [:left_pair, :right_pair]
    :twist_left => [:left_pair]
    :twist_right => [:right_pair]
    :pin => []
  }
}
