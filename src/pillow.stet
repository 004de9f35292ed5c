// The bobbins as they lie on the pillow, and a record of each time that two threads pass.
import ./moves { Move, Swap }

// Two threads that changed places. `left` and `right` are where they lay before.
pub data Crossing { swap: Swap, left: Size, right: Size }

// A thread is known by the place where it started. Places and pairs count from 0, at the left.
pub type Pillow { pub readonly threads: List<Size> }

pub fn Pillow.new(pairs: Size) -> Pillow {
  claim result.threads == range_list(0, 2 * pairs)

  Pillow { threads: List.filled_by(2 * pairs, place => place) }
}

// What lies where after a move, written from the lacemaker's definitions.
pub spec fn after_move(threads: [Size], pair: Int, move: Move) -> [Size] {
  at = 2 * pair
  match move {
    :cross => exchanged(threads, at + 1, at + 2)
    :twist => exchanged(exchanged(threads, at, at + 1), at + 2, at + 3)
    :twist_left => exchanged(threads, at, at + 1)
    :twist_right => exchanged(threads, at + 2, at + 3)
    :pin => threads
  }
}

pub spec fn exchanged(threads: [Size], a: Int, b: Int) -> [Size] {
  if 0 <= a < b < threads.size { threads.swapped(a, b) } else { threads }
}

pub spec fn after_moves(threads: [Size], pair: Int, moves: [Move]) -> [Size] {
  // The other pairs' threads stay where they are.
  claim result.size == threads.size
  claim every at in 0..threads.size { 2 * pair <= at < 2 * pair + 4 or result[at] == threads[at] }

  last = moves.last() else return threads
  after_move(after_moves(threads, pair, moves[..moves.size - 1]), pair, last)
}

// Works a stitch with `pair` as its left pair, and returns its crossings in order.
pub fn Pillow.work(edit self, pair: Size, moves: [Move]) -> List<Crossing> {
  claim @threads == after_moves(old @threads, pair, moves)
  claim is_permutation(@threads, old @threads)

  var crossings = List<Crossing>()
  for move in moves { @make(pair, move, edit crossings) }

  crossings
}

fn Pillow.make(edit self, pair: Size, move: Move, edit crossings: List<Crossing>) {
  claim @threads == after_move(old @threads, pair, move)
  claim is_permutation(@threads, old @threads)

  for swap in move.swaps() {
    at = 2 * pair + swap.offset
    crossings.push(Crossing { swap, left: @threads[at], right: @threads[at + 1] })
    @threads.swap(at, at + 1)
  }
}
