import random
import ./ground { Ground }
import ./moves
import ./samples

fn torchon_finish(letters: Str, edge: Str, pairs: Int, repeats: Int) -> List<Size> {
  ground = samples.read(samples.torchon_file_with(letters, letters) + "edge {edge}")
  follow(Strip(Ground { ..ground, pairs, repeats })).finish
}

test "in cloth stitch a pair travels whole along a diagonal, and turns back at the edge" {
  expect torchon_finish("CTC", "TT", 4, 1) == [2, 3, 6, 7, 0, 1, 4, 5]
  expect torchon_finish("CTC", "TT", 4, 2) == [6, 7, 4, 5, 2, 3, 0, 1]
  expect torchon_finish("CTC", "TT", 4, 4) == [0, 1, 2, 3, 4, 5, 6, 7]
}

test "a turn twists only its own pair" {
  expect torchon_finish("p", "T", 3, 1) == [1, 0, 2, 3, 5, 4]
}

// Passes pairs from pin to pin along the lanes, with no pillow and no working order: a step is
// worked whenever all its pairs have come to it, starting from the right.
fn model_finish(strip: Strip) -> List<Size> {
  var held = List.filled_by(strip.lanes.size, pair => (2 * pair, 2 * pair + 1))
  var waiting = strip.lanes.map(lane => lane.steps.reversed())
  while waiting.any(steps => not steps.is_empty()) {
    for lane in reverse 0..waiting.size {
      index = waiting[lane].last() else continue
      match strip.steps[index].work {
        :turn => {
          if moves.spell(strip.edge).count("T") % 2 == 1 {
            held[lane] = (held[lane].1, held[lane].0)
          }

          _ = waiting[lane].pop()
        }
        :stitch(stitch) => if lane > 0 and waiting[lane - 1].last() == index {
          var four = (held[lane - 1].0, held[lane - 1].1, held[lane].0, held[lane].1)
          for letter in moves.spell(strip.stitches[stitch].moves).chars {
            (a, b, c, d) = four
            four = match letter {
              'C' => (a, c, b, d)
              'T' => (b, a, d, c)
              'L' => (b, a, c, d)
              'R' => (a, b, d, c)
              else => four
            }
          }

          held[lane - 1] = (four.0, four.1)
          held[lane] = (four.2, four.3)
          _ = waiting[lane - 1].pop()
          _ = waiting[lane].pop()
        }
      }
    }
  }

  held.flat_map(pair => [Size(pair.0), Size(pair.1)])
}

type Width = Int where 2 <= it <= 9

test "the threads end where a plain model takes them" (seed: u64, pairs: Width) {
  var rng = random.new(seed)
  var ground = copy (rng.choice(samples.all()) else panic("there are no samples"))
  ground.pairs = pairs
  ground.repeats = 1 + rng.below(3)
  ground.edge = List.filled(1 + rng.below(3), Move.twist) + [Move.pin]
  for edit stitch in ground.stitches {
    stitch.moves = List.filled_by(rng.below(7), _ => Move.all[rng.below(4)]) + [Move.pin]
  }

  strip = Strip(ground)
  expect follow(strip).finish == model_finish(strip)
}
