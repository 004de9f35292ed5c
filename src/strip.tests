import random
import ./reading
import ./samples
import ./tracing

fn at(x: Int, y: Int) -> Point { Point { x, y } }

test "a narrow strip of torchon turns at both edges, and is worked in diagonal rows" {
  strip = Strip(Ground { ..samples.torchon(), pairs: 4, repeats: 2 })
  expect strip.order.map(step => strip.steps[step]) == [
    Step { place: at(0, 0), pair: 0, work: :stitch(0) },
    Step { place: at(-1, 1), pair: 0, work: :turn },
    Step { place: at(2, 0), pair: 2, work: :stitch(0) },
    Step { place: at(1, 1), pair: 1, work: :stitch(1) },
    Step { place: at(0, 2), pair: 0, work: :stitch(0) },
    Step { place: at(-1, 3), pair: 0, work: :turn },
    Step { place: at(3, 1), pair: 3, work: :turn },
    Step { place: at(2, 2), pair: 2, work: :stitch(0) },
    Step { place: at(1, 3), pair: 1, work: :stitch(1) },
    Step { place: at(3, 3), pair: 3, work: :turn },
  ]
}

test "in rows, 40 pairs of torchon finish each row before the next" {
  strip = Strip(Ground { ..samples.torchon(), pairs: 40, repeats: 30, order: :rows })
  expect strip.order.map(step => (strip.steps[step].place.y, strip.steps[step].place.x)).is_sorted()
}

// The stitch that the ground's file puts at this place, in whichever tile.
fn stitch_at(ground: Ground, place: Point) -> Stitch {
  ground.stitches.first_where(stitch => {
    (place.x - stitch.place.x) % ground.tile.x == 0
      and (place.y - stitch.place.y) % ground.tile.y == 0
  }) else panic("there's no stitch at {place}")
}

// Works a strip as a lacemaker would, with a pair hanging from each position's last pin, and holds
// each step against the ground's file.
fn expect_follows(ground: Ground, strip: Strip) {
  var hanging = strip.lanes.map(lane => lane.before)
  var pinned = Set<Point>(), used = Set<(Point, Point)>()
  for index in strip.order {
    step = strip.steps[index]
    expect not pinned.has(step.place)
    pinned.add(step.place)
    match step.work {
      :stitch(stitch) => expect strip.stitches[stitch] == stitch_at(ground, step.place)
      :turn => expect step.pair == 0 or step.pair == ground.pairs - 1
    }

    for pair in step.pair..=step.pair + Int(step.work != :turn) {
      expect is_sent(ground, hanging[pair], step.place)
        and not used.has((hanging[pair], step.place))
      used.add((hanging[pair], step.place))
      hanging[pair] = step.place
    }
  }

  // Each pair ends where it began, so many tiles down, and no pin is missing on the way.
  length = ground.repeats * ground.tile.y
  for pair, lane in strip.lanes {
    expect hanging[pair] == at(lane.before.x, lane.before.y + length)
    expect is_sent(ground, hanging[pair], lane.after)
    expect not pinned.has(lane.before) and not pinned.has(lane.after)
  }
}

// Looks at the next pin of every pair, and works the best of those that have all their pairs.
fn model_rows(strip: Strip) -> List<Size> {
  var ahead = strip.lanes.map(lane => lane.steps.reversed()), worked = List<Size>()
  loop {
    next = ahead.filter_map(steps => steps.last())
    ready = next.filter(
      index => strip.steps[index].work == :turn or next.count(other => other == index) == 2
    )
    best = ready.min_by(index => (strip.steps[index].place.y, strip.steps[index].place.x))
      else return worked
    worked.push(best)
    for edit steps in ahead { steps.retain(index => index != best) }
  }
}

// The strip is sound as it is, and so is the same one in rows.
fn expect_follows_both_ways(ground: Ground, strip: Strip) {
  expect_follows(ground, strip)

  level = Strip(Ground { ..ground, order: :rows })
  expect_follows(ground, level)
  expect level.steps == strip.steps and level.lanes == strip.lanes
  expect level.order == model_rows(strip)
}

fn is_sent(ground: Ground, from: Point, to: Point) -> Bool {
  stitch = stitch_at(ground, from)
  stitch.targets.any(target => target.minus(stitch.place) == to.minus(from))
}

test "each ground that comes with the program makes a strip of any size" {
  pairs = each(2, 3, 4, 7, 12)
  repeats = each(1, 3)
  for sample in samples.all() {
    ground = Ground { ..sample, pairs, repeats }
    strip = Strip(ground)
    expect_follows_both_ways(ground, strip)
    expect strip.steps.all(step => 0 <= step.place.y < ground.repeats * ground.tile.y)
  }
}

test "a pair may go up the pillow for a step" {
  ground = Ground { ..samples.sheared(), pairs: each(2..9), repeats: each(1, 2) }
  expect_follows_both_ways(ground, Strip(ground))
}

// The same mesh on paper that's ten times as fine, with each pin nudged and the stitches listed in
// another order. Level steps now go up or down, and some pins move into the next tile.
fn nudged(sample: Ground, edit rng: random.Rng) -> Ground {
  nudges = Map.of(sample.stitches, stitch => (stitch.place, at(rng.below(3) - 1, rng.below(5) - 2)))
  tile = at(10 * sample.tile.x, 10 * sample.tile.y)
  var stitches = List<Stitch>()
  for stitch in sample.stitches {
    points = [stitch.place, stitch.targets[0], stitch.targets[1]].map(
      point => at(10 * point.x, 10 * point.y).plus(nudges[point.within(sample.tile)])
    )
    place = points[0].within(tile)
    shift = place.minus(points[0])
    stitches.push(Stitch {
      ..stitch,
      place,
      targets: [points[1].plus(shift), points[2].plus(shift)],
    })
  }

  rng.shuffle(edit stitches)
  Ground { ..sample, tile, stitches }
}

type Width = Int where 2 <= it <= 9

test "a good mesh is still good with its pins nudged" (seed: u64, pairs: Width) {
  var rng = random.new(seed)
  sample = rng.choice(samples.all()) else panic("there are no samples")
  ground = Ground { ..nudged(sample, edit rng), pairs, repeats: 1 + rng.below(2) }
  expect_follows_both_ways(ground, Strip(ground))
}

test "the longest strip that fits is made, and the next is refused" {
  pairs = each(2, 15, 99)
  for sample in samples.all() {
    ground = Ground { ..sample, pairs, repeats: 1 }
    in_a_repeat = Strip(ground).steps.size
    repeats = 100_000 / in_a_repeat
    expect Strip(Ground { ..ground, repeats }).steps.size == repeats * in_a_repeat
    expect refused_pins(Ground { ..ground, repeats: repeats + 1 }) == (repeats + 1) * in_a_repeat
  }
}

test "a refusal gives the true count, on any mesh" (seed: u64, pairs: Width) {
  var rng = random.new(seed)
  sample = rng.choice(samples.all()) else panic("there are no samples")
  ground = Ground { ..nudged(sample, edit rng), pairs: pairs + rng.below(30), repeats: 1 }
  repeats = 1_000_000 - rng.below(900_000)
  expect refused_pins(Ground { ..ground, repeats }) == repeats * Strip(ground).steps.size
}

fn refused_pins(ground: Ground) -> Int? {
  _ = Strip(ground) catch TooManyPins(refusal) { return refusal.pins }
  none
}

fn refusal_of(ground: Ground) -> Text? {
  _ = Strip(ground) catch e { return "{e}" }
  none
}

fn too_many_moves(count: Int) -> Text {
  "the strip would have {count.with_commas()} moves, and the most is 1,000,000"
}

fn moves_on_sheet(ground: Ground) -> Int {
  strip = Strip(ground)
  rows = reading.read_sheet(samples.sheet_of(ground, strip, tracing.follow(strip))).rows
  rows.sum(row => row.moves.bytes.count(letter => letter is 'C' | 'T' | 'L' | 'R'))
}

test "plaits are refused just when their sheet would have too many moves" (
  seed: u64,
  pairs: Width,
) {
  var rng = random.new(seed)
  var ground = Ground { ..nudged(samples.reworked(seed), edit rng), pairs, repeats: 1 }
  for edit stitch in ground.stitches {
    stitch.moves += List.filled_by(200 + rng.below(800), _ => Move.all[rng.below(4)])
  }

  in_a_repeat = moves_on_sheet(ground)
  repeats = 1_000_000 / in_a_repeat
  expect refusal_of(Ground { ..ground, repeats }) is none
  expect refusal_of(Ground { ..ground, repeats: repeats + 1 })
    == too_many_moves((repeats + 1) * in_a_repeat)
}

test "exactly a million moves are allowed, and a stitch outside the strip doesn't count" {
  var ground = Ground { ..samples.sampler(2), pairs: 2 }
  for edit stitch in ground.stitches {
    stitch.moves = List.filled(999_996, Move.cross) + [Move.pin]
  }

  expect refusal_of(ground) is none

  ground.stitches[0].moves.push(:twist)
  expect refusal_of(ground) == too_many_moves(1_000_001)
}

// Every way to give the stitches from `done` on two steps each, so that none takes in more than
// two.
fn completions(take ground: Ground, done: Int, arrivals: [Point], edit found: List<Ground>) {
  if done == ground.stitches.size { return found.push(ground) }
  place = ground.stitches[done].place
  near = [at(1, 0), at(1, 1), at(0, 1), at(-1, 1), at(-1, 0), at(0, -1), at(1, -1)].map(
    step => place.plus(step)
  )
  for i, first in near {
    for second in near[i + 1..] {
      more = arrivals + [first.within(ground.tile), second.within(ground.tile)]
      if more.any(point => more.count(other => other == point) > 2) { continue }
      ground.stitches[done].targets = [first, second]
      completions(ground, done + 1, more, edit found)
    }
  }
}

// Follows the pairs from each stitch of the tile, to see whether one comes back within a few steps.
fn has_short_circle(ground: Ground) -> Bool {
  for start in ground.stitches {
    var places = Set.of([start.place])
    for _ in 0..8 {
      places = Set.of(places.keys().flat_map(place => {
        stitch = stitch_at(ground, place)
        stitch.targets.map(target => place.plus(target.minus(stitch.place)))
      }))

      if places.has(start.place) { return true }
    }
  }

  false
}

// The claims would hold if every ground were refused, so this also counts those that aren't.
test "every small mesh is refused or makes a sound strip" {
  set_time_limit(120s)
  (tile, good) = each(
    (at(1, 1), 2),
    (at(2, 1), 4),
    (at(1, 2), 10),
    (at(3, 1), 8),
    (at(1, 3), 38),
    (at(2, 2), 46),
  )
  blank = List.filled_by(tile.x * tile.y, i => Stitch {
    name: "s{i}",
    place: at(i % tile.x, i / tile.x),
    moves: [:cross, :pin],
    targets: [at(0, 0), at(0, 0)],
  })

  var grounds = List<Ground>(), accepted = 0
  completions(Ground { tile, stitches: blank, pairs: 5, repeats: 2 }, 0, [], edit grounds)
  for ground in grounds {
    strip = Strip(ground) catch Flaw(flaw) {
      expect flaw is not :uncharted
      if flaw is :circular(_) { expect has_short_circle(ground) }
      continue
    }

    expect_follows_both_ways(ground, strip)
    accepted += 1
  }

  expect accepted == good
}
