import ./pattern
import ./reading
import ./samples

test to_wind {
  0.0     => 30
  20.0    => 33
  20.0006 => 33
  20.0007 => 34
  150.0   => 53
}

// Works the printed sheet with numbered bobbins, and measures each one's way on the pattern.
fn measured_ways(ground: Ground, strip: Strip) -> List<F64> {
  printed = reading.read_sheet(samples.sheet_of(ground, strip, tracing.follow(strip)))
  pins = reading.read_pattern(pattern.draw(ground, strip)).lace.pins
  var bobbins = List.filled_by(2 * ground.pairs, thread => thread)
  var ways = List.filled(bobbins.size, 0.0), last_pins = Map<Int, Spot>()
  for done, row in printed.rows {
    pin = pins[done].at()
    for thread in row.pairs.flat_map(pair => [bobbins[2 * pair - 2], bobbins[2 * pair - 1]]) {
      if last_pins.get(thread) is some(last) { ways[thread] += (pin - last).length() }
      last_pins[thread] = pin
    }

    left = 2 * row.pairs[0] - 2
    for letter in row.moves.chars {
      if letter == 'C' { bobbins.swap(left + 1, left + 2) }
      if letter is 'T' | 'L' { bobbins.swap(left, left + 1) }
      if letter is 'T' | 'R' and row.pairs.size == 2 { bobbins.swap(left + 2, left + 3) }
    }
  }

  ways
}

type Width = Int where 2 <= it <= 7

test "each bobbin gets what its way on the pattern calls for" (seed: u64, pairs: Width) {
  ground = Ground { ..samples.distorted(seed), pairs, repeats: 5 }
  strip = Strip(ground)
  winds = centimeters(ground, strip, tracing.follow(strip))
  expect winds.size == 2 * pairs
  for thread, way in measured_ways(ground, strip) {
    expect -0.001 <= 10.0 * F64(winds[thread]) - (1.5 * way + 300.0) < 9.999
  }
}

// Where each thread ends, and how much of it to wind.
fn threads_of(ground: Ground) -> (List<Size>, List<Int>) {
  strip = Strip(ground)
  traced = tracing.follow(strip)
  (traced.ends(), centimeters(ground, strip, traced))
}

test "each thread has the same end and length in rows" (seed: u64, pairs: Width) {
  ground = Ground { ..samples.distorted(seed), pairs, repeats: 5 }
  expect threads_of(samples.in_rows(ground)) == threads_of(ground)
}
