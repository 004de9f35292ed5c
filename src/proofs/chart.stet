part of chart

// The seat of a stitch anywhere in the endless mesh.
spec data Mark { lane: Int, left: Int, right: Int }

spec fn Chart.mark(self, stitch: Int, across: Int, down: Int) -> Mark {
  seat = @seats.get(stitch) else return Mark { lane: 0, left: 0, right: 0 }
  Mark {
    lane: seat.lane + @width * across,
    left: seat.ranks[0] + @length * down,
    right: seat.ranks[1] + @length * down,
  }
}

spec fn Chart.mark_at(self, ground: Ground, place: Point) -> Mark {
  @mark(
    index_at(ground.tile, ground.stitches, place) else -1,
    place.x.floor_div(ground.tile.x),
    place.y.floor_div(ground.tile.y),
  )
}

spec fn Mark.is_on(self, lane: Int) -> Bool { @lane == lane or @lane + 1 == lane }

spec fn Mark.rank(self, lane: Int) -> Int {
  if @lane == lane { @left } else { @right }
}

spec fn Mark.is_above_on(self, other: Mark, lane: Int) -> Bool {
  @is_on(lane) and other.is_on(lane) and @rank(lane) < other.rank(lane)
}

spec fn Mark.is_above(self, other: Mark) -> Bool {
  @is_above_on(other, other.lane) or @is_above_on(other, other.lane + 1)
}

spec fn Chart.descends(self, ground: Ground, from: Int, target: Point) -> Bool {
  index_at(ground.tile, ground.stitches, target) is not none
    and @mark(from, 0, 0).is_above(@mark_at(ground, target))
}

spec fn Chart.agree(self, one: Seat, other: Seat) -> Bool {
  @width >= 1
    and @length >= 1
    and ((one.lane - other.lane).floor_mod(@width) != 0
      or (one.ranks[1] - other.ranks[1] - 1).floor_div(@length)
        <= (one.ranks[0] - other.ranks[0] - 1).floor_div(@length))
}

spec fn Chart.fits(self, ground: Ground) -> Bool {
  @seats.size == ground.stitches.size
    and (every from, stitch in ground.stitches {
      every target in stitch.targets { @descends(ground, from, target) }
    })
    and every one in @seats {
      every other in @seats { @agree(one, other) }
    }
}

spec fn is_same_order(one: Mark, other: Mark) -> Bool {
  if one.lane == other.lane and other.right < one.right { other.left < one.left } else { true }
}

proof fn has_no_circle(chart: Chart, ground: Ground, places: [Point]) {
  require chart.fits(ground)
  claim not is_circle(ground, places)

  if is_circle(ground, places) {
    marks = places.map(place => chart.mark_at(ground, place))
    prove every from in places {
      every to in places {
        if sends(ground.tile, ground.stitches, from, to) {
          chart.mark_at(ground, from).is_above(chart.mark_at(ground, to))
        }
      }
    } by {
      goes_down(chart, ground, from, to)
    }

    prove every place in places { index_at(ground.tile, ground.stitches, place) is not none } by {
      if places.first_where(from => sends(ground.tile, ground.stitches, from, place))
          is some(from) {
        goes_down(chart, ground, from, place)
      }
    }

    prove every one in places {
      every other in places {
        is_same_order(chart.mark_at(ground, one), chart.mark_at(ground, other))
      }
    } by {
      keeps_order(chart, ground, one, other)
    }

    has_a_first(marks)
  }
}

// What holds of a pair in the first tile holds of its copies.
proof fn goes_down(chart: Chart, ground: Ground, from: Point, to: Point) {
  require chart.fits(ground)
  claim if sends(ground.tile, ground.stitches, from, to) {
    index_at(ground.tile, ground.stitches, to) is not none
      and chart.mark_at(ground, from).is_above(chart.mark_at(ground, to))
  }

  if index_at(ground.tile, ground.stitches, from) is some(index) {
    stitch = ground.stitches[index]
    if stitch.targets.first_where(
      each => each.x == stitch.place.x + to.x - from.x and each.y == stitch.place.y + to.y - from.y
    ) is some(target) {
      shifts(from.x, to.x, target.x, ground.tile.x)
      shifts(from.y, to.y, target.y, ground.tile.y)
      prove chart.descends(ground, index, target)
    }
  }
}

proof fn shifts(from: Int, to: Int, target: Int, size: Int) {
  require size >= 1, target == from.floor_mod(size) + to - from
  claim to.floor_mod(size) == target.floor_mod(size)
  claim to.floor_div(size) == from.floor_div(size) + target.floor_div(size)
}

// What holds of two seats holds of any copies of them.
proof fn keeps_order(chart: Chart, ground: Ground, one: Point, other: Point) {
  require chart.fits(ground)
  require index_at(ground.tile, ground.stitches, one) is not none
  require index_at(ground.tile, ground.stitches, other) is not none
  claim is_same_order(chart.mark_at(ground, one), chart.mark_at(ground, other))

  a = chart.seats[index_at(ground.tile, ground.stitches, one) else 0]
  b = chart.seats[index_at(ground.tile, ground.stitches, other) else 0]
  across = other.x.floor_div(ground.tile.x) - one.x.floor_div(ground.tile.x)
  down = other.y.floor_div(ground.tile.y) - one.y.floor_div(ground.tile.y)
  is_multiple(a.lane - b.lane, across, chart.width)
  at_most(a.ranks[0] - b.ranks[0] - 1, down, chart.length)
  at_most(a.ranks[1] - b.ranks[1] - 1, down, chart.length)
}

proof fn is_multiple(number: Int, times: Int, size: Int) {
  require size >= 1
  claim if number == size * times { number.floor_mod(size) == 0 }
}

proof fn at_most(number: Int, times: Int, size: Int) {
  require size >= 1
  claim (size * times <= number) == (times <= number.floor_div(size))
}

spec fn is_orderly(marks: [Mark]) -> Bool {
  every one in marks {
    every other in marks { is_same_order(one, other) }
  }
}

spec fn all_wait(marks: [Mark]) -> Bool {
  every mark in marks {
    any other in marks { other.is_above(mark) }
  }
}

// Some stitch waits for none of the others. The search starts at the top of the leftmost lane.
proof fn has_a_first(marks: [Mark]) {
  require marks.size > 0, is_orderly(marks)
  claim not all_wait(marks)

  leftmost = lanes_of(marks).0
  top = top_of(marks, leftmost)
  search_right(marks, top)
}

// If the top stitch of its left lane waits at all, it's for its right lane. The top of that one
// can't join the same two lanes, so it's a lane further right, and the stitches soon run out.
proof fn search_right(marks: [Mark], top: Int) {
  require is_orderly(marks), 0 <= top < marks.size
  require every other in marks { not other.is_above_on(marks[top], marks[top].lane) }
  decreases lanes_of(marks).1 - marks[top].lane
  claim not all_wait(marks)

  next = top_of(marks, marks[top].lane + 1)
  if marks[next].is_above_on(marks[top], marks[top].lane + 1) {
    // If it joined the same two lanes, it would be above `top` on the left one as well.
    prove is_same_order(marks[top], marks[next])
    search_right(marks, next)
  }
}

// The least and the greatest of their left lanes.
spec fn lanes_of(marks: [Mark]) -> (Int, Int) {
  claim every mark in marks { result.0 <= mark.lane <= result.1 }
  claim marks.size == 0 or any mark in marks { mark.lane == result.0 }

  last = marks.last() else return (0, 0)
  if marks.size == 1 { return (last.lane, last.lane) }
  (least, greatest) = lanes_of(marks[..marks.size - 1])
  (min(least, last.lane), max(greatest, last.lane))
}

// The position of the stitch that's highest on a lane, or -1 if none is on it.
spec fn top_of(marks: [Mark], lane: Int) -> Int {
  claim -1 <= result < marks.size and (result == -1 or marks[result].is_on(lane))
  claim every mark in marks {
    if mark.is_on(lane) { result >= 0 and marks[result].rank(lane) <= mark.rank(lane) }
  }

  last = marks.last() else return -1
  best = top_of(marks[..marks.size - 1], lane)
  if last.is_on(lane) and (best == -1 or last.is_above_on(marks[best], lane)) {
    marks.size - 1
  } else {
    best
  }
}
