// Checks that threads, as they're drawn, cross where they were worked and meet nowhere else, and
// that each crossing can be seen.
// It errs on the safe side: curves that come too close to be told apart count as meeting.
import ./curve { Curve }
import ./drawing { Area, Spot, band_of }
import ./weave { Level, Pass }

// Two curves are halved this many times in all before they count as meeting.
const most_halvings = 20

// A thread as it's drawn, with a curve from each pass to the next.
pub data Thread { passes: List<Pass>, curves: List<Curve> }

// The part of a thread that passes over another, which is drawn again on top of all the threads.
// Its two curves join at the crossing.
pub data Bridge { coming: Curve, going: Curve }

pub fn Thread.bridges(self) -> List<Bridge> {
  var bridges = List<Bridge>()
  for i, pass in @passes {
    if pass.level == :over {
      bridges.push(Bridge { coming: @curves[i - 1].halves().1, going: @curves[i].halves().0 })
    }
  }

  bridges
}

fn Bridge.bounds(self) -> Area { @coming.bounds().joined(@going.bounds()) }

fn Bridge.covers(self, other: Bridge, radius: F64) -> Bool {
  [@coming, @going].any(part => comes_within(part, radius, other.going.start, most_halvings))
}

fn comes_within(whole: Curve, radius: F64, point: Spot, halvings: Int) -> Bool {
  bounds = whole.bounds()
  if (point.max(bounds.low).min(bounds.high) - point).length() > radius { return false }
  if halvings == 0 or (whole.start - point).length() <= radius { return true }
  (first, second) = whole.halves()
  comes_within(first, radius, point, halvings - 1)
    or comes_within(second, radius, point, halvings - 1)
}

pub fn is_tangled(threads: [Thread]) -> Bool {
  curves = threads.flat_map(thread => copy thread.curves)
  not crosses_as_worked(threads)
    or curves.any(one => meets_itself(one, most_halvings))
    or any_meet(curves)
}

// A thread's directions as it comes to one of its passes, and as it leaves.
data Joint { at: Spot, coming: Spot, going: Spot, level: Level, goes_right: Bool }

// A crossing has to be shared by just two threads, of which the one from the left leaves to the
// right. Any other pass has to be alone.
fn crosses_as_worked(threads: [Thread]) -> Bool {
  var joints = List<Joint>()
  for thread in threads {
    for i, pass in thread.passes {
      (before, after) =
        (thread.curves[max(i - 1, 0)], thread.curves[min(i, thread.curves.size - 1)])
      joints.push(Joint {
        at: if i == 0 { after.start } else { before.end },
        coming: before.end - before.end_handle,
        going: after.start_handle - after.start,
        level: pass.level,
        goes_right: pass.goes_right,
      })
    }
  }

  if not joints.all(joint => joint.at.is_finite()) { return false }
  joints.sort_by(joint => (joint.at.x, joint.at.y, joint.goes_right))
  for together in joints.chunks_by(joint => joint.at) {
    is_right = match together {
      [alone] => alone.level is not :over | :under
      [leftward, rightward] => rightward.crosses(leftward)
      else => false
    }

    if not is_right { return false }
  }

  true
}

fn Joint.crosses(self, leftward: Joint) -> Bool {
  (@level, leftward.level) is (:over, :under) | (:under, :over)
    and @goes_right
    and not leftward.goes_right
    and [@coming, @going].all(
      own => own.cross(leftward.coming) > 0.0 and own.cross(leftward.going) > 0.0
    )
}

// A curve can't loop if it always makes headway.
fn meets_itself(whole: Curve, halvings: Int) -> Bool {
  chord = whole.end - whole.start
  points = whole.points()
  if [1, 2, 3].all(i => (points[i] - points[i - 1]).dot(chord) > 0.0) { return false }
  if halvings == 0 { return true }
  (first, second) = whole.halves()
  meets_itself(first, halvings - 1) or meets_itself(second, halvings - 1) or meet(first, second)
}

// Whether the middle of a crossing is within `radius` of a bridge, other than its upper thread's.
// Bridges are painted last, so nothing else can cover it.
pub fn hides_a_crossing(threads: [Thread], radius: F64) -> Bool {
  var owners = List<Size>(), bridges = List<Bridge>()
  for index, thread in threads {
    for bridge in thread.bridges() {
      owners.push(index)
      bridges.push(bridge)
    }
  }

  any_touching(bridges.map(bridge => bridge.bounds().grown(radius)), (a, b) => {
    owners[a] != owners[b]
      and (bridges[a].covers(bridges[b], radius) or bridges[b].covers(bridges[a], radius))
  })
}

fn any_meet(curves: [Curve]) -> Bool {
  any_touching(curves.map(one => one.bounds()), (a, b) => meet(curves[a], curves[b]))
}

data Listed { index: Size, bounds: Area }

// Whether the test holds for the positions of any two areas that touch. It sorts them into upright
// bands, and goes down each, so that only those nearby are compared.
fn any_touching(bounds: [Area], test: fn(Size, Size) -> Bool) -> Bool {
  width =
    2.0 * bounds.sum(area => area.high.x - area.low.x + area.high.y - area.low.y) / F64(bounds.size)
  var bands = Map<Int, List<Listed>>()
  for index, area in bounds {
    for band in band_of(area.low.x, width)..=band_of(area.high.x, width) {
      bands.get_or_insert(band, []).push(Listed { index, bounds: area })
    }
  }

  for _, edit band in bands {
    band.sort_by(listed => listed.bounds.low.y)
    for i, one in band {
      for other in band[i + 1..] {
        if other.bounds.low.y > one.bounds.high.y { break }
        if one.bounds.touches(other.bounds) and test(one.index, other.index) { return true }
      }
    }
  }

  false
}

// Whether they have any point in common, apart from one that's an end of both.
fn meet(one: Curve, other: Curve) -> Bool {
  joints: [Spot?; 2] = [
    if other.has_end(one.start) { one.start } else { none },
    if other.has_end(one.end) { one.end } else { none },
  ]
  parts_meet(one, other, joints, most_halvings)
}

// A curve stays among its four points, so a line that parts those of two curves parts the curves.
fn parts_meet(one: Curve, other: Curve, joints: [Spot?; 2], halvings: Int) -> Bool {
  if are_parted(one, other) { return false }
  for joint in joints {
    if joint is some(at) and one.has_end(at) and other.has_end(at) and fan_out(at, one, other) {
      return false
    }
  }

  if halvings == 0 { return true }
  (longer, shorter) = if one.extent() >= other.extent() { (one, other) } else { (other, one) }
  (first, second) = longer.halves()
  parts_meet(first, shorter, joints, halvings - 1)
    or parts_meet(second, shorter, joints, halvings - 1)
}

fn are_parted(one: Curve, other: Curve) -> Bool {
  for across in [
    (one.end - one.start).perpendicular(),
    (other.end - other.start).perpendicular(),
    other.start + other.end - one.start - one.end,
  ] {
    (own, others) = (one.span(across), other.span(across))
    if own.1 < others.0 or others.1 < own.0 { return true }
  }

  false
}

// Whether they leave an end that they share on opposite sides of a line through it.
fn fan_out(joint: Spot, one: Curve, other: Curve) -> Bool {
  across = (one.far_end(joint) - joint).normalize_or_zero()
    - (other.far_end(joint) - joint).normalize_or_zero()
  one.leans(joint, across) and other.leans(joint, -across)
}
