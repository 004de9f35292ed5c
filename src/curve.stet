// Smooth curves through the passes of a thread.
import ./drawing { Area, Spot }
import ./weave { Pass }

// A cubic Bézier curve.
pub data Curve { start: Spot, start_handle: Spot, end_handle: Spot, end: Spot }

// One curve from each pass to the next. A thread is taut, so a long stretch only bends near its
// ends, for about `longest_bend`.
pub fn through(passes: [Pass], longest_bend: F64) -> List<Curve> {
  List.filled_by(passes.size - 1, i => {
    (from, to) = (passes[i], passes[i + 1])
    reach = min(0.36 * (to.at - from.at).length(), longest_bend)
    Curve {
      start: from.at,
      start_handle: from.at + from.heading * reach,
      end_handle: to.at - to.heading * reach,
      end: to.at,
    }
  })
}

// The curve as it's written with this many decimal places.
pub fn Curve.rounded(self, places: Size) -> Curve {
  scale = F64(10).powi(places)
  Curve {
    start: snapped(@start, scale),
    start_handle: snapped(@start_handle, scale),
    end_handle: snapped(@end_handle, scale),
    end: snapped(@end, scale),
  }
}

fn snapped(point: Spot, scale: F64) -> Spot {
  point.map(length => (length * scale).round() / scale)
}

// The same curve in two parts, divided halfway.
pub fn Curve.halves(self) -> (Curve, Curve) {
  early = @start.mix(@start_handle, 0.5)
  between = @start_handle.mix(@end_handle, 0.5)
  late = @end_handle.mix(@end, 0.5)
  (before, after) = (early.mix(between, 0.5), between.mix(late, 0.5))
  middle = before.mix(after, 0.5)
  (
    Curve { start: @start, start_handle: early, end_handle: before, end: middle },
    Curve { start: middle, start_handle: after, end_handle: late, end: @end },
  )
}

pub fn Curve.has_end(self, at: Spot) -> Bool { @start == at or @end == at }

pub fn Curve.far_end(self, near: Spot) -> Spot {
  if @start == near { @end } else { @start }
}

// Whether all of the curve, apart from its end at `from`, lies toward one side of that end.
pub fn Curve.leans(self, from: Spot, toward: Spot) -> Bool {
  [@start_handle, @end_handle, @far_end(from)].all(point => (point - from).dot(toward) > 0.0)
}

pub fn Curve.points(self) -> [Spot; 4] { [@start, @start_handle, @end_handle, @end] }

pub fn Curve.bounds(self) -> Area {
  Area {
    low: @start.min(@start_handle).min(@end_handle).min(@end),
    high: @start.max(@start_handle).max(@end_handle).max(@end),
  }
}

pub fn Curve.extent(self) -> F64 { (@bounds().high - @bounds().low).length() }

// The least and the most that its points go in a direction.
pub fn Curve.span(self, direction: Spot) -> (F64, F64) {
  (a, b) = (@start.dot(direction), @start_handle.dot(direction))
  (c, d) = (@end_handle.dot(direction), @end.dot(direction))
  (min(min(a, b), min(c, d)), max(max(a, b), max(c, d)))
}
