// Smooth curves through the passes of a thread.
import ./drawing { Spot }
import ./weave { Pass }

// A cubic Bézier curve.
pub data Curve { start: Spot, start_handle: Spot, end_handle: Spot, end: Spot }

// One curve from each pass to the next. A thread is taut, so a long stretch only bends near its
// ends, for about `longest_bend`.
pub fn through(passes: [Pass], longest_bend: F64) -> List<Curve> {
  List.filled_by(passes.size - 1, i => {
    (from, to) = (passes[i], passes[i + 1])
    reach = min(0.36 * (to.at - from.at).length(), longest_bend)
    Curve {
      start: from.at,
      start_handle: from.at + from.heading * reach,
      end_handle: to.at - to.heading * reach,
      end: to.at,
    }
  })
}

// The same curve in two parts, divided halfway.
pub fn Curve.halves(self) -> (Curve, Curve) {
  early = @start.mix(@start_handle, 0.5)
  between = @start_handle.mix(@end_handle, 0.5)
  late = @end_handle.mix(@end, 0.5)
  (before, after) = (early.mix(between, 0.5), between.mix(late, 0.5))
  middle = before.mix(after, 0.5)
  (
    Curve { start: @start, start_handle: early, end_handle: before, end: middle },
    Curve { start: middle, start_handle: after, end_handle: late, end: @end },
  )
}
