// The preview: each thread in its color, passing over and under the others.
import markup
import vectors { vec2 }
import ./colors
import ./curve { Curve }
import ./drawing { Area, coordinates, label, number }
import ./ground { Ground }
import ./strip { Strip }
import ./tracing { Tracing }
import ./weave { Pass }

const background = "#27344b"
const outline = "#10151f"
const caption_ink = "#c9d3e3"

// However fine the lace is, a thread is shown this many millimeters thick.
const shown_thickness = 1.1

pub fn draw(ground: Ground, strip: Strip, tracing: Tracing) -> Text {
  threads = weave.lay_threads(ground, strip, tracing)
  thickness = thickness_for(ground, threads)
  var wholes = List<Html>(), bridges = List<Html>()
  for thread, passes in threads {
    color = colors.of_thread(ground.colors, thread).code()
    curves = curve.through(passes, 2.6 * thickness)
    wholes.push(
      "<g><title>Thread {thread + 1}</title>{strand(path(curves), color, thickness)}</g>\n"
    )
    bridges.push("{strand(bridge_path(passes, curves), color, thickness)}\n")
  }

  font_size = 5.0 * thickness
  area = Area.around(ground, strip)
  title_at = area.low - vec2(0.0, 2.2 * font_size)
  right = max(area.high.x, area.low.x + drawing.text_width(ground.name, font_size))
  page = Area { low: title_at, high: vec2(right, area.high.y) }.grown(2.0 * font_size)
  body: Html = """
    <g font-size='{number(font_size)}' fill='{caption_ink}'>{label(title_at, ground.name)}</g>
    <g fill='none' stroke='{outline}' stroke-width='{number(1.4 * thickness)}' stroke-linejoin='round'>
    {wholes}{bridges}</g>

    """
  drawing.document("{ground.name}: threads", page, shown_thickness / thickness, background, body)
}

// Thin enough to leave gaps between most crossings, but never too thin to see.
fn thickness_for(ground: Ground, threads: [List<Pass>]) -> F64 {
  var gaps = List<F64>()
  for passes in threads {
    for i in 1..passes.size { gaps.push((passes[i].at - passes[i - 1].at).length()) }
  }

  gaps.sort_by(gap => gap)
  (0.28 * gaps[gaps.size / 4]).clamp(
    0.1 * weave.least_gap(ground),
    0.09 * drawing.shortest_step(ground),
  )
}

// A dark outline, and the color on top of it.
fn strand(path: Str, color: Str, thickness: F64) -> Html {
  "<path d='{path}'/><path d='{path}' stroke='{color}' stroke-width='{number(thickness)}' stroke-linecap='round'/>"
}

fn path(curves: [Curve]) -> Text {
  var data = "M{coordinates(curves[0].start)}"
  for part in curves {
    data.add(
      "C{coordinates(part.start_handle)} {coordinates(part.end_handle)} {coordinates(part.end)}"
    )
  }

  data
}

// The parts of a thread that pass over another, which are drawn again on top of all the threads.
fn bridge_path(passes: [Pass], curves: [Curve]) -> Text {
  var data = ""
  for i, pass in passes {
    if pass.level == :over {
      data.add(path([curves[i - 1].halves().1, curves[i].halves().0]))
    }
  }

  data
}
