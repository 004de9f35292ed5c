// The preview: each thread in its color, passing over and under the others.
import markup
import vectors { vec2 }
import ./colors { Color }
import ./curve { Curve }
import ./diagram
import ./drawing { Area, coordinates, label, number }
import ./ground { Ground }
import ./strip { Strip }
import ./tangles { Thread, hides_a_crossing, is_tangled }
import ./tracing { Tracing }
import ./weave { Pass }

const background = Color.rgb(0x27344b)
const dark_outline = Color.rgb(0x10151f)
const light_outline = Color.rgb(0xdfe5ef)
const caption_ink = "#c9d3e3"

// A thread needs this with its outline, and one of the two needs it with the background.
const least_contrast = 3.0

// However fine the lace is, a thread is shown this many millimeters thick.
const shown_thickness = 1.1

// By then a diagram's threads are a millionth as far apart as at first.
const most_scales = 40

// No layout of the threads shows the lace as it's worked.
pub data TooCrowded {}

pub TooCrowded is Shown {
  fn text(self) -> Text {
    "the pins are too crowded to draw the threads apart, so space them more evenly"
  }
}

// Threads as they'll be written, with `places` decimal places.
data Layout { threads: List<Thread>, thickness: F64, places: Size }

fn Layout.new(laid: [List<Pass>], thickness: F64) -> Layout {
  places = Size((2.0 - thickness.log10()).ceil().to_int_clamped(3, 15))
  threads = laid.map(passes => Thread {
    passes,
    curves: curve.through(passes, 2.6 * thickness).map(part => part.rounded(places)),
  })

  Layout { threads, thickness, places }
}

fn Layout.outline_width(self) -> F64 { 1.4 * @thickness }

fn Layout.shows_each_crossing(self) -> Bool {
  not hides_a_crossing(@threads, @outline_width() / 2.0)
}

// Threads that have settled look most like lace. Crowded ones may have to be thinner, and can even
// settle across each other. Then they're drawn as a diagram, at the largest scale that keeps them
// apart.
fn lay_out(ground: Ground, strip: Strip, tracing: Tracing) -> Layout {
  claim if succeeds {
    not is_tangled(result.threads) and result.shows_each_crossing()
  }

  laid = weave.lay_threads(ground, strip, tracing)
  thickness = thickness_for(ground, laid)
  for share in [1.0, 0.8, 0.6, 0.4] {
    settled = Layout(laid, share * thickness)
    if is_tangled(settled.threads) { break }
    if settled.shows_each_crossing() { return settled }
  }

  var scale = diagram.Scale(ground)
  for _ in 0..most_scales {
    ruled = Layout(diagram.lay_threads(ground, strip, tracing, scale), 0.45 * scale.pitch)
    if not is_tangled(ruled.threads) and ruled.shows_each_crossing() { return ruled }
    scale = scale.finer()
  }

  fail TooCrowded {}
}

pub fn draw(ground: Ground, strip: Strip, tracing: Tracing) -> Text {
  layout = lay_out(ground, strip, tracing)
  (thickness, places) = (layout.thickness, layout.places)
  var wholes = List<Html>(), bridges = List<Html>()
  for index, thread in layout.threads {
    color = colors.of_thread(ground.colors, index)
    whole = layout.strand(path(thread.curves, places), color)
    wholes.push("<g><title>Thread {index + 1}</title>{whole}</g>\n")
    bridges.push("{layout.strand(bridge_path(thread, places), color)}\n")
  }

  font_size = 5.0 * thickness
  var area = Area.around(ground, strip)
  for thread in layout.threads {
    for part in thread.curves { area = area.joined(part.bounds()) }
  }

  title_at = area.low - vec2(0.0, 2.2 * font_size)
  right = max(area.high.x, area.low.x + drawing.title_width(ground.name, font_size))
  page = Area { low: title_at, high: vec2(right, area.high.y) }.grown(2.0 * font_size)
  body: Html = """
    <g font-size='{number(font_size, places)}' fill='{caption_ink}'>{label(title_at, ground.name, places)}</g>
    <g fill='none' stroke='{dark_outline.code()}' stroke-width='{number(layout.outline_width(), places)}' stroke-linejoin='round'>
    {wholes}{bridges}</g>

    """
  drawing.document(
    "{ground.name}: threads",
    page,
    shown_thickness / thickness,
    background.code(),
    body,
    places,
  )
}

// Thin enough to leave gaps between most crossings, but never too thin to see.
fn thickness_for(ground: Ground, threads: [List<Pass>]) -> F64 {
  var gaps = List<F64>()
  for passes in threads {
    for i in 1..passes.size { gaps.push((passes[i].at - passes[i - 1].at).length()) }
  }

  gaps.sort_by(gap => gap)
  (0.28 * gaps[gaps.size / 4]).clamp(
    0.1 * weave.least_gap(ground),
    0.09 * drawing.shortest_step(ground),
  )
}

// An outline, and the color on top of it. The outline is the group's dark one, unless the thread is
// too dark to stand out from the background by itself.
fn Layout.strand(self, path: Str, color: Color) -> Html {
  outline: Html = if color.contrast(background) >= least_contrast {
    "<path d='{path}'/>"
  } else {
    "<path d='{path}' stroke='{light_outline.code()}'/>"
  }

  "{outline}<path d='{path}' stroke='{color.code()}' stroke-width='{number(@thickness, @places)}' stroke-linecap='round'/>"
}

fn path(curves: [Curve], places: Size) -> Text {
  var data = "M{coordinates(curves[0].start, places)}"
  for part in curves {
    data.add("C{coordinates(part.start_handle, places)} {coordinates(part.end_handle, places)}")
    data.add(" {coordinates(part.end, places)}")
  }

  data
}

fn bridge_path(thread: Thread, places: Size) -> Text {
  thread.bridges().map(bridge => path([bridge.coming, bridge.going], places)).join("")
}
