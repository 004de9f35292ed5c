// The printed instructions: the pins in working order, and where each thread ends. A piece that's
// made to a length also gets how much thread to wind.
import unicode
import ./colors
import ./ground { Ground }
import ./moves
import ./strip { Strip, name_of }
import ./tracing { Tracing }
import ./winding

// Passes the sheet to `add` in pieces, since one long plait widens every pin's line.
pub fn write<E>(ground: Ground, strip: Strip, tracing: Tracing, add: fn(Str) fails E) {
  add("{ground.name}\n{summary(ground, strip)}\n")
  if ground.length is not none {
    add("{ground.length_of(ground.repeats).with_commas()} mm long\n")
  }

  add("\n")
  write_pins(strip, add)
  if ground.length is none { return add("\n{thread_table(ground, tracing, none)}") }

  winds = winding.centimeters(ground, strip, tracing)
  add("\n{thread_table(ground, tracing, winds)}\n{color_table(ground, winds)}")
}

pub fn summary(ground: Ground, strip: Strip) -> Text {
  turns = strip.steps.count(step => step.work == :turn)
  [
    ground.pairs.with_noun("pair", "pairs"),
    ground.repeats.with_noun("repeat", "repeats"),
    (strip.steps.size - turns).with_noun("stitch", "stitches"),
    turns.with_noun("turn", "turns"),
  ].join(", ")
}

fn write_pins<E>(strip: Strip, add: fn(Str) fails E) {
  var rows: List<List<Text>> = [["Pin", "Pairs", "Moves", "Stitch"]]
  for done in 0..strip.order.size {
    step = strip.worked_step(done)
    pairs = if step.work == :turn { "{step.pair + 1}" } else { "{step.pair + 1}-{step.pair + 2}" }
    name = name_of(step, strip.stitches)
    rows.push(["{done + 1}", pairs, moves.spell(strip.moves(step)), name])
  }

  var widths = [0; 3]
  for row in rows {
    for column, edit width in widths { width = max(width, row[column].size) }
  }

  for row in rows {
    numbers = "{row[0].pad_start(widths[0])}  {row[1].pad_end(widths[1])}"
    add("{numbers}  {row[2].pad_end(widths[2])}  {row[3]}\n")
  }
}

fn thread_table(ground: Ground, tracing: Tracing, winds: [Int]?) -> Text {
  var rows: List<List<Text>> = [["Thread", "Ends at", "Color"]]
  for thread, end in tracing.ends() {
    rows.push(["{thread + 1}", "{end + 1}", "{colors.of_thread(ground.colors, thread)}"])
  }

  centimeters = winds else return unicode.format_table(rows, [:right, :right])
  rows[0].insert(2, "Wind cm")
  for thread, wind in centimeters { rows[thread + 1].insert(2, "{wind}") }

  unicode.format_table(rows, [:right, :right, :right])
}

fn color_table(ground: Ground, winds: [Int]) -> Text {
  var by_color = Map<Text, List<Int>>()
  for thread, wind in winds {
    by_color.get_or_insert("{colors.of_thread(ground.colors, thread)}", []).push(wind)
  }

  var rows: List<List<Text>> = [["Bobbins", "Total cm", "Color"]]
  for color, bobbins in by_color { rows.push(["{bobbins.size}", "{bobbins.sum()}", color]) }

  unicode.format_table(rows, [:right, :right])
}
