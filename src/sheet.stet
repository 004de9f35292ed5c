// The printed instructions: the pins in working order, and where each thread ends. A piece that's
// made to a length also gets how much thread to wind.
import unicode
import ./colors
import ./ground { Ground }
import ./moves
import ./strip { Strip, name_of }
import ./tracing { Tracing }
import ./winding

pub fn write(ground: Ground, strip: Strip, tracing: Tracing) -> Text {
  (heading, pins) = ("{ground.name}\n{summary(ground, strip)}", pin_table(strip))
  if ground.length is none {
    return "{heading}\n\n{pins}\n{thread_table(ground, tracing, none)}"
  }

  length = ground.length_of(ground.repeats).with_commas()
  winds = winding.centimeters(ground, strip, tracing)
  threads = thread_table(ground, tracing, winds)
  "{heading}\n{length} mm long\n\n{pins}\n{threads}\n{color_table(ground, winds)}"
}

pub fn summary(ground: Ground, strip: Strip) -> Text {
  turns = strip.steps.count(step => step.work == :turn)
  [
    ground.pairs.with_noun("pair", "pairs"),
    ground.repeats.with_noun("repeat", "repeats"),
    (strip.steps.size - turns).with_noun("stitch", "stitches"),
    turns.with_noun("turn", "turns"),
  ].join(", ")
}

fn pin_table(strip: Strip) -> Text {
  var rows: List<List<Text>> = [["Pin", "Pairs", "Moves", "Stitch"]]
  for done, index in strip.order {
    step = strip.steps[index]
    pairs = if step.work == :turn { "{step.pair + 1}" } else { "{step.pair + 1}-{step.pair + 2}" }
    name = name_of(step, strip.stitches)
    rows.push(["{done + 1}", pairs, moves.spell(strip.moves(step)), name])
  }

  unicode.format_table(rows, [:right])
}

fn thread_table(ground: Ground, tracing: Tracing, winds: [Int]?) -> Text {
  var rows: List<List<Text>> = [["Thread", "Ends at", "Color"]]
  for thread, end in tracing.ends() {
    rows.push(["{thread + 1}", "{end + 1}", "{colors.of_thread(ground.colors, thread)}"])
  }

  centimeters = winds else return unicode.format_table(rows, [:right, :right])
  rows[0].insert(2, "Wind cm")
  for thread, wind in centimeters { rows[thread + 1].insert(2, "{wind}") }

  unicode.format_table(rows, [:right, :right, :right])
}

fn color_table(ground: Ground, winds: [Int]) -> Text {
  var by_color = Map<Text, List<Int>>()
  for thread, wind in winds {
    by_color.get_or_insert("{colors.of_thread(ground.colors, thread)}", []).push(wind)
  }

  var rows: List<List<Text>> = [["Bobbins", "Total cm", "Color"]]
  for color, bobbins in by_color { rows.push(["{bobbins.size}", "{bobbins.sum()}", color]) }

  unicode.format_table(rows, [:right, :right])
}
