// The printed instructions: the pins in working order, and where each thread ends.
import unicode
import ./colors
import ./ground { Ground }
import ./moves
import ./strip { Strip, name_of }
import ./tracing { Tracing }

pub fn write(ground: Ground, strip: Strip, tracing: Tracing) -> Text {
  var heading = "{ground.name}\n{summary(ground, strip)}\n"
  if ground.length is not none {
    heading.add("{ground.length_of(ground.repeats).with_commas()} mm long\n")
  }

  "{heading}\n{pin_table(strip)}\n{thread_table(ground, tracing)}"
}

pub fn summary(ground: Ground, strip: Strip) -> Text {
  turns = strip.steps.count(step => step.work == :turn)
  [
    ground.pairs.with_noun("pair", "pairs"),
    ground.repeats.with_noun("repeat", "repeats"),
    (strip.steps.size - turns).with_noun("stitch", "stitches"),
    turns.with_noun("turn", "turns"),
  ].join(", ")
}

fn pin_table(strip: Strip) -> Text {
  var rows: List<List<Text>> = [["Pin", "Pairs", "Moves", "Stitch"]]
  for done, index in strip.order {
    step = strip.steps[index]
    pairs = if step.work == :turn { "{step.pair + 1}" } else { "{step.pair + 1}-{step.pair + 2}" }
    name = name_of(step, strip.stitches)
    rows.push(["{done + 1}", pairs, moves.spell(strip.moves(step)), name])
  }

  unicode.format_table(rows, [:right])
}

fn thread_table(ground: Ground, tracing: Tracing) -> Text {
  var rows: List<List<Text>> = [["Thread", "Ends at", "Color"]]
  for thread, end in tracing.ends() {
    rows.push(["{thread + 1}", "{end + 1}", "{colors.of_thread(ground.colors, thread)}"])
  }

  unicode.format_table(rows, [:right, :right])
}
