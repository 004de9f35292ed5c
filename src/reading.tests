// Reads the sheet and the pictures back from their text, with none of the code that wrote them.
import vectors { vec2 }
import ./drawing { Spot }

// A line of the working order. Its pairs are numbered from 1, as they're printed.
pub data Row { pairs: List<Int>, moves: Text }

pub data ThreadRow { ends_at: Int, color: Text }
pub data Sheet { summary: Text, rows: List<Row>, threads: List<ThreadRow> }

pub fn whole(word: Str) -> Int { word.to_int() else panic("{word} isn't a whole number") }
pub fn length(word: Str) -> F64 { word.to_float() else panic("{word} isn't a length") }

// The words of each line of a table, after the first, which has to count from 1.
fn cells(table: Str) -> List<List<Text>> {
  lines = table.lines()
  List.filled_by(lines.size - 1, i => {
    words = lines[i + 1].words().map(word => "{word}")
    expect words[0] == "{i + 1}"
    copy words[1..]
  })
}

pub fn read_sheet(text: Str) -> Sheet {
  [heading, pins, threads] = text.split_text("\n\n").list() else panic("a sheet has three parts")
  Sheet {
    summary: heading.lines()[1],
    rows: cells(pins)
      .map(row => Row { pairs: row[0].split('-').map(pair => whole(pair)), moves: row[1] }),
    threads: cells(threads).map(row => ThreadRow { ends_at: whole(row[0]), color: row[1] }),
  }
}

pub fn between(text: Str, start: Str, end: Str) -> Text {
  (_, some(rest)) = text.cut_text(start) else panic("there's no {start} in {text}")
  rest.cut_text(end).0
}

// The first value of an attribute in a piece of SVG.
pub fn attribute(svg: Str, name: Str) -> Text { between(svg, " {name}='", "'") }

pub fn measure(svg: Str, name: Str) -> F64 { length(attribute(svg, name)) }

pub fn point(word: Str) -> Spot {
  (x, some(y)) = word.cut(',') else panic("{word} isn't a point")
  vec2(length(x), length(y))
}

// Whether a point is inside the part of the picture that's shown.
pub fn is_on_page(svg: Str, at: Spot) -> Bool {
  view = attribute(svg, "viewBox").words().map(word => length(word))
  view[0] < at.x < view[0] + view[2] and view[1] < at.y < view[1] + view[3]
}
