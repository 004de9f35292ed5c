// The pin pattern on pages to print and join. Lengths are in millimeters.
import markup
import vectors { vec2 }
import ./cutting { Cutting }
import ./drawing { Area, Spot, coordinates, label, note_size, number, title_size }
import ./ground { Ground }
import ./numbering
import ./pricking { Pricking }
import ./sheet
import ./strip { Strip }

const most_pages = 200

// By then the longest number takes less room than its pin's dot did at first.
const most_shrinks = 30

// The overlap and the margins have to be 10, and have a little more for a printer's rounding.
const least_overlap = 11

const heading_height = 9

// The marks stand in a gutter round the pattern, so that none is among the pins.
const gutter = 4

// The key's dots look like pins, so they keep this far from the lace.
const key_gap = 8

// The size inside margins of 10.5.
pub table Paper | width: Int | height: Int {
  a4            | 189        | 276
  letter        | 194        | 258
}

pub data TooManyPages {}

pub TooManyPages is Shown {
  fn text(self) -> Text { "the pattern would take more than {most_pages} pages" }
}

pub fn draw(ground: Ground, strip: Strip, paper: Paper) -> Text {
  pages = lay_out(ground, strip, paper) else fail TooManyPages {}
  document(ground.name, sheet.summary(ground, strip), pages, paper)
}

// Returns none if there would be too many pages.
//
// Any ground that can be worked diagonally has to be workable in rows too. But rows can put longer
// numbers at the lace's edge, and those may need another column of pages. So where only the rows
// have too many pages, their numbers shrink until they fit.
fn lay_out(ground: Ground, strip: Strip, paper: Paper) -> List<Page>? {
  usual = Pricking(ground, strip)
  if pages_of(usual, paper) is some(pages) { return pages }
  if ground.order == :diagonal { return none }

  diagonal = Ground { ..ground, order: :diagonal }
  diagonal_strip = Strip(diagonal) catch _ { panic("a strip is refused in only one order") }
  if pages_of(Pricking(diagonal, diagonal_strip), paper) is none { return none }

  var font_size = usual.font_size
  for _ in 0..most_shrinks {
    font_size = numbering.smaller_font(font_size)
    return pages_of(Pricking(ground, strip, font_size), paper) else continue
  }

  none
}

// Returns none if there would be too many.
fn pages_of(pricking: Pricking, paper: Paper) -> List<Page>? {
  plan = Plan(pricking, paper)
  if plan.rows.count() > most_pages / plan.columns.count() { return none }

  var pages = List<Page>()
  for row in 0..plan.rows.count() {
    for column in 0..plan.columns.count() {
      pages.push(Page {
        place: "Row {row + 1}, column {column + 1}",
        body: "{plan.marks(row, column)}{cut_out(pricking, plan.window(row, column))}",
      })
    }
  }

  if plan.spare_rooms().first_where(room => pricking.key.fits(room)) is some(room) {
    edit last = pages[pages.size - 1]
    last.body = "{last.body}{pricking.key.fill(room)}"
  } else {
    for body in pricking.key.fill(plan.frame()) { pages.push(Page { place: "Key", body }) }
  }

  if pages.size > most_pages { return none }
  pages
}

data Page { place: Text, body: Html }

// How the pattern is cut, starting from its top left corner.
data Plan { corner: Spot, columns: Cutting, rows: Cutting }

fn Plan.new(pricking: Pricking, paper: Paper) -> Plan {
  (area, largest) = (pricking.area(), pricking.largest_whole())
  columns = cut(area.size().x, paper.width - 2 * gutter, largest.x)
  rows = cut(area.size().y, paper.height - heading_height - 2 * gutter, largest.y)
  Plan { corner: area.low, columns, rows }
}

// The overlap grows to hold the largest thing that has to be whole on some page.
fn cut(extent: F64, piece: Int, largest: F64) -> Cutting {
  Cutting { extent: round_up(extent), piece, overlap: max(least_overlap, round_up(largest)) }
}

fn round_up(length: F64) -> Int { length.ceil().to_int() else panic("a length is too long") }

fn millimeters(x: Int, y: Int) -> Spot { vec2(F64(x), F64(y)) }

// Where a page's part of the pattern begins on it.
const window_corner = millimeters(gutter, heading_height + gutter)

// The part of the pattern that a page shows.
fn Plan.window(self, row: Int, column: Int) -> Area {
  low = @corner + millimeters(@columns.start(column), @rows.start(row))
  Area { low, high: low + millimeters(@columns.piece, @rows.piece) }
}

// Where the window is on its page.
fn Plan.frame(self) -> Area {
  Area { low: window_corner, high: window_corner + millimeters(@columns.piece, @rows.piece) }
}

// What's free on the last page, below the pattern and beside it. An overlap may be trimmed off.
fn Plan.spare_rooms(self) -> List<Area> {
  [
    millimeters(trimmed(@columns), used(@rows) + key_gap),
    millimeters(used(@columns) + key_gap, trimmed(@rows)),
  ].map(corner => Area { ..@frame(), low: window_corner + corner })
}

// How much of the last piece the pattern takes up, and how much is shared with the one before.
fn used(cutting: Cutting) -> Int { cutting.extent - cutting.start(cutting.count() - 1) }

fn trimmed(cutting: Cutting) -> Int {
  if cutting.count() > 1 { cutting.overlap } else { 0 }
}

// Two marks for each neighbor, at the ends of the line along the middle of their overlap.
fn Plan.marks(self, row: Int, column: Int) -> List<Html> {
  (size, out) = (millimeters(@columns.piece, @rows.piece), F64(gutter) / 2.0)
  var places = List<Spot>()
  for y in seams(@rows, row) { places += [vec2(-out, y), vec2(size.x + out, y)] }
  for x in seams(@columns, column) { places += [vec2(x, -out), vec2(x, size.y + out)] }

  places.map(place => mark(window_corner + place))
}

// How far along a piece it's joined to the one before and the one after.
fn seams(cutting: Cutting, index: Int) -> List<F64> {
  half = F64(cutting.overlap) / 2.0
  var found = List<F64>()
  if index > 0 { found.push(half) }
  if index < cutting.count() - 1 { found.push(F64(cutting.piece) - half) }
  found
}

// A cross in a diamond.
fn mark(at: Spot) -> Html {
  "<path class='join' d='M{coordinates(at)}m-1.7,0l1.7,-1.7 1.7,1.7 -1.7,1.7zh3.4m-1.7,-1.7v3.4' fill='none' stroke='#000' stroke-width='0.15'/>\n"
}

fn cut_out(pricking: Pricking, window: Area) -> Html {
  (width, height) = (number(window.size().x), number(window.size().y))
  """
    <svg x='{number(window_corner.x)}' y='{number(window_corner.y)}' width='{width}' height='{height}' viewBox='{number(window.low.x)} {number(window.low.y)} {width} {height}' overflow='hidden'>
    {pricking.draw(window)}</svg>

    """
}

// The margins are padding, since a browser prints its own headings in a page's margins.
fn document(name: Str, summary: Str, pages: [Page], paper: Paper) -> Text {
  title = label(vec2(1.0, 2.6), name)
  title_font = min(title_size, F64(paper.width - 2) / drawing.title_width(name, 1.0))
  ruler = drawing.ruler(millimeters(paper.width - 33, 7))
  var sections = List<Html>()
  for index, page in pages {
    count = label(millimeters(1, 7), "Page {index + 1} of {pages.size}")
    sections.push("""
      <section>
      <svg xmlns='http://www.w3.org/2000/svg' width='{paper.width}mm' height='{paper.height}mm' viewBox='0 0 {paper.width} {paper.height}' font-family='sans-serif'>
      <g font-size='{number(title_font)}' font-weight='bold'>{title}</g>
      <g font-size='{number(note_size)}'>
      {count}{label(millimeters(28, 7), page.place)}{label(millimeters(62, 7), summary)}{ruler}</g>
      {page.body}</svg>
      </section>

      """)
  }

  size: Html = match paper {
    :a4 => "<style>@page \{ size: A4 portrait; margin: 0 }</style>"
    :letter => "<style>@page \{ size: letter portrait; margin: 0 }</style>"
  }

  html: Html = """
    <!doctype html>
    <html lang='en'>
    <head>
    <meta charset='utf-8'/>
    <title>{name}: pin pages</title>
    {size}
    <style>
    body \{ margin: 0; background: #fff }
    section \{ padding: 10.5mm 0 0 10.5mm; break-inside: avoid }
    section + section \{ break-before: page }
    svg \{ display: block }
    </style>
    </head>
    <body>
    {sections}</body>
    </html>

    """
  html.into_text()
}
