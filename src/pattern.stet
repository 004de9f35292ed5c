// pins.svg: the life-size pricking on one page, under its title and above its key and a ruler.
import markup
import vectors { vec2 }
import ./drawing { Area, label, note_size, number, ruler, title_size }
import ./ground { Ground }
import ./key { dot_room }
import ./pricking { Pricking }
import ./sheet
import ./strip { Strip }

const margin = 9.0

pub fn draw(ground: Ground, strip: Strip) -> Text {
  area = Area.around(ground, strip)
  pricking = Pricking(ground, strip)
  summary = sheet.summary(ground, strip)
  title_at = area.low - vec2(0.0, 14.0)
  key_at = vec2(area.low.x, area.high.y + 8.0)
  key_column = pricking.key.in_one_column(key_at)
  ruler_at = key_at + vec2(0.0, key_column.size.y + 1.0)

  // The summary has no dot, but it gets as much room as a line of the key would.
  summary_width = dot_room + drawing.text_width(summary, note_size)
  heading_width = max(drawing.title_width(ground.name, title_size), summary_width)
  right = max(area.high.x, area.low.x + max(heading_width, key_column.size.x))
  framed = Area { low: title_at, high: vec2(right, ruler_at.y) }.grown(margin)

  // A number with letters can be wider than the margin.
  page = pricking.with_room_for_numbers(framed)
  body: Html = """
    <g font-size='{number(title_size)}' font-weight='bold'>{label(title_at, ground.name)}</g>
    <g font-size='{number(note_size)}'>
    {label(title_at + vec2(0.0, 5.5), summary)}{key_column.rows}{ruler(ruler_at)}</g>
    {pricking.draw(page)}
    """
  drawing.document("{ground.name}: pin pattern", page, 1.0, "#ffffff", body)
}
