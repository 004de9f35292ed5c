// Follows the threads in a preview by eye, and holds what's seen against the printed sheet.
import ./drawing { Area, Spot }
import ./reading { Sheet, attribute }

// A thread passes another. Threads are numbered from 0.
pub data Meeting { other: Int, is_over: Bool, goes_right: Bool }

// `row` is the position in the sheet of the pin where it happens. The pin holds everything from its
// first cross to its last.
pub data Worked { row: Int, is_held: Bool, meeting: Meeting }

// Works the sheet with bobbins, and returns whom each thread passes, from top to bottom.
pub fn meetings_worked(sheet: Sheet) -> List<List<Worked>> {
  var bobbins = List.filled_by(sheet.threads.size, thread => thread)
  var met = List.filled(bobbins.size, List<Worked>())
  for done, row in sheet.rows {
    expect row.pairs == [row.pairs[0]] or row.pairs == [row.pairs[0], row.pairs[0] + 1]
    for i, letter in row.moves.bytes {
      is_held = row.moves.bytes[..i + 1].has('C') and row.moves.bytes[i..].has('C')
      (first, last) = (2 * row.pairs[0] - 2, 2 * row.pairs[row.pairs.size - 1] - 2)
      lefts: List<Int> = match letter {
        'C' => [first + 1]
        'T' => row.pairs.map(pair => 2 * pair - 2)
        'L' => [first]
        'R' => [last]
        else => []
      }

      for at in lefts {
        (left, right) = (bobbins[at], bobbins[at + 1])
        is_cross = letter == 'C'
        for (thread, other, goes_right) in [(left, right, true), (right, left, false)] {
          meeting = Meeting { other, is_over: goes_right == is_cross, goes_right }
          met[thread].push(Worked { row: done, is_held, meeting })
        }

        bobbins.swap(at, at + 1)
      }
    }
  }

  for thread, row in sheet.threads { expect bobbins[row.ends_at - 1] == thread }
  met
}

// The points of a path's curves.
pub fn points_in(path: Str) -> List<Spot> {
  path.replace("M", " ").replace("C", " ").words().map(word => reading.point(word))
}

// Straight pieces along each curve. Their ends avoid those of the curves, where threads cross.
pub fn flattened(points: [Spot], stops: [F64]) -> List<Spot> {
  var flat: List<Spot> = [points[0]]
  for i in 0..points.size - 1 by 3 {
    for t in stops {
      u = 1.0 - t
      flat.push(
        points[i] * (u * u * u)
          + points[i + 1] * (3.0 * u * u * t)
          + points[i + 2] * (3.0 * u * t * t)
          + points[i + 3] * (t * t * t)
      )
    }
  }

  flat + [points[points.size - 1]]
}

// Threads can pass within a hair of each other, where longer pieces would cut across.
const fine_stops = List.filled_by(100, i => 0.005 + 0.01 * F64(i))

// An unbroken line of color.
data Stroke { thread: Int, width: F64, points: List<Spot>, bounds: Area }

// In the order that they're painted. Each thread needs a color of its own. This leaves out the
// outlines, which take their width from their group.
fn strokes_in(svg: Str, sheet: Sheet) -> List<Stroke> {
  var strokes = List<Stroke>()
  for tag in reading.paths(svg) {
    if not tag.contains(" stroke-width='") { continue }
    color = attribute(tag, "stroke")
    thread = sheet.threads.find_where(row => row.color == color) else panic("no thread is {color}")
    path = attribute(tag, "d")
    for part in path.split('M') {
      if part.is_empty() { continue }
      points = flattened(points_in(part), fine_stops)
      var bounds = Area.at(points[0])
      for point in points { bounds = bounds.joined(Area.at(point)) }
      strokes.push(Stroke { thread, width: reading.measure(tag, "stroke-width"), points, bounds })
    }
  }

  strokes
}

// A straight piece of a whole thread.
data Piece { thread: Int, index: Int, start: Spot, end: Spot }

// How far along this piece the other one crosses it, from 0 to 1.
fn Piece.crossed_by(self, other: Piece) -> F64? {
  along = other.end - other.start
  (before, after) = (along.cross(@start - other.start), along.cross(@end - other.start))
  if (before > 0.0) == (after > 0.0) { none } else { before / (before - after) }
}

fn Stroke.covers(self, at: Spot) -> Bool {
  if not @bounds.grown(@width).touches(Area.at(at)) { return false }
  for i in 1..@points.size {
    along = @points[i] - @points[i - 1]
    share = ((at - @points[i - 1]).dot(along) / along.length_squared()).clamp(0.0, 1.0)
    if (@points[i - 1] + along * share - at).length() < @width / 2.0 { return true }
  }

  false
}

// The thread whose color is seen at a point.
pub fn thread_seen(svg: Str, sheet: Sheet, at: Spot) -> Int {
  top_thread(strokes_in(svg, sheet), at)
}

fn top_thread(strokes: [Stroke], at: Spot) -> Int {
  (strokes.last_where(stroke => stroke.covers(at)) else panic("nothing is painted there")).thread
}

// A place where the middle lines of two threads cross, or a thread crosses itself.
pub data Sighting { at: Spot, distance: F64, meeting: Meeting }

// What each thread passes in the picture, from its start to its end. Where two cross, a thread is
// over only if its color is seen there, with all the threads painted at their full width.
pub fn sightings(svg: Str, sheet: Sheet) -> List<List<Sighting>> {
  strokes = strokes_in(svg, sheet)
  var pieces = List<Piece>()
  for thread in 0..sheet.threads.size {
    whole = strokes.filter(stroke => stroke.thread == thread).max_by(stroke => stroke.points.size)
      else panic("thread {thread} isn't drawn")
    for index in 1..whole.points.size {
      pieces.push(Piece { thread, index, start: whole.points[index - 1], end: whole.points[index] })
    }
  }

  heading = svg.cut('>').0
  expect pieces.all(piece => reading.is_on_page(heading, piece.start))
  pieces.sort_by(piece => min(piece.start.y, piece.end.y))
  var seen = List.filled(sheet.threads.size, List<Sighting>())
  for i, one in pieces {
    for other in pieces[i + 1..] {
      if min(other.start.y, other.end.y) > max(one.start.y, one.end.y) { break }
      if one.thread == other.thread and (one.index - other.index).abs() == 1 { continue }
      (some(along_one), some(along_other)) =
        (one.crossed_by(other), other.crossed_by(one)) else continue
      at = one.start.mix(one.end, along_one)
      top = top_thread(strokes, at)
      for (piece, along, across) in [(one, along_one, other), (other, along_other, one)] {
        goes_right = (piece.end - piece.start).cross(across.end - across.start) > 0.0
        meeting = Meeting { other: across.thread, is_over: top == piece.thread, goes_right }
        seen[piece.thread].push(Sighting { at, distance: F64(piece.index) + along, meeting })
      }
    }
  }

  seen.map(passes => passes.sorted_by(pass => pass.distance))
}
