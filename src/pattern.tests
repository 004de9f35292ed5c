import ./ground { Spacing }
import ./samples

// The value of an attribute in a line of SVG.
fn attribute(line: Str, name: Str) -> Str {
  (_, some(rest)) = line.cut_text(" {name}='") else panic("there's no {name} in {line}")
  rest.cut('\'').0
}

test "each pin is drawn once, at life size, with its number in the working order" {
  for sample in samples.all() {
    ground = Ground { ..sample, pairs: 5, repeats: 2, grid: Spacing { across: 3.0, down: 4.0 } }
    strip = Strip(ground)
    svg = draw(ground, strip)
    (_, some(drawn)) = svg.cut_text("<g fill='#4a5563'>") else panic("there are no pins")
    dots = drawn.lines().filter(line => line.starts_with("<circle"))
    expect dots.size == strip.steps.size
    for done, dot in dots {
      step = strip.steps[strip.order[done]]
      expect attribute(dot, "cx") == "{3 * step.place.x}"
        and attribute(dot, "cy") == "{4 * step.place.y}"
      expect dot.ends_with(">{done + 1}</text>")
      expect (attribute(dot, "fill") == "#ffffff") == (step.work == :turn)
    }

    view = attribute(svg, "viewBox").words().list()
    expect attribute(svg, "width") == "{view[2]}mm" and attribute(svg, "height") == "{view[3]}mm"
  }
}

test "a pair's line runs through its pins, with an arrow where it doesn't go down" {
  expect pair_line([vec2(0.0, 0.0), vec2(0.0, 5.0), vec2(5.0, 5.0)], 1.0).text()
    == "<path d='M0,0 0,5 5,5M2,5.6 3,5 2,4.4'/>\n"
}

test "a ground's name can't add markup" {
  ground = Ground { ..samples.all()[0], name: "<script>&" }
  svg = draw(ground, Strip(ground))
  expect svg.contains("&lt;script&gt;&amp;") and not svg.contains("<script")
}

test "stitches that are worked differently have different inks" {
  var ground =
    copy samples.all().first_where(sample => sample.stitches.size == 12) else panic("no rose")
  for twists, edit stitch in ground.stitches {
    stitch.moves = [moves.Move.cross, :pin] + List.filled(twists, moves.Move.twist)
  }

  dots = Key(Strip(ground)).captions.values().filter(dot => not dot.is_hollow)
  expect Set.of(dots.map(dot => dot.ink)).size == 12
}

test "longer numbers are written smaller" {
  ground = samples.sketch("1,2", ["a 0,0 0,1 1,0", "b 0,1 -1,1 0,2"])
  long = Ground { ..ground, repeats: 40 }
  expect draw(ground, Strip(ground)).contains("font-size='1.5' text-anchor")
  expect draw(long, Strip(long)).contains("font-size='1.125' text-anchor")
}
