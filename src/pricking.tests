test "a pair's line runs through its pins, with an arrow where it doesn't go down" {
  expect pair_line([vec2(0.0, 0.0), vec2(0.0, 5.0), vec2(5.0, 5.0)], 1.0).text()
    == "<path d='M0,0 0,5 5,5M2,5.6 3,5 2,4.4'/>\n"
}

test "a window has the steps of a lane that reach it, even from pins outside it" {
  lane = [0.0, 10.0, 20.0, 30.0, 11.0, 5.0].map(y => vec2(1.0, y))
  window = Area { low: vec2(0.0, 12.0), high: vec2(2.0, 18.0) }
  expect stretches_in(lane, window) == [copy lane[1..3], copy lane[3..5]]
  expect stretches_in(lane, window.grown(20.0)) == [lane]
}
