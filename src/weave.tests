import ./samples
import ./tracing

fn laid(ground: Ground) -> List<List<Pass>> {
  strip = Strip(ground)
  lay_threads(ground, strip, tracing.follow(strip))
}

test "a cross goes left over right, and a twist right over left" {
  threads = laid(Ground { ..samples.torchon("CT"), pairs: 2, repeats: 1, edge: [:pin] })
  expect threads.map(passes => passes.map(pass => pass.level)) == [
    [Level.end, :under, :end],
    [Level.end, :over, :under, :end],
    [Level.end, :under, :over, :end],
    [Level.end, :over, :end],
  ]
}

test "a half stitch crosses at its pin" {
  threads = laid(Ground { ..samples.torchon("CT"), pairs: 4, repeats: 2 })
  expect (threads[5][1].at - vec2(10.0, 0.0)).length() < 0.001
}
