type Step = Int where 0 <= it <= 4

fn feeds_of(pairs: [(Step, Step)]) -> List<Feed> { pairs.map(((from, to)) => Feed { from, to }) }

test "a step waits for its feeders, and for nothing else" {
  expect find(5, feeds_of([(3, 0), (4, 3), (2, 1)])) == [4, 3, 0, 2, 1]
  expect find(0, []) == []
}

test "a step that feeds itself is a circle" {
  expect find(2, feeds_of([(1, 1)])) fails Circle { steps: [1] }
}

test "the answer is a workable order, or else a circle that's really there" (
  pairs: List<(Step, Step)>,
) {
  feeds = feeds_of(pairs)
  order = find(5, feeds) catch circle {
    expect circle.steps.size > 0
    for i, from in circle.steps {
      expect feeds.has(Feed { from, to: circle.steps[(i + 1) % circle.steps.size] })
    }

    return
  }

  expect order.sorted() == [0, 1, 2, 3, 4]
  for feed in feeds {
    expect order[..order.find(feed.to) else panic("it is missing")].has(feed.from)
  }
}
