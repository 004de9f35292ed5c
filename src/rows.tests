fn order_of(places: [(Int, Int)], feeds: [(Size, Size)]) -> List<Size> {
  find(places.map(((x, y)) => Point { x, y }), feeds.map(((from, to)) => Feed { from, to }))
}

test "a higher pin comes first, and then the one on the left" {
  expect order_of([(0, 1), (5, 0), (-1, 1), (2, 0), (9, -1)], []) == [4, 3, 1, 2, 0]
  expect order_of([], []) == []
}

test "a pin waits for a lower one that feeds it, and doesn't hurry it" {
  expect order_of([(0, 0), (1, 0), (0, 1), (1, 1), (2, 1)], [(3, 0)]) == [1, 2, 3, 0, 4]
}

test "a pin that's fed twice is worked once" {
  expect order_of([(0, 0), (1, 0), (0, 1)], [(0, 2), (1, 2), (1, 2)]) == [0, 1, 2]
}
