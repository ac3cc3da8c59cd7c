import sim

fn expect_plain_spans(stations: Stations, xs: [Coordinate], offset: Coordinate, ranges: [Range]) {
  var spans = Spans(xs.size)
  stations.find_within(xs, offset, ranges, edit spans)
  for ball, x in xs {
    (span, range) = (spans.at(ball), ranges[ball])
    expect span.end <= stations.count
    for index in 0..Int(stations.count) {
      across = stations.at(index) - x
      is_near = range >= 0 and across * across + offset * offset <= range * range
      expect (span.start <= index < span.end) == is_near
    }
  }
}

test "a span has just the stations in range" (
  step: Step,
  offset: Coordinate,
  balls: [(Coordinate, Range)],
) {
  stations = sim.one_of([Stations.spaced(step), Stations.only(step)])
  expect_plain_spans(stations, balls.map(ball => ball.0), offset, balls.map(ball => ball.1))
}

test "a station exactly on the circle is in range" {
  // 3, 4, 5 triangles, and circles that only touch the line.
  stations = Stations.spaced(each(10, 100, 300, 7000))
  offset: Coordinate = each(0, 400, 500, 4000)
  ranges: List<Range> = [-1, 0, 399, 400, 499, 500, 501, 4999, 5000, 5001, max_range_mm]
  expect_plain_spans(
    stations,
    List.filled(ranges.size, Coordinate(each(0, 3000, 8000))),
    offset,
    ranges,
  )
}

test "the root is exact on both sides of every square" {
  expect square_root(0) == 0
  for root in i32(1)..=max_range_mm {
    expect square_root(root * root) == root and square_root(root * root - 1) == root - 1
  }
}

test "dividing by a float is exact at and beside every station" (step: Step) {
  stations = Stations.spaced(step)
  for index in 0..Int(stations.count) {
    place = stations.at(index)
    expect stations.count_before(place) == index and stations.count_before(place + 1) == index + 1
  }
}

test "stations cover the court" {
  expect Stations.spaced(100).count == 81 and Stations.spaced(100).at(80) == 8000
  expect Stations.spaced(3000).count == 3 and Stations.spaced(3000).at(2) == 6000
}
