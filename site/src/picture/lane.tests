fn distance(from: Point, to: Point) -> F64 {
  ((to.x - from.x) * (to.x - from.x) + (to.y - from.y) * (to.y - from.y)).sqrt()
}

fn hill_points(bends: Int) -> List<Point> {
  lane = Lane(F64(bends))
  List.filled_by((bends + 1) * 10 + 1, tenth => lane.at(4.0 + F64(tenth) / 10.0))
}

fn length(points: [Point]) -> F64 {
  var total = 0.0
  for index in 1..points.size { total += distance(points[index - 1], points[index]) }
  total
}

test "each bend makes the lane longer and the house farther off, and it all stays in the picture" {
  for bends in 1..=60 {
    expect length(hill_points(bends)) > length(hill_points(bends - 1))
    expect Lane(F64(bends)).house().y < Lane(F64(bends - 1)).house().y
    expect hill_points(bends).all(point => 0.0 < point.x < width and 200.0 < point.y < height)
  }
}

test "the bends go left and right by turns, as the story says, and end at the house" {
  lane = Lane(3.0)
  expect [5.0, 6.0, 7.0].map(stop => lane.at(stop).x < lane.house().x) == [true, false, true]
  expect lane.at(8.0) == lane.house() and lane.at(9.5) == lane.house()
}

test "the village stays where it is" {
  for stop in 0..village_stops { expect Lane(7.3).at(F64(stop)) == village[stop * 2] }
}

test "the house doesn't jump as a bend starts or finishes growing" {
  expect distance(Lane(2.0).house(), Lane(2.001).house()) < 0.1
  expect distance(Lane(2.999).house(), Lane(3.0).house()) < 0.1
}
