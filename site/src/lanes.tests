import shading { vec2 }

test "the shortest way goes round a lane that can't be used" {
  corners = [vec2(0, 0), vec2(4, 0), vec2(4, 1), vec2(0, 4), vec2(9, 9)]
  network = Network.new(corners, [[0, 1, 2, 3]], (_, _) => true)
  open = network.ways_to([0], lane => network.lanes[lane].meters)
  expect open.costs == [0, 100, 125, 100, none]
  expect open.path_from(2) == [2, 1, 0] and network.lanes_along([2, 1, 0]) == [1, 0]

  cut = network.ways_to([0], lane => if lane == 0 { none } else { network.lanes[lane].meters })
  expect cut.costs == [0, 250, 225, 100, none]
  expect cut.path_from(1) == [1, 2, 3, 0] and cut.path_from(4) == [4]
}
