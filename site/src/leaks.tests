import ./tastes { Farm }

// A farm of wheat that reaches the first few mills, at these distances.
fn farm(distances: [u32?]) -> Farm {
  var built = Farm { grain: :wheat, distances: [none; mill_count] }
  for mill, distance in distances { built.distances[mill] = distance }
  built
}

fn settled(farms: [Farm]) -> Market {
  var market = Market.new([Mill { places: 1, favorite: :wheat }; mill_count], farms)
  market.settle()
  market
}

test "a leak springs where it would move the most growers, and nowhere if it would move none" {
  // The grower at mill 1 would displace the one at mill 2, who would displace the one at mill 3.
  chain = [farm([1]), farm([none, 1, 2]), farm([none, none, 3, 4]), farm([none, none, none, 5])]
  expect settled(chain).standings() == [:held(0), :held(1), :held(2), :held(3)]
  expect most_telling(settled(chain)) == 1
  expect most_telling(settled([farm([])])) is none
}
