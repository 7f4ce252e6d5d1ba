fn sample(seed: Int, aspect: F32) -> Valley {
  var rng = random.new(seed)
  Valley.new(aspect, edit rng)
}

test "a valley of any shape has plenty of fields, each with its own house on it" {
  valley = sample(each(0..8), each(0.1, 1.0, 1.8, 9.0))
  expect 150 <= valley.fields.size <= 240
  for id, field in valley.fields {
    expect valley.field_at(field.house) == id
    expect depth_in(field.outline, field.house) > 1
  }
}

test "lanes join every corner of the valley, and none runs along the river" {
  valley = sample(each(0..8), each(0.5, 1.8))
  network = valley.network
  ways = network.ways_to([valley.fields[0].gates[0]], lane => network.lanes[lane].meters)
  expect valley.fields.all(field => field.gates.all(gate => ways.costs[gate] is not none))
  expect not network.lanes.any(lane => valley.river.has(lane.from) and valley.river.has(lane.to))
}
