import ./trials { run_until }
import ./world { World }

test "a cart drives from its house to its mill, is counted only there, and drives home" {
  var world = World.new(1, 1.8)
  world.hurry()
  run_until(edit world, it => it.season == :hauling)
  var harvest = Haul { carts: [world.haul.carts[each(0, 57, 120)]] }
  start = copy harvest.carts[0]
  (house, mill) = (world.valley.fields[start.field].house, world.position_of(start.mill))
  expect not start.is_out() and start.mown() == 0

  // It has mown its field by the time that it leaves.
  while not harvest.carts[0].is_out() { harvest.step(0.01) }
  expect harvest.carts[0].mown() == 1 and (harvest.carts[0].position() - house).length() < 0.4

  while harvest.carts[0].distance() < start.route.length {
    expect harvest.delivered_to(start.mill) == 0 and not harvest.is_in()
    expect harvest.roll() >= 0
  }

  expect harvest.delivered_to(start.mill) == 1 and harvest.is_in()
  expect (harvest.carts[0].position() - mill).length() < 0.4

  while harvest.carts[0].is_out() { expect harvest.roll() <= 0 }
  expect harvest.delivered_to(start.mill) == 1
  expect (harvest.carts[0].position() - house).length() < 0.4
}

// Rolls a lone cart for a moment, and returns how much nearer it has come to its mill.
fn Haul.roll(edit self) -> F32 {
  before = copy @carts[0]
  expect before.is_out()
  @step(0.01)
  cart = @carts[0]
  expect (cart.position() - cart.route.at(cart.distance())).length() < 0.4
  expect (cart.distance() - before.distance()).abs() < 0.3
  cart.distance() - before.distance()
}
