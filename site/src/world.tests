// Returns how many seconds that took.
fn World.run_until_settled(edit self, seconds: F32 = 0.1) -> F64 {
  began = @time
  while not @market.is_settled() {
    expect @time - began < 120
    @step(seconds)
  }

  @time - began
}

test "the letters settle the market within a minute, and then there are none left" {
  var world = World.new(each(1..7), 1.8), at_once = copy world.market
  at_once.settle()
  expect world.post.letters.size == world.crops.size
  expect 5 < world.run_until_settled() < 60
  expect world.post.letters.is_empty()
  for mill in 0..tastes.mill_count { expect world.market.held_at(mill) == at_once.held_at(mill) }
}

test "a mill hears an offer only once its letter has arrived" {
  var world = World.new(1, 1.8)
  letter = copy world.post.letters[0]
  world.step(letter.travel_seconds() - letter.age - 0.01)
  expect world.market.growers[letter.field].standing == :applying(letter.mill)
  world.step(0.02)
  expect world.market.growers[letter.field].standing != :applying(letter.mill)
}

test "carts roll only once offers have settled, one from each placed field to its own mill" {
  var world = World.new(each(1..4), 1.8)
  while not world.market.is_settled() {
    expect world.haul.carts.is_empty()
    world.step(0.1)
  }

  while world.season is not :night(_) { world.step(0.1) }
  for id, grower in world.market.growers {
    carts = world.haul.carts.filter(cart => cart.field == id)
    expect carts.map(cart => cart.mill)
      == (if grower.standing is :held(mill) { [mill] } else { [] })
    for cart in carts {
      expect cart.route.at(0) == world.valley.fields[id].house
      expect cart.route.at(9999) == world.position_of(cart.mill)
    }
  }

  for (mill, site) in world.layout.built() { expect world.haul.delivered_to(mill) == site.places }
}

test "after the night comes a new year, with new crops and nobody held" {
  var world = World.new(1, 1.8)
  crops = copy world.crops
  while world.year == 1 and world.time < 120 { world.step(0.1) }
  expect world.year == 2 and world.darkness == 1 and world.crops != crops
  expect world.market.growers.all(grower => grower.standing is :applying(_))
  expect world.market.growers.map(grower => grower.farm.grain) == world.crops
  _ = world.run_until_settled()
  expect world.darkness == 0 and world.traces.mown.all(part => part == 0)
}
