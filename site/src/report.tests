test "a field's card says when it's unplaced, and why" {
  var world = World.new(1, 1.8)
  first = world.market.growers[0].standing.mill() else panic("it has a road")
  expect about_field(world, 0) == "It's waiting to hear from {liveries.of(first).title} Mill."

  world.hurry()
  for id, grower in world.market.growers {
    expect (about_field(world, id) == "It's unplaced, since every mill in reach chose other carts.")
      == (grower.standing == :unplaced)
  }

  var plan = copy world.layout
  plan.sites.fill(none)
  world.rebuild(plan)
  expect about_field(world, 0) == "It's unplaced, since no road leads from it to a mill."
}
