import ./subjects
import ./trials {
  change, clover, cornflower, heather, leaking_valley, marigold, mint, poppy, resize,
}

test "a field's card says when it's unplaced, and why" {
  var world = World.new(1, 1.8)
  first = world.market.growers[0].standing.mill() else panic("it has a road")
  expect about_field(world, 0) == "It's waiting to hear from {liveries.of(first).title} Mill."

  world.hurry()
  for id, grower in world.market.growers {
    expect (about_field(world, id) == "It's unplaced, since every mill in reach chose other carts.")
      == (grower.standing == :unplaced)
  }

  change(edit world, (edit plan) => plan.sites.fill(none))
  expect about_field(world, 0) == "It's unplaced, since no road leads from it to a mill."
}

test "a field's card doesn't say that a mill with free places chose other carts" {
  var world = World.new(1, 1.8)
  world.hurry()
  resize(edit world, cornflower, 20)
  waiting = world.market.wanted_by(cornflower)
  unplaced = waiting.first_where(id => world.market.growers[id].standing == :unplaced)
  expect about_field(world, unplaced else panic("all are placed"))
    == "It's unplaced for now, but Cornflower Mill has room."
  held = waiting.first_where(id => world.market.growers[id].standing is :held(_))
    else panic("none is held")
  own = liveries.of(world.market.growers[held].standing.mill() else panic("it's held")).title
  expect about_field(world, held)
    == "It goes to {own} Mill for now, but Cornflower Mill is nearer and has room."
}

// The grower that Poppy Mill turns out has no other choice, so no offer is made.
test "a change that settles at once isn't told as new offers, even if time stands still" {
  var world = World.new(1, 1.8)
  world.hurry()
  resize(edit world, poppy, -1)
  world.stand_still(1)
  expect tally(world).applying == 0 and headline(world) == settled_words
}

test "a field's card says when a leak has closed a mill's only place" {
  var world = leaking_valley(), plan = copy world.layout
  for mill in [poppy, marigold, heather, mint, clover] { plan.sites[mill] = none }
  world.rebuild(plan)
  resize(edit world, cornflower, -28)
  world.hurry()
  expect tally(world).unplaced == 171
  for id in 0..171 {
    expect about_field(world, id)
      == "It's unplaced, since a leak has closed Cornflower Mill's only place."
  }
}

test "whichever mills stand beside one that a leak has shut, each card blames the right ones" {
  var world = leaking_valley(), plan = copy world.layout
  for mill in [poppy, marigold, mint] {
    if each(true, false) { plan.sites[mill] = none }
  }

  world.rebuild(plan)
  resize(edit world, cornflower, each(-28, -27))
  world.hurry()
  for id, grower in world.market.growers {
    choices = subjects.choices_of(world.market, id).filter(it => it.outcome == :waiting)
    loads = choices.map(it => world.market.held_at(it.mill))
    leak = "a leak has closed Cornflower Mill's only place"
    since = match (loads.has(0), loads.any(load => load > 0), grower.standing == :unplaced) {
      (false, false, _) => "which is its nearest."
      (false, true, false) => "since the nearer ones chose other carts."
      (false, true, true) => "since every mill in reach chose other carts."
      (true, false, _) => "since {leak}."
      (true, true, false) => "since {leak}, and the other nearer ones chose other carts."
      (true, true, true) => "since {leak}, and every other mill in reach chose other carts."
    }

    expect about_field(world, id).cut_text(", ").1 == since
  }
}
