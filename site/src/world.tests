import ./meddling { drastic, meddle, random_valley, slight }
import ./report
import ./tastes { mill_count }
import ./trials {
  change, cornflower, fresh_valley, leaking_valley, marigold, poppy, resize, run_until,
  run_until_night, run_until_settled,
}

test "the letters settle the market within a minute, and then there are none left" {
  var world = World.new(each(1..7), 1.8), at_once = copy world.market
  at_once.settle()
  expect world.post.letters.size == world.crops.size
  run_until_settled(edit world)
  expect 5 < world.time < 60
  expect world.post.letters.is_empty()
  for mill in 0..mill_count { expect world.market.held_at(mill) == at_once.held_at(mill) }
}

test "a real valley has ties, so settling at once can end otherwise than waiting does" {
  var waited = World.new(92, 1.94), hurried = copy waited
  hurried.hurry()
  run_until_settled(edit waited)
  expect hurried.market.count_moved_since(waited.market.standings()) == 3
}

test "a mill hears an offer only once its letter has arrived" {
  var world = World.new(1, 1.8)
  letter = copy world.post.letters[0]
  world.step(letter.travel_seconds() - letter.age - 0.01)
  expect world.market.growers[letter.field].standing == :applying(letter.mill)
  world.step(0.02)
  expect world.market.growers[letter.field].standing != :applying(letter.mill)
}

test "carts roll only once offers have settled, one from each placed field to its own mill" {
  var world = World.new(each(1..4), 1.8)
  while not world.market.is_settled() {
    expect world.haul.carts.is_empty()
    world.step(0.1)
  }

  run_until_night(edit world)
  for id, grower in world.market.growers {
    carts = world.haul.carts.filter(cart => cart.field == id)
    expect carts.map(cart => cart.mill)
      == (if grower.standing is :held(mill) { [mill] } else { [] })
    for cart in carts {
      expect cart.route.at(0) == world.valley.fields[id].house
      expect cart.route.at(9999) == world.position_of(cart.mill)
    }
  }

  for (mill, site) in world.layout.built() { expect world.haul.delivered_to(mill) == site.places }
}

test "after the night comes a new year, with new crops and nobody held" {
  var world = World.new(1, 1.8)
  crops = copy world.crops
  run_until(edit world, it => it.year > 1, most_seconds: 120)
  expect world.year == 2 and world.darkness == 1 and world.crops != crops
  expect world.market.growers.all(grower => grower.standing is :applying(_))
  expect world.market.growers.map(grower => grower.farm.grain) == world.crops
  run_until_settled(edit world)
  expect world.darkness == 0 and world.traces.mown.all(part => part == 0)
}

// A settled valley in which the grower that Poppy Mill likes least has no other choice.
fn narrower_valley() -> World {
  var world = World.new(1, 1.8)
  world.hurry()
  world.step(0.1)
  world
}

test "one place fewer turns out one cart, and leaves one more grower unplaced" {
  var world = narrower_valley()
  resize(edit world, each(0..6), -1)
  expect world.traces.slips.size == 1

  // If that mill was the grower's last choice, it has nobody to write to.
  ousted = world.traces.slips[0].field
  has_choices = world.market.growers[ousted].standing != :unplaced
  expect world.post.letters.map(letter => letter.field) == (if has_choices { [ousted] } else { [] })
  run_until_settled(edit world)
  expect world.market.standings().count(it => it == :unplaced) == 3
  expect world.moved_count() == world.traces.threads.size + 1
}

test "a thread runs from each grower that moves to the next, through offers or through calls" {
  by = each(-1, 1)
  var longest = 0
  for mill in 0..6 {
    var world = narrower_valley()
    run_until(edit world, it => it.traces.threads.is_empty() and it.season == :hauling)
    before = world.market.standings()
    resize(edit world, mill, by)
    run_until_settled(edit world)
    (after, threads) = (world.market.standings(), world.traces.threads)
    for k in 1..threads.size { expect threads[k].from == threads[k - 1].to }

    // A grower that's turned out takes the next one's place, and one that's called leaves it one.
    for thread in threads {
      (taker, leaver) = if by < 0 { (thread.from, thread.to) } else { (thread.to, thread.from) }
      expect after[taker] == before[leaver]
    }

    longest = max(longest, threads.size)
  }

  expect longest >= 2
}

test "growers that have moved are counted from where they last settled" {
  var world = World.new(1, 1.8)
  resize(edit world, poppy, 1)
  expect world.moved_count() is none
  world.hurry()
  before = world.market.standings()
  resize(edit world, cornflower, -5)
  expect not world.market.is_settled()
  resize(edit world, marigold, -1)
  expect world.moved_count() == 6 and world.market.count_moved_since(before) == 6
}

// A road in the middle of nowhere, which is no use to anyone.
fn World.pave_a_lonely_lane(edit self) {
  lonely = @valley.network.lanes.find_where(
    lane => not @layout.has_road_at(@valley, lane.from)
      and not @layout.has_road_at(@valley, lane.to)
  )
  change(edit self, (edit plan) => plan.pave([lonely else panic("every lane meets a road")]))
}

test "a change stops the carts, unless it makes no difference to them" {
  var world = narrower_valley()
  run_until(edit world, it => it.haul.carts.any(cart => cart.is_out()))
  world.pave_a_lonely_lane()
  expect world.season == :hauling and world.moved_count() == 0

  resize(edit world, poppy, 1)
  expect world.season == :bargaining and world.haul.carts.is_empty()
}

// Whether a route goes from a field's house to one of its gates, and then by road to a mill.
fn World.keeps_to_roads(self, route: atlas.Route, field: Size, mill: MillId) -> Bool {
  network = @valley.network
  var corner = @valley.fields[field].gates.first_where(
    gate => network.corners[gate] == route.points[1]
  ) else return false
  for point in route.points[2..] {
    ends = network.lanes_at[corner]
      .filter(lane => @layout.is_road[lane])
      .flat_map(lane => [network.lanes[lane].from, network.lanes[lane].to])
    corner = ends.first_where(end => network.corners[end] == point) else return false
  }

  route.points[0] == @valley.fields[field].house
    and @layout.sites[mill] is some(site)
    and site.corner == corner
}

// Taking a place from Poppy Mill turns out a grower that has no other choice. So the market is
// settled at once, and only the carts are out of date.
test "a mill that loses a place during the haul or the night gets one cart fewer the next year" {
  var world = narrower_valley()
  if each(false, true) {
    run_until_night(edit world)
  } else {
    run_until(edit world, it => it.haul.delivered_to(poppy) > 0)
  }

  resize(edit world, poppy, -1)
  expect world.market.is_settled() and world.season == :bargaining and world.haul.carts.is_empty()
  run_until_night(edit world)
  expect world.year == 2 and world.haul.delivered_to(poppy) == 35
}

test "a cut that only makes a detour sends the carts out again, by the roads that are left" {
  var world = narrower_valley()
  run_until(edit world, it => it.haul.carts.any(cart => cart.is_out()))
  before = copy world
  for lane, is_road in before.layout.is_road {
    if not is_road { continue }
    world = copy before
    change(edit world, (edit plan) => plan.cut([lane]))
    is_in_use = before.haul.carts.any(it => not world.keeps_to_roads(it.route, it.field, it.mill))
    if is_in_use and world.market.is_settled() and world.moved_count() == 0 { break }
  }

  expect world.market.is_settled() and world.market.standings() == before.market.standings()
  expect world.season == :bargaining and world.haul.carts.is_empty()
  run_until_night(edit world)
  expect world.haul.carts.size == before.haul.carts.size
  expect world.haul.carts.all(cart => world.keeps_to_roads(cart.route, cart.field, cart.mill))
}

test "one more place at night begins the next year, in which every cart rolls with the same crop" {
  var world = narrower_valley()
  run_until_night(edit world)
  before = copy world
  world.pave_a_lonely_lane()
  expect world.season == before.season and world.haul == before.haul

  resize(edit world, poppy, 1)
  expect world.season == :bargaining and world.haul.carts.is_empty()
  run_until(edit world, it => it.season == :hauling)
  expect world.year == 2 and world.crops == before.crops and world.darkness == 0
  expect world.haul.carts.size == before.haul.carts.size + 1
  expect world.haul.carts.all(cart => cart.age < 0)
  run_until_night(edit world)
  expect world.haul.delivered_to(poppy) == 37 and world.haul.carts.all(cart => cart.has_delivered())
}

test "with no mills or no roads, growers are unplaced and the years still turn" {
  var world = World.new(1, 1.8)
  for _ in 0..80 { world.step(0.1) }
  change(edit world, (edit plan) => plan.is_road.fill(false))
  run_until_settled(edit world)
  for id, grower in world.market.growers {
    is_next_door =
      world.layout.built().any(((_, site)) => world.valley.fields[id].gates.has(site.corner))
    expect (grower.standing is :held(_)) == is_next_door
  }

  change(edit world, (edit plan) => plan.sites = [none; mill_count])
  expect world.market.standings().all(it => it == :unplaced)
  for _ in 0..400 { world.step(0.1) }
  expect world.year > 2
}

test "however the viewer meddles, letters keep to the roads, and the market catches up and settles" {
  set_time_limit(2m)
  seed = each(1..9)
  var world = World.new(seed, 1.8), rng = random.new(seed)
  land = copy world.valley
  for _ in 0..12 {
    for _ in 0..rng.below(40) { world.step(0.1) }
    meddle(edit world, edit rng, drastic)
    map = Atlas.new(land, world.layout)
    expect world.market.mills == world.layout.mills()
    expect world.market.growers.map(grower => grower.farm) == map.farms(land, world.crops)
    expect world.post.letters.all(it => it.route == map.route(land, it.field, it.mill))
    expect world.traces.slips.all(slip => world.layout.sites[slip.mill] is not none)
  }

  run_until_settled(edit world)
  expect world.post.letters.is_empty()
}

test "in a quiet year a leak starts a chain before the carts roll, and it's mended by the next" {
  var world = World.new(each(1..4), 1.8)
  run_until(edit world, it => it.leak is not none, most_seconds: 150)
  (mill, places) =
    (world.leak else panic("there's no leak"), world.layout.mills().sum(it => it.places))
  expect world.year == 2 and world.haul.carts.is_empty()
  expect world.market.mills[mill].places == world.layout.mills()[mill].places - 1
  run_until_settled(edit world)
  expect (world.moved_count() else 0) >= 2
  run_until(edit world, it => it.season == :hauling)
  expect world.haul.carts.size == places - 1
  run_until(edit world, it => it.year > 2)
  expect world.market.mills == world.layout.mills() and world.moved_count() is none
}

test "there's no leak in a year when the viewer has changed something" {
  var world = World.new(1, 1.8)
  run_until(edit world, it => it.year > 1)
  resize(edit world, poppy, 1)
  while world.year == 2 {
    expect world.leak is none
    world.step(0.1)
  }
}

// There's one letter for each open offer, and one for each free place that has a grower waiting.
fn World.expect_letters_for_all_that_is_open(self) {
  offers = @post.letters.filter(letter => letter.errand == :offer)
  expect offers.size == @market.growers.count(grower => grower.standing is :applying(_))
  expect Set.of(offers.map(letter => letter.field)).size == offers.size
  expect offers.all(letter => @market.growers[letter.field].standing == :applying(letter.mill))
  for mill in 0..mill_count {
    calls = @post.letters.filter(letter => letter.errand == :call and letter.mill == mill)
    waiting = @market.growers.count(grower => grower.waits_for(mill))
    expect calls.size == min(waiting, @market.room_at(mill))
    expect calls.all(letter => @market.growers[letter.field].waits_for(mill))
  }
}

// The longest frame is a quarter of a second at triple speed.
const frame_lengths: [F32] = [0.0, 0.05, 0.25, 0.75]

test "whatever is done in whatever season, no letter is lost, all keep to the roads, and the year ends" (
  seed: u32,
) {
  set_time_limit(8m)
  var rng = random.new(seed), world = random_valley(edit rng)
  first = copy world.layout
  for _ in 0..8 {
    for _ in 0..rng.below(150) {
      world.step(frame_lengths[rng.below(frame_lengths.size)])
      world.expect_letters_for_all_that_is_open()
      expect world.season is not :night(_) or world.haul.carts.all(cart => cart.has_delivered())
    }

    match rng.below(6) {
      0 => world.hurry()
      1 => world.rebuild(first)
      2 => meddle(edit world, edit rng, drastic)
      else => meddle(edit world, edit rng, slight)
    }

    world.expect_letters_for_all_that_is_open()
    expect world.post.letters.all(it => world.keeps_to_roads(it.route, it.field, it.mill))
    expect world.haul.carts.all(it => world.keeps_to_roads(it.route, it.field, it.mill))
    expect world.traces.slips.all(slip => world.layout.sites[slip.mill] is not none)
  }

  year = world.year
  run_until(edit world, it => it.year > year)
}

test "during a leak, a road that's no use to anyone moves nobody, and the haul goes on" {
  var world = leaking_valley()
  run_until(edit world, it => it.season == :hauling)
  before = copy world
  world.pave_a_lonely_lane()
  expect world.market.standings() == before.market.standings()
  expect world.season == :hauling and world.haul.carts.size == before.haul.carts.size
}

test "one place fewer at a leaking mill turns out one more cart" {
  var world = leaking_valley()
  run_until(edit world, it => it.season == :hauling)
  mill = world.leak else panic("there's no leak")
  held = world.market.held_at(mill)
  resize(edit world, mill, -1)
  expect world.market.held_at(mill) == held - 1
}

test "a leak outlasts other work, can close a mill's only place, and goes with its mill" {
  var world = leaking_valley()
  run_until(edit world, it => it.season == :hauling)
  mill = world.leak else panic("there's no leak")
  resize(edit world, mill, 1 - world.layout.mills()[mill].places)
  expect report.headline(world) == "The valley has changed, and growers are making new offers."
  run_until_night(edit world)
  expect world.leak == mill and world.haul.delivered_to(mill) == 0

  standing = copy world.layout
  change(edit world, (edit plan) => plan.sites[mill] = none)
  world.rebuild(standing)
  run_until_night(edit world)
  expect world.year == 3 and world.leak is none and world.haul.delivered_to(mill) == 1
}

const new_year_words = "Your change begins a new year, and growers are making new offers."

test "a mill that gains a place at night takes its next harvest in the next year" {
  var world = fresh_valley()
  run_until_night(edit world)
  expect (world.year, world.haul.delivered_to(poppy)) == (1, 33)
  crops = copy world.crops
  resize(edit world, poppy, 1)
  expect world.year == 2 and world.crops == crops
  while not world.market.is_settled() {
    expect report.headline(world) == new_year_words
    world.step(0.1)
  }

  expect report.tally(world) == report.Tally { placed: 170, applying: 0, unplaced: 1, moved: 4 }
  run_until_night(edit world)
  expect (world.year, world.haul.delivered_to(poppy)) == (2, 34) and world.leak is none
  run_until(edit world, it => it.year == 3)
  expect world.crops != crops and world.is_quiet()
  expect report.headline(world) == "Offers travel out, and each mill holds its favorites."
}

test "a mill that loses a place at night starts its chain in the next year" {
  var world = fresh_valley()
  run_until_night(edit world)
  resize(edit world, poppy, -1)
  run_until_settled(edit world)
  expect world.year == 2
  expect report.tally(world) == report.Tally { placed: 168, applying: 0, unplaced: 3, moved: 2 }
}

test "a change begins a new year from the moment that the first load is in, and not before" {
  var world = fresh_valley(), just_before = fresh_valley()
  while world.haul.carts.all(cart => not cart.has_delivered()) {
    just_before = copy world
    world.step(0.1)
  }

  expect just_before.haul.carts.any(cart => cart.is_out())
  resize(edit just_before, poppy, 1)
  run_until_night(edit just_before)
  expect (just_before.year, just_before.haul.delivered_to(poppy)) == (1, 34)
  resize(edit world, poppy, 1)
  expect world.year == 2
}

test "a road that's no use to anyone leaves the night as it was, with every load in" {
  var world = fresh_valley()
  run_until_night(edit world)
  world.pave_a_lonely_lane()
  expect world.year == 1 and world.season is :night(_)
  expect world.haul.carts.count(cart => cart.has_delivered()) == 169
}

test "a year that a change begins keeps the leak, and the one after it doesn't" {
  var world = fresh_valley()
  run_until(edit world, it => it.leak is not none and it.haul.has_a_load_in())
  expect world.year == 2 and world.leak == cornflower
  resize(edit world, poppy, 1)
  expect (world.year, world.market.mills[poppy].places, world.market.mills[cornflower].places)
    == (3, 34, 28)
  expect report.headline(world) == new_year_words
  run_until_night(edit world)
  expect (world.year, world.haul.delivered_to(poppy), world.haul.delivered_to(cornflower))
    == (3, 34, 28)
  run_until(edit world, it => it.year == 4)
  expect world.market.mills[cornflower].places == 29
}

test "the new year is told of through further changes, but only until its offers first settle" {
  var world = fresh_valley()
  run_until_night(edit world)
  resize(edit world, poppy, 1)
  resize(edit world, poppy, 1)
  expect report.headline(world) == new_year_words
  match each(0..3) {
    0 => world.hurry()
    1 => run_until_settled(edit world)
    else => resize(edit world, poppy, -2)
  }

  expect world.market.is_settled()
  resize(edit world, cornflower, -5)
  expect world.year == 2
  expect report.headline(world) == "The valley has changed, and growers are making new offers."
}

// This keeps a book of each year's loads, as someone who stood at the mills would.
test "whatever is changed and whenever, a year's loads fit the mills, and nobody delivers twice" (
  seed: u32,
) {
  set_time_limit(8m)
  var rng = random.new(seed), world = random_valley(edit rng)
  first = copy world.layout
  var loads = Map<(Int, Size), MillId>()
  for _ in 0..6 {
    world.hurry()
    for _ in 0..rng.below(60) {
      on_the_way = world.haul.carts.map(cart => not cart.has_delivered())
      world.step(0.75)
      for k, cart in world.haul.carts {
        if on_the_way.get(k) != true or not cart.has_delivered() { continue }
        expect not loads.has((world.year, cart.field))
        loads[(world.year, cart.field)] = cart.mill
      }
    }

    year = world.year
    match rng.below(4) {
      0 => world.rebuild(first)
      1 => meddle(edit world, edit rng, drastic)
      else => meddle(edit world, edit rng, slight)
    }

    expect year <= world.year <= year + 1
    for mill in 0..mill_count {
      taken = loads.count((load, to) => load.0 == world.year and to == mill)
      expect taken <= world.market.mills[mill].places
    }
  }
}
