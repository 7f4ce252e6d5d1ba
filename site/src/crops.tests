// Choosing a field's crop, and what that does to the market, the haul and the years to come.
import random
import ./figures
import ./growers
import ./meddling { meddle, of_the_map, random_valley }
import ./report { kilometers }
import ./tastes { Grain }
import ./trials {
  choose_crop, cornflower, demolish, farm, marigold, mint, poppy, run_until, run_until_night,
  run_until_settled, settled_valley, story_of,
}
import ./world { World }

// The growers placed and at their nearest, their trips, and how many are better and worse off.
fn outcome(world: World) -> (Int, Int, Text, Int, Int) {
  verdict = figures.compare(story_of(world).first(), story_of(world).last())
  after = verdict.after
  (after.placed, after.at_nearest, kilometers(after.meters), verdict.better_off, verdict.worse_off)
}

fn standing_of(world: World, name: Str) -> growers.Standing {
  world.market.growers[farm(name)].standing
}

test "every field starts on Rotate" {
  world = settled_valley()
  expect world.layout.chosen_crops.all(choice => choice is none) and world.crops == world.sown
}

test "wheat wins Foxholt a place at Poppy Mill, and undoing it puts every grower back" {
  var world = settled_valley()
  before = copy world
  expect world.crops[farm("Foxholt")] == :oats and standing_of(world, "Foxholt") == :unplaced
  expect report.about_mill(world, poppy).starts_with("It holds 33 carts, 15 of wheat,")
  choose_crop(edit world, farm("Foxholt"), :wheat)
  expect world.crops[farm("Foxholt")] == :wheat
  expect world.market.count_moved_since(before.market.standings()) == 1
  run_until_settled(edit world)
  expect world.moved_count() == 3 and outcome(world) == (169, 151, "129.46 km", 1, 2)
  expect report.about_mill(world, poppy).starts_with("It holds 33 carts, 16 of wheat,")

  world.rebuild(before.layout)
  world.hurry()
  expect world.crops == before.crops and world.market == before.market
}

test "maize wins Foxholt a place at Mint Mill" {
  var world = settled_valley()
  choose_crop(edit world, farm("Foxholt"), :maize)
  world.hurry()
  expect world.moved_count() == 2 and (outcome(world).3, outcome(world).4) == (1, 1)
  expect ["Foxholt", "Wrencombe"].map(name => standing_of(world, name)) == [:held(mint), :unplaced]
}

test "oats cost Elmstead its place, and four others move up" {
  var world = settled_valley()
  expect world.crops[farm("Elmstead")] == :wheat and standing_of(world, "Elmstead") == :held(poppy)
  choose_crop(edit world, farm("Elmstead"), :oats)
  world.hurry()
  expect world.moved_count() == 5 and outcome(world) == (169, 152, "130.25 km", 4, 1)
  expect ["Greenley", "Mossby", "Mossacre", "Foxholt", "Elmstead"].map(
    name => standing_of(world, name)
  ) == [:held(poppy), :held(cornflower), :held(marigold), :held(mint), :unplaced]
}

test "a chosen grain stays while the others rotate, and Rotate gives this year's crop at once" {
  var world = settled_valley(), untouched = settled_valley()
  ivyfold = farm("Ivyfold")
  choose_crop(edit world, ivyfold, :maize)
  run_until(edit world, it => it.year == 2)
  run_until(edit untouched, it => it.year == 2)
  expect ["Ivyfold", "Greenley", "Yewholt", "Elmstead"].map(name => world.crops[farm(name)])
    == [:maize, :oats, :wheat, :maize]
  choose_crop(edit world, ivyfold, none)
  expect world.crops[ivyfold] == :wheat and world.crops == untouched.crops and world.year == 2
}

test "once a load is in, a choice that keeps the crop leaves the haul, and a new crop begins a year" {
  var world = settled_valley()
  run_until_night(edit world)
  before = copy world
  choose_crop(edit world, farm("Ivyfold"), :maize)
  expect world.layout != before.layout and world.crops == before.crops
  expect (world.year, world.season) == (1, before.season) and world.haul == before.haul

  var crops = copy world.crops
  crops[farm("Foxholt")] = :wheat
  choose_crop(edit world, farm("Foxholt"), :wheat)
  expect (world.year, world.season) == (2, :bargaining) and world.crops == crops
}

test "a new crop begins the next year once any load is in, though it moves nobody" {
  var world = settled_valley()
  ivyfold = farm("Ivyfold")
  is_night = each(false, true)
  run_until(edit world, it => if is_night {
    it.season is :night(_)
  } else {
    it.haul.has_a_load_in()
  })

  expect world.haul.carts.any(cart => cart.field == ivyfold and cart.has_delivered()) == is_night
  choose_crop(edit world, ivyfold, :wheat)
  expect (world.year, world.moved_count()) == (2, some(0)) and world.market.is_settled()
  expect world.haul.carts.is_empty()
  expect ["Ivyfold", "Greenley", "Yewholt", "Elmstead"].map(name => world.crops[farm(name)])
    == [:wheat, :maize, :oats, :wheat]
}

test "a new crop calls the carts back if no load is in, and they roll again that year" {
  var world = settled_valley()
  run_until(edit world, it => it.season == :hauling)
  choose_crop(edit world, farm("Ivyfold"), :wheat)
  expect world.haul.carts.is_empty() and world.moved_count() == 0
  run_until(edit world, it => it.season == :hauling)
  expect world.year == 1 and world.haul.carts.size == 169
}

test "a field that has no cart can change its crop, and leave the night as it was" {
  var world = settled_valley()
  demolish(edit world, mint)
  run_until_night(edit world)
  before = copy world
  choose_crop(edit world, farm("Wrencombe"), :maize)
  expect standing_of(before, "Wrencombe") == :unplaced and world.crops != before.crops
  expect (world.year, world.season) == (1, before.season) and world.haul == before.haul
}

test "choosing the grain that a field already grows is a change, so that year has no leak" {
  var world = settled_valley()
  run_until(edit world, it => it.year == 2)
  choose_crop(edit world, farm("Ashby"), world.crops[farm("Ashby")])
  run_until(edit world, it => it.leak is not none or it.year == 3)
  expect world.year == 3
}

// The crops to expect come from a twin valley that's left alone, and a plain book of the choices.
test "whatever is changed and whenever, a field grows its choice, or else what it would have" (
  seed: u32,
) {
  set_time_limit(8m)
  var rng = random.new(seed), world = random_valley(edit rng)
  var twin = copy world, book = Map<Size, Grain>()
  for _ in 0..10 {
    if rng.chance(0.7) {
      (field, choice) = (Size(rng.below(5) * 30), Grain.all.get(rng.below(4)))
      choose_crop(edit world, field, choice)
      if choice is some(grain) { book[field] = grain } else { _ = book.swap_remove(field) }
    } else {
      meddle(edit world, edit rng, of_the_map)
    }

    if rng.chance(0.7) { world.hurry() }
    for _ in 0..rng.below(90) {
      wanted = List.filled_by(twin.crops.size, id => book.get(id) else twin.crops[id])
      expect world.crops == wanted and world.market.growers.map(it => it.farm.grain) == wanted
      year = world.year
      world.step(0.75)
      if world.year > year { pass_a_year(edit twin) }
    }
  }
}

fn pass_a_year(edit world: World) {
  year = world.year
  world.hurry()
  while world.year == year { world.step(0.75) }
}
