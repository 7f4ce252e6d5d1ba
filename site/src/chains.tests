import random
import ./meddling { meddle, of_any_kind, random_valley }
import ./trials {
  demolish, farm, heather, leaking_valley, poppy, resize, run_until_settled, settled_valley,
  story_of,
}
import ./world { World }

fn chains_of(world: World) -> List<List<Link>> {
  story = story_of(world)
  List.filled_by(story.stills.size, number => leading_to(story, number))
}

fn links_through(names: [Str]) -> List<Link> {
  fields = names.map(name => farm(name))
  List.filled_by(fields.size - 1, k => Link { from: fields[k], to: fields[k + 1] })
}

test "a chain of calls runs from each grower that leaves a place to the one that's called to it" {
  var world = settled_valley()
  resize(edit world, poppy, 1)
  world.hurry()
  links = links_through(["Greenley", "Mossby", "Mossacre", "Foxholt"])
  expect chains_of(world) == [[], [], [], links[..1], links[..2], links]
}

test "a chain of offers runs from each grower to the one that it displaces, and is kept to the end" {
  var world = leaking_valley()
  run_until_settled(edit world)
  links = links_through(["Claywick", "Ivybank", "Crowacre", "Mossacre"])
  expect chains_of(world) == [[], [], links[..1], links[..2], links, links]
}

test "a grower that's called back to its own place makes no link" {
  var world = settled_valley()
  for by in [-1, 1] { resize(edit world, poppy, by) }
  world.hurry()
  expect chains_of(world) == [[], [], []]
}

test "where many chains run at once, a step has only its own, which goes back to the change" {
  var world = settled_valley()
  demolish(edit world, poppy)
  run_until_settled(edit world)
  story = story_of(world)
  for number, chain in chains_of(world) {
    if chain.first() is some(link) { expect story.fields_of(1).has(link.from) }
    if number > 0 and story.steps[number - 1] is :offer_taken(from, _, some(to)) {
      expect chain.last() == Link { from, to }
    }
  }
}

test "whatever is changed, each chain is unbroken, and ends at a grower that its step names" (
  seed: u32,
) {
  set_time_limit(8m)
  var rng = random.new(seed), world = random_valley(edit rng)
  world.hurry()
  for _ in 0..3 {
    for _ in 0..rng.below(10) { world.step(0.25) }
    meddle(edit world, edit rng, of_any_kind)
  }

  world.hurry()
  story = world.story else return
  for number, chain in chains_of(world) {
    for k in 1..chain.size { expect chain[k].from == chain[k - 1].to }
    if chain.last() is some(link) { expect story.fields_of(number).has(link.to) }
  }
}
