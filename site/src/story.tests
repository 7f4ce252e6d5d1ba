import random
import ./meddling { meddle, of_any_kind, random_valley }
import ./trials {
  choose_crop, cornflower, demolish, draw_shortcut, farm, favor, heather, leaking_valley, marigold,
  mint, poppy, resize, run_until, run_until_settled, settled_valley, story_of,
}
import ./world { World }

fn let_settle(edit world: World, is_hurried: Bool) {
  if is_hurried { world.hurry() } else { run_until_settled(edit world) }
}

test "one place more is a change and four calls, whether it's watched or settled at once" {
  var world = settled_valley()
  expect world.story is none
  resize(edit world, poppy, 1)
  let_settle(edit world, each(false, true))
  story = story_of(world)
  expect story.steps == [
    :changed([world.layout], []),
    :called(farm("Greenley"), poppy),
    :called(farm("Mossby"), cornflower),
    :called(farm("Mossacre"), marigold),
    :called(farm("Foxholt"), mint),
  ]

  expect story.fields_of(1).is_empty() and story.moved().size == 4
  expect story.stills[..3].map(it => (it.held_at(poppy), Int(it.setting.mills[poppy].places)))
    == [(33, 33), (33, 34), (34, 34)]
  expect story.stills[2].held_at(cornflower) == 28
  expect story.first_to_mention(farm("Mossacre")) == 4
    and story.first_to_mention(farm("Ashby")) is none
}

test "one place fewer turns out a grower, which displaces another, which is then unplaced" {
  var world = settled_valley()
  resize(edit world, poppy, -1)
  let_settle(edit world, each(false, true))
  (story, ousted, rival) = (story_of(world), farm("Ivyfold"), farm("Wrencombe"))
  expect story.steps
    == [:changed([world.layout], []), :offer_taken(ousted, mint, rival), :unplaced(rival)]
  expect story.fields_of(1) == [ousted]
  expect story.stills.map(it => it.places[rival])
    == [:held(mint), :held(mint), :applying, :unplaced]
}

test "a new taste has five growers give up their places, and moves two in the end" {
  var world = settled_valley()
  favor(edit world, marigold, :maize)
  let_settle(edit world, each(false, true))
  (story, winner, loser) = (story_of(world), farm("Kingridge"), farm("Netherbrook"))
  :changed(_, quitters) = story.steps[0] else panic("it begins with the change")
  expect quitters.size == 5 and quitters.has(winner)
  expect quitters.all(id => world.crops[id] == :maize and story.stills[1].places[id] == :applying)
  expect story.steps.any(
    step => step is :offer_taken(_, mill, rival) and (mill, rival) == (marigold, loser)
  )
  expect story.moved() == [winner, loser].sorted()
  expect (story.last().places[winner], story.last().places[loser]) == (:held(marigold), :held(mint))
}

test "a road that moves nobody is a story of one step, which begins without it" {
  var world = settled_valley()
  before = copy world.layout
  draw_shortcut(edit world)
  story = story_of(world)
  expect world.market.is_settled() and story.steps.size == 1 and story.moved().is_empty()
  expect story.stills.map(it => it.setting.layout) == [before, world.layout]
}

test "a change and its undoing are one step, and then the mill calls its grower back" {
  var world = settled_valley()
  resize(edit world, poppy, -1)
  smaller = copy world.layout
  resize(edit world, poppy, 1)
  let_settle(edit world, each(false, true))
  (story, ousted) = (story_of(world), farm("Ivyfold"))
  expect story.steps == [:changed([smaller, world.layout], []), :called(ousted, poppy)]
  expect story.fields_of(1) == [ousted] and story.last() == story.first()
}

test "a change joins a story whose offers are open, and begins a new one once they've settled" {
  var world = settled_valley()
  resize(edit world, poppy, 1)
  run_until(edit world, it => story_of(it).steps.size >= 2)
  resize(edit world, heather, 1)
  expect story_of(world).steps[2..] == [:changed([world.layout], [])]

  world.hurry()
  settled = copy story_of(world).last()
  resize(edit world, heather, 1)
  expect story_of(world).steps.size == 1 and story_of(world).first() == settled
}

test "a drag keeps its story through a year that it begins, but not one that begins by itself" {
  var world = settled_valley()
  resize(edit world, mint, -1)
  run_until(edit world, it => it.haul.has_a_load_in())
  resize(edit world, mint, -1, is_mid_drag: true)
  expect world.year == 2 and story_of(world).first().held_at(mint) == 29
  expect world.moved_count() == 2

  run_until(edit world, it => it.leak is not none)
  run_until_settled(edit world)
  settled = copy story_of(world).last()
  for _ in 0..2 {
    resize(edit world, mint, -1, is_mid_drag: true)
    world.hurry()
    expect world.year == 3 and story_of(world).first() == settled
  }
}

test "a drag that begins during a year's first offers has no story, rather than part of one" {
  var world = World.new(1, 1.8)
  resize(edit world, mint, -1)
  world.hurry()
  resize(edit world, mint, -1, is_mid_drag: true)
  expect world.story is none
  world.hurry()
  resize(edit world, mint, -1)
  expect world.story is not none
}

test "a mill that's pulled down holds nothing from the first step on" {
  var world = settled_valley()
  demolish(edit world, poppy)
  world.hurry()
  story = story_of(world)
  expect story.moved().size == 44 and story.fields_of(1).size == 33
  expect story.first().held_at(poppy) == 33
  expect story.stills[1..].all(it => it.held_at(poppy) == 0 and it.setting.layout == world.layout)
}

test "a leak's story follows its chain, and lasts until the next year" {
  var world = leaking_valley()
  run_until_settled(edit world)
  chain = ["Claywick", "Ivybank", "Crowacre", "Mossacre"].map(name => farm(name))
  story = story_of(world)
  expect story.fields_of(1) == [chain[0]]
  expect story.steps == [
    :leaked(cornflower),
    :offer_taken(chain[0], heather, chain[1]),
    :offer_taken(chain[1], marigold, chain[2]),
    :offer_taken(chain[2], mint, chain[3]),
    :unplaced(chain[3]),
  ]

  while world.year == 2 {
    expect world.story == story
    world.step(0.5)
  }

  expect world.story is none
}

test "a change that follows a leak at once is a step of its own" {
  var world = leaking_valley()
  resize(edit world, poppy, 1)
  expect story_of(world).steps == [:leaked(cornflower), :changed([world.layout], [])]
}

test "a grower that's turned out of its last mill is unplaced in the next step" {
  var world = World.new(1, 1.8)
  world.hurry()
  resize(edit world, poppy, -1)
  story = story_of(world)
  ousted = story.moved()[0]
  expect story.steps == [:changed([world.layout], []), :unplaced(ousted)]
  expect story.stills.map(it => it.places[ousted]) == [:held(poppy), :applying, :unplaced]
}

test "a choice names its field, though that moves only later, or the choice is taken back" {
  var world = settled_valley()
  (elmstead, yewholt) = (farm("Elmstead"), farm("Yewholt"))
  choose_crop(edit world, elmstead, :oats)
  for choice in [some(world.crops[yewholt]), none] { choose_crop(edit world, yewholt, choice) }
  world.hurry()
  story = story_of(world)
  expect story.stills[1].places[elmstead] == :held(poppy) and not story.moved().has(yewholt)
  for field in [elmstead, yewholt] {
    expect story.fields_of(1).has(field) and story.first_to_mention(field) == 1
  }
}

test "keeping a story doesn't alter where settling at once ends" (seed: u32) {
  set_time_limit(4m)
  var rng = random.new(seed), world = random_valley(edit rng)
  world.hurry()
  for _ in 0..3 { meddle(edit world, edit rng, of_any_kind) }
  var plain = copy world.market
  plain.settle()
  world.hurry()
  expect world.market == plain
}
