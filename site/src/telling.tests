import random
import ./figures
import ./liveries
import ./meddling { meddle, of_any_kind, random_valley }
import ./trials {
  change, choose_crop, cornflower, cut_at, demolish, draw_shortcut, farm, favor, leaking_valley,
  marigold, mint, poppy, resize, run_until_settled, settled_valley, story_of,
}
import ./world { World }

fn told(world: World) -> List<Text> {
  story = story_of(world)
  List.filled_by(story.steps.size, k => words_for(story, world.valley, world.sown, k + 1))
}

test "a call says which mill the grower leaves, or that it was unplaced" {
  var world = settled_valley()
  resize(edit world, poppy, 1)
  world.hurry()
  from = "From its waiting list,"
  expect told(world) == [
    "Poppy Mill goes from 33 places to 34. Nobody loses a place.",
    "{from} Poppy Mill calls Greenley, which leaves Cornflower Mill.",
    "{from} Cornflower Mill calls Mossby, which leaves Marigold Mill.",
    "{from} Marigold Mill calls Mossacre, which leaves Mint Mill.",
    "{from} Mint Mill calls Foxholt, which was unplaced.",
  ]

  expect List.filled_by(6, number => mills_of(story_of(world), world.valley, number))
    == [[], [poppy], [poppy], [cornflower], [marigold], [mint]]
}

test "an offer that displaces a farther grower gives both distances, and no word of grain" {
  var world = settled_valley()
  resize(edit world, poppy, -1)
  world.hurry()
  expect told(world)[..2] == [
    "Poppy Mill goes from 33 places to 32. Ivyfold loses its place at Poppy Mill.",
    "Mint Mill takes an offer from Ivyfold, which had left Poppy Mill. Ivyfold, at 4.71 km, displaces Wrencombe, at 4.77 km.",
  ]

  expect told(world)[2..]
    == ["Wrencombe is unplaced, since its last choice, Mint Mill, has turned it away."]
}

test "where the winner is no nearer, the favorite grain decided" {
  var world = settled_valley()
  favor(edit world, marigold, :maize)
  if each(true, false) { world.hurry() } else { run_until_settled(edit world) }
  steps = told(world)
  expect steps[0].contains(" give up their places at Mint Mill, to try for better ones.")
  contests = steps.filter(words => words.contains("displaces Netherbrook,"))
  expect contests.size == 1 and contests[0].starts_with("Marigold Mill takes an offer")
  expect contests[0].contains("The favorite grain decided") and contests[0].ends_with("maize.")
}

test "a tie goes to the favorite grain, and a near thing is given to the meter" {
  var world = settled_valley()
  resize(edit world, poppy, 1)
  var setting = copy story_of(world).first().setting.value
  (setting.farms[0].grain, setting.farms[0].distances[poppy]) = (:wheat, 1231)
  (meters, words) = each(
    (
      1231,
      "Ashby, at 1.23 km, displaces Bramcroft, at 1.23 km. The favorite grain decided: Ashby grows wheat.",
    ),
    (1232, "Ashby, at 1.231 km, displaces Bramcroft, at 1.232 km."),
  )

  setting.farms[1].distances[poppy] = u32(meters)
  expect about_contest(Still.new(setting, world.market), poppy, 0, 1) == words
}

test "a change and its undoing are told together, and so is a road that moves nobody" {
  var world = settled_valley()
  resize(edit world, poppy, -1)
  resize(edit world, poppy, 1)
  world.hurry()
  expect told(world) == [
    "Poppy Mill goes from 33 places to 32, then to 33. Ivyfold loses its place at Poppy Mill.",
    "From its waiting list, Poppy Mill calls Ivyfold, which had left Poppy Mill.",
  ]

  draw_shortcut(edit world)
  expect told(world) == ["0.24 km of road is laid. Nobody loses a place."]
}

test "a leak is told, and so is what a later change does to it" {
  var world = leaking_valley()
  expect told(world)
    == ["A leak closes one place at Cornflower Mill. Claywick loses its place at Cornflower Mill."]
  resize(edit world, cornflower, 1)
  expect told(world)[1]
    == "Cornflower Mill goes from 29 places to 30. The leak still closes one place at Cornflower Mill. Nobody loses a place."
  demolish(edit world, cornflower)
  expect told(world)[1].contains("is pulled down. The leak at Cornflower Mill is gone.")
  expect mills_of(story_of(world), world.valley, 2).is_empty()
}

test "growers with no mill left are unplaced by the change itself" {
  var world = settled_valley()
  change(edit world, (edit plan) => plan.sites.fill(none))
  steps = told(world)
  expect steps.size == 1 and steps[0].ends_with("are cut off from every mill, and are unplaced.")

  // The two that were unplaced already are cut off too.
  expect steps[0].contains("Foxholt") and story_of(world).fields_of(1).size == 171
}

test "a cut is said to cut farms off, unless it's undone in the same step" {
  var world = settled_valley()
  before = copy world
  cut_at(edit world, 1113, 301)
  is_undone = each(false, true)
  if is_undone { world.rebuild(before.layout) }
  world.hurry()
  (steps, story) = (told(world), story_of(world))
  expect steps[0].contains(
    "Elmstead loses its place at Poppy Mill. Wrencombe and Yewbank lose their places at Mint Mill."
  )
  if is_undone {
    expect not steps.any(words => words.contains("cut off"))
    expect steps[0].ends_with(" Wrencombe is unplaced, and waits for a mill to call it.")
    expect world.market == before.market
  } else {
    expect steps[0].ends_with(
      " Elmstead, Wrencombe and Yewbank are cut off from every mill, and are unplaced."
    )
    after = figures.compare(story.first(), story.last()).after
    expect (after.placed, kilometers(after.meters)) == (168, "125.46 km")
  }
}

test "a new crop is told, and so is the place that it wins" {
  var world = settled_valley()
  choose_crop(edit world, farm("Foxholt"), :wheat)
  run_until_settled(edit world)
  expect told(world) == [
    "Foxholt changes from oats to wheat, and is set to grow wheat every year. Nobody loses a place. Foxholt was unplaced, and tries again.",
    "Poppy Mill takes an offer from Foxholt, which was unplaced. Foxholt, at 0.72 km, displaces Ivyfold, at 0.64 km. The favorite grain decided: Foxholt grows wheat.",
    "Mint Mill takes an offer from Ivyfold, which had left Poppy Mill. Ivyfold, at 4.71 km, displaces Wrencombe, at 4.77 km.",
    "Wrencombe is unplaced, since its last choice, Mint Mill, has turned it away.",
  ]
}

test "a grain can win a place at a far mill, by a few meters" {
  var world = settled_valley()
  choose_crop(edit world, farm("Foxholt"), :maize)
  world.hurry()
  expect told(world)[1..] == [
    "Mint Mill takes an offer from Foxholt, which was unplaced. Foxholt, at 4.79 km, displaces Wrencombe, at 4.77 km. The favorite grain decided: Foxholt grows maize.",
    "Wrencombe is unplaced, since its last choice, Mint Mill, has turned it away.",
  ]
}

test "choosing the grain that a field already grows is a story of one step" {
  var world = settled_valley()
  choose_crop(edit world, farm("Ivyfold"), :maize)
  expect world.market.is_settled() and world.moved_count() == 0
  expect told(world)
    == ["Ivyfold still grows maize, and is set to grow maize every year. Nobody loses a place."]
}

// The farms and the mills that a sentence names, in order.
fn named_in(sentence: Str, farms: Map<Text, Size>) -> (List<Size>, List<MillId>) {
  var fields = List<Size>(), mills = List<MillId>()
  for word in sentence.replace(",", "").replace(".", "").words() {
    if farms.get(word) is some(id) { fields.push(id) }
    if liveries.Livery.all.find_where(it => it.title == word) is some(mill) {
      mills.push(MillId(mill))
    }
  }

  (fields, mills)
}

// Keeps track of the growers as a reader would, from one sentence alone, and checks it against
// what's known so far.
fn follow(edit places: List<Place>, sentence: Str, farms: Map<Text, Size>, truth: Still) {
  (fields, mills) = named_in(sentence, farms)
  if sentence.contains("takes an offer") or sentence.contains("waiting list") {
    was: Place = if sentence.contains("which leaves") { :held(mills[1]) } else { places[fields[0]] }
    expect places[fields[0]] == was and (was is :held(_)) == sentence.contains("which leaves")
    expect was == :applying or sentence.contains("waiting list")
    places[fields[0]] = :held(mills[0])
  } else if sentence.contains("displaces") {
    expect places[fields[1]] == places[fields[0]]
    places[fields[1]] = :applying
  } else if sentence.contains("its place at") or sentence.contains("their places at") {
    for id in fields {
      expect places[id] == :held(mills[0])
      places[id] = :applying
    }
  } else if sentence.contains("unplaced, and tr") {
    for id in fields {
      expect places[id] == :unplaced
      places[id] = :applying
    }
  } else if sentence.contains("cut off") {
    for id in fields {
      expect places[id] is not :held(_)
      places[id] = :unplaced
    }
  } else if sentence.contains("is unplaced") or sentence.contains("are unplaced") {
    for id in fields {
      expect places[id] == :applying
      places[id] = :unplaced
    }
  } else if sentence.contains("favorite grain decided") {
    :held(mill) = places[fields[0]] else panic("the winner has a place")
    expect sentence.contains("grows {truth.setting.mills[mill].favorite.name}")
  } else {
    expect fields.size == Int(sentence.contains(", and is set to "))
  }
}

// Keeps track of the crops as a reader would.
fn follow_crops(edit crops: List<Grain>, sentence: Str, farms: Map<Text, Size>) {
  (news, some(_)) = sentence.cut_text(", and is set to ") else return
  field = named_in(news, farms).0[0]
  grains = news.words().list().filter_map(word => Grain.from_name(word))
  expect grains[0] == crops[field] and grains.size == 1 + Int(news.contains("changes from"))
  crops[field] = grains[grains.size - 1]
}

// The farms that a step says are cut off.
fn said_to_be_cut_off(words: Str, farms: Map<Text, Size>) -> List<Size> {
  sentences = words.split_text(". ").list().filter(sentence => sentence.contains("cut off"))
  sentences.flat_map(sentence => named_in(sentence, farms).0).sorted()
}

// The farms that had a road to some mill, and no longer have.
fn left_with_no_road(before: Still, after: Still) -> List<Size> {
  List
    .filled_by(before.places.size, id => Size(id))
    .filter(
      id => before.setting.farms[id].distances.any(it => it is not none)
        and after.setting.farms[id].distances.all(it => it is none)
    )
}

fn places_in(world: World) -> List<Place> { world.market.standings().map(stills.place_of) }

test "whatever is changed and whenever, the words alone lead from how it stood to how it settled" (
  seed: u32,
) {
  set_time_limit(8m)
  var rng = random.new(seed), world = random_valley(edit rng)
  world.hurry()
  var before = copy world
  for _ in 0..1 + rng.below(5) {
    stood = copy world
    meddle(edit world, edit rng, of_any_kind)
    if stood.market.is_settled() and world.layout != stood.layout { before = stood }
    if rng.chance(0.3) {
      if world.market.is_settled() and world.layout != stood.layout { before = copy world }
      world.rebuild(stood.layout)
    }

    for _ in 0..rng.below(3) * 8 {
      if not world.market.is_settled() { world.step(0.25) }
    }
  }

  if rng.chance(0.5) { world.hurry() } else { run_until_settled(edit world) }
  story = world.story else return
  farms = Map.of(List.filled_by(world.crops.size, id => Size(id)), id => (names.of_farm(id), id))
  var places = places_in(before), crops = copy before.crops
  expect story.first().places == places and story.first().setting.layout == before.layout
  for k, words in told(world) {
    still = story.stills[k + 1]
    for sentence in words.split_text(". ") {
      follow(edit places, sentence, farms, still)
      follow_crops(edit crops, sentence, farms)
    }

    expect crops == still.setting.farms.map(it => it.grain)
    expect (words, places == still.places) == (words, true)
    expect (words, said_to_be_cut_off(words, farms))
      == (words, left_with_no_road(story.stills[k], still))
    expect Set.of(named_in(words, farms).0) == Set.of(story.fields_of(k + 1))
    for mill in 0..mill_count {
      expect still.held_at(mill) <= still.setting.layout.mills()[mill].places
    }
  }

  expect places == places_in(world) and story.last().setting.layout == world.layout
}

test "a grain can be chosen for every field in one step, and each choice is told" {
  var world = settled_valley()
  resize(edit world, poppy, 1)
  for field in 0..world.crops.size { choose_crop(edit world, field, :oats) }
  world.hurry()
  expect world.crops.all(crop => crop == :oats)
  expect told(world).join(" ").split_text("is set to grow oats").list().size == 171 + 1
  expect story_of(world).fields_of(1).size == 171
}
