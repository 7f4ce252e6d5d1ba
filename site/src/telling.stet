// A story's steps, in plain sentences.
import ./alterations
import ./growers { every_field }
import ./liveries { name_of }
import ./names
import ./report { kilometers }
import ./stills { Place, Still }
import ./story { Story }
import ./tastes { Farm, Grain, MillId, mill_count }
import ./valley { Valley }

// Steps are numbered from 1. `sown` is what the year has sown in each field.
pub fn words_for(story: Story, land: Valley, sown: [Grain], number: Size) -> Text {
  (before, after) = (story.stills[number - 1], story.stills[number])
  sentences: List<Text> = match story.steps[number - 1] {
    :changed(plans, quitters) => alterations.through(land, before.setting.layout, plans)
        .map(it => it.words(sown))
      + about_leak(before, after)
      + about_upsets(before, after, quitters)
    :leaked(mill) =>
      ["A leak closes one place at {name_of(mill)}."] + about_upsets(before, after, [])
    :offer_taken(field, mill, displaced) => {
      taking = "{name_of(mill)} takes an offer from {introduction(story, number, field)}."
      if displaced is some(rival) {
        [taking, about_contest(after, mill, field, rival)]
      } else {
        [taking]
      }
    }
    :called(field, mill) => [
      "From its waiting list, {name_of(mill)} calls {introduction(story, number, field)}.",
    ]
    :unplaced(field) => {
      mill = name_of(last_choice(after.setting.farms[field]))
      ["{names.of_farm(field)} is unplaced, since its last choice, {mill}, has turned it away."]
    }
  }

  sentences.join(" ")
}

// The mills that a step is about, of those that stand at its end.
pub fn mills_of(story: Story, land: Valley, number: Size) -> List<MillId> {
  if number == 0 { return [] }
  (before, after) = (story.stills[number - 1], story.stills[number])
  mills: List<MillId> = match story.steps[number - 1] {
    :changed(plans, _) =>
      alterations.through(land, before.setting.layout, plans).filter_map(it => it.mill())
    :leaked(mill) | :offer_taken(_, mill, _) | :called(_, mill) => [mill]
    :unplaced(field) => [last_choice(after.setting.farms[field])]
  }

  after.setting.layout.built().map(((mill, _)) => mill).filter(mill => mills.has(mill))
}

fn last_choice(farm: Farm) -> MillId {
  reached = List.filled_by(mill_count, mill => MillId(mill)).filter(mill => farm.reaches(mill))
  reached.max_by(mill => farm.rank_of(mill)) else panic("a mill turned it away")
}

// A grower's name, and where it comes from as a mill takes it.
fn introduction(story: Story, number: Size, field: Size) -> Text {
  name = names.of_farm(field)
  if story.stills[number - 1].places[field] is :held(mill) {
    return "{name}, which leaves {name_of(mill)}"
  }

  for still in reverse story.stills[..number] {
    if still.places[field] is :held(mill) { return "{name}, which had left {name_of(mill)}" }
  }

  "{name}, which was unplaced"
}

fn about_contest(still: Still, mill: MillId, winner: Size, loser: Size) -> Text {
  (name, rival) = (names.of_farm(winner), names.of_farm(loser))
  (own, other) = (still.meters(winner, mill), still.meters(loser, mill))

  // Two distances that would be rounded alike are given to the meter.
  digits = if own != other and kilometers(own) == kilometers(other) { 3 } else { 2 }
  contest = "{name}, at {kilometers(own, digits: digits)}, displaces {rival}, at {kilometers(other, digits: digits)}."
  if own < other { return contest }
  "{contest} The favorite grain decided: {name} grows {still.setting.farms[winner].grain.name}."
}

// A leak makes a mill's label differ from the size that the viewer gave it.
fn about_leak(before: Still, after: Still) -> List<Text> {
  mill = before.setting.leak else return []
  if after.setting.leak is none { return ["The leak at {name_of(mill)} is gone."] }
  if after.setting.mills[mill].places == before.setting.mills[mill].places { return [] }
  ["The leak still closes one place at {name_of(mill)}."]
}

// What a change or a leak did to the growers.
fn about_upsets(before: Still, after: Still, quitters: [Size]) -> List<Text> {
  var sentences = List<Text>()
  upset = after.moved_since(before)
  for mill in 0..mill_count {
    (left, there) = (upset.filter(id => before.places[id] == :held(mill)), name_of(mill))
    sentences += about_all(
      left.filter(id => not quitters.has(id)),
      "loses its place at {there}",
      "lose their places at {there}",
    )

    sentences += about_all(
      left.filter(id => quitters.has(id)),
      "gives up its place at {there}, to try for a better one",
      "give up their places at {there}, to try for better ones",
    )
  }

  if sentences.is_empty() { sentences.push("Nobody loses a place.") }
  sentences += about_all(
    upset.filter(id => before.places[id] == :unplaced),
    "was unplaced, and tries again",
    "were unplaced, and try again",
  )

  // A grower stays unplaced if one change cuts it off, and another in the same step gives it a
  // road.
  cut_off = every_field(before.places.size).filter(id => after.is_cut_off_since(before, id))
  sentences += about_all(
    upset.filter(id => after.places[id] == :unplaced and not cut_off.has(id)),
    "is unplaced, and waits for a mill to call it",
    "are unplaced, and wait for a mill to call them",
  )

  sentences + about_all(
    cut_off,
    "is cut off from every mill, and is unplaced",
    "are cut off from every mill, and are unplaced",
  )
}

// One sentence about all these farms, or none if there are none.
fn about_all(fields: [Size], one_does: Str, several_do: Str) -> List<Text> {
  all = fields.map(id => names.of_farm(id)).sorted()
  last = all.last() else return []
  if all.size == 1 { return ["{last} {one_does}."] }
  ["{all[..all.size - 1].join(", ")} and {last} {several_do}."]
}
