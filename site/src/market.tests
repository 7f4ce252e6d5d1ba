import random

// A farm that reaches the first few mills, at these distances.
fn farm(grain: tastes.Grain, distances: [u32]) -> Farm {
  var built = Farm { grain, distances: [none; mill_count] }
  for mill, distance in distances { built.distances[mill] = distance }
  built
}

fn with_unbuilt(built: [Mill]) -> [Mill; mill_count] {
  var mills = [Mill { places: 0, favorite: :wheat }; mill_count]
  for id, mill in built { mills[id] = mill }
  mills
}

fn settled(mills: [Mill], farms: [Farm]) -> Market {
  var market = Market.new(with_unbuilt(mills), farms)
  market.settle()
  market
}

const one_for_wheat = Mill { places: 1, favorite: :wheat }
const one_for_oats = Mill { places: 1, favorite: :oats }

test "a mill will look 1000 meters farther for its favorite grain, and no more" {
  next_door = farm(:oats, [100])
  expect settled([one_for_wheat], [next_door, farm(:wheat, [1099])]).standings()
    == [:unplaced, :held(0)]
  expect settled([one_for_wheat], [farm(:wheat, [1101]), next_door]).standings()
    == [:unplaced, :held(0)]
}

test "a cart that's turned away displaces another at its next choice" {
  var market = Market.new(with_unbuilt([one_for_wheat, one_for_oats]), [
    farm(:oats, [1, 9]),
    farm(:maize, [9, 1]),
    farm(:wheat, [5]),
  ])
  expect market.answer(0) == :held and market.answer(1) == :held
  expect market.answer(2) == :held_in_place_of(0)
  expect market.standings() == [:applying(1), :held(1), :held(0)]
  expect market.answer(0) == :held_in_place_of(1)
  expect not market.is_settled()
  expect market.answer(1) == :refused
  expect market.standings() == [:held(1), :unplaced, :held(0)]
  expect market.is_settled()
}

test "in a tie a grower goes to the first mill, and a mill keeps the cart that it has" {
  twin = farm(:wheat, [7, 7])
  market = settled([one_for_wheat, one_for_wheat], [twin, twin, twin])
  expect market.standings() == [:held(0), :held(1), :unplaced]
}

test "a grower with no road is unplaced, and the farthest mill is better than none" {
  market = settled([one_for_wheat], [farm(:wheat, []), farm(:oats, [u32.max_value()])])
  expect market.standings() == [:unplaced, :held(0)]
  expect settled([], []).is_settled()
}

fn random_mills(edit rng: random.Rng) -> [Mill; mill_count] {
  with_unbuilt(List.filled_by(mill_count, _ => Mill {
    places: rng.below(6),
    favorite: tastes.Grain.all[rng.below(3)],
  }))
}

// No two distances end in the same two digits at one mill, and a farm's are all different. So there
// are no ties, and there's only one right answer.
fn random_farms(edit rng: random.Rng, count: Size) -> List<Farm> {
  List.filled_by(count, id => {
    var made = farm(tastes.Grain.all[rng.below(3)], [])
    for mill in 0..mill_count {
      if rng.chance(0.8) {
        made.distances[mill] =
          u32((rng.below(3) * mill_count + (mill + id) % mill_count) * 100 + id)
      }
    }

    made
  })
}

// Gale and Shapley's procedure as it's taught, in rounds. Each grower strikes out the mills that
// turn it away. Of farms that tie at a mill, the one that comes first in `losers` is turned away.
fn textbook(
  mills: [Mill],
  take farms: List<Farm>,
  losers: [(Size, MillId)] = [],
) -> List<Standing> {
  ids = List.filled_by(farms.size, id => id)
  loop {
    choices = farms.map(
      it => List
        .filled_by(mill_count, mill => MillId(mill))
        .filter(mill => it.distances[mill] is not none)
        .min_by(mill => it.distances[mill] else 0)
    )
    var is_done = true
    for id, mill in mills {
      offers = ids
        .filter(k => choices[k] == MillId(id))
        .sorted_by(
          k => (
            (farms[k].distances[id] else 0) + 1000 * Int(farms[k].grain != mill.favorite),
            -(losers.find((k, MillId(id))) else losers.size),
          )
        )
      for k in offers[min(mill.places, offers.size)..] {
        farms[k].distances[id] = none
        is_done = false
      }
    }

    if is_done {
      return choices.map(choice => Standing.held(choice else return :unplaced))
    }
  }
}

test "with no ties, offers that arrive in any order end as the textbook's rounds do" (seed: u32) {
  var rng = random.new(seed)
  mills = random_mills(edit rng)
  farms = random_farms(edit rng, rng.below(30))
  var market = Market.new(mills, farms)
  while not market.is_settled() { _ = market.answer(rng.below(farms.size)) }
  expect market.standings() == textbook(mills, farms)
}

// There are only four distances, 500 meters apart, so ties are everywhere, and across grains too.
fn tied_farms(edit rng: random.Rng, count: Size) -> List<Farm> {
  random_farms(edit rng, count).map(it => {
    var tied = it
    for edit distance in tied.distances { distance = distance.map(_ => u32(rng.below(4) * 500)) }
    tied
  })
}

test "with ties, offers end as the textbook's rounds do if it breaks them the same way" (
  seed: u32,
) {
  var rng = random.new(seed), losers = List<(Size, MillId)>()
  mills = random_mills(edit rng)
  farms = tied_farms(edit rng, rng.below(30))
  var market = Market.new(mills, farms)
  while not market.is_settled() {
    id = rng.below(farms.size)
    :applying(mill) = market.growers[id].standing else continue
    match market.answer(id) {
      some(:refused) => losers.push((id, mill))
      some(:held_in_place_of(rival)) => losers.push((rival, mill))
      else => {}
    }
  }

  expect market.standings() == textbook(mills, farms, losers: losers)
}

test "in a tie the first offer wins, so their order can decide who is unplaced" {
  farms = [farm(:wheat, [1100, 2000]), farm(:oats, [100])]
  expect settled([one_for_wheat, one_for_oats], farms).standings() == [:held(0), :unplaced]

  var market = Market.new(with_unbuilt([one_for_wheat, one_for_oats]), farms)
  expect market.answer(1) == :held
  market.settle()
  expect market.standings() == [:held(1), :held(0)]
}

test "a mill that shrinks turns out its least wanted cart, and nobody else stirs" {
  farms = [farm(:wheat, [5, 9]), farm(:oats, [1, 9]), farm(:wheat, [6, 9]), farm(:maize, [9, 1])]
  before = settled([Mill { places: 3, favorite: :wheat }, one_for_oats], farms)
  after = before.revised(with_unbuilt([Mill { places: 2, favorite: :wheat }, one_for_oats]), farms)
  expect after.standings() == [:held(0), :applying(1), :held(0), :held(1)]
}

test "a mill that grows calls the best of its waiting list, which frees a place elsewhere" {
  farms = [farm(:wheat, [1, 9]), farm(:maize, [2, 9]), farm(:wheat, [3, 4])]
  before = settled([one_for_wheat, one_for_oats], farms)
  expect before.standings() == [:held(0), :unplaced, :held(1)]

  var after =
    before.revised(with_unbuilt([Mill { places: 2, favorite: :wheat }, one_for_oats]), farms)
  expect after.wanted_by(0) == [2] and after.wanted_by(1) == []
  expect not after.call(0, 1)
  expect after.call(0, 2) and after.call(1, 1)
  expect after.standings() == [:held(0), :held(1), :held(0)] and after.is_settled()
}

test "a grower whose road is cut applies elsewhere, and applies again once it's mended" {
  mills = with_unbuilt([one_for_wheat, one_for_oats])
  whole = [farm(:wheat, [1, 9]), farm(:oats, [2, 9])]
  var cut = settled(mills, whole).revised(mills, [farm(:wheat, []), whole[1]])
  cut.settle()
  expect cut.standings() == [:unplaced, :held(0)]
  expect cut.revised(mills, whole).standings() == [:applying(0), :held(0)]
}

test "a revision that changes nothing moves nobody, even partway through" (seed: u32) {
  var rng = random.new(seed)
  mills = random_mills(edit rng)
  farms = random_farms(edit rng, 20)
  var market = Market.new(mills, farms)
  for _ in 0..rng.below(100) { _ = market.answer(rng.below(20)) }
  expect market.revised(mills, farms) == market
}

// With no ties, every stable matching leaves the same growers unplaced, and fills each mill equally
// far.
test "after any change, the same growers are unplaced as in a fresh start" (seed: u32) {
  var rng = random.new(seed)
  before = settled(random_mills(edit rng), random_farms(edit rng, 20))
  mills = random_mills(edit rng)
  farms = random_farms(edit rng, 20)
  var after = before.revised(mills, farms)
  after.settle()
  expect after.standings().map(it => it == :unplaced)
    == textbook(mills, farms).map(it => it == :unplaced)
}

test "a market advances by its calls and then its offers, and tells what came of each" {
  farms = [farm(:wheat, [1, 9]), farm(:wheat, [2, 3]), farm(:oats, [9, 8]), farm(:maize, [7, 9])]
  before = settled([one_for_wheat, Mill { places: 2, favorite: :oats }], farms)
  expect before.standings() == [:held(0), :held(1), :held(1), :unplaced]

  // The first mill gains a place, and the second loses one and changes its taste.
  two_for_wheat = Mill { places: 2, favorite: :wheat }
  var market =
    before.revised(with_unbuilt([two_for_wheat, Mill { places: 1, favorite: :maize }]), farms)
  expect market.standings() == [:held(0), :held(1), :applying(0), :applying(1)]
  expect market.advance() == :called(1, 0, 1)
  expect market.advance() == :called(2, 1, none)
  expect market.advance() == :displaced(2, 1, 3)
  expect market.advance() == :refused(2, 0)
  expect market.advance() is none and market.is_settled()
}
