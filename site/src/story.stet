// The record of what a change or a leak did, step by step. It hears of all that the market does,
// and never affects it.
import ./growers { Grower, every_field }
import ./layout { Layout }
import ./market { Market, News }
import ./stills { Place, Setting, Still, place_of }
import ./tastes { MillId, rank_at }

// A change has each layout that the viewer made, in turn. `quitters` gave up their places by it,
// and any others who left a mill lost theirs.
pub type Step =
  | changed(plans: List<Layout>, quitters: List<Size>)
  | leaked(mill: MillId)
  | offer_taken(field: Size, mill: MillId, displaced: Size?)
  | called(field: Size, mill: MillId)
  | unplaced(field: Size)

// `stills` has the valley before the first step, and then after each.
pub type Story { pub readonly steps: List<Step> = [], pub readonly stills: List<Still> }
  claim @stills.size == @steps.size + 1
  claim every still in @stills { still.fits() }
  claim every k, step in @steps { step.leads(@stills[k], @stills[k + 1]) }

// Whether a step does all that it says, and nothing else.
pub spec fn Step.leads(self, before: Still, after: Still) -> Bool {
  after.places.size == before.places.size and match self {
    :changed(plans, _) => plans.last() == after.setting.layout and seats_nobody(before, after)
    :leaked(mill) => after.setting.layout == before.setting.layout
      and after.setting.leak == mill
      and seats_nobody(before, after)
    :offer_taken(field, mill, displaced) => moves_only(before, after, field, displaced)
      and before.places[field] == :applying
      and after.places[field] == :held(mill)
      and if displaced is some(rival) {
        before.places.get(rival) == :held(mill)
          and after.places[rival] == :applying
          and prefers(after.setting, mill, field, rival)
      }
    :called(field, mill) => moves_only(before, after, field, none)
      and before.places[field] != :held(mill)
      and after.places[field] == :held(mill)
    :unplaced(field) => moves_only(before, after, field, none)
      and before.places[field] == :applying
      and after.places[field] == :unplaced
  }
}

spec fn seats_nobody(before: Still, after: Still) -> Bool {
  every id, place in after.places {
    if place is :held(_) { before.places.get(id) == place }
  }
}

spec fn moves_only(before: Still, after: Still, field: Size, other: Size?) -> Bool {
  after.setting == before.setting
    and field < before.places.size
    and every id, place in before.places {
      id == field or id == other or after.places.get(id) == place
    }
}

spec fn prefers(setting: Setting, mill: MillId, this: Size, that: Size) -> Bool {
  setting.farms.get(this) is some(winner)
    and setting.farms.get(that) is some(loser)
    and rank_at(setting.mills, mill, winner) < rank_at(setting.mills, mill, loser)
}

pub fn Story.new(take before: Still) -> Story {
  proved require before.fits()

  Story { stills: [before] }
}

pub fn Story.first(self) -> read Still { @stills[0] }

pub fn Story.last(self) -> read Still { @stills[@steps.size] }

fn Story.add(edit self, take step: Step, take after: Still) {
  proved require after.fits() and step.leads(@last(), after)

  @steps.push(step)
  @stills.push(after)
}

// Notes a change, or else a leak, after which the market is as it's given here. Changes with no
// other step between them are one step.
pub fn Story.note_revision(edit self, take setting: Setting, market: Market) {
  proved require setting.has_parties_of(market) and setting.has_true_places()
  proved require market.growers.size == @last().places.size
  proved require every id, grower in market.growers {
    if grower.standing is :held(mill) { @last().places[id] == :held(mill) }
  }

  claim @last().shows(market) and @last().setting.value == setting and @first() == old @first()

  (plan, quitters) = (copy setting.layout, quitters_of(@last(), market))
  leak = if plan == @last().setting.layout { setting.leak } else { none }
  after = Still { setting: Frozen.of(setting), places: places_after(@last(), market) }
  prove after.fits()
  if leak is some(mill) {
    @add(:leaked(mill), after)
  } else if @steps.last() is some(:changed(plans, earlier)) {
    @steps[@steps.size - 1] = :changed(plans + [plan], earlier + quitters)
    @stills[@steps.size] = after
  } else {
    @add(:changed([plan], quitters), after)
  }

  @note_unplaced(market)
}

// The growers that have left a mill for one that they'd rather have.
fn quitters_of(before: Still, market: Market) -> List<Size> {
  every_field(before.places.size).filter(id => {
    grower = market.growers[id]
    before.places[id] is :held(mill)
      and grower.farm.reaches(mill)
      and grower.rank() < grower.farm.rank_of(mill)
  })
}

// Notes what came of one offer or call, after which the market is as it's given here.
pub fn Story.note(edit self, news: News, market: Market) {
  proved require is_all_since(@last(), news, market)
  claim @last().shows(market) and @goes_on_from(old self)

  step: Step? = match news {
    :held(field, mill) => :offer_taken(field, mill, none)
    :displaced(field, mill, by) => :offer_taken(by, mill, field)
    :called(field, mill, _) => :called(field, mill)
    :refused(_, _) => none
  }

  if step is some(taking) {
    @add(taking, Still { setting: @last().setting, places: places_after(@last(), market) })
  }

  @note_unplaced(market)
}

// Whether this news is all that has happened to the market since a still.
pub spec fn is_all_since(still: Still, news: News, market: Market) -> Bool {
  (places, growers) = (still.places, market.growers)
  still.has_parties_of(market) and match news {
    :held(field, mill) => places.get(field) == :applying
      and growers[field].standing == :held(mill)
      and shows_all_but(still, market, field, field)
    :refused(field, _) => places.get(field) == :applying
      and growers[field].standing is not :held(_)
      and shows_all_but(still, market, field, field)
    :displaced(field, mill, by) => places.get(by) == :applying
      and places.get(field) == :held(mill)
      and growers[by].standing == :held(mill)
      and growers[field].standing is not :held(_)
      and growers[field].farm.reaches(mill)
      and prefers(still.setting, mill, by, field)
      and shows_all_but(still, market, field, by)
    :called(field, mill, _) => field < places.size
      and places[field] != :held(mill)
      and growers[field].standing == :held(mill)
      and shows_all_but(still, market, field, field)
  }
}

spec fn shows_all_but(still: Still, market: Market, one: Size, other: Size) -> Bool {
  every id, grower in market.growers {
    id == one or id == other or still.places.get(id) == place_of(grower.standing)
  }
}

// Offers and calls alter neither how a story began nor its present setting.
pub spec fn Story.goes_on_from(self, before: Story) -> Bool {
  @first() == before.first() and @last().setting == before.last().setting
}

// A grower that its last mill has just turned away is left applying, for a step of its own.
fn places_after(before: Still, market: Market) -> List<Place> {
  List.filled_by(before.places.size, id => {
    grower = market.growers[id]
    if is_turned_away_by_all(grower) and before.places[id] != :unplaced {
      :applying
    } else {
      place_of(grower.standing)
    }
  })
}

fn is_turned_away_by_all(grower: Grower) -> Bool {
  grower.standing == :unplaced and grower.farm.first_choice() is not none
}

// Whether a still shows the market, except for growers that have yet to be told as unplaced.
spec fn nearly_shows(still: Still, market: Market) -> Bool {
  still.has_parties_of(market) and every id, grower in market.growers {
    still.places[id] == place_of(grower.standing)
      or (still.places[id] == :applying and grower.standing == :unplaced)
  }
}

fn Story.note_unplaced(edit self, market: Market) {
  proved require nearly_shows(@last(), market)
  claim @last().shows(market) and @goes_on_from(old self)

  for id, grower in market.growers {
    invariant nearly_shows(@last(), market) and @goes_on_from(old self)

    if grower.standing != :unplaced or @last().places[id] != :applying { continue }
    var after = copy @last()
    after.places[id] = :unplaced
    @add(:unplaced(id), after)
  }
}

// Settles a market just as it would by itself, and has its story, if any, hear of each move.
pub fn settle(edit market: Market, edit story: Story?) {
  proved require if story is some(it) { it.last().shows(market) }
  claim terminates
  claim never panics
  claim market.is_settled() and market.has_parties_of(old market)
  claim keeps_up(story, old story, market)
  claim if old market.is_settled() { identical(market, old market) }

  while market.advance() is some(news) {
    decreases market.work_left()
    invariant market.has_parties_of(old market) and keeps_up(story, old story, market)

    if edit story is some(it) { it.note(news, market) }
  }
}

// If there was a story, it has gone on, and ends with the market as it now stands.
pub spec fn keeps_up(story: Story?, before: Story?, market: Market) -> Bool {
  match (story, before) {
    (some(now), some(was)) => now.last().shows(market) and now.goes_on_from(was)
    (none, none) => true
    else => false
  }
}

// The growers that stand somewhere else at the end than at the start.
pub fn Story.moved(self) -> List<Size> { @last().moved_since(@first()) }

// The growers that a step mentions. Steps are numbered from 1, and 0 is the time before them.
pub fn Story.fields_of(self, number: Size) -> List<Size> {
  if number == 0 { return [] }
  every_field(@first().places.size).filter(id => @mentions(number, id))
}

pub fn Story.first_to_mention(self, field: Size) -> Size? {
  for number in 1..=@steps.size {
    if @mentions(number, field) { return number }
  }

  none
}

// A step mentions each grower that it moves or cuts off, and each whose crop it chooses.
fn Story.mentions(self, number: Size, field: Size) -> Bool {
  (before, after) = (@stills[number - 1], @stills[number])
  if after.places[field] != before.places[field] or after.is_cut_off_since(before, field) {
    return true
  }

  @steps[number - 1] is :changed(plans, _)
    and plans.any(plan => plan.chosen_crops[field] != before.setting.layout.chosen_crops[field])
}
