// The record of what a change or a leak did, step by step. It hears of all that the market does,
// and never affects it.
import ./growers { Grower }
import ./layout { Layout }
import ./market { Market, News }
import ./stills { Place, Setting, Still, place_of }
import ./tastes { MillId }

// A change has each layout that the viewer made, in turn. `quitters` gave up their places by it,
// and any others who left a mill lost theirs.
pub type Step =
  | changed(plans: List<Layout>, quitters: List<Size>)
  | leaked(mill: MillId)
  | offer_taken(field: Size, mill: MillId, displaced: Size?)
  | called(field: Size, mill: MillId)
  | unplaced(field: Size)

// `stills` has the valley before the first step, and then after each.
pub type Story { pub readonly steps: List<Step> = [], pub readonly stills: List<Still> }

pub fn Story.new(take before: Still) -> Story { Story { stills: [before] } }

pub fn Story.first(self) -> read Still { @stills[0] }

pub fn Story.last(self) -> read Still { @stills[@steps.size] }

fn Story.add(edit self, take step: Step, take after: Still) {
  @steps.push(step)
  @stills.push(after)
}

// Notes a change, or else a leak, after which the market is as it's given here. Changes with no
// other step between them are one step.
pub fn Story.note_revision(edit self, take setting: Setting, market: Market) {
  (plan, quitters) = (copy setting.layout, quitters_of(@last(), market))
  leak = if plan == @last().setting.layout { setting.leak } else { none }
  after = Still { setting: Frozen.of(setting), places: places_after(@last(), market) }
  if leak is some(mill) {
    @add(:leaked(mill), after)
  } else if @steps.last() is some(:changed(plans, earlier)) {
    @steps[@steps.size - 1] = :changed(plans + [plan], earlier + quitters)
    @stills[@steps.size] = after
  } else {
    @add(:changed([plan], quitters), after)
  }

  @note_unplaced(market)
}

// The growers that have left a mill for one that they'd rather have.
fn quitters_of(before: Still, market: Market) -> List<Size> {
  List.filled_by(before.places.size, id => Size(id)).filter(id => {
    grower = market.growers[id]
    before.places[id] is :held(mill)
      and grower.farm.reaches(mill)
      and grower.rank() < grower.farm.rank_of(mill)
  })
}

// Notes what came of one offer or call, after which the market is as it's given here.
pub fn Story.note(edit self, news: News, market: Market) {
  step: Step? = match news {
    :held(field, mill) => :offer_taken(field, mill, none)
    :displaced(field, mill, by) => :offer_taken(by, mill, field)
    :called(field, mill, _) => :called(field, mill)
    :refused(_, _) => none
  }

  if step is some(taking) {
    @add(taking, Still { setting: @last().setting, places: places_after(@last(), market) })
  }

  @note_unplaced(market)
}

// A grower that its last mill has just turned away is left applying, for a step of its own.
fn places_after(before: Still, market: Market) -> List<Place> {
  List.filled_by(before.places.size, id => {
    grower = market.growers[id]
    if is_turned_away_by_all(grower) and before.places[id] != :unplaced {
      :applying
    } else {
      place_of(grower.standing)
    }
  })
}

fn is_turned_away_by_all(grower: Grower) -> Bool {
  grower.standing == :unplaced and grower.farm.first_choice() is not none
}

fn Story.note_unplaced(edit self, market: Market) {
  for id, grower in market.growers {
    if grower.standing != :unplaced or @last().places[id] != :applying { continue }
    var after = copy @last()
    after.places[id] = :unplaced
    @add(:unplaced(id), after)
  }
}

// The growers that stand somewhere else at the end than at the start.
pub fn Story.moved(self) -> List<Size> { @last().moved_since(@first()) }

// The growers that a step names. Steps are numbered from 1, and 0 is the time before them.
pub fn Story.fields_of(self, number: Size) -> List<Size> {
  if number == 0 { return [] }
  @stills[number].moved_since(@stills[number - 1])
}

pub fn Story.first_to_name(self, field: Size) -> Size? {
  @stills.find_where(still => still.places[field] != @first().places[field])
}
