// Where each grower stands with the mills.
import ./tastes { Farm, Mill, MillId, mill_count, rank_at }

pub type Standing = applying(MillId) | held(MillId) | unplaced
pub data Grower { farm: Farm, standing: Standing }

// Fields and their growers share their numbers, which run from 0.
pub fn every_field(count: Size) -> List<Size> { List.filled_by(count, id => Size(id)) }

// The mill that holds a grower, or that has yet to answer its offer.
pub fn Standing.mill(self) -> MillId? {
  match self {
    :applying(mill) | :held(mill) => mill
    :unplaced => none
  }
}

// How far down its own list a grower has come.
pub fn Grower.rank(self) -> Int {
  @farm.rank_of(@standing.mill() else return tastes.rank_of_no_mill)
}

// A grower is on the waiting list of each mill that it would rather have than where it stands.
pub fn Grower.waits_for(self, mill: MillId) -> Bool { @farm.rank_of(mill) < @rank() }

pub fn apply_to(choice: MillId?) -> Standing { :applying(choice else return :unplaced) }

pub fn held_count(growers: [Grower], mill: MillId) -> Int {
  growers.count(grower => grower.standing == :held(mill))
}

// The grower that a mill likes least of those that it holds.
pub fn least_wanted(mills: [Mill; mill_count], growers: [Grower], mill: MillId) -> Size? {
  claim if result is some(id) { id < growers.size and growers[id].standing == :held(mill) }
  claim every other in growers {
    if other.standing == :held(mill) {
      result is some(id)
        and rank_at(mills, mill, other.farm) <= rank_at(mills, mill, growers[id].farm)
    }
  }

  var least: Size? = none
  for id, grower in growers {
    if grower.standing != :held(mill) { continue }
    rank = rank_at(mills, mill, grower.farm)
    if least is some(other) and rank_at(mills, mill, growers[other].farm) > rank { continue }
    least = id
  }

  least
}

// A grower that a mill has turned away tries its next choice.
pub fn Grower.turned_away(self) -> Grower {
  Grower { farm: @farm, standing: apply_to(@farm.choice_after(@rank())) }
}

// No mill holds more carts than it has places.
pub spec fn all_fit(mills: [Mill; mill_count], growers: [Grower]) -> Bool {
  every mill in 0..mill_count { held_count(growers, mill) <= mills[mill].places }
}

// Whoever has a place had that place before.
pub spec fn seats_nobody_new(growers: [Grower], before: [Grower]) -> Bool {
  growers.size == before.size and every id, grower in growers {
    if grower.standing is :held(_) { before[id].standing == grower.standing }
  }
}

// Nobody deals with a mill that no road leads to.
pub spec fn all_have_roads(growers: [Grower]) -> Bool {
  every grower in growers {
    if grower.standing.mill() is some(mill) { grower.farm.reaches(mill) }
  }
}

// No mill that this grower waits for holds a cart that it likes less.
pub spec fn is_treated_fairly(
  mills: [Mill; mill_count],
  growers: [Grower],
  waiter: Grower,
) -> Bool {
  every holder in growers {
    if holder.standing is :held(mill) and waiter.waits_for(mill) {
      rank_at(mills, mill, holder.farm) <= rank_at(mills, mill, waiter.farm)
    }
  }
}
