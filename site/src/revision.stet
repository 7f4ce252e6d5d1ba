// Carries the growers' standings over a change to the mills, the roads or the crops.
import ./growers {
  Grower, Standing, all_fit, all_have_roads, apply_to, held_count, is_treated_fairly, least_wanted,
  seats_nobody_new,
}
import ./tastes { Farm, Mill, MillId, mill_count, rank_at }

pub fn carry_over(mills: [Mill; mill_count], farms: [Farm], before: [Grower]) -> List<Grower> {
  require farms.size == before.size
  claim result.map(grower => grower.farm) == farms
  claim all_fit(mills, result) and all_have_roads(result) and seats_nobody_new(result, before)
  claim every waiter in result { is_treated_fairly(mills, result, waiter) }
  claim if needs_no_change(mills, farms, before) { result == before }

  var all = List.filled_by(farms.size, id => resumed(farms[id], before[id].standing))
  prove if needs_no_change(mills, farms, before) { all == before }
  turn_out_extras(mills, edit all)
  for id in 0..all.size {
    invariant all_fit(mills, all) and all_have_roads(all)
    invariant every done in 0..id { is_treated_fairly(mills, all, all[done]) }
    invariant if needs_no_change(mills, farms, before) { all == before }

    if nearest_to_displace_at(mills, all, all[id]) is some(mill) {
      all[id].standing = :applying(mill)
    }
  }

  all
}

pub spec fn needs_no_change(mills: [Mill; mill_count], farms: [Farm], before: [Grower]) -> Bool {
  before.map(grower => grower.farm) == farms
    and all_fit(mills, before)
    and all_have_roads(before)
    and every waiter in before { is_treated_fairly(mills, before, waiter) }
}

// A grower that has lost the road to its mill starts again from the top of its list.
fn resumed(farm: Farm, standing: Standing) -> Grower {
  is_cut_off = standing.mill() is some(mill) and not farm.reaches(mill)
  Grower { farm, standing: if is_cut_off { apply_to(farm.first_choice()) } else { standing } }
}

// A mill that has shrunk turns out the carts that it wants least.
fn turn_out_extras(mills: [Mill; mill_count], edit all: List<Grower>) {
  proved require all_have_roads(all)
  claim all_fit(mills, all) and all_have_roads(all) and seats_nobody_new(all, old all)
  claim all.map(grower => grower.farm) == old all.map(grower => grower.farm)
  claim if all_fit(mills, old all) { all == old all }

  for mill in 0..mill_count {
    while held_count(all, mill) > mills[mill].places {
      id = least_wanted(mills, all, mill) else panic("an overfull mill holds someone")
      all[id] = all[id].turned_away()
    }
  }
}

// The nearest mill that a grower waits for, and that holds a cart it likes less than this one.
fn nearest_to_displace_at(mills: [Mill; mill_count], all: [Grower], grower: Grower) -> MillId? {
  claim if result is some(mill) {
    grower.waits_for(mill) and would_displace(mills, all, mill, grower.farm)
  }

  claim every mill in 0..mill_count {
    if grower.waits_for(mill) and would_displace(mills, all, mill, grower.farm) {
      result is some(nearest) and grower.farm.rank_of(nearest) <= grower.farm.rank_of(mill)
    }
  }

  var best: MillId? = none
  for mill in 0..mill_count {
    if best is some(nearest) and grower.farm.rank_of(nearest) < grower.farm.rank_of(mill) {
      continue
    }

    if grower.waits_for(mill) and would_displace(mills, all, mill, grower.farm) { best = mill }
  }

  best
}

fn would_displace(mills: [Mill; mill_count], all: [Grower], mill: MillId, farm: Farm) -> Bool {
  all.any(
    other => other.standing == :held(mill)
      and rank_at(mills, mill, farm) < rank_at(mills, mill, other.farm)
  )
}
