// The brief's rules, in its own terms. They're written from the grains and the distances alone, and
// share none of the ranks that the market works with.
import ./growers { Grower }
import ./market { Market }
import ./story { Story }
import ./tastes { Farm, MillId, mill_count }
import ./world { World }

spec fn carts_at(market: Market, mill: MillId) -> Int {
  market.growers.count(grower => grower.standing == :held(mill))
}

spec fn is_nearer(this: u32?, that: u32?) -> Bool {
  this is some(near) and (if that is some(far) { near < far } else { true })
}

spec fn grower_would_rather(grower: Grower, mill: MillId) -> Bool {
  distances = grower.farm.distances
  match grower.standing {
    :held(own) => is_nearer(distances[mill], distances[own])
    else => distances[mill] is not none
  }
}

// Of two farms with a road to it, a mill likes the nearer, and counts its favorite grain as 1000
// meters nearer than it is.
spec fn likes_better(market: Market, mill: MillId, this: Farm, that: Farm) -> Bool {
  favorite = market.mills[mill].favorite
  this.distances[mill] is some(near)
    and that.distances[mill] is some(far)
    and near - 1000 * Int(this.grain == favorite) < far - 1000 * Int(that.grain == favorite)
}

spec fn mill_would_rather(market: Market, mill: MillId, grower: Grower) -> Bool {
  carts_at(market, mill) < market.mills[mill].places or any other in market.growers {
    other.standing == :held(mill) and likes_better(market, mill, grower.farm, other.farm)
  }
}

// Once offers settle, no grower and mill would both rather have each other than what they got.
pub proof fn no_pair_would_rather(market: Market, mill: MillId) {
  require market.is_settled()
  claim every grower in market.growers {
    not (grower_would_rather(grower, mill) and mill_would_rather(market, mill, grower))
  }
}

// No mill holds more carts than it has places, whether or not offers have settled.
pub proof fn no_mill_is_overfull(market: Market, mill: MillId) {
  claim carts_at(market, mill) <= market.mills[mill].places
}

// Once offers settle, every grower has one mill, which it has a road to, or else is unplaced. And
// no harvest is left to rot while a mill that it could reach has a free place.
pub proof fn every_grower_has_an_answer(market: Market) {
  require market.is_settled()
  claim every grower in market.growers {
    match grower.standing {
      :held(mill) => grower.farm.distances[mill] is not none
      :applying(_) => false
      :unplaced => every mill in 0..mill_count {
        grower.farm.distances[mill] is none or carts_at(market, mill) == market.mills[mill].places
      }
    }
  }
}

// The rest hold for the world at any moment, whatever the viewer has changed, and whenever.

// A mill is never sent more carts than the places that the viewer gave it, less a leak. One that
// has been pulled down is sent none.
pub proof fn no_mill_is_sent_too_many(world: World, mill: MillId) {
  spec places = if world.layout.sites[mill] is some(site) { site.places } else { 0 }
  spec sent = world.haul.carts.count(cart => cart.mill == mill)
  claim world.market.mills[mill].places == places - Int(world.leak == mill)
  claim sent <= places - Int(world.leak == mill)
  claim world.haul.delivered_to(mill) <= sent

  prove world.market.standings().count(it => it == :held(mill)) == carts_at(world.market, mill)
}

// The mills judge a field by the grain that the viewer chose for it, whatever the year has sown.
pub proof fn a_chosen_grain_is_grown(world: World, field: Size) {
  require field < world.valley.fields.size
  claim if world.layout.chosen_crops[field] is some(grain) {
    world.crops[field] == grain and world.market.growers[field].farm.grain == grain
  }
}

// No cart is about while an offer is open. Once they roll, each placed field has one cart, which is
// bound for its own mill, and an unplaced field has none.
pub proof fn each_harvest_goes_once(world: World, field: Size) {
  require field < world.valley.fields.size

  spec sent = world.haul.carts.count(cart => cart.field == field)
  spec standing = world.market.growers[field].standing
  claim world.market.growers.size == world.valley.fields.size
  claim if not world.market.is_settled() { world.haul.carts.is_empty() }
  claim if world.season is :hauling | :night(_) { sent == Int(standing is :held(_)) }
  claim every cart in world.haul.carts {
    if cart.field == field { standing == :held(cart.mill) }
  }
}

// At no step of a story does a mill hold more carts than the viewer had then given it places, less
// a leak. One that wasn't standing holds none.
pub proof fn no_step_overfills_a_mill(story: Story, number: Size, mill: MillId) {
  require number < story.stills.size

  spec still = story.stills[number]
  spec held = still.places.count(place => place == :held(mill))
  claim match still.setting.layout.sites[mill] {
    some(site) => held <= site.places - Int(still.setting.leak == mill)
    none => held == 0
  }
}

// Where a story has a grower displace one that's no farther, it was the favorite grain that
// decided.
pub proof fn only_grain_beats_nearness(story: Story, k: Size) {
  require k < story.steps.size

  spec setting = story.stills[k + 1].setting
  claim if story.steps[k] is :offer_taken(field, mill, some(rival))
      and setting.farms[field].distances[mill] is some(own)
      and setting.farms[rival].distances[mill] is some(other)
      and own >= other {
    setting.farms[field].grain == setting.mills[mill].favorite
      and setting.farms[rival].grain != setting.mills[mill].favorite
  }
}
