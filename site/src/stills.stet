// The valley as it stood at one step of a story.
import ./growers { Standing, every_field }
import ./layout { Layout }
import ./leaks { open_places }
import ./market { Market }
import ./tastes { Farm, Mill, MillId, mill_count }

// Most refusals aren't steps, so a still doesn't say which mill a grower is applying to.
pub type Place = applying | held(MillId) | unplaced

pub fn place_of(standing: Standing) -> Place {
  match standing {
    :applying(_) => :applying
    :held(mill) => :held(mill)
    :unplaced => :unplaced
  }
}

// What only a change or a leak alters. `mills` have the places that a leak has left open.
pub data Setting { layout: Layout, leak: MillId?, mills: [Mill; mill_count], farms: List<Farm> }

pub fn Setting.new(layout: Layout, leak: MillId?, market: Market) -> Setting {
  Setting { layout, leak, mills: market.mills, farms: market.growers.map(grower => grower.farm) }
}

// Each grower has one place. The stills from one change to the next share their setting.
pub data Still { setting: Frozen<Setting>, places: List<Place> }

pub fn Still.new(take setting: Setting, market: Market) -> Still {
  claim every mill in 0..mill_count { result.held_at(mill) == market.held_at(mill) }

  Still {
    setting: Frozen.of(setting),
    places: market.growers.map(grower => place_of(grower.standing)),
  }
}

pub fn Still.held_at(self, mill: MillId) -> Int { @places.count(place => place == :held(mill)) }

pub fn Still.meters(self, field: Size, mill: MillId) -> Int {
  @setting.farms[field].distances[mill] else panic("no road leads to that mill")
}

// The growers that stand somewhere else than they did.
pub fn Still.moved_since(self, before: Still) -> List<Size> {
  every_field(@places.size).filter(id => @places[id] != before.places[id])
}

// Whether a grower has lost its last road to any mill.
pub fn Still.is_cut_off_since(self, before: Still, field: Size) -> Bool {
  before.setting.farms[field].first_choice() is not none
    and @setting.farms[field].first_choice() is none
}

// Whether this is the market just as it stands.
pub spec fn Still.shows(self, market: Market) -> Bool {
  @has_parties_of(market)
    and every id, grower in market.growers { @places[id] == place_of(grower.standing) }
}

pub spec fn Still.has_parties_of(self, market: Market) -> Bool {
  @places.size == market.growers.size and @setting.has_parties_of(market)
}

pub spec fn Setting.has_parties_of(self, market: Market) -> Bool {
  @mills == market.mills
    and @farms.size == market.growers.size
    and every id, grower in market.growers { @farms[id] == grower.farm }
}

// Each mill has the places that the viewer had given it, less a leak.
pub spec fn Setting.has_true_places(self) -> Bool {
  every mill in 0..mill_count { @mills[mill].places == open_places(@layout, @leak, mill) }
}

pub spec fn Still.fits(self) -> Bool {
  @setting.has_true_places()
    and every mill in 0..mill_count { @held_at(mill) <= @setting.mills[mill].places }
}
