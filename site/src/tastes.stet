// What growers and mills want. It's all in whole numbers, so that the market can be proved.

// The valley has this many colors for mills. One that isn't built has no places and no road to it.
pub const mill_count = 9

pub type MillId = Int where 0 <= it < mill_count
pub type Grain = wheat | maize | oats
pub data Mill { places: Size, favorite: Grain }

// A farm's distance by road to each mill, in meters, which is none where no road leads there.
pub data Farm { grain: Grain, distances: [u32?; mill_count] }

pub fn Farm.reaches(self, mill: MillId) -> Bool { @distances[mill] is not none }

// This is farther than any road is long.
const out_of_reach = 1 << 32

fn Farm.distance(self, mill: MillId) -> Int { Int(@distances[mill] else return out_of_reach) }

// Where a mill comes in a farm's order, with the nearest lowest. No two mills share a rank, since a
// tie goes to the lower id.
pub fn Farm.rank_of(self, mill: MillId) -> Int { @distance(mill) * mill_count + mill }

// Going without a mill ranks after every mill that can be reached, and no later than the others.
pub const rank_of_no_mill = out_of_reach * mill_count

// The nearest mill that can be reached and that ranks after `rank`.
pub fn Farm.choice_after(self, rank: Int) -> MillId? {
  claim if result is some(mill) { @reaches(mill) and @rank_of(mill) > rank }
  claim every other in 0..mill_count {
    if @reaches(other) and @rank_of(other) > rank {
      result is some(mill) and @rank_of(mill) <= @rank_of(other)
    }
  }

  var best: MillId? = none
  for mill in 0..mill_count {
    if not @reaches(mill) or @rank_of(mill) <= rank { continue }
    if best is some(nearest) and @rank_of(nearest) < @rank_of(mill) { continue }
    best = mill
  }

  best
}

pub fn Farm.first_choice(self) -> MillId? { @choice_after(-1) }

// A mill likes near farms, but will look this many meters farther for its favorite grain.
pub const favorite_bonus = 1000

// Where a farm comes in a mill's order, with the most wanted lowest.
pub fn rank_at(mills: [Mill; mill_count], mill: MillId, farm: Farm) -> Int {
  farm.distance(mill) + (if farm.grain == mills[mill].favorite { 0 } else { favorite_bonus })
}
