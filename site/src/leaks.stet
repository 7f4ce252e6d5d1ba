// In a year when the viewer leaves things alone, a leak closes one place in one mill. That shows
// what a single rejected cart can do.
import ./layout { Layout }
import ./market { Market }
import ./tastes { Mill, MillId, mill_count }

pub fn with_leak(take mills: [Mill; mill_count], leak: MillId?) -> [Mill; mill_count] {
  if leak is some(mill) { mills[mill].places -= 1 }
  mills
}

// The places that the viewer gave a mill, less the one that a leak has closed.
pub spec fn open_places(plan: Layout, leak: MillId?, mill: MillId) -> Int {
  site = plan.sites[mill] else return 0
  site.places - Int(leak == mill)
}

// The mill where one place fewer would move the most growers. It's none if nobody would move.
pub fn most_telling(market: Market) -> MillId? {
  claim if result is some(mill) { market.mills[mill].places > 0 }

  var best: MillId? = none, most_moved = 0
  for mill in 0..mill_count {
    if market.mills[mill].places == 0 { continue }
    var trial =
      market.revised(with_leak(market.mills, mill), market.growers.map(grower => grower.farm))
    trial.settle()
    moved = trial.count_moved_since(market.standings())
    if moved > most_moved { (best, most_moved) = (mill, moved) }
  }

  best
}
