// The lines between plots, where roads can run, and the shortest ways along them.
import shading { Vec2 }

pub const meters_per_unit = 25

pub data Lane { from: Size, to: Size, meters: Int }

// `lanes_at` lists the lanes that meet at each corner.
pub type Network {
  pub readonly corners: List<Vec2>,
  pub readonly lanes: List<Lane>,
  pub readonly lanes_at: List<List<Size>>,
}
  claim @lanes_at.size == @corners.size
  claim every id, lane in @lanes {
    lane.from < @corners.size
      and @lanes_at[lane.from].has(id)
      and lane.to < @corners.size
      and @lanes_at[lane.to].has(id)
  }
  claim every corner, ids in @lanes_at {
    every id in ids {
      id < @lanes.size and (@lanes[id].from == corner or @lanes[id].to == corner)
    }
  }

pub fn meters_between(a: Vec2, b: Vec2) -> Int {
  ((a - b).length() * meters_per_unit).round().to_int_clamped()
}

// Has a lane along each side of these plots, if `allows` the two corners at its ends.
pub fn Network.new(
  corners: [Vec2],
  plots: [List<Size>],
  allows: fn(Size, Size) -> Bool,
) -> Network {
  var network = Network { corners, lanes: [], lanes_at: List.filled(corners.size, List<Size>()) }
  for plot in plots {
    for k, from in plot {
      to = plot[(k + 1) % plot.size]
      if not allows(from, to) or network.lane_between(from, to) is not none { continue }
      network.lanes_at[from].push(network.lanes.size)
      network.lanes_at[to].push(network.lanes.size)
      network.lanes.push(Lane { from, to, meters: meters_between(corners[from], corners[to]) })
    }
  }

  network
}

fn Lane.other_end(self, corner: Size) -> Size {
  if corner == @from { @to } else { @from }
}

fn Network.lane_between(self, from: Size, to: Size) -> Size? {
  @lanes_at[from].first_where(lane => @lanes[lane].other_end(from) == to)
}

pub fn Network.lanes_along(self, path: [Size]) -> List<Size> {
  List.filled_by(
    max(path.size - 1, 0),
    k => @lane_between(path[k], path[k + 1]) else panic("a path follows lanes"),
  )
}

pub fn Network.ends_of(self, lane: Size) -> (Vec2, Vec2) {
  (@corners[@lanes[lane].from], @corners[@lanes[lane].to])
}

// The corners that have a lane.
pub fn Network.junctions(self) -> List<Size> {
  List
    .filled_by(@corners.size, corner => Size(corner))
    .filter(corner => not @lanes_at[corner].is_empty())
}

pub fn Network.nearest(self, among: [Size], at: Vec2) -> Size {
  among.min_by(corner => meters_between(@corners[corner], at)) else panic("there are no corners")
}

// For each corner, what it costs to get to the nearest goal, and the next corner on the way there.
pub type Ways { pub readonly costs: List<Int?>, next: List<Size?> }

// This is Dijkstra's search. `cost_of` is given a lane, and returns none if it can't be used.
pub fn Network.ways_to(self, goals: [Size], cost_of: fn(Size) -> Int?) -> Ways {
  claim @has_best_ways(result, goals, cost_of)
  claim if goals.is_empty() { result.costs.all(cost => cost is none) }

  var ways = Ways {
    costs: List.filled(@corners.size, none),
    next: List.filled(@corners.size, none),
  }

  var frontier = Heap<(Int, Size)>()
  for at, goal in goals {
    invariant @has_real_ways(ways, goals[..at], cost_of)
    invariant every other, known in ways.costs {
      ways.next[other] is none and if known is some(it) { frontier.items().has((it, other)) }
    }

    ways.costs[goal] = 0
    frontier.push((0, goal), (a, b) => a < b)
  }

  // Each corner that has been reached is still in the frontier, or has no shortcut left to offer.
  while frontier.pop((a, b) => a < b) is some((cost, corner)) {
    invariant @has_real_ways(ways, goals, cost_of)
    invariant every other, known in ways.costs {
      if known is some(it) {
        frontier.items().has((it, other))
          or @has_no_shortcut(ways, other, @lanes_at[other], cost_of)
      }
    }

    if ways.costs[corner] != cost { continue }
    for at, lane in @lanes_at[corner] {
      invariant @has_real_ways(ways, goals, cost_of) and is_at_most(ways.costs[corner], cost)
      invariant every other, known in ways.costs {
        if known is some(it) and (other != corner or it != cost) {
          frontier.items().has((it, other))
            or @has_no_shortcut(ways, other, @lanes_at[other], cost_of)
        }
      }

      invariant ways.costs[corner] != cost
        or @has_no_shortcut(ways, corner, @lanes_at[corner][..at], cost_of)

      total = cost + (cost_of(lane) else continue)
      neighbor = @lanes[lane].other_end(corner)
      if ways.costs[neighbor] is some(known) and known <= total { continue }
      ways.costs[neighbor] = total
      ways.next[neighbor] = corner
      frontier.push((total, neighbor), (a, b) => a < b)
    }
  }

  ways
}

// The corners from `start` to its nearest goal. It's just `start` if there's no way.
pub fn Ways.path_from(self, start: Size) -> List<Size> {
  claim result.first() == start and @is_path(result)

  var path: List<Size> = [start]
  while @next[path[path.size - 1]] is some(corner) { path.push(corner) }
  path
}

pub spec fn Ways.is_path(self, path: [Size]) -> Bool {
  every k, corner in path { corner < @next.size and @next[corner] == path.get(k + 1) }
}

pub spec fn is_at_most(cost: Int?, limit: Int) -> Bool { cost is some(it) and it <= limit }

pub spec fn Network.has_best_ways(
  self,
  ways: Ways,
  goals: [Size],
  cost_of: fn(Size) -> Int?,
) -> Bool {
  @has_real_ways(ways, goals, cost_of)
    and every corner, lanes in @lanes_at { @has_no_shortcut(ways, corner, lanes, cost_of) }
}

// A goal costs nothing, and any other corner's cost pays for a lane and for the way on from there.
spec fn Network.has_real_ways(self, ways: Ways, goals: [Size], cost_of: fn(Size) -> Int?) -> Bool {
  ways.costs.size == ways.next.size == @corners.size
    and (every goal in goals { goal < @corners.size and is_at_most(ways.costs[goal], 0) })
    and every corner, known in ways.costs {
      if ways.next[corner] is some(next) {
        next < @corners.size and known is some(cost) and any lane in @lanes_at[corner] {
          @lanes[lane].other_end(corner) == next
            and cost_of(lane) is some(step)
            and is_at_most(ways.costs[next], cost - step)
        }
      } else {
        known is none or (known == 0 and goals.has(corner))
      }
    }
}

// At the far end of none of these lanes would it be cheaper to come by way of this corner.
spec fn Network.has_no_shortcut(
  self,
  ways: Ways,
  corner: Int,
  lanes: [Size],
  cost_of: fn(Size) -> Int?,
) -> Bool {
  every lane in lanes {
    if ways.costs[corner] is some(cost) and cost_of(lane) is some(step) {
      is_at_most(ways.costs[@lanes[lane].other_end(corner)], cost + step)
    }
  }
}
