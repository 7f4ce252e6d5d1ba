// The lines between plots, where roads can run, and the shortest ways along them.
import shading { Vec2 }

pub const meters_per_unit = 25

pub data Lane { from: Size, to: Size, meters: Int }

// `lanes_at` lists the lanes that meet at each corner.
pub type Network {
  pub readonly corners: List<Vec2>,
  pub readonly lanes: List<Lane>,
  pub readonly lanes_at: List<List<Size>>,
}

pub fn meters_between(a: Vec2, b: Vec2) -> Int {
  ((a - b).length() * meters_per_unit).round().to_int_clamped()
}

// Has a lane along each side of these plots, if `allows` the two corners at its ends.
pub fn Network.new(
  corners: [Vec2],
  plots: [List<Size>],
  allows: fn(Size, Size) -> Bool,
) -> Network {
  var network = Network { corners, lanes: [], lanes_at: List.filled(corners.size, List<Size>()) }
  for plot in plots {
    for k, from in plot {
      to = plot[(k + 1) % plot.size]
      if not allows(from, to) or network.lane_between(from, to) is not none { continue }
      network.lanes_at[from].push(network.lanes.size)
      network.lanes_at[to].push(network.lanes.size)
      network.lanes.push(Lane { from, to, meters: meters_between(corners[from], corners[to]) })
    }
  }

  network
}

fn Lane.other_end(self, corner: Size) -> Size {
  if corner == @from { @to } else { @from }
}

fn Network.lane_between(self, from: Size, to: Size) -> Size? {
  @lanes_at[from].first_where(lane => @lanes[lane].other_end(from) == to)
}

pub fn Network.lanes_along(self, path: [Size]) -> List<Size> {
  List.filled_by(
    max(path.size - 1, 0),
    k => @lane_between(path[k], path[k + 1]) else panic("a path follows lanes"),
  )
}

pub fn Network.ends_of(self, lane: Size) -> (Vec2, Vec2) {
  (@corners[@lanes[lane].from], @corners[@lanes[lane].to])
}

// The corners that have a lane.
pub fn Network.junctions(self) -> List<Size> {
  List
    .filled_by(@corners.size, corner => Size(corner))
    .filter(corner => not @lanes_at[corner].is_empty())
}

pub fn Network.nearest(self, among: [Size], at: Vec2) -> Size {
  among.min_by(corner => meters_between(@corners[corner], at)) else panic("there are no corners")
}

// For each corner, what it costs to get to the nearest goal, and the next corner on the way there.
pub type Ways { pub readonly costs: List<Int?>, next: List<Size?> }

// This is Dijkstra's search. `cost_of` is given a lane, and returns none if it can't be used.
pub fn Network.ways_to(self, goals: [Size], cost_of: fn(Size) -> Int?) -> Ways {
  var ways = Ways {
    costs: List.filled(@corners.size, none),
    next: List.filled(@corners.size, none),
  }

  var frontier = Heap<(Int, Size)>()
  for goal in goals {
    ways.costs[goal] = 0
    frontier.push((0, goal), (a, b) => a < b)
  }

  while frontier.pop((a, b) => a < b) is some((cost, corner)) {
    if ways.costs[corner] != cost { continue }
    for lane in @lanes_at[corner] {
      total = cost + (cost_of(lane) else continue)
      neighbor = @lanes[lane].other_end(corner)
      if ways.costs[neighbor] is some(known) and known <= total { continue }
      ways.costs[neighbor] = total
      ways.next[neighbor] = corner
      frontier.push((total, neighbor), (a, b) => a < b)
    }
  }

  ways
}

// The corners from `start` to its nearest goal. It's just `start` if there's no way.
pub fn Ways.path_from(self, start: Size) -> List<Size> {
  var path: List<Size> = [start]
  while @next[path[path.size - 1]] is some(corner) { path.push(corner) }
  path
}
