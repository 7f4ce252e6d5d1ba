// The land, which the viewer can't change: fields, woods, a river, and the lanes between them.
import random { Rng }
import shading { Vec2, noise, vec2 }
import ./lanes { Network }
import ./patchwork { Patchwork, center_of }

const area: F32 = 13_500

// The patchwork reaches this far into the forest on each side.
const margin: F32 = 18

// `gates` are the corners by which a cart can leave, which are those that aren't in the river.
pub data Field { outline: List<Vec2>, house: Vec2, gates: List<Size> }

// The valley is centered on (0, 0). `river` lists the corners that it flows through.
pub data Valley { size: Vec2, fields: List<Field>, river: List<Size>, network: Network }

// `aspect` is the valley's width over its height.
pub fn Valley.new(aspect: F32, edit rng: Rng) -> Valley {
  height = (area / aspect.clamp(0.5, 2.2)).sqrt()
  size = vec2(area / height, height)
  var land = Patchwork.new(size + margin * 2, edit rng)
  river = carve_river(edit land, size, edit rng)

  shift = vec2(F32(rng.below(500)), F32(rng.below(500)))
  plots = land.plots.filter(plot => is_in_valley(center_of(land.outline(plot)), size, shift))
  network = Network.new(land.corners, plots, (from, to) => not (river.has(from) and river.has(to)))
  var fields = List<Field>()
  for plot in plots {
    outline = land.outline(plot)
    if noise(center_of(outline) * 0.11 + shift) > 0.83 { continue }
    gates = plot.filter(corner => not river.has(corner))
    house = center_of(outline).mix(land.corners[gates[rng.below(gates.size)]], 0.22)
    fields.push(Field { outline, house, gates })
  }

  Valley { size, fields, river, network }
}

// The valley is a rounded rectangle with a ragged edge.
fn is_in_valley(at: Vec2, size: Vec2, shift: Vec2) -> Bool {
  reach = at / size * 2
  (reach.x.powi(4) + reach.y.powi(4)).pow(0.25) < 1 - noise(at * 0.04 + shift) * 0.1
}

// The river crosses the valley the short way, and keeps near a winding line.
fn carve_river(edit land: Patchwork, size: Vec2, edit rng: Rng) -> List<Size> {
  downstream = if size.x > size.y { vec2(0, 1) } else { vec2(1, 0) }
  (across, reach) = (downstream.perpendicular(), size.dot(downstream) / 2 + margin)
  course = Course { phase: F32(rng.float()) * 6.3, slant: F32(rng.float()) - 0.5 }
  network = Network.new(land.corners, land.plots, (_, _) => true)
  source = network.nearest(network.junctions(), across * course.offset(-reach) - downstream * reach)
  mouth = network.nearest(network.junctions(), across * course.offset(reach) + downstream * reach)
  ways = network.ways_to([mouth], lane => {
    (from, to) = network.ends_of(lane)
    middle = from.mix(to, 0.5)
    200 + (middle.dot(across) - course.offset(middle.dot(downstream))).powi(2).to_int_clamped()
  })

  river = ways.path_from(source)
  for k in 1..river.size - 1 {
    between = land.corners[river[k - 1]].mix(land.corners[river[k + 1]], 0.5)
    land.corners[river[k]] = land.corners[river[k]].mix(between, 0.3)
  }

  river
}

data Course { phase: F32, slant: F32 }

fn Course.offset(self, along: F32) -> F32 { (along * 0.07 + @phase).sin() * 12 + along * @slant }

// The corners where a mill can stand or a road can end.
pub fn Valley.dry_corners(self) -> List<Size> {
  @network.junctions().filter(corner => not @river.has(corner))
}

// The direction from a corner of the river straight to the bank that a point close by is on.
pub fn Valley.toward_bank(self, bend: Size, at: Vec2) -> Vec2 {
  k = @river.find(bend) else panic("that corner isn't in the river")
  middle = @network.corners[bend]
  up = (@network.corners[@river[k - 1]] - middle).normalize_or_zero()
  down = (@network.corners[@river[k + 1]] - middle).normalize_or_zero()
  across = (down - up).perpendicular().normalize_or_zero()
  if (at - middle).normalize_or_zero().dot(across) > down.dot(across) { across } else { -across }
}

// How far a point is inside a four-sided outline. It's negative outside.
pub fn depth_in(outline: [Vec2], at: Vec2) -> F32 {
  var depth: F32 = 1000
  for k in 0..4 {
    side = (outline[(k + 1) % 4] - outline[k]).normalize_or_zero()
    depth = min(depth, side.cross(at - outline[k]))
  }

  depth
}

pub fn Valley.field_at(self, at: Vec2) -> Size? {
  @fields.find_where(field => depth_in(field.outline, at) >= 0)
}
