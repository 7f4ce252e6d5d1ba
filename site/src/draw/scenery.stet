// The parts of the picture that never change: the ground, the hedges, the river and the trees.
import gpu
import graphics { RenderPass }
import shading { Quad, Rgb, Rgba, Vec2, noise, random, smoothstep, srgb, vec2 }
import ../valley { Valley }
import ./ink { Ink, distance_to_line, shadow_direction, shadow_of }

const meadow = srgb(0x5f7f45)
const forest_floor = srgb(0x1f3a2e)
const hedge_green = srgb(0x2f5733)
const sand = srgb(0x9fb071)
const deep_water = srgb(0x3f8fae)
const shallow_water = srgb(0x7cc4cc)
const leaves = [srgb(0x2c5b3c), srgb(0x3b7044), srgb(0x4f8145), srgb(0x28523f), srgb(0x738f3f)]

const river_radius: F32 = 1.25
const forest_depth: F32 = 34
const tree_spacing: F32 = 2.4

data Line { from: Vec2, to: Vec2 }
data Tree { at: Vec2, radius: F32, color: Rgb }

pub type Scenery {
  size: Vec2,
  hedges: gpu.Buffer<Line>,
  river: gpu.Buffer<Line>,
  trees: gpu.Buffer<Tree>,
}

pub fn Scenery.new(land: Valley) -> Scenery {
  corners = land.network.corners
  hedges = land.network.lanes.map(lane => Line { from: corners[lane.from], to: corners[lane.to] })
  river = river_lines(land.river.map(corner => corners[corner]))
  Scenery {
    size: land.size,
    hedges: gpu.Buffer.of(hedges),
    river: gpu.Buffer.of(river),
    trees: gpu.Buffer.of(plant_trees(land, hedges, river)),
  }
}

// The river curves through its corners, and runs on out of sight at both ends.
fn river_lines(bends: [Vec2]) -> List<Line> {
  var points = [bends[0] * 5] + bends + [bends[bends.size - 1] * 5]
  for _ in 0..2 { points = smoothed(points) }
  List.filled_by(points.size - 1, k => Line { from: points[k], to: points[k + 1] })
}

// Puts a point between each two, on a curve that passes through them all.
fn smoothed(points: [Vec2]) -> List<Vec2> {
  var finer: List<Vec2> = [points[0]]
  for k in 1..points.size {
    (from, to) = (points[k - 1], points[k])
    leaving = (to - points[max(k - 2, 0)]).normalize_or_zero()
    arriving = (points[min(k + 1, points.size - 1)] - from).normalize_or_zero()
    finer.extend([from.mix(to, 0.5) + (leaving - arriving) * ((to - from).length() / 8), to])
  }

  finer
}

// This goes from 1.0 in the valley to 0.0 deep in the forest.
fn openness(at: Vec2, size: Vec2) -> F32 {
  smoothstep(forest_depth, 0, ink.outside_box(at, size / 2 - 24) - 20)
}

fn plant_trees(land: Valley, hedges: [Line], river: [Line]) -> List<Tree> {
  count = (land.size + forest_depth * 2) / tree_spacing
  columns = count.x.to_int_clamped(1, 1000)
  var trees = List<Tree>()
  for k in 0..columns * count.y.to_int_clamped(1, 1000) {
    jitter = vec2(random(k * 4), random(k * 4 + 1)) * 0.8
    at = (vec2(F32(k % columns), F32(k / columns)) + jitter - count / 2) * tree_spacing
    light = openness(at, land.size)
    if is_near(river, at, 2.6) { continue }
    if light > 0.8 and (is_near(hedges, at, 1.2) or land.field_at(at) is not none) { continue }
    kind = (noise(at * 0.09) * 3 + random(k * 4 + 2) * 2).to_int_clamped(0, 4)
    color = forest_floor.mix(leaves[kind], light)
    if light > 0 {
      trees.push(Tree { at, radius: 1.2 + random(k * 4 + 3) * 0.7, color })
    }
  }

  trees
}

fn is_near(lines: [Line], at: Vec2, reach: F32) -> Bool {
  lines.any(line => distance_to_line(at, line.from, line.to) < reach)
}

pub fn Scenery.draw_ground(self, edit pass: RenderPass, pen: Ink) {
  size = @size
  pass.fill(pixel => forest_floor.mix(meadow, openness(pixel.position_2d(), size).powi(8)))
  pass.draw_quads(
    @hedges,
    :alpha,
    line => Quad.stroke(line.from, line.to, 0.7),
    (pixel, line) => {
      at = pixel.position_2d()
      bushiness = noise(at * 1.7)
      outside = distance_to_line(at, line.from, line.to) - 0.16 - bushiness * 0.34
      (hedge_green * (0.7 + bushiness * 0.7)).with_alpha(pen.cover(outside))
    },
  )
}

// All of the bank goes down before any water, so that the bends join without a seam.
pub fn Scenery.draw_river(self, edit pass: RenderPass, pen: Ink) {
  for depth in 0..3 {
    radius = river_radius + 0.45 - F32(depth) * 0.45
    pass.draw_quads(
      @river,
      :alpha,
      line => Quad.stroke(line.from, line.to, radius + 0.6),
      (pixel, line) => {
        at = pixel.position_2d()
        outside = distance_to_line(at, line.from, line.to) - radius + (noise(at * 0.5) - 0.5) * 0.5
        glint = smoothstep(0.72, 0.85, noise(at * vec2(1.1, 2.2) - vec2(pen.time * 0.3, pen.time)))
        color = match depth {
          0 => sand
          1 => shallow_water
          else => deep_water.mix(shallow_water, glint)
        }

        color.with_alpha(pen.cover(outside))
      },
    )
  }
}

pub fn Scenery.draw_trees(self, edit pass: RenderPass, pen: Ink) {
  size = @size
  pass.draw_quads(
    @trees,
    :premultiplied,
    tree => Quad.square(tree.at + shadow_direction * 0.3, tree.radius + 0.55),
    (pixel, tree) => tree.color_at(pixel.position_2d(), pen) * min(openness(tree.at, size) * 2, 1),
  )
}

fn Tree.color_at(self, at: Vec2, pen: Ink) -> Rgba {
  offset = at - @at
  radius = @radius * (0.82 + noise(at * 1.5) * 0.24)
  sunlit = pen.cover((offset + shadow_direction * (radius * 0.4)).length() - radius * 0.8)
  shade = shadow_of((offset - shadow_direction * 0.5).length() - radius)
  pen.paint(shade, @color * (0.72 + sunlit * 0.45), offset.length() - radius)
}
