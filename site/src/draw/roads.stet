// The roads, and the bridges where they cross the river.
import gpu
import graphics { RenderPass }
import shading { Quad, Vec2, noise, srgb }
import ../layout { Layout }
import ../roadway
import ../valley { Valley }
import ./ink { Ink, distance_to_line }

const dust = srgb(0xf6ebcd)
const ditch = srgb(0x5e4c33)
const stone = srgb(0xb5b1a6)

const half_width: F32 = 0.42

data Road { from: Vec2, to: Vec2 }

pub fn draw(edit pass: RenderPass, land: Valley, plan: Layout, pen: Ink) {
  var roads = List<Road>(), bridges = List<Road>()
  for stretch in roadway.stretches(land, plan) {
    road = Road { from: stretch.from, to: stretch.to }
    roads.push(road)
    if stretch.bridge is not none { bridges.push(road) }
  }

  // Each layer goes down everywhere before the next, so that junctions have no seams.
  pave(edit pass, roads, ditch, half_width + 0.2, pen)
  pave(edit pass, bridges, ink.soot, half_width + 0.6, pen)
  pave(edit pass, bridges, stone, half_width + 0.45, pen)
  pave(edit pass, roads, dust, half_width, pen)
}

fn pave(edit pass: RenderPass, roads: [Road], color: shading.Rgb, radius: F32, pen: Ink) {
  pass.draw_quads(
    gpu.Buffer.of(roads),
    :alpha,
    road => Quad.stroke(road.from, road.to, radius + 0.2),
    (pixel, road) => {
      at = pixel.position_2d()
      outside = distance_to_line(at, road.from, road.to) - radius
      (color * (0.88 + noise(at * 2.3) * 0.14)).with_alpha(pen.cover(outside))
    },
  )
}
