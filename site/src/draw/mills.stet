// The windmills. Each stands in a ring that has a segment for each of its places.
import gpu
import graphics { RenderPass }
import math { tau }
import shading { Quad, Rgb, Rgba, Vec2, abs, direction, floor, fract, srgb, vec2 }
import ../layout { Layout, Site }
import ../liveries
import ../stills { Still }
import ../tastes { MillId }
import ../world { World }
import ./ink { Ink, cream, outside_box, shadow_direction, shadow_of, soot }

const cobbles = srgb(0x8f8469)
const empty_place = srgb(0x57503f)
const timber = srgb(0x4a3222)

// `sails` is the angle that they've turned through.
data Windmill {
  at: Vec2,
  color: Rgb,
  radius: F32,
  places: F32,
  held: F32,
  delivered: F32,
  sails: F32,
}

fn windmill(world: World, id: MillId, site: Site) -> Windmill {
  Windmill {
    at: world.valley.network.corners[site.corner],
    color: liveries.color_of(id),
    radius: site.radius(),
    places: F32(site.places),
    held: F32(world.market.held_at(id)),
    delivered: F32(world.haul.delivered_to(id)),
    sails: world.traces.sails[id].angle + F32(id),
  }
}

pub fn draw(edit pass: RenderPass, world: World, pen: Ink) {
  paint(edit pass, world.layout.built().map(((id, site)) => windmill(world, id, site)), 1, pen)
}

pub fn draw_still(edit pass: RenderPass, world: World, still: Still, pen: Ink) {
  standing = still.setting.layout.built().map(((id, site)) => Windmill {
    ..windmill(world, id, site),
    held: F32(still.held_at(id)),
    delivered: 0,
  })

  paint(edit pass, standing, 1, pen)
}

// Draws a ghost of each mill that a sketch would build or move.
pub fn draw_planned(edit pass: RenderPass, world: World, sketch: Layout, pen: Ink) {
  planned = sketch.built().filter(((id, site)) => world.layout.sites[id] != site)
  ghosts =
    planned.map(((id, site)) => Windmill { ..windmill(world, id, site), held: F32(site.places) })
  paint(edit pass, ghosts, 0.85, pen)
}

fn paint(edit pass: RenderPass, mills: [Windmill], opacity: F32, pen: Ink) {
  pass.draw_quads(
    gpu.Buffer.of(mills),
    :premultiplied,
    mill => Quad.square(mill.at, mill.radius + 1.6),
    (pixel, mill) => {
      at = pixel.position_2d() - mill.at
      scaled = Ink { ..pen, pixel: pen.pixel * 4 / mill.radius }
      mill.with_building(mill.yard(at, pen), at * 4 / mill.radius, scaled) * opacity
    },
  )
}

fn Windmill.yard(self, at: Vec2, pen: Ink) -> Rgba {
  outside = at.length() - @radius
  var color = pen.paint(shadow_of((at - shadow_direction * 0.4).length() - @radius), soot, outside)
  color = pen.paint(color, cobbles.mix(@color, 0.25) * 0.6, outside + 1.2)

  // The places are counted clockwise from the top.
  place = (0.5 - at.x.atan2(at.y) / tau) * @places
  between = (0.5 - abs(fract(place) - 0.5)) / @places * tau * at.length()
  segment = max(abs(outside + 0.6) - 0.42, 0.07 - between)
  color = pen.paint(color, if floor(place) < @held { @color * 1.15 } else { empty_place }, segment)

  // Flour fills the inner half of a place once its cart has come.
  if floor(place) < @delivered {
    pen.paint(color, cream, max(segment, outside + 0.72))
  } else {
    color
  }
}

// This is drawn to fit a yard whose radius is 4.
fn Windmill.with_building(self, yard: Rgba, at: Vec2, pen: Ink) -> Rgba {
  hub = vec2(0, -0.9)
  tower = max(abs(at.x) - 0.95 - at.y * 0.17, abs(at.y - 0.55) - 1.45)
  var color = pen.paint(yard, soot, tower - 0.1)
  color = pen.paint(color, cream * (0.8 - at.x * 0.22), tower)
  color = pen.paint(color, timber, outside_box(at - vec2(0, 1.65), vec2(0.12, 0.2)) - 0.17)
  color = pen.paint(color, @color, max((at - hub - vec2(0, 0.3)).length() - 1.05, at.y + 0.5))

  // Folding the plane into one quarter draws all four sails at once.
  turned = (at - hub).rotate(direction(-@sails))
  upright = if abs(turned.x) > abs(turned.y) { turned } else { turned.perpendicular() }
  arm = upright * shading.sign(upright.x)
  cloth = outside_box(arm - vec2(1.75, 0.3), vec2(1, 0.3))
  color =
    pen.paint(color, timber, min(cloth - 0.08, outside_box(arm - vec2(1.4, 0), vec2(1.4, 0.09))))
  color = pen.paint(color, cream, max(cloth, abs(fract(arm.x * 2) - 0.5) / 2 - 0.22))
  pen.paint(color, @color * 0.7, (at - hub).length() - 0.25)
}
