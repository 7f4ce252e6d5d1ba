// The flag in each field that isn't on Rotate.
import gpu
import graphics { RenderPass }
import shading { Quad, Rgba, Vec2, abs, transparent, vec2, white }
import ../layout { Layout }
import ../patchwork { center_of }
import ../valley { Field, Valley }
import ./ink { Ink, distance_to_line, soot }

pub fn draw(edit pass: RenderPass, land: Valley, plan: Layout, pen: Ink) {
  var spots = List<Vec2>()
  for id, choice in plan.chosen_crops {
    if choice is not none { spots.push(spot_in(land, plan, land.fields[id])) }
  }

  pass.draw_quads(
    gpu.Buffer.of(spots),
    :premultiplied,
    spot => Quad.square(spot, 2),
    (pixel, spot) => flag(pixel.position_2d() - spot + vec2(0, 0.35), pen),
  )
}

// A flag stands toward the corner of its field that has the most room.
fn spot_in(land: Valley, plan: Layout, field: Field) -> Vec2 {
  spots = field.outline.map(corner => corner.mix(center_of(field.outline), 0.53))
  spots.max_by(spot => (room_at(land, plan, field, spot) * 100).to_int_clamped())
    else panic("a field has corners")
}

// How far a spot is from the house and its sign, and from each mill and the label under that. A
// label would hide a flag, so that comes first. Its size depends on the window, so this is rough.
fn room_at(land: Valley, plan: Layout, field: Field, spot: Vec2) -> F32 {
  var room = distance_to_line(spot, field.house, field.house - vec2(0, 1.5)) + 1
  for (_, site) in plan.built() {
    at = spot - land.network.corners[site.corner]
    drop = site.radius() + 1.9
    room = min(room, at.length() - site.radius() + 2)
    room = min(room, distance_to_line(at, vec2(-7, drop), vec2(7, drop)))
  }

  room
}

// `at` is measured from a point in the pennant, which flies to the right.
fn flag(at: Vec2, pen: Ink) -> Rgba {
  pole = distance_to_line(at, vec2(-0.65, -0.75), vec2(-0.65, 1.5)) - 0.08
  pennant = max(-0.65 - at.x, (abs(at.y) + (at.x - 1.15) * 0.42) * 0.92)
  shape = min(pole, pennant)
  pen.paint(pen.paint(transparent, soot, shape - 0.22), white, shape)
}
