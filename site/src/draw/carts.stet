// The carts, seen from above, each behind its horse.
import gpu
import graphics { RenderPass }
import shading { Quad, Rgb, Rgba, Vec2, abs, saturate, sin, srgb, vec2 }
import ../haul { Cart }
import ../liveries
import ../world { World }
import ./ink { Ink, outside_box, shadow_of, soot }

const horse = srgb(0x6b4226)
const planks = srgb(0x4a3524)
const sheaves = srgb(0xffdf7a)

data Wagon { at: Vec2, heading: Vec2, color: Rgb, is_loaded: Bool, stride: F32, opacity: F32 }

// A cart fades as it goes in at either end of its route.
fn wagon_of(cart: Cart) -> Wagon {
  distance = cart.distance()
  Wagon {
    at: cart.position(),
    heading: cart.heading(),
    color: liveries.color_of(cart.mill),
    is_loaded: not cart.has_delivered(),
    stride: sin(distance * 4),
    opacity: saturate(min(distance, cart.route.length - distance - 1.5)),
  }
}

pub fn draw(edit pass: RenderPass, world: World, pen: Ink) {
  wagons = world.haul.carts.filter(cart => cart.is_out()).map(wagon_of)
  pass.draw_quads(
    gpu.Buffer.of(wagons.sorted_by(wagon => wagon.is_loaded)),
    :premultiplied,
    wagon => Quad.square(wagon.at, 2.5),
    (pixel, wagon) => wagon.color_at(pixel.position_2d() - wagon.at, pen) * wagon.opacity,
  )
}

// In here, x runs forward from the middle of the load.
fn Wagon.color_at(self, offset: Vec2, pen: Ink) -> Rgba {
  at = vec2(offset.dot(@heading), offset.cross(@heading))
  bed = outside_box(at, vec2(0.75, 0.5)) - 0.1
  body = outside_box(at - vec2(1.45, 0), vec2(0.25, 0)) - 0.27
  head = outside_box(at - vec2(2.05, @stride * 0.05), vec2(0.12, 0)) - 0.15
  wheels = outside_box(vec2(abs(at.x) - 0.45, abs(at.y) - 0.7), vec2(0.26, 0.11))

  var color = pen.paint(shadow_of(min(bed, body) - 0.2), soot, min(wheels, bed - 0.12))
  color = pen.paint(color, horse, min(body, head))
  color = pen.paint(color, @color, bed)

  // A load is under a cloth of the mill's color, with sheaves showing at the front.
  if not @is_loaded { return pen.paint(color, planks, bed + 0.2) }
  pen.paint(color, sheaves * (0.9 + sin(at.y * 20) * 0.1), max(bed + 0.14, 0.3 - at.x))
}
