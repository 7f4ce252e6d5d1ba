// The fields and their farmhouses. A field's pattern shows its grain.
import gpu
import graphics { RenderPass }
import shading {
  Quad, Rgb, Rgba, Vec2, abs, floor, fract, noise, random, sin, smoothstep, srgb, vec2, vec4,
}
import ../liveries
import ../stills { Place, Still, place_of }
import ../tastes { Grain }
import ../world { World }
import ./ink { Ink, cream, outside_box, shadow_direction, shadow_of, soot }

const straw = srgb(0xe2d5a6)
const ash = srgb(0x6c6a66)
const roof_tiles = srgb(0x7a4632)

// A field stops this far short of the middle of its lanes.
const verge: F32 = 0.45

// A new color spreads out from the house at this many units a second.
const spreading_speed: F32 = 11
const full_spread: F32 = 20

// `color` reaches as far as `spread` from the house, and `old_color` is beyond that.
data Plot {
  a: Vec2,
  b: Vec2,
  c: Vec2,
  d: Vec2,
  house: Vec2,
  grain: Grain,
  color: Rgb,
  old_color: Rgb,
  spread: F32,
  mown: F32,
  is_unplaced: Bool,
}

// Each field has a shade of its own.
fn color_for(id: Size, place: Place) -> Rgb {
  color = match place {
    :applying => straw
    :held(mill) => liveries.color_of(mill).mix(straw, 0.09) * 0.9
    :unplaced => ash
  }

  color * (0.86 + random(id) * 0.2)
}

fn plot_of(world: World, id: Size) -> Plot {
  field = world.valley.fields[id]
  coat = world.traces.coats[id]
  corners = List.filled_by(4, k => field.outline[(k + id) % 4])
  Plot {
    a: corners[0],
    b: corners[1],
    c: corners[2],
    d: corners[3],
    house: field.house,
    grain: world.crops[id],
    color: color_for(id, place_of(coat.now)),
    old_color: color_for(id, place_of(coat.before)),
    spread: min(coat.age * spreading_speed, full_spread),
    mown: world.traces.mown[id],
    is_unplaced: coat.now == :unplaced,
  }
}

pub fn draw(edit pass: RenderPass, world: World, pen: Ink) {
  paint(edit pass, List.filled_by(world.crops.size, id => plot_of(world, id)), pen)
}

pub fn draw_still(edit pass: RenderPass, world: World, still: Still, pen: Ink) {
  paint(edit pass, List.filled_by(world.crops.size, id => past_plot_of(world, still, id)), pen)
}

fn past_plot_of(world: World, still: Still, id: Size) -> Plot {
  Plot {
    ..plot_of(world, id),
    grain: still.setting.farms[id].grain,
    color: color_for(id, still.places[id]),
    spread: full_spread,
    mown: 0,
    is_unplaced: still.places[id] == :unplaced,
  }
}

fn paint(edit pass: RenderPass, all: [Plot], pen: Ink) {
  plots = gpu.Buffer.of(all)
  pass.draw_quads(
    plots,
    :alpha,
    plot => plot.bounds(),
    (pixel, plot) => plot.color_at(pixel.position_2d(), pen),
  )
  pass.draw_quads(
    plots,
    :premultiplied,
    plot => Quad.square(plot.house, 2.6),
    (pixel, plot) => plot.farmyard(pixel.position_2d() - plot.house, pen),
  )
}

fn Plot.bounds(self) -> Quad {
  (low, high) = (@a.min(@b).min(@c).min(@d), @a.max(@b).max(@c).max(@d))
  Quad.rectangle(low.mix(high, 0.5), high - low, 0)
}

fn depth_past(at: Vec2, from: Vec2, to: Vec2) -> F32 {
  (to - from).cross(at - from) / (to - from).length()
}

fn Plot.color_at(self, at: Vec2, pen: Ink) -> Rgba {
  depths = vec4(
    depth_past(at, @a, @b),
    depth_past(at, @b, @c),
    depth_past(at, @c, @d),
    depth_past(at, @d, @a),
  )

  // This rounds off the corners.
  outside = depths.map(depth => max(verge + 0.8 - depth, 0)).length() - 0.8

  // The rows fan out to follow the field's sides.
  across = vec2(depths.x / max(depths.x + depths.z, 1), depths.y / max(depths.y + depths.w, 1))
  furrow = pen.cover(outside_furrows(@grain, across * 7)) * pen.cover(outside + 0.4)
  beyond = (at - @house).length() + noise(at * 0.8) - @spread
  crop = @old_color.mix(@color, pen.cover(beyond)).mix(cream, smoothstep(0.7, 0, abs(beyond)) * 0.6)
  stubble = crop.mix(straw, 0.11) * (1.04 - furrow * 0.12)
  standing = crop * (1 - furrow * 0.34)

  // The mowers go up and down the field, one swath at a time.
  is_mown = floor(across.x * 5) + across.y < @mown * 5
  color = (if is_mown { stubble } else { standing }) * (0.93 + noise(at * 0.9) * 0.14)
  (color * (0.78 + pen.cover(outside + 0.18) * 0.22)).with_alpha(pen.cover(outside))
}

// Wheat grows in straight rows, maize in hills, and oats in waves.
fn outside_furrows(grain: Grain, at: Vec2) -> F32 {
  match grain {
    :wheat => abs(fract(at.x * 1.3) - 0.5) / 1.3 - 0.13
    :maize => (at.map(fract) - 0.5).length() - 0.27
    :oats => abs(fract(at.x * 0.8 + sin(at.y * 3.6) * 0.2) - 0.5) / 0.8 - 0.17
  }
}

// An unplaced grower puts up a sign. `at` is measured from the middle of the house.
fn Plot.farmyard(self, at: Vec2, pen: Ink) -> Rgba {
  if not @is_unplaced { return house(at, pen) }
  on_sign = at - vec2(0, -1.5)
  board =
    pen.paint(pen.paint(house(at, pen), soot, on_sign.length() - 1), cream, on_sign.length() - 0.85)
  pen.paint(board, soot, ink.outside_cross(on_sign, 0.36))
}

fn house(at: Vec2, pen: Ink) -> Rgba {
  walls = outside_box(at - vec2(0, 0.2), vec2(0.55, 0.35))
  roof = max(abs(at.y + 0.35) - 0.3, abs(at.x) - 0.72 - at.y * 0.5)
  var color = shadow_of(outside_box(at - shadow_direction * 0.35, vec2(0.6, 0.45)))
  color = pen.paint(color, cream, walls)
  color = pen.paint(color, soot, outside_box(at - vec2(0.15, 0.27), vec2(0.12, 0.14)))
  pen.paint(color, roof_tiles, roof)
}
