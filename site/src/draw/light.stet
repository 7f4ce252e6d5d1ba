// The light over everything: passing clouds by day, and lit windows by night.
import gpu
import graphics { RenderPass }
import shading { Quad, Vec2, exp, noise, rgb, smoothstep, vec2, white }
import ../world { World }
import ./ink { Ink }

const cloud_shade = rgb(0.72, 0.76, 0.86)
const sunset = rgb(1, 0.74, 0.6)
const moonlight = rgb(0.12, 0.17, 0.38)
const lamplight = rgb(1, 0.6, 0.18)

data Lamp { at: Vec2, radius: F32 }

pub fn draw(edit pass: RenderPass, world: World, pen: Ink) {
  draw_sky(edit pass, world.darkness, pen)
  if world.darkness > 0 { draw_lamps(edit pass, world) }
}

pub fn draw_sky(edit pass: RenderPass, darkness: F32, pen: Ink) {
  sky = white
    .mix(sunset, smoothstep(0, 0.45, darkness))
    .mix(moonlight, smoothstep(0.3, 1, darkness))
  pass.fill_with_alpha(:multiply, pixel => {
    at = pixel.position_2d() - vec2(0.9, 0.3) * pen.time
    cloud = smoothstep(0.58, 0.72, noise(at * 0.022) * 0.75 + noise(at * 0.09) * 0.25)
    (sky * white.mix(cloud_shade, cloud)).opaque()
  })
}

fn draw_lamps(edit pass: RenderPass, world: World) {
  windows =
    world.valley.fields.map(field => Lamp { at: field.house + vec2(0.15, 0.27), radius: 2.6 })
  doors = world.layout.built()
    .map(((mill, _)) => Lamp { at: world.position_of(mill) + vec2(0, 1.7), radius: 9 })
  glow = smoothstep(0.4, 0.9, world.darkness)
  pass.draw_quads(
    gpu.Buffer.of(windows + doors),
    :add,
    lamp => Quad.square(lamp.at, lamp.radius),
    (pixel, lamp) => {
      out = (pixel.position_2d() - lamp.at).length() / lamp.radius
      lamplight.with_alpha(
        (exp(-out * out * 90) * 0.85 + smoothstep(1, 0, out).powi(2) * 0.15) * glow
      )
    },
  )
}
