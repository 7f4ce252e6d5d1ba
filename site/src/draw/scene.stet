// Draws the world, from the ground up.
import browser
import graphics { Frame, RenderPass }
import shading { black }
import ../camera { Camera }
import ../hand { Hand }
import ../spotlight { Spotlight }
import ../stills { Still }
import ../subjects { Subject }
import ../world { World }
import ./carts
import ./fields
import ./flags
import ./guides
import ./ink { Ink }
import ./letters
import ./light
import ./mills
import ./roads
import ./scenery { Scenery }

pub fn draw(
  canvas: HTMLCanvasElement,
  camera: Camera,
  land: Scenery,
  world: World,
  viewer: Hand,
  subjects: [Subject],
) {
  render(canvas, camera, world.time, (edit pass, pen) => {
    land.draw_ground(edit pass, pen)
    fields.draw(edit pass, world, pen)
    land.draw_river(edit pass, pen)
    land.draw_trees(edit pass, pen)
    roads.draw(edit pass, world.valley, world.layout, pen)
    for subject in subjects { guides.draw_routes(edit pass, world, subject, pen) }
    carts.draw(edit pass, world, pen)
    mills.draw(edit pass, world, pen)
    light.draw(edit pass, world, pen)
    flags.draw(edit pass, world.valley, world.layout, pen)
    guides.draw_sketch(edit pass, world, viewer, pen)
    letters.draw(edit pass, world, pen)
  })
}

// Draws a step of the story, by day and without carts or letters.
pub fn draw_past(
  canvas: HTMLCanvasElement,
  camera: Camera,
  land: Scenery,
  world: World,
  still: Still,
  spotlight: Spotlight,
) {
  render(canvas, camera, world.time, (edit pass, pen) => {
    land.draw_ground(edit pass, pen)
    fields.draw_still(edit pass, world, still, pen)
    land.draw_river(edit pass, pen)
    land.draw_trees(edit pass, pen)
    roads.draw(edit pass, world.valley, still.setting.layout, pen)
    mills.draw_still(edit pass, world, still, pen)
    light.draw_sky(edit pass, 0, pen)
    guides.draw_spotlight(edit pass, world.valley, still.setting.layout, spotlight, pen)
    flags.draw(edit pass, world.valley, still.setting.layout, pen)
    letters.draw_chain(edit pass, world, spotlight.chain, pen)
  })
}

fn render(canvas: HTMLCanvasElement, camera: Camera, time: F64, paint: fn(edit RenderPass, Ink)) {
  frame = Frame.new(canvas)

  // An F32 would grow too coarse to animate by, so the shaders' clock starts over every few hours.
  pen = Ink { pixel: camera.view().size.y / F32(frame.height), time: F32(time.floor_mod(10_000)) }
  frame.render_to_screen(black, (edit pass) => {
    pass.camera = camera.view()
    paint(edit pass, pen)
  })
}
