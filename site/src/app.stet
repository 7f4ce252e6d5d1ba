// The page: it steps the world, and draws it on each frame.
import browser
import gpu
import graphics
import shading { Vec2, vec2 }
import ./camera { Camera, best_aspect }
import ./draw/scene
import ./draw/scenery { Scenery }
import ./world { World }

var screen: HTMLCanvasElement? = none
var has_gpu: Bool? = none

// A browser may take its GPU away, as after a long sleep, and then have none for a while.
task find_gpu {
  loop {
    @has_gpu = await gpu.start()
    if @has_gpu == true {
      await gpu.lost()
      @has_gpu = none
    }

    await sleep(2s)
  }
}

fn size_of(canvas: HTMLCanvasElement) -> Vec2 {
  vec2(F32(canvas.client_width), F32(canvas.client_height))
}

task play {
  run while @has_gpu == true and @screen is some(canvas)

  var world = World.new(1, best_aspect(size_of(canvas)))
  land = Scenery.new(world.valley)
  var last_frame = await Window.next_frame()
  loop {
    now = await Window.next_frame()

    // A hidden tab gets no frames, so the gap is limited.
    world.step(F32(min(now - last_frame, 250.0) / 1000))
    last_frame = now
    graphics.resize_to_display(canvas)
    scene.draw(canvas, Camera { window: size_of(canvas), subject: world.valley.size }, land, world)
  }
}

view Page() {
  <main>
    <canvas
      role="img"
      aria-label="A valley of fields, roads and mills"
      on.mount={@screen = element}
    ></canvas>
    if @has_gpu == false { <p>"This page needs WebGPU."</p> }
  </main>
}
