// The page: it steps the world, and draws it on each frame.
import browser
import gpu
import graphics
import widgets/dialog { ConfirmDialog }
import widgets/tooltips { Tooltips }
import ./commands
import ./draw/scene
import ./draw/scenery { Scenery }
import ./editor
import ./framing
import ./keys
import ./pointers { Surface }
import ./reader
import ./selection
import ./session
import ./steering
import ./views/bars { BottomBar, TopBar }
import ./views/cards { Card }
import ./views/help { Help }
import ./views/labels { Labels }
import ./views/story { StoryPanel }

var screen: HTMLCanvasElement? = none
var has_gpu: Bool? = none

// A browser may take its GPU away, as after a long sleep, and then have none for a while.
task find_gpu {
  loop {
    @has_gpu = await gpu.start()
    if @has_gpu == true {
      await gpu.lost()
      @has_gpu = none
    }

    await sleep(2s)
  }
}

task play {
  run while @has_gpu == true and @screen is some(canvas)
  restart on session.valley_number

  land = Scenery.new(session.world.valley)
  var last_frame = await Window.next_frame()
  loop {
    now = await Window.next_frame()

    // A hidden tab gets no frames, so the gap is limited.
    session.pass_time(F32(min(now - last_frame, 250.0) / 1000))
    last_frame = now
    graphics.resize_to_display(canvas)
    if reader.still is some(still) and reader.spotlight is some(spotlight) {
      scene.draw_past(canvas, session.camera, land, session.world, still, spotlight)
    } else {
      subjects = [selection.subject, editor.hovered].filter_map(subject => subject)
      scene.draw(canvas, session.camera, land, session.world, editor.hand, subjects)
    }
  }
}

view Page() {
  <div
    class="light page"
    class.stacked={framing.has_story_below(session.window)}
    on.keydown={keys.press(event)}
    on.pointerdown={pointers.press(event)}
    on.pointerup={pointers.lift(event)}
    on.pointercancel={pointers.cancel(event)}
  >
    <main
      class="tool-{editor.hand.tool.name}"
      class.reading={session.is_reading}
      style.--width="{session.camera.window.x}px"
      style.--height="{session.camera.window.y}px"
    >
      <Landscape/>
      if @has_gpu == false {
        <p class="paper notice">"This page needs WebGPU."</p>
      } else {
        <TopBar/>
        <BottomBar/>
        if selection.subject is some(subject) and not session.is_reading {
          <Card subject={subject}/>
        }
      }
    </main>
    if reader.story is some(story) { <StoryPanel story={story}/> }
    if commands.shows_help { <Help on.close={commands.close_help()}/> }
    <ConfirmDialog/>
    <Tooltips/>
  </div>
}

// The canvas hears both presses and moves, so it keeps a pointer that strays off it. The page and
// the labels mustn't hear both, or they would too. A touch sends no click here, since that would
// land on any card that had opened under the finger.
view Landscape() {
  <div class="map" on.pointermove={pointers.move(event)} on.wheel={pointers.turn_wheel(event)}>
    <canvas
      role="application"
      tabindex="0"
      aria-label="A valley of fields, each in the color of the mill that will take its harvest"
      data-surface={Surface.map.name}
      on.mount={@screen = element}
      on.keyup={keys.lift_on_valley(event)}
      on.keydown={keys.press_on_valley(event)}
      on.blur={steering.stop()}
      on.pointerdown={keys.note_click_on_valley()}
      on.pointermove={steering.stop()}
      on.pointerleave={if not steering.is_on { editor.withdraw() }}
      on.touchend.prevent={}
    ></canvas>
    if @has_gpu == true { <Labels/> }
    if steering.is_on {
      at = session.camera.to_window(steering.cursor)
      <div class="cursor" style.left="{at.x}px" style.top="{at.y}px"></div>
    }
  </div>
}
