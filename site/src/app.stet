// The page: it finds a GPU, and on each frame it moves the clock and the camera, and draws.
import browser
import gpu
import graphics
import site
import widgets/tooltips
import ./picture/painter { Painter }
import ./state/camera
import ./state/clock
import ./state/scene
import ./state/tour
import ./state/tracing
import ./state/viewport
import ./views/heading { Heading }
import ./views/knot_card { KnotCard }
import ./views/layout
import ./views/presses
import ./views/sky { Sky }
import ./views/timeline { Timeline }
import ./views/toolbox { Toolbox }

const config = site.Config { wasm: ["site/src/history/history"] }

// A hidden tab gets no frames, so a long gap between two counts as only this many seconds.
const longest_frame = 0.25

var has_gpu: Bool? = none

// A browser may take its GPU away, as after a long sleep, and then have none for a while.
task find_gpu {
  loop {
    @has_gpu = await gpu.start()
    if @has_gpu == true {
      await gpu.lost()
      @has_gpu = none
    }

    await sleep(2s)
  }
}

task animate {
  run while @has_gpu == true and sky.canvas is some(canvas)

  var painter = Painter()
  var last_frame = await Window.next_frame()
  loop {
    now = await Window.next_frame()
    seconds = min((now - last_frame) / 1000.0, longest_frame)
    last_frame = now
    clock.pass(seconds)
    camera.pass(seconds)
    tracing.pass(seconds)
    graphics.resize_to_display(canvas)
    viewport.take_in(layout.measure(canvas))
    if scene.current() is some(shown) { painter.draw(canvas, shown) }
  }
}

view Page() {
  <main
    class="dark"
    on.mount={presses.watch()}
    on.pointerdown={presses.pointer_down(event)}
    on.pointerup={presses.pointer_up(event)}
    on.keydown={presses.key_down(event)}
    on.wheel={presses.wheel()}
  >
    <Sky/>
    <Heading/>
    if @has_gpu == false {
      <p class="apology panel">"This page needs WebGPU."</p>
    } else {
      if tracing.shown is some(traced) { <KnotCard origins={traced.origins.value}/> }
      <footer>
        <Timeline/>
        if tour.is_on {
          <p class="touring panel">"Touch anywhere to take over"</p>
        } else if clock.is_at_start {
          <Toolbox/>
        }
      </footer>
    }
    <tooltips.Tooltips/>
  </main>
}
