// The page: it finds a GPU, and on each frame it moves the clock and draws the universe.
import browser
import gpu
import graphics
import shading { vec2 }
import site
import ./picture/lens { Lens, space_size }
import ./picture/painter { Painter, Scene }
import ./state/clock
import ./state/cosmos

const config = site.Config { wasm: ["site/src/history/history"] }

// A hidden tab gets no frames, so a long gap between two counts as only this many seconds.
const longest_frame = 0.25

var screen: HTMLCanvasElement? = none
var has_gpu: Bool? = none

// A browser may take its GPU away, as after a long sleep, and then have none for a while.
task find_gpu {
  loop {
    @has_gpu = await gpu.start()
    if @has_gpu == true {
      await gpu.lost()
      @has_gpu = none
    }

    await sleep(2s)
  }
}

task animate {
  run while @has_gpu == true and @screen is some(canvas)

  var painter = Painter()
  var last_frame = await Window.next_frame()
  loop {
    now = await Window.next_frame()
    clock.pass(min((now - last_frame) / 1000.0, longest_frame))
    last_frame = now
    graphics.resize_to_display(canvas)
    lens = Lens {
      center: space_size / 2,
      size: vec2(1, F32(canvas.height) / F32(canvas.width)) * space_size.x,
    }

    if scene_through(lens) is some(scene) { painter.draw(canvas, scene) }
  }
}

fn scene_through(lens: Lens) -> Scene? {
  earlier = try cosmos.snapshots.get(clock.time.floor().to_int_clamped())
  later = try cosmos.snapshots.get(clock.time.ceil().to_int_clamped())
  Scene { lens, run: cosmos.run, time: clock.time, earlier, later }
}

view Page() {
  <main>
    <canvas
      role="img"
      aria-label="A universe of glowing matter"
      on.mount={@screen = element}
    ></canvas>
    <button on.click={clock.toggle()}>"Start the clock"</button>
    if @has_gpu == false { <p>"This page needs WebGPU."</p> }
  </main>
}
