// A show that runs by itself, for when nobody is playing. It only does what a visitor could.
import ../mist/shapes { Shape }
import ../physics/expansion { today }
import ./camera
import ./challenge
import ./clock { Pace }
import ./easel
import ./tracing

const patience = 60s

pub var is_on = false
var signs_of_life = 0

pub fn start() { @is_on = true }

pub fn notice_visitor() { @signs_of_life += 1 }

pub fn give_way() {
  notice_visitor()
  if @is_on { easel.lift(:tour) }
  @is_on = false
}

task start_when_idle {
  run while not @is_on and not clock.is_moving
  restart on @signs_of_life

  await sleep(patience)
  if not Window.matches_media("(prefers-reduced-motion: reduce)") { start() }
}

task give_tour {
  run while @is_on

  challenge.choose(none)
  tracing.let_go()
  camera.go_home()
  var has_drawn = false
  loop {
    for shape in Shape.all {
      await travel_to(today, :playing)
      await trace_largest_knot()
      await travel_to(0, :rewinding)

      // Each drawing takes the place of the last, so the visitor's mist is always one Undo away.
      if has_drawn { easel.undo_change() }
      has_drawn = true
      await draw(shape)
    }
  }
}

// Runs the clock, and lingers where it stops.
fn travel_to(tick: Int, pace: Pace) {
  clock.head_for(tick, pace)
  while clock.is_moving { await sleep(250ms) }
  await sleep(3s)
}

fn trace_largest_knot() {
  tracing.choose_next()
  await sleep(5s)
  await travel_to(0, :tracing)
  await travel_to(today, :tracing)
  tracing.let_go()
  await sleep(3s)
}

fn draw(shape: Shape) {
  points = shape.outline()
  easel.start_afresh()
  easel.choose_gravity(:ours)
  easel.choose(:gather)
  easel.begin_stroke(:tour, points[0])
  for point in points {
    easel.drag(:tour, point)
    await sleep(35ms)
  }

  easel.lift(:tour)
  await sleep(2s)
}
