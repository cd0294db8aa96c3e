// The universe on show: its mist, and as much of its history as has been worked out.
import shading { vec2 }
import worker
import ../history/history { History }
import ../history/snapshot { Snapshot }
import ../mist/brushes
import ../mist/mist { Mist }
import ../physics/expansion { today }
import ./clock

// How many ticks the worker tries to keep ahead of the clock.
const lead = 6

var mist = opening_mist()

// There's a snapshot for each tick so far. `run` counts the times that history has begun again.
pub var snapshots: List<Frozen<Snapshot>> = []
pub var run = 0

live last_tick_wanted =
  min((if clock.pace == :playing { clock.tick } else { clock.goal }) + lead, today)

fn opening_mist() -> Mist {
  var opening = Mist { seed: 1 }
  brushes.thumbprint(edit opening.imprint, vec2(256, 128), 125)
  opening
}

task work_out_history {
  first = @mist
  var history = await worker.keep(() => History(first)) else panic("the worker didn't load")
  start = await history.run((edit it) => it.begin(first))
  @snapshots = [Frozen.of(start)]
  @run += 1
  loop {
    if @snapshots.size <= @last_tick_wanted {
      next = await history.run((edit it) => it.advance())
      @snapshots.push(Frozen.of(next))
    } else {
      _ = await Window.next_frame()
    }
  }
}
