// As much of the mist's history as has been worked out.
import worker
import ../history/history { History }
import ../history/snapshot { Snapshot }
import ../physics/expansion { today }
import ../physics/gravity { Gravity }
import ./clock
import ./easel
import ./tracing

// How many ticks the worker tries to keep ahead of the clock.
const lead = 6

// There's a snapshot for each tick so far. They're all of this revision of the mist, and grew under
// this gravity.
pub var snapshots: List<Frozen<Snapshot>> = []
pub var revision: Int? = none
pub var gravity = Gravity.ours

// The clock mustn't run through a history that grew under another gravity than the chosen one.
pub live last_tick_ready = if @gravity == easel.gravity { max(@snapshots.size - 1, 0) } else { 0 }

// Only the first snapshot is the same under any gravity.
tested claim if clock.time > 0.0 and @snapshots.size > 1 { @gravity == easel.gravity }

// Until the worker takes up a changed mist, the clock can still run through the last one's history.
pub live todays_web: Frozen<Snapshot>? = if @revision == easel.revision {
  @snapshots.get(today)
} else {
  none
}

// A knot that's shown as this mist's is the one that was chosen from its snapshots.
tested claim if tracing.shown is some(shown) and shown.choice.revision == @revision {
  shown.origins.knot == @snapshots[shown.choice.tick].knots[shown.choice.cluster]
}

live last_tick_wanted =
  min((if clock.pace == :playing { clock.tick } else { clock.goal }) + lead, today)

task work_out_history {
  first_mist = easel.mist
  var history = await worker.keep(() => History(first_mist)) else panic("the worker didn't load")
  loop {
    if @revision != easel.revision {
      await begin(edit history)
    } else if tracing.wanted is some(choice) and choice.revision == @revision {
      tracing.answer(
        choice,
        await history.run((edit it) => it.origins(choice.tick, choice.cluster)),
      )
    } else if @snapshots.size <= @last_tick_wanted {
      next = await history.run((edit it) => it.advance())
      @snapshots.push(Frozen.of(next))
    } else {
      _ = await Window.next_frame()
    }
  }
}

// The mist or gravity may change again while the worker is busy, so they're noted first.
fn begin(edit history: worker.Kept<History>) {
  (mist, new_gravity, new_revision) = (easel.mist, easel.gravity, easel.revision)
  first = await history.run((edit it) => it.begin(mist, new_gravity))
  (@snapshots, @gravity, @revision) = ([Frozen.of(first)], new_gravity, new_revision)
}
