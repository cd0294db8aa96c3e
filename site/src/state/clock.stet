// The cosmic clock. Its time is in ticks, and moves toward a goal, which may be in the past.
import ../physics/expansion { today }
import ./cosmos
import ./easel

pub table Pace | ticks_per_second: F64 {
  playing      | 4.0
  tracing      | 16.0
  rewinding    | 70.0
  jumping      | 2000.0
}

pub var time = 0.0
pub var goal = 0
pub var pace = Pace.playing

pub live tick = @time.round().to_int_clamped(0, today)
pub live is_moving = @time != F64(@goal)
pub live is_playing = @is_moving and @pace == :playing
pub live is_at_start = @time == 0.0 and not @is_moving
pub live is_today = @time == F64(today)

pub fn head_for(new_goal: Int, new_pace: Pace) {
  (@goal, @pace) = (new_goal.clamp(0, today), new_pace)
}

// The clock only rests on whole ticks, which is when the clusters are found.
pub fn pause() { head_for(@tick, :jumping) }

pub fn play_or_pause() {
  if @is_playing { return pause() }
  if @is_today { @time = 0.0 }
  head_for(today, :playing)
}

pub fn rewind() { head_for(0, :rewinding) }

pub fn reset() {
  @time = 0.0
  pause()
}

// The clock waits if it catches up with the history that's been worked out.
pub fn pass(seconds: F64) {
  claim if cosmos.gravity != easel.gravity { not (@time > 0.0) }

  reach = seconds * @pace.ticks_per_second
  @time = min(F64(@goal).clamp(@time - reach, @time + reach), F64(cosmos.last_tick_ready))
}
