// The cosmic clock, whose time is in ticks.
import ../physics/expansion { today }
import ./cosmos

const ticks_per_second = 4.0

pub var time = 0.0
pub var is_running = false

pub fn toggle() { @is_running = not @is_running }

// The clock waits if it catches up with the history that's been worked out.
pub fn pass(seconds: F64) {
  if not @is_running { return }
  @time = min(@time + seconds * ticks_per_second, F64(max(cosmos.snapshots.size - 1, 0)))
  if @time == F64(today) { @is_running = false }
}
