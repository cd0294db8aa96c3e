// The clock's controls.
import icons { Icon }
import ../physics/expansion { first_scale, scale_at, today }
import ../state/camera
import ../state/clock
import ../state/easel
import ./ages { age_at }

pub view Timeline() {
  // The thumb stays where it was dropped while history catches up with it.
  live thumb = if clock.pace == :jumping { clock.goal } else { clock.tick }

  <div class="timeline panel">
    <button
      class="ghost icon"
      aria-label="Back to the mist"
      data-tip="Back to the mist"
      disabled={clock.is_at_start}
      on.click={clock.rewind()}
    >
      <Icon name={icons.rewind}/>
    </button>
    <button class="primary" on.click={clock.play_or_pause()}>
      if clock.is_playing {
        <Icon name={icons.pause}/>
        "Pause"
      } else {
        <Icon name={icons.play}/>
        if clock.is_today {
          "Watch again"
        } else if clock.is_at_start {
          "Start the clock"
        } else {
          "Keep going"
        }
      }
    </button>
    <input
      type="range"
      aria-label="Time"
      aria-valuetext={age_at(@thumb)}
      min="0"
      max={today}
      value={@thumb}
      on.input={clock.head_for(value, :jumping)}
    />
    <p class="age">
      <b>{age_at(clock.tick)}</b>
      <small>"space stretched {(scale_at(F64(clock.tick)) / first_scale).to_fixed(0)}×"</small>
    </p>
    if easel.gravity != :ours { <span class="badge">"{easel.gravity.label} gravity"</span> }
    <button
      class="ghost icon"
      aria-label="See all of space"
      data-tip="See all of space"
      disabled={camera.shows_all}
      on.click={camera.show_all()}
    >
      <Icon name={icons.scan}/>
    </button>
  </div>
}
