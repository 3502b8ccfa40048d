// The controls that move the playhead.
import icons { Icon }
import widgets/toasts
import ../document
import ../playhead
import ../rules/clock { Second }

fn go_to_typed(text: Str) {
  open = document.plan.open
  match clock.read_time(text) {
    some(time) if open.has(time) => playhead.go_to(time)
    some(_) => toasts.show("The screen is only on {open.label()}.")
    none => toasts.show("Write the time like 14:30 or 14:30:15.")
  }
}

pub view Transport() {
  <div class="transport row">
    <button
      class="primary icon"
      aria-label={if playhead.is_playing { "Pause" } else { "Play" }}
      on.click={playhead.play_or_pause()}
    >
      <Icon name={if playhead.is_playing { icons.pause } else { icons.play }}/>
    </button>
    // Playing stops at the focus, or it would overwrite what's being typed.
    <input
      class="clock"
      aria-label="Time of day"
      value={clock.time_text(playhead.time)}
      on.focus={playhead.go_to(playhead.time)}
      on.change={go_to_typed(value)}
    />
    <div class="segmented" role="group" aria-label="Speed">
      for speed in playhead.speeds {
        <button aria-pressed={speed == playhead.speed} on.click={playhead.set_speed(speed)}>
          "{speed}×"
        </button>
      }
    </div>
    <div class="row end">
      <Jump to={playhead.previous_overlap}>
        <Icon name={icons.chevron_left}/>"Previous overlap"
      </Jump>
      <Jump to={playhead.next_overlap}>"Next overlap"<Icon name={icons.chevron_right}/></Jump>
    </div>
  </div>
}

view Jump(to: Second?, children: view()) {
  <button disabled={to is none} on.click={playhead.go_to(to else return)}>children()</button>
}
