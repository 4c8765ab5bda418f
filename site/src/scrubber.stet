// The timeline under the frame.
import ./playback
import ./timeline { age }
import ./world { steps_per_second }

fn seconds(moment: Int) -> F64 { F64(moment) / steps_per_second }

fn drag_to(second: F64) {
  moment = (second * steps_per_second).round().to_int_clamped()
  playback.go_to(playback.timeline.nearest_stop(moment))
}

pub view Scrubber() {
  live line = playback.timeline

  <div class="timeline">
    <input
      type="range"
      aria-label="Timeline"
      aria-valuetext={age(@line.shown)}
      step="any"
      min={seconds(@line.start)}
      max={seconds(@line.newest)}
      value={seconds(@line.shown)}
      on.pointerdown={playback.pause()}
      on.input={drag_to(value)}
      on.keydown.down.prevent={playback.go_to(@line.stop_before())}
      on.keydown.up.prevent={playback.go_to(@line.stop_after())}
    />
    <p>
      <span>{age(@line.start)}</span>
      <span role="timer">"Age {age(@line.shown)}"</span>
      <span>{age(@line.newest)}</span>
    </p>
  </div>
}
