// The timeline under the frame.
import ./pace { steps_per_second }
import ./playback
import ./timeline { age }

fn seconds(moment: Int) -> F64 { F64(moment) / steps_per_second }

fn drag_to(second: F64) {
  moment = (second * steps_per_second).round().to_int_clamped()
  playback.go_to(playback.timeline.nearest_stop(moment))
}

pub view Scrubber() {
  live line = playback.timeline
  live bursts = @line.bursts.map(burst => burst.moment)

  <div class="timeline">
    <Marks moments={@bursts} start={@line.start} newest={@line.newest}/>
    <input
      type="range"
      aria-label="Timeline"
      aria-valuetext={age(@line.shown)}
      step="any"
      min={seconds(@line.start)}
      max={seconds(@line.newest)}
      value={seconds(@line.shown)}
      on.pointerdown={playback.pause()}
      on.input={drag_to(value)}
      on.keydown.down.prevent={playback.go_to(@line.stop_before())}
      on.keydown.up.prevent={playback.go_to(@line.stop_after())}
    />
    <p>
      <span>{age(@line.start)}</span>
      <span role="timer">"Age {age(@line.shown)}"</span>
      <span>{age(@line.newest)}</span>
    </p>
  </div>
}

view Marks(moments: [Size], start: Size, newest: Size) {
  <svg
    viewBox="{start} 0 {max(newest - start, 1)} 1"
    preserveAspectRatio="none"
    role="img"
    aria-label={moments.size.with_noun("burst", "bursts")}
  >
    for moment in moments { <line x1={moment} x2={moment} y1="0" y2="1"/> }
  </svg>
}
