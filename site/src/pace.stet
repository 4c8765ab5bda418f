// When the foam takes its steps. They're the same steps at every speed, so it lives the same life.

pub const steps_per_second = 60
const step_ms = 1000.0 / steps_per_second

// A frame starts no more steps after this long, so that a slow device still answers its controls.
const longest_frame = 25ms

pub table Speed | rate: F64 {
  quarter       | 0.25
  normal        | 1.0
  four_times    | 4.0
}

// The foam's time that has passed, but hasn't yet been stepped through.
pub type Pace { unspent_ms: F64 = step_ms / 4.0 }

pub fn Pace.new() -> Pace { Pace {} }

// A slow device makes up for one late frame at most, and so sees a slower foam.
pub fn Pace.start_frame(edit self, elapsed_ms: F64, speed: Speed) {
  most_steps = 2.0 * max(speed.rate, 1.0) + 0.25
  @unspent_ms = min(@unspent_ms + elapsed_ms * speed.rate, most_steps * step_ms)
}

// `busy` is how long this frame has taken so far. An urgent step is taken early, and the next one
// then comes later.
pub fn Pace.take_step(edit self, busy: Duration, is_urgent: Bool) -> Bool {
  if busy >= longest_frame or (@unspent_ms < step_ms and not is_urgent) { return false }
  @unspent_ms = max(@unspent_ms - step_ms, -step_ms)
  true
}
