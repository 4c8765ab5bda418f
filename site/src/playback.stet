// How time passes on the page, and what's waiting for the foam's next steps.
import ./cues { Cues, Press }
import ./hand { Tool }
import ./pace { Speed }
import ./timeline { Timeline }

pub var is_paused = Window.matches_media("(prefers-reduced-motion: reduce)")
pub var speed = Speed.normal
pub var timeline = Timeline {}
var waiting = Cues()

// ## What the viewer does

pub fn toggle_pause() { @is_paused = not @is_paused }

pub fn pause() { @is_paused = true }

pub fn go_to(moment: Size) {
  pause()
  if moment == @timeline.shown { return }
  @waiting.go_to(moment)

  // The next key may come before the next frame.
  @timeline.shown = moment
}

pub fn start_over() {
  @waiting.clear()
  @timeline = Timeline {}
}

pub fn choose_speed(chosen: Speed) { @speed = chosen }

pub fn press(at: Press) { @waiting.press(at) }

pub fn drag(to: Press) { @waiting.drag(to) }

pub fn release(pointer: Int) { @waiting.release(pointer) }

// ## What the stage asks and tells

pub fn is_urgent() -> Bool { @waiting.is_urgent() }

pub fn next_moment() -> Size? { @waiting.next_moment() }

pub fn next_press(tool: Tool) -> Press? { @waiting.next_press(tool) }

pub fn follow(latest: Timeline) { @timeline = latest }
