// How time passes on the page, and what's waiting for the foam's next steps.
import ./cues { Contact, Cues, Press }
import ./hand { Tool }
import ./pace { Speed }
import ./switch { Switch }
import ./timeline { Burst, Timeline }

pub var is_paused = Window.matches_media("(prefers-reduced-motion: reduce)")
pub var speed = Speed.normal
pub var timeline = Timeline {}
var waiting = Cues()

// The straws' switch at the newest moment, even while an earlier one is shown.
pub var newest_switch = Switch {}

// The burst that Last burst is showing.
pub var featured_burst: Burst? = none

pub live current_speed = if @featured_burst is none { @speed } else { Speed.quarter }

// ## What the viewer does

pub fn toggle_pause() {
  if @is_paused { @is_paused = false } else { pause() }
}

pub fn pause() { (@is_paused, @featured_burst) = (true, none) }

pub fn go_to(moment: Size) {
  pause()
  if moment == @timeline.shown { return }
  @waiting.go_to(moment)

  // The next key may come before the next frame.
  @timeline.shown = moment
}

pub fn show_last_burst() {
  burst = @timeline.last_burst() else return
  go_to(@timeline.lead_in(burst))
  (@is_paused, @featured_burst) = (false, burst)
}

pub fn start_over() {
  @waiting.drop_waiting()
  (@timeline, @featured_burst) = (Timeline {}, none)
}

pub fn choose_speed(chosen: Speed) { (@speed, @featured_burst) = (chosen, none) }

// Doing this at an earlier moment would change the future, which only a tool may do.
pub fn flip_switch() {
  if not @timeline.is_past() { @newest_switch = @newest_switch.flipped() }
}

pub fn press(at: Press) { @waiting.press(at) }

pub fn drag(to: Press) { @waiting.drag(to) }

pub fn release(pointer: Int) { @waiting.release(pointer) }

// ## What the stage asks and tells

pub fn is_urgent() -> Bool { @waiting.is_urgent() }

pub fn next_moment() -> Size? { @waiting.next_moment() }

pub fn next_contact(tool: Tool) -> Contact? { @waiting.next_contact(tool) }

// A tool has changed the past, which discards the later switching too.
pub fn discard_later_switching(switch_then: Switch) { @newest_switch = switch_then }

pub fn follow(latest: Timeline) { @timeline = latest }

// A tool ends Last burst's showing, and the foam plays on. Left alone, it ends in a pause.
pub fn end_showing_if_over(is_felt: Bool) {
  burst = @featured_burst else return
  if is_felt { @featured_burst = none } else if @timeline.shown >= burst.lead_out() { pause() }
}
