// What the viewer has done that the foam hasn't yet seen, in order. A quick tap can begin and end
// between two steps, and on a slow device so can several.
import shading { Vec2 }
import ./hand { Phase, Tool }

// Two fingers that land within this time are one press, and not two taps.
const together_ms = 16.0

// A press is a tap until the pointer has been more than this many pixels from where it landed.
const tap_reach: F32 = 10

// The pointer, as one event gives it. The place and the size are in the page's pixels.
pub data Press { pointer: Int, time_ms: F64, tool: Tool, place: Vec2, canvas_size: Vec2 }

// One step of a press. It's a Touch that hasn't yet been placed in the frame.
pub data Contact { press: Press, phase: Phase }

// A press that's being held. `tap` is where it landed, until it's a drag.
data Hold { latest: Press, tap: Press? }

// A tap of the pin rests where it landed. A drag follows every slip, and so do the other tools.
fn Hold.contact(self, tool: Tool) -> Contact {
  if tool == :pop and @tap is some(landed) {
    Contact { press: Press { ..landed, tool }, phase: :resting }
  } else {
    Contact { press: Press { ..@latest, tool }, phase: :moving }
  }
}

type Cue = land(Press) | move(Press) | go_to(moment: Size)

// Of several fingers, only the latest counts as held.
pub type Cues { waiting: List<Cue> = [], held: Hold? = none }

pub fn Cues.new() -> Cues { Cues {} }

pub fn Cues.press(edit self, press: Press) {
  claim identical(@held?.tap, some(press))

  is_second_finger = @held is not none
    and @waiting.last() is some(:land(first))
    and press.time_ms - first.time_ms < together_ms
  if is_second_finger { _ = @waiting.pop() }
  @held = Hold { latest: press, tap: press }
  @waiting.push(:land(press))
}

// Only the last of several moves is kept, which is enough to finish a flick.
pub fn Cues.drag(edit self, press: Press) {
  // A tap ends for good when its own pointer is more than ten pixels away, and not before. Until
  // then, a move gives the pin nothing to do. Nor does one that comes after the press has ended.
  spec is_far = old @held?.tap is some(landed) and (press.place - landed.place).length() > 10
  claim identical(
    @held?.tap,
    if is_far and old @held?.latest.pointer == press.pointer { none } else { old @held?.tap },
  )
  claim if @held?.tap is not none and press.tool == :pop { identical(@waiting, old @waiting) }
  claim if old @held is none { identical(self, old self) }

  if edit @held is some(hold) and hold.latest.pointer == press.pointer {
    hold.move_to(press)
    if hold.contact(press.tool).phase is :resting { return }
    if @waiting.last() is some(:move(_)) { _ = @waiting.pop() }
    @waiting.push(:move(press))
  }
}

fn Hold.move_to(edit self, press: Press) {
  @latest = press
  if @tap is some(landed) and (press.place - landed.place).length() > tap_reach { @tap = none }
}

pub fn Cues.release(edit self, pointer: Int) {
  if @held?.latest.pointer == pointer { @held = none }
}

// This ends a press that's held, which would otherwise discard the future at once.
pub fn Cues.go_to(edit self, moment: Size) {
  @held = none
  if @waiting.last() is some(:go_to(_)) { _ = @waiting.pop() }
  @waiting.push(:go_to(moment))
}

// The moment to go to, once the taps that came before it have been seen.
pub fn Cues.next_moment(edit self) -> Size? {
  some(:go_to(moment)) = copy @waiting.first() else return none
  _ = @waiting.remove(0)
  moment
}

// A new foam gets none of the old one's taps and trips. A press that's still held does go on in it.
pub fn Cues.drop_waiting(edit self) { @waiting.clear() }

// Taps don't wait for their steps to be due if they're holding up a trip to another moment.
pub fn Cues.is_urgent(self) -> Bool { @waiting.any(cue => cue is :go_to(_)) }

// What the pointer does in the next step. A press that's held follows the choice of tool.
pub fn Cues.next_contact(edit self, tool: Tool) -> Contact? {
  // Once its landing has been seen, a tap of the pin only rests, and a press that has ended does
  // nothing.
  claim identical(@held, old @held)
  claim if old @waiting.is_empty() and @held?.tap is not none and tool == :pop {
    result?.phase is some(:resting)
  }

  claim if old @waiting.is_empty() and @held is none { result is none }

  next = match @waiting.first() {
    some(:land(press)) => Contact { press, phase: :landing }
    some(:move(press)) => Contact { press, phase: :moving }
    some(:go_to(_)) => return none
    none => return @held.map(hold => hold.contact(tool))
  }

  _ = @waiting.remove(0)
  next
}
