// What the viewer has done that the foam hasn't yet seen, in order. A quick tap can begin and end
// between two steps, and on a slow device so can several.
import shading { Vec2 }
import ./hand { Tool }

// Two fingers that land within this time are one press, and not two taps.
const together_ms = 16.0

// A press is a tap until the pointer has been more than this many pixels from where it landed.
const tap_reach: F32 = 10

// The place and the size are in the page's pixels. `is_new` and `is_resting` are as in a Touch.
pub data Press {
  pointer: Int,
  time_ms: F64,
  tool: Tool,
  place: Vec2,
  canvas_size: Vec2,
  is_new: Bool = false,
  is_resting: Bool = false,
}

type Cue = press(Press) | move(Press) | go_to(moment: Size)

// Of several fingers, only the latest counts as held. `tap` is where it landed, until it's a drag.
pub type Cues { waiting: List<Cue> = [], held: Press? = none, tap: Press? = none }

pub fn Cues.new() -> Cues { Cues {} }

pub fn Cues.press(edit self, press: Press) {
  claim identical(@tap, some(press))

  is_second_finger = @held is not none
    and @waiting.last() is some(:press(first))
    and press.time_ms - first.time_ms < together_ms
  if is_second_finger { _ = @waiting.pop() }
  (@held, @tap) = (press, press)
  @waiting.push(:press(press))
}

// Only the last of several moves is kept, which is enough to finish a flick.
pub fn Cues.drag(edit self, press: Press) {
  // A tap ends for good when its own pointer is more than ten pixels away, and not before. Until
  // then, a move gives the pin nothing to do.
  spec is_far = old @tap is some(landed) and (press.place - landed.place).length() > 10
  claim identical(
    @tap,
    if is_far and old @held?.pointer == press.pointer { none } else { old @tap },
  )
  claim if @tap is not none and press.tool == :pop { identical(@waiting, old @waiting) }

  if @held?.pointer != press.pointer { return }
  @held = press
  if @tap is some(landed) and (press.place - landed.place).length() > tap_reach { @tap = none }
  if @tap is not none and press.tool == :pop { return }
  if @waiting.last() is some(:move(_)) { _ = @waiting.pop() }
  @waiting.push(:move(press))
}

pub fn Cues.release(edit self, pointer: Int) {
  if @held?.pointer == pointer { @held = none }
}

// This ends a press that's held, which would otherwise discard the future at once.
pub fn Cues.go_to(edit self, moment: Size) {
  @held = none
  if @waiting.last() is some(:go_to(_)) { _ = @waiting.pop() }
  @waiting.push(:go_to(moment))
}

// The moment to go to, once the taps that came before it have been seen.
pub fn Cues.next_moment(edit self) -> Size? {
  some(:go_to(moment)) = copy @waiting.first() else return none
  _ = @waiting.remove(0)
  moment
}

// What was meant for the old foam isn't done to a new one.
pub fn Cues.clear(edit self) { @waiting.clear() }

// Taps don't wait for their steps to be due if they're holding up a trip to another moment.
pub fn Cues.is_urgent(self) -> Bool { @waiting.any(cue => cue is :go_to(_)) }

// What the pointer does in the next step. A press that's held follows the choice of tool.
pub fn Cues.next_press(edit self, tool: Tool) -> Press? {
  // Once its landing has been seen, a tap of the pin only rests.
  claim identical(@tap, old @tap)
  claim if old @waiting.is_empty() and @tap is not none and tool == :pop {
    result is none or result?.is_resting == true
  }

  next = match @waiting.first() {
    some(:press(press)) => Press { ..press, is_new: true }
    some(:move(press)) => copy press
    some(:go_to(_)) => return none
    none => return @holding(tool)
  }

  _ = @waiting.remove(0)
  next
}

// A tap of the pin rests where it landed. The other tools follow every slip.
fn Cues.holding(self, tool: Tool) -> Press? {
  latest = try @held
  if tool == :pop and @tap is some(landed) { return Press { ..landed, tool, is_resting: true } }
  Press { ..latest, tool }
}
