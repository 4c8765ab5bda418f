// What the pointer does to the foam.
import random { Rng }
import shading { Vec2, direction }
import ./foam/films { Films, soaked }
import ./foam/foam { Foam, Handle }
import ./foam/ids { BubbleId }
import ./foam/sheet { Sheet, cell_area }
import ./foam/survey { Pair }

const wet_radius: F32 = 10

// A new bubble is blown for at least this many steps, even if the pointer has moved on.
const shortest_puff = 7

pub type Tool = blow | pop | wet

// A pointer that's held down. Its place is in cells, and may be outside the frame. `is_new` is true
// for the first step of a press that the foam feels. If it missed the start, `came_from` is where
// the pointer was just before. `is_resting` is true for the later steps of a tap of the pin.
pub data Touch {
  tool: Tool,
  place: Vec2,
  is_new: Bool = false,
  is_resting: Bool = false,
  came_from: Vec2? = none,
}

// Whether a new press uses its tool inside the frame. The pin may only be passing through.
pub fn Touch.reaches(self, sheet: Sheet) -> Bool {
  sheet.contains(@place)
    or (@tool == :pop and path(@came_from, @place).any(place => sheet.contains(place)))
}

data Puff { bubble: Handle, start: Vec2, steps: Size = 0 }

pub type Hand { puff: Puff? = none, last_place: Vec2? = none, hue: F32 = 0 }

pub fn Hand.new() -> Hand { Hand {} }

pub fn Hand.press(edit self, touch: Touch, edit foam: Foam, edit rng: Rng) {
  // Only the pin pops, and only a bubble that it has just found at a place on its way.
  claim before Foam.pop(_, bubble) {
    touch.tool == :pop and last Sheet.owner_near returned found and found == bubble
  }

  // A tap pops one bubble at most, the one where it lands, and none while it rests there.
  spec is_landing = touch.is_new and touch.came_from is none
  claim if is_landing { Foam.pop.calls.size <= 1 }
  claim before Sheet.owner_near(_, place) {
    if is_landing and touch.tool == :pop { identical(place, touch.place) }
  }

  claim if touch.is_resting { Foam.pop never called }

  claim touch.tool == :pop or foam.air.escaped == old foam.air.escaped

  claim touch.tool == :blow or foam.air.blown == old foam.air.blown

  // No tool thins a wall.
  claim before Films.wet(_, _, change) { change > 0 }

  is_inside = foam.sheet.contains(touch.place)
  if touch.is_new { @last_place = touch.came_from }
  if touch.is_new or not is_inside { @puff = none }

  match touch.tool {
    :blow => if is_inside { @blow(touch.place, edit foam, edit rng) }
    :pop => if not touch.is_resting { pop_along(@last_place, touch.place, edit foam) }
    :wet => if is_inside { wet(touch.place, edit foam) }
  }

  @last_place = touch.place
}

fn Hand.blow(edit self, place: Vec2, edit foam: Foam, edit rng: Rng) {
  under = BubbleId.of(foam.sheet.owner_near(place)).map(id => foam.handle(id))
  goes_on = @puff is some(held) and (under == held.bubble or held.steps < shortest_puff)
  if not goes_on { @puff = @next_puff(place, edit foam, edit rng) }

  if edit @puff is some(puff) {
    puff.steps += 1

    // A large bubble gets more air, so that it's still seen to grow.
    _ = foam.inflate(puff.bubble, 9 * cell_area + foam.sheet.area(puff.bubble.id) / 150)
  }
}

// Pressing on a bubble inflates it. Dragging, or pressing in the open air, starts a new one.
fn Hand.next_puff(edit self, place: Vec2, edit foam: Foam, edit rng: Rng) -> Puff? {
  is_dragging = @puff is some(last) and (place - last.start).length() > 3
  if not is_dragging and BubbleId.of(foam.sheet.owner_near(place)) is some(id) {
    return Puff { bubble: foam.handle(id), start: place }
  }

  @hue += 0.3 + 0.3 * F32(rng.float())
  id = try foam.start_bubble(place, direction(@hue))
  Puff { bubble: foam.handle(id), start: place }
}

// A quick stroke crosses several bubbles in one step, and pops them all, even on its way out of the
// frame. A pin that's held still spares the bubbles that close in on it.
fn pop_along(from: Vec2?, to: Vec2, edit foam: Foam) {
  for place in path(from, to) {
    if not foam.sheet.contains(place) { continue }
    if BubbleId.of(foam.sheet.owner_near(place)) is some(bubble) { foam.pop(bubble) }
  }
}

// Places that are a cell apart at most, from the end of a stroke back toward its start.
fn path(from: Vec2?, to: Vec2) -> List<Vec2> {
  start = from else return [to]
  count = (to - start).length().ceil().to_int_clamped()
  List.filled_by(count, index => to.mix(start, F32(index) / F32(count)))
}

fn wet(place: Vec2, edit foam: Foam) {
  var walls = Set<Pair>()
  for spot in foam.sheet.spots_within(place, wet_radius) {
    for found in Pair.both_at(foam.sheet, spot.x, spot.y) {
      if found is some(wall) { _ = walls.add(wall) }
    }
  }

  for wall in walls { foam.wet(wall, soaked / 8) }
}
