// What the pointer does to the foam.
import random { Rng }
import shading { Vec2, direction }
import ./foam/films { Films, soaked }
import ./foam/foam { Foam, Handle }
import ./foam/ids { BubbleId }
import ./foam/sheet { Sheet, cell_area }
import ./foam/survey { Pair }
import ./spray { Speck }

const wet_radius: F32 = 10

// A new bubble is blown for at least this many steps, even if the pointer has moved on.
const shortest_puff = 7

pub type Tool = blow | pop | wet

// Which part of a press a step is.
// - `landing` is its first step.
// - `moving` is a later one, which goes on from the last place, even if the pointer is still there.
// - `resting` is a later step of a tap of the pin, which stays where it landed.
// - `arriving` is a move that's the first that the foam feels. At an earlier moment, the foam
//   misses a press for as long as it's outside the frame.
pub type Phase = landing | moving | resting | arriving(from: Vec2)

// One step of a press. Its place is in cells, and may be outside the frame.
pub data Touch { tool: Tool, place: Vec2, phase: Phase }

// Whether it's inside the frame, or is the pin and has passed through on its way from `came_from`.
pub fn Touch.reaches(self, sheet: Sheet, came_from: Vec2?) -> Bool {
  if sheet.contains(@place) { return true }
  start = came_from else return false
  @tool == :pop and path(start, @place).any(place => sheet.contains(place))
}

data Puff { bubble: Handle, start: Vec2, steps: Size = 0 }

pub type Hand { puff: Puff? = none, last_place: Vec2? = none, hue: F32 = 0 }

pub fn Hand.new() -> Hand { Hand {} }

pub fn Hand.press(
  edit self,
  touch: Touch,
  edit foam: Foam,
  edit specks: List<Speck>,
  edit rng: Rng,
) {
  // Only the pin pops, and only a bubble that it has just found at a place on its way.
  claim before Foam.pop(_, bubble) {
    touch.tool == :pop and last Sheet.owner_near returned found and found == bubble
  }

  // A tap pops one bubble at most, the one where it lands, and none while it rests there.
  spec is_landing = touch.phase is :landing
  claim if is_landing { Foam.pop.calls.size <= 1 }
  claim before Sheet.owner_near(_, place) {
    if is_landing and touch.tool == :pop { identical(place, touch.place) }
  }

  claim if touch.phase is :resting { Foam.pop never called }

  claim touch.tool == :pop or foam.air.escaped == old foam.air.escaped

  claim touch.tool == :blow or foam.air.blown == old foam.air.blown

  // No tool thins a wall.
  claim before Films.wet(_, _, change) { change > 0 }

  is_inside = foam.sheet.contains(touch.place)
  if touch.phase is :landing | :arriving(_) or not is_inside { @puff = none }

  match touch.tool {
    :blow => if is_inside { @blow(touch.place, edit foam, edit rng) }
    :pop => pop_at(@pricked_places(touch), edit foam)
    :wet => if is_inside {
      wet(touch.place, edit foam)
      spray.sprinkle(edit specks, touch.place, edit rng)
    }
  }

  @last_place = touch.place
}

fn Hand.blow(edit self, place: Vec2, edit foam: Foam, edit rng: Rng) {
  under = BubbleId.of(foam.sheet.owner_near(place)).map(id => foam.handle(id))
  goes_on = @puff is some(held) and (under == held.bubble or held.steps < shortest_puff)
  if not goes_on { @puff = @next_puff(place, edit foam, edit rng) }

  if edit @puff is some(puff) {
    puff.steps += 1

    // A large bubble gets more air, so that it's still seen to grow.
    _ = foam.inflate(puff.bubble, 9 * cell_area + foam.sheet.area(puff.bubble.id) / 150)
  }
}

// Pressing on a bubble inflates it. Dragging, or pressing in the open air, starts a new one.
fn Hand.next_puff(edit self, place: Vec2, edit foam: Foam, edit rng: Rng) -> Puff? {
  is_dragging = @puff is some(last) and (place - last.start).length() > 3
  if not is_dragging and BubbleId.of(foam.sheet.owner_near(place)) is some(id) {
    return Puff { bubble: foam.handle(id), start: place }
  }

  @hue += 0.3 + 0.3 * F32(rng.float())
  id = try foam.start_bubble(place, direction(@hue))
  Puff { bubble: foam.handle(id), start: place }
}

// The places where the pin pops a bubble in this step. A quick stroke crosses several.
fn Hand.pricked_places(self, touch: Touch) -> List<Vec2> {
  match touch.phase {
    :landing => [touch.place]

    // A still pin spares the bubbles that close in on it, be it a tap or a drag that has stopped.
    :resting => []
    :moving if @last_place == touch.place => []

    // There's no last place if the press began in another foam.
    :moving => if @last_place is some(from) { path(from, touch.place) } else { [touch.place] }
    :arriving(from) => path(from, touch.place)
  }
}

fn pop_at(places: [Vec2], edit foam: Foam) {
  for place in places {
    if not foam.sheet.contains(place) { continue }
    if BubbleId.of(foam.sheet.owner_near(place)) is some(bubble) { foam.pop(bubble) }
  }
}

// Places that are a cell apart at most, from the end of a stroke back toward its start.
fn path(from: Vec2, to: Vec2) -> List<Vec2> {
  count = (to - from).length().ceil().to_int_clamped()
  List.filled_by(count, index => to.mix(from, F32(index) / F32(count)))
}

fn wet(place: Vec2, edit foam: Foam) {
  var walls = Set<Pair>()
  for spot in foam.sheet.spots_within(place, wet_radius) {
    for found in Pair.both_at(foam.sheet, spot.x, spot.y) {
      if found is some(wall) { _ = walls.add(wall) }
    }
  }

  for wall in walls { foam.wet(wall, soaked / 8) }
}
