import ./foam/ids { bubble_ids }
import ./foam/sheet { Span }
import ./hand { Phase, Tool }

test "a world starts partly full, in a frame of the window's shape" {
  aspect: F32 = each(0.6, 2.0)
  foam = start(1, aspect, Switch {}).foam
  picture = foam.sheet.size() + framing.surround
  expect (picture.x / picture.y).is_near(aspect, 0.03)
  expect 0.25 < foam.fullness() < 0.6
}

test "with the straws off, a world still starts with a heap of suds, and they're already down" {
  world = start(1, each(0.6, 2.0), Switch {}.flipped())
  expect 0.25 < world.foam.fullness() < 0.6
  expect world.blower.straws.all(straw => straw.tip.y > world.foam.sheet.size().y)
}

pub fn small_world(width: Span, height: Span) -> World {
  var rng = random.new(1)
  blower = Blower(edit rng)
  World { foam: Foam(width, height), blower, rng }
}

// All of a world, in a form that can be compared.
pub type Likeness {
  foam: Foam,
  blower: Blower,
  hand: Hand,
  drops: List<Drop>,
  seen: Snapshot,
  luck: u64,
}

pub fn likeness(world: World) -> Likeness {
  World { foam, blower, hand, drops, .. } = world
  var rng = copy world.rng
  Likeness { foam, blower, hand, drops, seen: look_at(world), luck: rng.next() }
}

// The deadline is the world's age in seconds.
fn run_until(edit world: World, deadline: Int, is_done: fn(World) -> Bool) {
  while not is_done(world) {
    step(edit world, Input {})
    expect world.steps < deadline * steps_per_second
  }
}

test "left alone, the foam fills the frame, coarsens, bursts from the top and is blown again" {
  set_time_limit(4m)
  var world = small_world(70, 70)
  run_until(edit world, 15, now => not now.blower.is_blowing)
  full = take_census(world)
  expect world.foam.fullness() > 0.99

  run_until(edit world, 120, now => not now.specks.is_empty() or now.foam.air.total() != full.held)
  expect not world.specks.is_empty() and world.steps > 20 * steps_per_second
  expect take_census(world).bubbles() < full.bubbles() * 3 / 4
  expect world.specks.all(speck => speck.place.y < 35)

  run_until(edit world, 240, now => now.blower.is_blowing)
}

// The places run a little way outside the frame.
type Coordinate = Int where -3 <= it <= 35
data Gesture { tool: Tool, x: Coordinate, y: Coordinate, is_new: Bool }

test "whatever the pointer does, air stays with a bubble and only the pin lets it out" (
  gestures: List<Gesture>,
) {
  set_time_limit(4m)
  var world = small_world(32, 32)
  for gesture in gestures {
    place = vec2(F32(gesture.x), F32(gesture.y))
    for tick in 0..3 {
      escaped = world.foam.air.escaped
      is_any_thin = world.foam.films.walls.any((_, film) => film.wetness() < 0.06)
      phase: Phase = if gesture.is_new and tick == 0 { :landing } else { :moving }
      touch = Touch { tool: gesture.tool, place, phase }
      step(edit world, Input { touch })
      expect gesture.tool == :pop or is_any_thin or world.foam.air.escaped == escaped
    }

    foam = world.foam
    expect bubble_ids.all(id => foam.air.amounts[id] == 0 or foam.sheet.area(id) > 0)
    expect look_at(world).bubbles.all(look => look.dye.is_finite() and look.tightness.is_finite())
  }
}
