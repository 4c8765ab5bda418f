// Everything that moves. This runs as Wasm, and the page only sees snapshots of it.
import random { Rng }
import shading { sin, sqrt, vec2 }
import ./blower { Blower, Breath }
import ./foam/foam { Foam }
import ./snapshot { Snapshot }

// The frame takes the window's shape, but always has about this many cells.
const cell_count: F32 = 42_000

pub unique type World { foam: Foam, blower: Blower, rng: Rng }

// `aspect` is the frame's width over its height.
export fn start(seed: u32, aspect: F32) -> World {
  height = sqrt(cell_count / aspect).to_int_clamped(120, 280)
  var rng = random.new(seed)
  blower = Blower(edit rng)
  var world = World { foam: Foam((cell_count / F32(height)).to_int_clamped(), height), blower, rng }
  world.lather()
  world
}

export fn step(edit world: World) {
  world.blower.step(edit world.foam, edit world.rng)
  world.foam.step(edit world.rng)
}

export fn look_at(world: World) -> Snapshot { Snapshot.of(world.foam) }

// Blows a heap of suds, with a few bubbles still falling on it, so that the frame is never bare.
fn World.lather(edit self) {
  var breaths = List<Breath>()
  for _ in 0..230 {
    (across, up) = @rng.float32_pair()
    is_in_heap = up < 0.4 + 0.1 * sin(across * 7)
    if not is_in_heap and (up > 0.88 or @rng.chance(0.85)) { continue }
    place = vec2(across, 1 - up) * @foam.sheet.size()
    hue = @blower.hue(across, seconds_ago: up * 40)
    if Breath.start(edit @foam, place, hue, edit @rng) is some(breath) { breaths.push(breath) }
  }

  for _ in 0..60 {
    for edit breath in breaths { _ = breath.blow(edit @foam) }
    step(edit self)
  }
}
