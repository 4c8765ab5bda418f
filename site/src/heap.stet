// The heap of suds that a foam starts with, so that the frame is never bare. A few stray bubbles
// are still falling on it. Heights are parts of the frame's, from the floor up.
import random { Rng }
import shading { sin, vec2 }
import ./blower { Blower, Breath }
import ./foam/foam { Foam }

// This many places are drawn from all over the frame, and each that's in the heap gets a bubble.
const places_drawn = 230

// The heap's top is a wave, which turns through this many radians from one side to the other.
const mean_height: F32 = 0.4
const wave_height: F32 = 0.1
const wave_radians: F32 = 7

// Most places above the heap are left empty, and all of those near the top of the frame.
const empty_chance = 0.85
const highest_stray: F32 = 0.88

// It's dyed in bands, as if the straws took this long to fill the frame.
const seconds_to_fill: F32 = 40

// Starts each of its bubbles, which still have to be blown.
pub fn start(edit foam: Foam, blower: Blower, edit rng: Rng) -> List<Breath> {
  var breaths = List<Breath>()
  for _ in 0..places_drawn {
    (across, up) = rng.float32_pair()
    is_in_heap = up < mean_height + wave_height * sin(across * wave_radians)
    if not is_in_heap and (up > highest_stray or rng.chance(empty_chance)) { continue }
    place = vec2(across, 1 - up) * foam.sheet.size()
    hue = blower.hue(across, seconds_ago: up * seconds_to_fill)
    if Breath.start(edit foam, place, hue, edit rng) is some(breath) { breaths.push(breath) }
  }

  breaths
}
