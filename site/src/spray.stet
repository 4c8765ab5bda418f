// The mist from a wall that bursts, or from the pointer as it wets. It's only for show.
import random { Rng }
import shading { Vec2, direction, vec2 }
import ./foam/foam { Dye, Shred }

// Speeds are in cells a step.
const scatter: F32 = 0.13
const gravity = vec2(0, 0.007)
const drag: F32 = 0.95

const water: Dye = direction(4)

// `life` runs down from 1 to 0.
pub data Speck { place: Vec2, velocity: Vec2, dye: Dye, life: F32 }

pub fn step(edit specks: List<Speck>, shreds: [Shred], edit rng: Rng) {
  for edit speck in specks {
    speck.velocity = speck.velocity * drag + gravity
    speck.place += speck.velocity
    speck.life -= 1.0 / 70
  }

  specks.retain(speck => speck.life > 0)
  for shred in shreds {
    (x, y) = rng.normal32_pair()
    velocity = vec2(x, y) * scatter + shred.outward * (0.3 * F32(rng.float()))
    life = 0.3 + 0.7 * F32(rng.float())
    specks.push(Speck { place: shred.place, velocity, dye: shred.dye, life })
  }
}

// A puff of water, as from a spray bottle.
pub fn sprinkle(edit specks: List<Speck>, place: Vec2, edit rng: Rng) {
  for _ in 0..5 {
    (x, y) = rng.normal32_pair()
    scattered = vec2(x, y)
    specks.push(Speck {
      place: place + scattered,
      velocity: scattered * 0.35,
      dye: water,
      life: 0.5,
    })
  }
}
