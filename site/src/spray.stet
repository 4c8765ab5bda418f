// The mist that a wall breaks up into when it bursts. It's only for show.
import random { Rng }
import shading { Vec2, vec2 }
import ./foam/foam { Dye, Shred }

// Speeds are in cells a step.
const scatter: F32 = 0.13
const gravity = vec2(0, 0.007)
const drag: F32 = 0.95

// `life` runs down from 1 to 0.
pub data Speck { place: Vec2, velocity: Vec2, dye: Dye, life: F32 }

pub fn step(edit specks: List<Speck>, shreds: [Shred], edit rng: Rng) {
  for edit speck in specks {
    speck.velocity = speck.velocity * drag + gravity
    speck.place += speck.velocity
    speck.life -= 1.0 / 70
  }

  specks.retain(speck => speck.life > 0)
  for shred in shreds {
    (x, y) = rng.normal32_pair()
    velocity = vec2(x, y) * scatter + shred.outward * (0.3 * F32(rng.float()))
    life = 0.3 + 0.7 * F32(rng.float())
    specks.push(Speck { place: shred.place, velocity, dye: shred.dye, life })
  }
}
