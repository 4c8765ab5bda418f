// Someone who blows through straws at the bottom of the frame until it's full, then watches the
// foam until enough of it has burst, and then starts again. The viewer can switch the straws off.
import math { tau }
import random { Rng }
import shading { Vec2, direction, mix, sin, vec2 }
import ./foam/foam { Dye, Foam, Handle }
import ./foam/sheet { cell_area }
import ./pace { steps_per_second }
import ./switch { Switch }

const straw_count = 4
const full: F32 = 0.995
const sunken: F32 = 0.72

const air_per_step = 5 * cell_area

// The straws reach far enough in that their bubbles don't stick to the floor.
const raised_height: F32 = 13
const lowered_height: F32 = -3

// A bubble that's still being blown.
pub data Breath { bubble: Handle, air_left: Int }

// Most bubbles are small, and a few are large enough to start swallowing the others.
pub fn Breath.start(edit foam: Foam, place: Vec2, hue: F32, edit rng: Rng) -> Breath? {
  cells = 70 + (rng.float().powi(3) * 420.0).to_int_clamped()
  dye = direction(hue + F32(rng.normal()) * 0.22)
  id = try foam.start_bubble(place, dye)
  Breath { bubble: foam.handle(id), air_left: cells * cell_area }
}

// Returns false once the bubble is finished.
pub fn Breath.blow(edit self, edit foam: Foam) -> Bool {
  @air_left -= air_per_step
  @air_left > 0 and foam.inflate(@bubble, air_per_step)
}

pub type Straw { pub readonly tip: Vec2 = Vec2.zero(), hue: F32 = 0, breath: Breath? = none }

pub fn Straw.dye(self) -> Dye { direction(@hue) }

// `seconds` only counts the time spent blowing, and `height` is that of the straws' tips.
// `last_switch` is the one that the last step went by, and tells the next one of a flip.
pub type Blower {
  pub readonly straws: List<Straw>,
  pub readonly is_blowing: Bool = true,
  pub readonly last_switch: Switch = Switch {},
  first_hue: F32,
  seconds: F32 = 0,
  height: F32 = raised_height,
}

pub fn Blower.new(edit rng: Rng) -> Blower {
  Blower { straws: List.filled(straw_count, Straw {}), first_hue: F32(rng.float() * tau) }
}

// The hue changes from left (0) to right (1) and with time, so the foam is laid down in bands.
pub fn Blower.hue(self, across: F32, seconds_ago: F32 = 0) -> F32 {
  @first_hue + across * 2.2 + (@seconds - seconds_ago) * 0.09
}

pub fn Blower.step(edit self, switch: Switch, edit foam: Foam, edit rng: Rng) {
  // Switched off, the straws leave the foam alone, so a half-blown bubble keeps the air that it
  // has.
  claim if not switch.is_on() { identical(foam, old foam) and not @is_blowing }

  // Switched on, they don't wait for the foam to sink.
  claim if switch.is_on() and switch != old @last_switch {
    @is_blowing == ((old foam).fullness() < full)
  }

  claim @last_switch == switch

  was_flipped = replace(edit @last_switch, switch) != switch
  wanted = if @is_blowing or was_flipped { full } else { sunken }
  @is_blowing = switch.is_on() and foam.fullness() < wanted
  if @is_blowing { @seconds += 1.0 / steps_per_second }
  @height = mix(@height, if @is_blowing { raised_height } else { lowered_height }, 0.05)

  for index in 0..straw_count {
    sway = sin(@seconds * 0.55 + F32(index) * 2.1)
    across = (F32(index) + 0.5 + 0.4 * sway) / straw_count
    hue = @hue(across)
    edit straw = @straws[index]
    (straw.tip, straw.hue) = (foam.sheet.size() * vec2(across, 1) - vec2(0, @height), hue)
    if was_flipped { straw.breath = none }
    if @is_blowing and @height > 0 { straw.blow(edit foam, edit rng) } else { straw.breath = none }
  }
}

fn Straw.blow(edit self, edit foam: Foam, edit rng: Rng) {
  if edit @breath is some(breath) {
    if not breath.blow(edit foam) { @breath = none }
  } else if rng.chance(0.2) {
    @breath = Breath.start(edit foam, @tip - vec2(0, 2), @hue, edit rng)
  }
}
