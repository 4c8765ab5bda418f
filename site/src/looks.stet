// How each bubble is shown. Its look follows it a little behind, so that a merge or a new side
// changes its color and its highlights smoothly.
import math { pi }
import shading { Vec2, direction, sqrt, tanh }
import ./foam/foam { Dye, Foam }
import ./foam/ids { BubbleId, id_count }
import ./foam/sheet { cell_area }

// Bubbles with fewer or more sides than these are tinted as if they had that many.
pub const fewest_sides = 3
pub const most_sides = 9

const easing: F32 = 0.2

pub type Tint = dye | sides | pressure

// `tightness` runs from -1 for a very low pressure in this foam to 1 for a very high one.
pub data Look {
  center: Vec2 = Vec2.zero(),
  radius: F32 = 0,
  dye: Dye = Vec2.zero(),
  sides: F32 = 0,
  tightness: F32 = 0,
}

pub Look is vector

// Warm colors are for the bubbles that tend to shrink, and cool ones for those that tend to grow.
pub fn Look.tinted(self, tint: Tint) -> Look {
  dye = match tint {
    :dye => @dye
    :sides => direction(hue_of_sides(@sides))
    :pressure => direction(hue_of_tightness(@tightness))
  }

  Look { ..self, dye }
}

// These two hues are in radians, and the legend goes by them too.
pub fn hue_of_tightness(tightness: F32) -> F32 { 5.5 + 1.9 * tightness }

pub fn hue_of_sides(sides: F32) -> F32 {
  0.15 + 0.85 * (sides.clamp(fewest_sides, most_sides) - fewest_sides)
}

// There's a look for each id, and it has no radius if there's no such bubble.
pub fn none_yet() -> List<Look> { List.filled(id_count, Look {}) }

pub fn follow(before: [Look], foam: Foam) -> List<Look> {
  bubbles = foam.bubbles()
  tightnesses = standardized(bubbles.map(bubble => foam.pressure(bubble)))
  var looks = none_yet()
  for index, bubble in bubbles {
    (last, goal) = (before[bubble], Look.of(foam, bubble, tightnesses[index]))

    // An id may have passed to a new bubble somewhere else.
    is_same = last.radius > 0 and (last.center - goal.center).length() < goal.radius
    looks[bubble] = if is_same { last + (goal - last) * easing } else { goal }
  }

  looks
}

fn Look.of(foam: Foam, bubble: BubbleId, tightness: F32) -> Look {
  Look {
    center: foam.survey.bodies[bubble].middle(),
    radius: sqrt(F32(foam.sheet.area(bubble)) / cell_area / pi),
    dye: foam.dyes[bubble],
    sides: F32(foam.survey.sides[bubble]),
    tightness,
  }
}

// Spreads values between -1 and 1. It goes by their quartiles, which a few extremes don't move.
fn standardized(values: [F32]) -> List<F32> {
  if values.is_empty() { return [] }
  sorted = values.sorted()
  spread = max(sorted[values.size * 3 / 4] - sorted[values.size / 4], 0.005)
  values.map(value => tanh((value - sorted[values.size / 2]) / spread))
}
