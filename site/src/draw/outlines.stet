// Turns the sheet's square cells into smooth outlines.
//
// Each bubble is blurred by itself, as if it were white on black. A wall is then where two blurs
// are equal, and how much they differ says how far away it is. Only the few bubbles that reach a
// cell are kept there, so one pass across and one down blur them all.
import gpu
import graphics { Grid }
import shading { Vec2, Vec4, exp, floor, ln, vec2, vec4 }
import ../foam/ids { open_air }
import ../snapshot { Snapshot, unpack }

const blur_radius: F32 = 1.7
const blur_reach = 5

// The top rows are drawn as open air, so that the walls along the top of the frame can be seen.
pub const headroom = 2

// Where a place on a wall is drawn.
pub fn lowered(place: Vec2) -> Vec2 { vec2(place.x, max(place.y, headroom)) }

// Up to four bubbles and how much of each is here. `wetness` is a total over `walls`.
pub data Blur {
  ids: Vec4 = vec4(-1, -1, -1, -1),
  weights: Vec4 = Vec4.zero(),
  wetness: F32 = 0,
  walls: F32 = 0,
}

pub fn blur(seen: Snapshot) -> Grid<Blur> {
  (cells, wetness, width) = (gpu.Buffer.of(seen.cells), gpu.Buffer.of(seen.wetness), seen.width)
  var across = Grid.filled(seen.width, seen.height, Blur {})
  across.update((x, y, edit sum) => {
    for offset in -blur_reach..=blur_reach {
      index = y * width + (x + offset).clamp(0, width - 1)
      sum.add_cell(cells.items()[index], wetness.items()[index], bell(F32(offset)))
    }
  })

  var down = Grid.filled(seen.width, seen.height, Blur {})
  down.update((x, y, edit sum) => {
    for offset in -blur_reach..=blur_reach {
      if y +% offset < headroom {
        sum.add(F32(open_air), bell(F32(offset)))
      } else {
        sum.add_blur(across.at(x, y +% offset), bell(F32(offset)))
      }
    }
  })

  down
}

fn bell(offset: F32) -> F32 {
  exp(-0.5 * (offset / blur_radius).powi(2)) / (2.5066 * blur_radius)
}

fn Blur.add_cell(edit self, cell: u32, wetness: F32, weight: F32) {
  (owner, rival, share) = unpack(cell)
  @add(owner, weight * (1 - share))
  @add(rival, weight * share)
  @wetness += weight * wetness
  if wetness > 0 { @walls += weight }
}

fn Blur.add_blur(edit self, other: Blur, weight: F32) {
  @add(other.ids.x, other.weights.x * weight)
  @add(other.ids.y, other.weights.y * weight)
  @add(other.ids.z, other.weights.z * weight)
  @add(other.ids.w, other.weights.w * weight)
  @wetness += other.wetness * weight
  @walls += other.walls * weight
}

// The heaviest is kept first, and a fifth bubble takes the place of the lightest if it's heavier.
fn Blur.add(edit self, id: F32, weight: F32) {
  found = @slot_of(id)
  @weights += found * weight
  if found.dot(found) == 0 and weight > @weights.w { (@ids.w, @weights.w) = (id, weight) }
  if @weights.w > @weights.z {
    swap(edit @ids.w, edit @ids.z)
    swap(edit @weights.w, edit @weights.z)
  }

  if @weights.z > @weights.y {
    swap(edit @ids.z, edit @ids.y)
    swap(edit @weights.z, edit @weights.y)
  }

  if @weights.y > @weights.x {
    swap(edit @ids.y, edit @ids.x)
    swap(edit @weights.y, edit @weights.x)
  }
}

fn Blur.slot_of(self, id: F32) -> Vec4 {
  @ids.map(other => if other == id { 1 } else { 0 })
}

// What's at a point. `bubble` is the id of the one that it's in.
// - `to_wall` is the distance to the nearest wall, in cells, and levels off after about four.
// - `to_outline` is the same, but for the bubble with its corners rounded off.
// - `inward` points away from that outline, and is shorter where it has no clear direction.
pub data Outline { bubble: F32, to_wall: F32, to_outline: F32, inward: Vec2, wetness: F32 }

// Blends the nine nearest cells with a spline, so that even the slopes have no creases.
pub fn outline_at(blurs: Grid<Blur>, place: Vec2) -> Outline {
  (x, y) = (place.x.to_int_clamped(0, 1024), place.y.to_int_clamped(0, 1024))
  within = place - place.map(floor)
  ids = blurs.at(x, y).ids
  var weights = Vec4.zero(), rightward = Vec4.zero(), downward = Vec4.zero(), wet = Vec2.zero()
  for row in -1..=1 {
    for column in -1..=1 {
      near = blurs.at(x + column, y + row)
      found = ids.map(id => near.slot_of(id).dot(near.weights))
      (across, across_slope) = spline(column, within.x)
      (down, down_slope) = spline(row, within.y)
      weights += found * (across * down)
      rightward += found * (across_slope * down)
      downward += found * (across * down_slope)
      wet += vec2(near.wetness, near.walls) * (across * down)
    }
  }

  first = heaviest(weights)
  others = weights - weights * first
  own = weights.dot(first)
  slope = vec2(rightward.dot(first), downward.dot(first))
  Outline {
    bubble: ids.dot(first),
    to_wall: distance(own, others.max_abs_component()),
    to_outline: distance(own, others.dot(vec4(1, 1, 1, 1))),
    inward: slope / (slope.length() + 0.004),
    wetness: wet.x / max(wet.y, 0.00001),
  }
}

// The weight and slope of a quadratic B-spline, for the cell before (-1), this one or the next.
fn spline(cell: Int, t: F32) -> (F32, F32) {
  match cell {
    -1 => (0.5 * (1 - t) * (1 - t), t - 1)
    0 => (0.5 + t * (1 - t), 1 - 2 * t)
    else => (0.5 * t * t, t)
  }
}

// Has a 1 in the place of the greatest weight.
fn heaviest(weights: Vec4) -> Vec4 {
  if weights.x >= max(weights.y, max(weights.z, weights.w)) { return vec4(1, 0, 0, 0) }
  if weights.y >= max(weights.z, weights.w) { return vec4(0, 1, 0, 0) }
  if weights.z >= weights.w { vec4(0, 0, 1, 0) } else { vec4(0, 0, 0, 1) }
}

// Undoes the blur of a straight edge, by an approximation of the normal curve's inverse.
fn distance(inside: F32, outside: F32) -> F32 {
  odds = ln((inside + 0.002) / (outside + 0.002))
  blur_radius * odds / (1.6 + 0.015 * odds * odds)
}
