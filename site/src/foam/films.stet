// The liquid in the walls. It runs down through their corners, and wicks up from the trough.
import shading { Vec2 }
import ./ids { Id }
import ./survey { Corner, Pair, Survey }

pub const soaked = 1_000_000
pub const fresh = soaked * 7 / 10

// A wall can only burst by itself when it's thinner than this.
pub const too_thin = soaked / 20

const thinnest_new = soaked / 10

pub type Thickness = Int where 0 <= it <= soaked

// A wall keeps its `serial` when it passes to another bubble, so it can be followed through time.
pub data Film { thickness: Thickness, length: Size, middle: Vec2, serial: Size }

// These are all rates for one step.
const gravity: F32 = 0.03
const suction: F32 = 0.006
const wicking: F32 = 0.01
const runoff: F32 = 0.0005

// Walls within this many cells of the floor stand in the trough.
const wick_height: F32 = 8

pub type Films { pub readonly walls: Map<Pair, Film> = Map(), serials: Size = 0 }

pub fn Films.new() -> Films { Films {} }

// Keeps up with walls that have moved, come and gone.
pub fn Films.follow(edit self, survey: Survey) {
  claim every pair: Pair { @walls.has(pair) == survey.walls.has(pair) }
  claim every pair, film in old @walls {
    if @walls.has(pair) { @walls[pair].thickness == film.thickness }
  }

  // However dry the foam is, a new wall has to lose half of its liquid before it can burst.
  claim every pair, film in @walls { (old @walls).has(pair) or film.thickness / 2 >= too_thin }

  var walls = Map<Pair, Film>()
  for pair, edges in survey.walls {
    thickness = @walls.get(pair)?.thickness else @first_thickness(pair, survey.corners)
    if not @walls.has(pair) { @serials += 1 }
    serial = @walls.get(pair)?.serial else @serials
    walls[pair] = Film { thickness, length: edges.count, middle: edges.middle(), serial }
  }

  @walls = walls
}

// A new wall is drawn out of the ones that it meets, so it's at least as wet as they are.
fn Films.first_thickness(self, pair: Pair, corners: [Corner]) -> Thickness {
  var met = List<Thickness>()
  for corner in corners {
    if not corner.walls.has(pair) { continue }
    met.extend(corner.walls.filter_map(other => @walls.get(other)?.thickness))
  }

  if met.is_empty() { fresh } else { max(met.sum() / met.size, thinnest_new) }
}

// When cells pass from one bubble to another, or to the open air, their walls go with them. Where
// that makes one wall of two, it's as wet as the wetter. `follow` then drops any that aren't real.
pub fn Films.pass_on(edit self, from: Id, to: Id) {
  require from != to
  claim every pair: Pair {
    thickness_in(@walls, pair)
      == max(thickness_in(old @walls, pair), thickness_in(old @walls, former(pair, from, to)))
  }

  before = copy @walls
  for pair, film in before {
    invariant every wall: Pair {
      source = former(wall, from, to)
      is_done = source is some(done) and not _rest.has(done)
      passed = if is_done { thickness_in(old @walls, source) } else { -1 }
      thickness_in(@walls, wall) == max(thickness_in(old @walls, wall), passed)
    }

    if not pair.has(from) { continue }
    renamed = Pair.between(to, if pair.low == from { pair.high } else { pair.low }) else continue
    edit kept = @walls.get_or_insert(renamed, film)
    kept.thickness = max(kept.thickness, film.thickness)
  }
}

// The wall that had `from` where this one has `to`.
spec fn former(wall: Pair, from: Id, to: Id) -> Pair? {
  if wall.low == to { return Pair.between(from, wall.high) }
  if wall.high == to { Pair.between(wall.low, from) } else { none }
}

// This is -1 if there's no such wall.
spec fn thickness_in(walls: Map<Pair, Film>, wall: Pair?) -> Int {
  if wall is some(pair) and walls.get(pair) is some(film) { film.thickness } else { -1 }
}

// Thickens a wall as far as it can go, or thins it if the change is negative.
pub fn Films.wet(edit self, pair: Pair, change: Int) {
  claim every other, film in old @walls {
    @walls.get(other)?.thickness
      == if other == pair { min(max(film.thickness + change, 0), soaked) } else { film.thickness }
  }

  if edit @walls.get(pair) is some(film) { film.wet(change) }
}

pub fn Films.drain(edit self, corners: [Corner], floor: F32) {
  claim every pair: Pair { @walls.has(pair) == (old @walls).has(pair) }

  for corner in corners {
    [a, b, c] = corner.walls
    @trickle(a, b)
    @trickle(b, c)
    @trickle(c, a)
  }

  for _, edit film in @walls {
    height = floor - film.middle.y
    if height < wick_height {
      film.wet((F32(fresh - film.thickness) * wicking).to_int_clamped())
    } else {
      // Some liquid runs off down the glass, so even a wall that has no corners drains.
      film.wet(-(F32(film.thickness) * runoff * height / floor).to_int_clamped())
    }
  }
}

// Gravity draws liquid out of the upper wall, and suction draws it toward the thinner one.
fn Films.trickle(edit self, from: Pair, to: Pair) {
  (some(source), some(sink)) = (copy @walls.get(from), copy @walls.get(to)) else return
  slope = (sink.middle - source.middle).normalize_or_zero().y
  upper = if slope > 0 { source.wetness() } else { sink.wetness() }
  volume = gravity * slope * upper * upper + suction * (source.wetness() - sink.wetness())
  @wet(from, -source.thickness_of(volume))
  @wet(to, sink.thickness_of(volume))
}

// This goes from 0 for a dry wall to 1 for a soaked one.
pub fn Film.wetness(self) -> F32 { F32(@thickness) / soaked }

fn Film.wet(edit self, change: Int) { @thickness = (@thickness + change).clamp(0, soaked) }

// The corners at a wall's ends hold as much as four more cells of it would.
fn Film.thickness_of(self, volume: F32) -> Int {
  (volume * soaked / F32(@length + 4)).to_int_clamped()
}
