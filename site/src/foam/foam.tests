import shading { vec2 }
import ./films { Thickness }
import ./sketches { sketch }

// A foam in which each bubble of the sketch has just the air for its area.
pub fn foam_like(rows: [Str], scale: Int = 10) -> Foam {
  sheet = sketch(rows, scale)
  var foam = Foam { ..Foam(sheet.width, sheet.height), sheet }
  for bubble in bubble_ids { foam.air.blow(bubble, foam.sheet.area(bubble)) }
  foam.resurvey()
  foam
}

// Steps the foam while holding one wall at a thickness, and keeping the rest wet.
fn hold(edit foam: Foam, steps: Int, wall: Pair? = none, thickness: Int = 0) {
  var rng = random.new(1)
  for _ in 0..steps {
    for pair, film in copy foam.films.walls {
      foam.wet(pair, (if pair == wall { thickness } else { films.fresh }) - film.thickness)
    }

    foam.step(edit rng)
  }
}

test "large bubbles swallow a small one, and get all of its air" {
  var foam = foam_like(["11222", "11422", "33333"])
  hold(edit foam, 1500)
  expect foam.bubbles() == [1, 2, 3] and foam.air.amounts[4] == 0
  expect foam.air.amounts[1..4].sum() == 1500 * cell_area
}

test "air crosses a wall either way, and a wall that's twice as long passes twice as much" {
  (tight, long_side, short_side) = each((1, 2, 3), (3, 2, 1))
  var foam = foam_like(["{long_side}{tight}{short_side}", "{long_side}{tight}0"])
  foam.air.blow(u16(tight), 100 * cell_area)
  var rng = random.new(1)
  for wall, film in copy foam.films.walls { foam.trade(wall, film, edit rng) }

  // Half a unit of pressure drives 225 through each ten cells of wall, less a little as it falls.
  expect 445 <= foam.air.amounts[long_side] - 200 * cell_area <= 450
  expect 221 <= foam.air.amounts[short_side] - 100 * cell_area <= 225
}

type Surplus = Int where 0 <= it <= 30

// This watches a whole step from outside, so it also covers ways to move air that no claim names.
test "over a step, the tightest bubble gains no air and the roomiest loses none" (
  surpluses: [Surplus; 6],
) {
  var foam = foam_like(["112233", "445566"])
  for index, surplus in surpluses { foam.air.blow(u16(index + 1), surplus * cell_area) }
  for _ in 0..10 {
    before = copy foam.air
    hold(edit foam, 1)
    ranked = foam.bubbles().sorted_by(id => F64(before.amounts[id]) / F64(foam.sheet.area(id)))
    expect foam.air.amounts[ranked[0]] >= before.amounts[ranked[0]]
    expect foam.air.amounts[ranked[5]] <= before.amounts[ranked[5]]
  }
}

test "two bubbles trade no air in the step in which they part" {
  var foam = foam_like(["102"])
  for x in 10..20 { foam.sheet.set(Spot { x, y: 5 }, Cell.whole(1)) }
  foam.air.blow(1, 20 * cell_area)
  foam.resurvey()
  wall = Pair { low: 1, high: 2 }
  expect foam.films.walls.has(wall)
  hold(edit foam, 1)
  expect not foam.films.walls.has(wall) and foam.air.amounts[2] == 100 * cell_area
}

test "a bubble that's covered up leaves its air to the nearest one" {
  var foam = foam_like(["1111"])
  covered = foam.start_bubble(vec2(5, 5), vec2(1, 0)) else panic("There's no id.")
  cover = foam.start_bubble(vec2(5, 5), vec2(1, 0)) else panic("There's no id.")
  total = foam.air.total()
  hold(edit foam, 1)
  expect foam.air.amounts[covered] == 0 and foam.air.amounts[1] + foam.air.amounts[cover] == total
}

test "the nearest bubble gets a vanished one's air, even if either has only just been started" {
  var foam = foam_like(["111222"])
  covered = foam.start_bubble(vec2(55, 5), vec2(1, 0)) else panic("There's no id.")
  if each(false, true) { foam.resurvey() }
  cover = foam.start_bubble(vec2(55, 5), vec2(1, 0)) else panic("There's no id.")
  pooled = foam.air.amounts[covered] + foam.air.amounts[cover]
  foam.settle_if_vanished(covered)
  expect (foam.air.amounts[covered], foam.air.amounts[cover]) == (0, pooled)
}

test "a bubble that's down to a part of one cell leaves its air there, and not across the frame" {
  var foam = foam_like(["100000", "100022"])
  foam.sheet.set(Spot { x: 50, y: 15 }, Cell { owner: 2, rival: 3, rival_share: 100 })
  foam.air.blow(3, 150)
  foam.resurvey()
  hold(edit foam, 1)
  expect foam.air.amounts[1..4] == [200 * cell_area, 200 * cell_area + 150, 0]
}

type Offset = Int where 0 <= it < 10
data Seed { x: Offset, y: Offset }

test "when bubbles vanish from a heap of foam, their air stays in that heap" (
  seeds: [Seed; 3],
  is_mirrored: Bool,
) {
  set_time_limit(2m)

  // The middle of the small heap is nearer to the seeds than the middle of their own.
  var foam =
    foam_like(List.filled(2, if is_mirrored { "222222222222001" } else { "100222222222222" }))
  for seed in seeds {
    x = F32(seed.x + if is_mirrored { 100 } else { 40 })
    _ = foam.start_bubble(vec2(x, F32(8 + seed.y)), vec2(1, 0))
  }

  for _ in 0..20 {
    if foam.bubbles().size > 2 { hold(edit foam, 50) }
  }

  expect foam.bubbles() == [1, 2]
  expect foam.air.amounts[1] == 200 * cell_area
}

test "a dry wall between bubbles bursts, and they pool their air and dye" {
  var foam = foam_like(["1222", "1222"])
  (foam.dyes[1], foam.dyes[2]) = (vec2(1, 0), vec2(0, 1))
  hold(edit foam, 2500, wall: Pair { low: 1, high: 2 })
  expect foam.air.amounts[1..3] == [0, 800 * cell_area]
  expect (foam.dyes[2] - vec2(0.25, 0.75)).length() < 0.01
  expect foam.take_shreds().map(shred => shred.place.x) == List.filled(20, F32(10))
}

test "a dry wall at the top lets its bubble out" {
  var foam = foam_like(["11111111"])
  hold(edit foam, 5000, wall: Pair { low: open_air, high: 1 }, thickness: 49_000)
  expect foam.air.escaped == 800 * cell_area and foam.fullness() == 0
}

test "a step reports the wall that burst in it, whether it let air out or joined two bubbles" {
  wall = each(Pair { low: open_air, high: 2 }, Pair { low: 1, high: 2 })
  var foam = foam_like(["1222", "1222"]), rng = random.new(1), reported = List<Pair>()
  while foam.bubbles().size == 2 {
    for pair, _ in copy foam.films.walls {
      foam.wet(pair, if pair == wall { -soaked } else { soaked })
    }

    if foam.step(edit rng) is some(rupture) { reported.push(rupture.wall) }
  }

  expect reported == [wall]
}

test "a wall that's just thick enough never bursts" {
  var foam = foam_like(["11111111"])
  hold(edit foam, 5000, wall: Pair { low: open_air, high: 1 }, thickness: 51_000)
  expect foam.air.escaped == 0 and foam.fullness() == 1
}

test "a bubble that's blown among dry walls doesn't start out ready to burst" {
  var foam = foam_like(["1122", "1122"]), rng = random.new(1)
  for wall, _ in copy foam.films.walls { foam.wet(wall, -soaked) }
  bubble = foam.start_bubble(vec2(20, 10), vec2(1, 0)) else panic("There's no id.")
  for _ in 0..10 {
    _ = foam.inflate(foam.handle(bubble), 5 * cell_area)
    foam.age(edit rng)
  }

  for low in [1, 2] {
    expect foam.films.walls[Pair { low: u16(low), high: bubble }].thickness >= too_thin
  }
}

test "a soaked wall is still soaked after the bubble behind it has popped" {
  var foam = foam_like(["11", "23"])
  for wall, _ in copy foam.films.walls { foam.wet(wall, -soaked) }
  foam.wet(Pair { low: 1, high: 2 }, soaked)
  foam.pop(1)
  expect foam.films.walls[Pair { low: open_air, high: 2 }].thickness == soaked
}

type Digit = Int where 0 <= it <= 4
type Upheaval = pop(Digit) | burst(Digit) | split

// The wall along each edge of the blocks in a sketch, if there is one.
fn walls_by_place(foam: Foam) -> List<Pair?> {
  var walls = List<Pair?>()
  for y in 0..foam.sheet.height by 10 {
    for x in 0..foam.sheet.width by 10 {
      walls.push(Pair.at(foam.sheet, x, y + 5))
      walls.push(Pair.at(foam.sheet, x + 5, y))
    }
  }

  walls
}

test "after a pop, a burst or a split, each wall is as wet as the wettest that it's made of" (
  blocks: [Digit; 6],
  thicknesses: [Thickness; 10],
  upheaval: Upheaval,
) {
  digits = blocks.map(digit => "{digit}").join("")
  var before = foam_like([digits[..3], digits[3..]])
  pairs = before.films.walls.keys()
  for index, pair in pairs { before.wet(pair, thicknesses[index] - films.fresh) }
  var after = copy before
  match upheaval {
    :pop(digit) => after.pop(BubbleId.of(digit) else return)
    :burst(index) => after.burst(pairs.get(index) else return)
    :split => after.split_off(pieces.find_stray(after.sheet) else return)
  }

  after.resurvey()
  old_walls = walls_by_place(before)
  var wettest = Map<Pair, Int>()
  for place, wall in walls_by_place(after) {
    (some(now), some(was)) = (wall, old_walls[place]) else continue
    wettest[now] = max(wettest.get(now) else 0, before.films.walls[was].thickness)
  }

  for wall, film in after.films.walls { expect wettest.get(wall) == film.thickness }
}

test "a bubble takes no air once it's too tight, or has been popped" {
  var foam = foam_like(["1"])
  expect foam.inflate(foam.handle(1), 70 * cell_area)
  expect not foam.inflate(foam.handle(1), 1)
  foam.pop(1)
  expect not foam.inflate(foam.handle(1), 1)
  expect (foam.air.total(), foam.air.escaped) == (0, 170 * cell_area)
}

test "no bubble is started once every id is taken" {
  var foam = Foam(20, 20)
  for _ in bubble_ids {
    expect foam.start_bubble(vec2(-9, 99), vec2(1, 0)) is not none
  }

  expect foam.start_bubble(vec2(5, 5), vec2(1, 0)) is none
}

test "a bubble that's cut in two becomes two bubbles, which share its air by their areas" {
  var foam = foam_like(["12111"])
  foam.dyes[1] = vec2(0, 1)
  hold(edit foam, 20)
  expect (foam.air.amounts[1] - 100 * cell_area).abs() < cell_area
  expect (foam.air.amounts[3] - 300 * cell_area).abs() < cell_area
  expect foam.air.total() == 500 * cell_area and foam.dyes[3] == vec2(0, 1)
}
