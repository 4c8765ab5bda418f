import random
import ./foam/films { fresh }
import ./foam/foam { foam_like }

test "a wall has flawed places all along it once it's too thin, and a sound one has none" {
  (thickness, count) = each((0, 10), (too_thin - 1, 10), (too_thin * 102 / 100, 0))
  var foam = foam_like(["12", "33"])
  foam.wet(Pair { low: 1, high: 2 }, thickness - fresh)
  expect flaws(foam)
    == List.filled_by(count, y => Flaw { place: vec2(10, F32(y) + 0.5), frailty: 1 })
}

test "a thin wall along the top of the frame has them too" {
  var foam = foam_like(["12"])
  foam.wet(Pair { low: 0, high: 2 }, -fresh)
  expect flaws(foam).map(flaw => flaw.place) == List.filled_by(10, x => vec2(F32(x) + 10.5, 0))
}

fn rupture_of(foam: Foam, wall: Pair) -> Rupture { Rupture { wall, film: foam.films.walls[wall] } }

test "a wall is pointed out from before the bubble beside it popped" {
  before = foam_like(["11", "23"])
  var after = copy before
  after.pop(1)
  rupture = rupture_of(after, Pair { low: 0, high: 3 })
  expect places_before(before, rupture) == List.filled_by(10, x => vec2(F32(x) + 10.5, 10))
}

test "of a wall that has been split, only the half that will burst is pointed out" {
  var foam = foam_like(["111212111"]), rng = random.new(1)
  for _ in 0..30 { foam.step(edit rng) }
  expect foam.bubbles().size == 5
  for wall, film in foam.films.walls {
    expect places_before(foam, rupture_of(foam, wall)).size == film.length
  }
}

test "a wall that hasn't formed yet is pointed out where it will be" {
  before = foam_like(["11"])
  var after = copy before, rng = random.new(1)
  bubble = after.start_bubble(vec2(10, 5), vec2(1, 0)) else panic("There's no id.")
  after.step(edit rng)
  rupture = rupture_of(after, Pair { low: 1, high: bubble })
  expect places_before(before, rupture) == [rupture.film.middle]
}
