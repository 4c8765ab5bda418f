import ./ids { id_count }
import ./sketches { sketch }

fn bricks(shift: Int = 0) -> Survey {
  Survey.of(sketch(["1122", "3444", "5566", "7888"], shift: shift))
}

const top = Pair { low: 1, high: 2 }
const middle = Pair { low: 3, high: 4 }
const bottom = Pair { low: 7, high: 8 }

fn drained(steps: Int, shift: Int = 0) -> Films {
  survey = bricks(shift: shift)
  var films = Films()
  films.follow(survey)
  for _ in 0..steps { films.drain(survey.corners, 40) }
  films
}

fn thickness(films: Films, pair: Pair) -> Int {
  films.walls.get(pair)?.thickness else panic("There's no such wall.")
}

test "liquid drains from the top, and the trough keeps the bottom wet" {
  films = drained(3000)
  expect thickness(films, top) < thickness(films, middle) < thickness(films, bottom)
  expect thickness(films, top) < fresh / 4 and thickness(films, bottom) > fresh * 3 / 4
}

test "liquid that's added to a wall goes down more than up" {
  var dry = drained(3000), wet = drained(3000)
  wet.wet(middle, soaked)
  for _ in 0..60 {
    dry.drain(bricks().corners, 40)
    wet.drain(bricks().corners, 40)
  }

  (above, below) = (Pair { low: 1, high: 3 }, Pair { low: 3, high: 5 })
  rise = thickness(wet, above) - thickness(dry, above)
  expect thickness(wet, below) - thickness(dry, below) > 2 * rise > 0
}

test "a new wall is as wet as those that it meets, and the old ones keep their thickness" {
  before = drained(3000)
  var films = copy before
  films.follow(Survey.of(sketch(["1122", "3334", "5566", "7888"])))
  expect thickness(films, top) == thickness(before, top)
  expect thickness(films, top) < thickness(films, Pair { low: 2, high: 3 }) < fresh / 3
  expect not films.walls.has(Pair { low: 1, high: 4 })
}

test "however wet its neighbors are, a wall only drains a little in a step" (
  thicknesses: [Thickness; 16],
) {
  survey = bricks()
  var before = drained(0)
  for index, pair in survey.walls.keys() { before.wet(pair, thicknesses[index] - fresh) }
  var after = copy before
  after.drain(survey.corners, 40)
  for pair, film in before.walls {
    expect film.thickness - thickness(after, pair) < soaked / 100
  }
}

test "walls drain alike, whichever ids their bubbles have" {
  expected = drained(20).walls.values()
  for shift in 0..id_count - 8 { expect drained(20, shift: shift).walls.values() == expected }
}
