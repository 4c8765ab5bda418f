import ./foam/films { fresh }
import ./foam/foam { foam_like }

fn film(foam: Foam, wall: Pair) -> Film {
  foam.films.walls.get(wall) else panic("There's no such wall.")
}

test "a drop follows the seam, and carries liquid to a lower wall" {
  var foam = foam_like(["12", "12", "32", "32", "44"])
  (upper, lower) = (Pair { low: 1, high: 2 }, Pair { low: 2, high: 4 })
  var drop = gather(upper, film(foam, upper), edit foam) else panic("No drop gathered.")
  for _ in 0..200 {
    if drop.is_running { drop.run(edit foam) }
    expect drop.place.x == 10
  }

  expect not drop.is_running and 38 < drop.place.y < 41
  lost = fresh - film(foam, upper).thickness
  expect lost > 0 and film(foam, lower).thickness == fresh + 2 * lost
}

test "drops keep coming on a wet wall, and go into the trough" {
  var foam = foam_like(["12", "12"]), drops = List<Drop>(), rng = random.new(1), most = 0
  wall = Pair { low: 1, high: 2 }
  for _ in 0..600 {
    foam.wet(wall, soaked)
    step(edit drops, edit foam, edit rng)
    most = max(most, drops.size)
  }

  foam.wet(wall, -soaked)
  for _ in 0..100 { step(edit drops, edit foam, edit rng) }
  expect most > 1 and drops.is_empty() and film(foam, wall).thickness == 0
}
