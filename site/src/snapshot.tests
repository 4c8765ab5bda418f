import ./foam/films { fresh }
import ./foam/foam { foam_like }

test "a wall has flawed places all along it once it's too thin, and a sound one has none" {
  (thickness, count) = each((0, 10), (too_thin - 1, 10), (too_thin * 102 / 100, 0))
  var foam = foam_like(["12", "33"])
  foam.wet(Pair { low: 1, high: 2 }, thickness - fresh)
  expect flaws(foam)
    == List.filled_by(count, y => Flaw { place: vec2(10, F32(y) + 0.5), frailty: 1 })
}

test "a thin wall along the top of the frame has them too" {
  var foam = foam_like(["12"])
  foam.wet(Pair { low: 0, high: 2 }, -fresh)
  expect flaws(foam).map(flaw => flaw.place) == List.filled_by(10, x => vec2(F32(x) + 10.5, 0))
}
