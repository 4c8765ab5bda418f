import shading { vec2 }
import ./foam/foam { foam_like }

test "a look shows a bubble's place, sides and pressure" {
  var foam = foam_like(["123"])
  _ = foam.inflate(foam.handle(2), 5 * cell_area)
  _ = foam.inflate(foam.handle(3), 10 * cell_area)
  looks = follow(none_yet(), foam)
  expect looks[2].center == vec2(15, 5) and looks[2].sides == 4
  expect looks[1].tightness < -0.4 and looks[2].tightness == 0 and looks[3].tightness > 0.4
}

test "a look eases toward a change, and goes at once with its bubble" {
  before = follow(none_yet(), foam_like(["12", "13"]))
  after = follow(before, foam_like(["12", "12"]))
  expect before[1].sides == 5 and 4.5 < after[1].sides < 5
  expect after[3].radius == 0
  expect follow(before, Foam(20, 20)) == none_yet()
}
