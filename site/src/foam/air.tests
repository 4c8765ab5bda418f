fn two_bubbles(first: Size, second: Size) -> Air {
  var air = Air()
  air.blow(1, first)
  air.blow(2, second)
  air
}

const small = Side { bubble: 1, area: 100 }
const large = Side { bubble: 2, area: 900 }

test "a tight small bubble leaks into a roomy one that holds more air, and not the other way" {
  var air = two_bubbles(200, 900)
  air.leak(large, small, 30)
  expect air.amounts[1..3] == [200, 900]
  air.leak(small, large, 30)
  expect air.amounts[1..3] == [170, 930]
}

test "a leak stops when the pressures are level" {
  var air = two_bubbles(200, 900)
  for _ in 0..2 {
    air.leak(small, large, 5000)
    expect air.amounts[1..3] == [110, 990]
  }
}

test "a bubble with no area gives up all its air" {
  var air = two_bubbles(7, 5000)
  air.leak(Side { bubble: 1, area: 0 }, large, 7)
  expect air.amounts[1..3] == [0, 5007]
}

test "merged air stays in the foam, and released air is counted as escaped" {
  var air = two_bubbles(200, 900)
  air.merge(1, 2)
  expect (air.total(), air.escaped) == (1100, 0)
  air.release(2)
  expect (air.total(), air.escaped, air.blown) == (0, 1100, 1100)
}
