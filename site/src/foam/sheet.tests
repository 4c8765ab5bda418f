test "a shared cell counts toward both bubbles, until one takes over the other" {
  var sheet = Sheet(10, 8)
  sheet.set(Spot { x: 2, y: 3 }, Cell.whole(1))
  sheet.set(Spot { x: 3, y: 3 }, Cell { owner: 2, rival: 1, rival_share: 56 })
  expect (sheet.area(open_air), sheet.area(1), sheet.area(2)) == (78 * 256, 312, 200)

  sheet.hand_over(1, 2)
  expect (sheet.area(1), sheet.area(2)) == (0, 512)
  expect sheet.at(3, 3) == Cell.whole(2)
}

test "the cells on both sides of a wall are borders, and the frame's edge isn't one" {
  var sheet = Sheet(10, 8)
  sheet.set(Spot { x: 2, y: 3 }, Cell.whole(1))
  expect sheet.is_border(2, 3) and sheet.is_border(2, 4)
  expect not sheet.is_border(3, 4) and not sheet.is_border(0, 0)
}

test "a disk is cut off at the frame" {
  sheet = Sheet(10, 8)
  expect sheet.spots_within(vec2(5, 4), 1).size == 4
  expect sheet.spots_within(vec2(10, 8), 1) == [Spot { x: 9, y: 7 }]
  expect sheet.spots_within(vec2(-5, 40), 1).is_empty()
}

test "a vanished bubble's heir took its last cell, or else has the nearest part of any" {
  var sheet = Sheet(20, 8)
  (last, beside) = (Spot { x: 9, y: 3 }, Spot { x: 10, y: 3 })
  sheet.set(last, each(Cell.whole(1), Cell { owner: open_air, rival: 1, rival_share: 9 }))
  sheet.set(last, Cell.whole(open_air))
  expect sheet.heir_of(1) is none

  // Each of these is nearer than the one before.
  for (heir, x, y) in [(2, 0, 0), (3, 14, 3), (4, 9, 7), (5, 7, 1)] {
    sheet.set(Spot { x, y }, Cell.whole(u16(heir)))
    expect sheet.heir_of(1) == u16(heir)
  }

  sheet.set(beside, Cell { owner: open_air, rival: 6, rival_share: 1 })
  expect sheet.heir_of(1) == 6
  sheet.set(last, Cell { owner: 7, rival: 6, rival_share: 100 })
  expect sheet.heir_of(1) == 7
}
