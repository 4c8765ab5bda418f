import shading { vec2 }
import ./ids { BubbleId }

data Block { left: Int, top: Int, width: Int, height: Int }

// Fills each block with a bubble at the open air's pressure, numbered from 1, and lets them relax.
fn relaxed(blocks: [Block], steps: Int) -> (Sheet, Air) {
  var sheet = Sheet(48, 48), air = Air(), rng = random.new(1)
  for index, block in blocks {
    bubble = u16(index + 1)
    air.blow(bubble, block.width * block.height * cell_area)
    for y in block.top..block.top + block.height {
      for x in block.left..block.left + block.width { sheet.set(Spot { x, y }, Cell.whole(bubble)) }
    }
  }

  for _ in 0..steps { relax(edit sheet, air, edit rng) }
  (sheet, air)
}

fn bounds(sheet: Sheet, bubble: BubbleId) -> Block {
  spots =
    sheet.spots_within(vec2(0, 0), 99).filter(spot => sheet.at(spot.x, spot.y).owner == bubble)
  (xs, ys) = (spots.map(spot => spot.x).sorted(), spots.map(spot => spot.y))
  last = spots.size - 1
  Block { left: xs[0], top: ys[0], width: xs[last] - xs[0] + 1, height: ys[last] - ys[0] + 1 }
}

test "a long bubble pulls itself round, and keeps room for its air" {
  (sheet, _) = relaxed([Block { left: 9, top: 12, width: 30, height: 10 }], 40)
  shape = bounds(sheet, 1)
  expect 18 <= shape.width <= 20 and 18 <= shape.height <= 20
  expect sheet.at(shape.left + 1, shape.top + 1).owner == open_air
}

test "a free bubble sinks straight down to the floor" {
  (sheet, _) = relaxed([Block { left: 17, top: 6, width: 14, height: 14 }], 500)
  shape = bounds(sheet, 1)
  expect shape.top + shape.height == 48
  expect (shape.left + shape.width / 2 - 24).abs() <= 2
}

test "a small bubble is tighter than the large one beside it" {
  small = Block { left: 8, top: 16, width: 8, height: 8 }
  (sheet, air) = relaxed([small, Block { left: 16, top: 9, width: 22, height: 22 }], 30)
  expect pressure(sheet, air, 1) > pressure(sheet, air, 2) > 1
}

test "a stepped wall straightens" {
  var sheet = Sheet(24, 16), air = Air(), rng = random.new(1)
  for spot in sheet.spots_within(vec2(0, 0), 99) {
    wall = if spot.y < 8 { 8 } else { 16 }
    sheet.set(spot, Cell.whole(if spot.x < wall { 1 } else { 2 }))
  }

  air.blow(1, sheet.area(1))
  air.blow(2, sheet.area(2))
  for _ in 0..100 { relax(edit sheet, air, edit rng) }
  for y in 0..16 {
    expect (sheet.at(11, y).owner, sheet.at(12, y).owner) == (1, 2)
  }
}
