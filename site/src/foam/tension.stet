// Surface tension and pressure, which between them decide who gets each border cell.
//
// Each bubble that touches a cell bids for it. A bid is high if the bubble already surrounds the
// cell, which straightens walls and makes them meet in threes at equal angles. It's also high if
// the bubble is squeezed, which gives each one room for its air.
import random { Rng }
import ./air { Air }
import ./ids { Id, open_air }
import ./sheet { Cell, Sheet, Spot, cell_area, is_inner, is_on }

// How much the cells in a row or a column count, with the contested one in the middle.
const nearness: [i32; 7] = [2, 5, 8, 9, 8, 5, 2]
const reach = 3

// Bids are in cells: outbidding a rival by 0.1 puts the wall a tenth of a cell past the center.
// Moving a straight wall by one cell changes the gap between two presences by this much.
const presence_per_cell = F32(2 * nearness[reach] * nearness.sum() * cell_area)

const stiffness: F32 = 7

// The open air bids more the higher it is, so foam sinks through it and holes close.
const buoyancy: F32 = 0.007

data Bid { bidder: Id, strength: F32 }

pub fn relax(edit sheet: Sheet, air: Air, edit rng: Rng) {
  // A wall moves by a cell at most, so the inside of each bubble is left as it was.
  claim keeps_insides(old sheet, sheet)

  // A cell only goes to those that are touching it.
  claim before Sheet.set(now, spot, cell) {
    touches(now, cell.owner, spot) and touches(now, cell.rival, spot)
  }

  // Pressures change with each cell that's settled, so a fixed order would make bubbles drift.
  var spots = contested_spots(sheet)
  rng.shuffle(edit spots)
  for spot in spots { sheet.set(spot, auction(sheet, air, spot)) }
}

spec fn keeps_insides(before: Sheet, after: Sheet) -> Bool {
  after.width == before.width and after.height == before.height and every spot: Spot {
    if is_inner(before, spot) { after.at(spot.x, spot.y) == before.at(spot.x, spot.y) }
  }
}

// It owns the cell, or one of the four beside it.
spec fn touches(sheet: Sheet, id: Id, spot: Spot) -> Bool {
  Spot { x, y } = spot
  sheet.at(x, y).owner == id
    or sheet.at(x - 1, y).owner == id
    or sheet.at(x + 1, y).owner == id
    or sheet.at(x, y - 1).owner == id
    or sheet.at(x, y + 1).owner == id
}

pub fn pressure(sheet: Sheet, air: Air, id: Id) -> F32 {
  if id == open_air { 1 } else { F32(air.amounts[id]) / F32(max(sheet.area(id), 1)) }
}

fn contested_spots(sheet: Sheet) -> List<Spot> {
  claim every spot in result { is_on(sheet, spot) and not is_inner(sheet, spot) }

  var spots = List<Spot>()
  for y in 0..sheet.height {
    for x in 0..sheet.width {
      if sheet.at(x, y).rival_share > 0 or sheet.is_border(x, y) { spots.push(Spot { x, y }) }
    }
  }

  spots
}

// The two highest bidders share the cell.
fn auction(sheet: Sheet, air: Air, spot: Spot) -> Cell {
  Spot { x, y } = spot
  var best = bid(sheet, air, spot, sheet.at(x, y).owner)
  var second = Bid { bidder: best.bidder, strength: F32.min_value() }
  for beside in [sheet.at(x - 1, y), sheet.at(x + 1, y), sheet.at(x, y - 1), sheet.at(x, y + 1)] {
    if beside.owner == best.bidder or beside.owner == second.bidder { continue }
    offer = bid(sheet, air, spot, beside.owner)
    if offer.strength > second.strength { second = copy offer }
    if second.strength > best.strength { swap(edit best, edit second) }
  }

  lead = best.strength - second.strength
  share = ((0.5 - lead) * cell_area).round().to_int_clamped(0, cell_area / 2)
  if share == 0 { return Cell.whole(best.bidder) }
  Cell { owner: best.bidder, rival: second.bidder, rival_share: u16(share) }
}

fn bid(sheet: Sheet, air: Air, spot: Spot, bidder: Id) -> Bid {
  push = if bidder == open_air {
    buoyancy * F32(sheet.height - spot.y)
  } else {
    stiffness * (pressure(sheet, air, bidder) - 1)
  }

  Bid { bidder, strength: F32(presence(sheet, spot, bidder)) / presence_per_cell + push }
}

// How much of the neighborhood is already this bubble's.
fn presence(sheet: Sheet, spot: Spot, id: Id) -> Int {
  var total = 0
  for index, weight in nearness {
    total += weight * presence_in_row(sheet.row(spot.y + index - reach), spot.x, id)
  }

  total
}

// Most of a step's time is spent here, so cells away from the sides skip the clamping.
inline fn presence_in_row(row: [Cell], x: Int, id: Id) -> Int {
  var total = 0
  if reach <= x < row.size - reach {
    for index in 0..=2 * reach {
      total += nearness[index] * row[x + index - reach].share_of(id)
    }
  } else {
    for index, weight in nearness {
      total += weight * row[(x + index - reach).clamp(0, row.size - 1)].share_of(id)
    }
  }

  total
}
