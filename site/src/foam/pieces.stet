// Finds bubbles that have been squeezed in two.
import ./ids { BubbleId, id_count }
import ./sheet { Sheet, Spot, is_on, owns }

// Tension swallows a smaller scrap than this within a few steps.
const least_cells = 6

pub data Piece { bubble: BubbleId, spots: List<Spot> }

// A part of a bubble that's no longer joined to the rest of it.
pub fn find_stray(sheet: Sheet) -> Piece? {
  claim if result is some(piece) {
    every spot in piece.spots { owns(sheet, piece.bubble, spot) }
  }

  var is_reached = List.filled(sheet.cells.size, false), has_piece = List.filled(id_count, false)
  for index, cell in sheet.cells {
    if is_reached[index] { continue }
    bubble = BubbleId.of(cell.owner) else continue
    is_reached[index] = true
    spots = flood(sheet, Spot { x: index % sheet.width, y: index / sheet.width }, edit is_reached)
    if spots.size < least_cells { continue }
    if has_piece[bubble] { return Piece { bubble, spots } }
    has_piece[bubble] = true
  }

  none
}

// All the cells that are joined to this one, and have the same owner.
fn flood(sheet: Sheet, start: Spot, edit is_reached: [Bool]) -> List<Spot> {
  proved require is_on(sheet, start)
  claim every spot in result { owns(sheet, sheet.at(start.x, start.y).owner, spot) }

  owner = sheet.at(start.x, start.y).owner
  var spots: List<Spot> = [start], done = 0
  while done < spots.size {
    Spot { x, y } = copy spots[done]
    done += 1
    for (column, row) in [(x - 1, y), (x + 1, y), (x, y - 1), (x, y + 1)] {
      if not (0 <= column < sheet.width and 0 <= row < sheet.height) { continue }
      index = row * sheet.width + column
      if is_reached[index] or sheet.cells[index].owner != owner { continue }
      is_reached[index] = true
      spots.push(Spot { x: column, y: row })
    }
  }

  spots
}
