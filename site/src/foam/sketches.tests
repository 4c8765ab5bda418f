import ./sheet { Cell, Sheet, Spot }

// Makes a sheet from rows of digits. Each stands for a square of cells, and 0 is the open air.
// `shift` is added to each bubble's id.
pub fn sketch(rows: [Str], scale: Int = 10, shift: Int = 0) -> Sheet {
  var sheet = Sheet(rows[0].size * scale, rows.size * scale)
  for y in 0..sheet.height {
    for x in 0..sheet.width {
      digit = Int(rows[y / scale][x / scale] - '0')
      if digit > 0 { sheet.set(Spot { x, y }, Cell.whole(u16(digit + shift))) }
    }
  }

  sheet
}
