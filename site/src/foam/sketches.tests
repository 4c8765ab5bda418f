import ./sheet { Cell, Sheet, Spot }

// Makes a sheet from rows of digits. Each stands for ten cells by ten, and 0 is the open air.
pub fn sketch(rows: [Str]) -> Sheet {
  var sheet = Sheet(rows[0].size * 10, rows.size * 10)
  for y in 0..sheet.height {
    for x in 0..sheet.width {
      sheet.set(Spot { x, y }, Cell.whole(rows[y / 10][x / 10] - '0'))
    }
  }

  sheet
}
