import ./ids { bubble_ids }
import ./sketches { sketch }

test "a bent bubble is one piece, and the open air can be in several" {
  expect find_stray(sketch(["1010", "1112"])) is none
}

test "a bubble that's cut through has a stray piece" {
  piece = find_stray(sketch(["1211", "2222"])) else panic("Nothing was found.")
  expect piece.bubble == 1 and piece.spots.size == 200
}

type Digit = Int where 0 <= it <= 2

test "a stray is one whole part of a bubble that has several" (blocks: [Digit; 12]) {
  // Each of the blocks, which are in rows of four, ends up with the lowest index in its part.
  var parts = List.filled_by(12, index => index)
  for _ in 0..12 {
    for a in 0..12 {
      for b in 0..12 {
        are_beside = (a % 4 - b % 4).abs() + (a / 4 - b / 4).abs() == 1
        if are_beside and blocks[a] == blocks[b] { parts[a] = min(parts[a], parts[b]) }
      }
    }
  }

  first_stray = parts.first_where(part => blocks[part] != 0 and blocks[..part].has(blocks[part]))
  rows = [0, 4, 8].map(start => blocks[start..start + 4].map(digit => "{digit}").join(""))
  found = find_stray(sketch([rows[0], rows[1], rows[2]]))
  expect (found is none) == (first_stray is none)
  (some(piece), some(stray)) = (found, first_stray) else return
  expect piece.spots.all(spot => parts[spot.y / 10 * 4 + spot.x / 10] == stray)
  expect Set.of(piece.spots).size == 100 * parts.count(part => part == stray)
}

test "a stray is found, whichever id its bubble has" {
  for bubble in bubble_ids {
    found = find_stray(sketch(["101", "100"], scale: 4, shift: bubble - 1))
    expect found?.bubble == bubble and found?.spots.size == 16
  }
}
