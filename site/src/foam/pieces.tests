import ./sketches { sketch }

test "a bent bubble is one piece, and the open air can be in several" {
  expect find_stray(sketch(["1010", "1112"])) is none
}

test "a bubble that's cut through has a stray piece" {
  piece = find_stray(sketch(["1211", "2222"])) else panic("Nothing was found.")
  expect piece.bubble == 1 and piece.spots.size == 200
}
