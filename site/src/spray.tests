import ./foam/foam { foam_like }

test "a popped bubble leaves a mist along its walls, which fades" {
  var foam = foam_like(["000", "010", "222"]), specks = List<Speck>(), rng = random.new(1)
  foam.pop(1)
  step(edit specks, foam.take_shreds(), edit rng)
  expect specks.size > 30
  expect specks.all(speck => (speck.place - vec2(15, 15)).max_abs_component() == 5)

  for _ in 0..71 { step(edit specks, foam.take_shreds(), edit rng) }
  expect specks.is_empty()
}

test "the mist reaches into a corner, where a cell has two walls" {
  var foam = foam_like(["12", "13"])
  foam.pop(2)
  expect foam.take_shreds().count(shred => shred.place.y == 10) == 10
}
