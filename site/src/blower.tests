import ./foam/ids { bubble_ids }

test "the blower fills the frame, rests, and starts again once the foam has sunk" {
  var rng = random.new(1), foam = Foam(80, 50)
  var blower = Blower(edit rng)
  for _ in 0..600 {
    blower.step(edit foam, edit rng)
    foam.step(edit rng)
  }

  expect foam.fullness() > 0.99 and not blower.is_blowing

  blown = foam.air.blown
  for bubble in bubble_ids {
    blower.step(edit foam, edit rng)
    expect not blower.is_blowing and foam.air.blown == blown
    foam.pop(bubble)
    if foam.fullness() < 0.72 { break }
  }

  for _ in 0..60 { blower.step(edit foam, edit rng) }
  expect blower.is_blowing and foam.air.blown > blown
}
