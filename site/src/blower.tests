import ./foam/ids { bubble_ids }

test "the blower fills the frame, rests, and starts again once the foam has sunk" {
  var rng = random.new(1), foam = Foam(80, 50)
  var blower = Blower(edit rng)
  for _ in 0..600 {
    blower.step(edit foam, edit rng)
    foam.step(edit rng)
  }

  expect foam.fullness() > 0.99 and not blower.is_blowing

  blown = foam.air.blown
  for bubble in bubble_ids {
    blower.step(edit foam, edit rng)
    expect not blower.is_blowing and foam.air.blown == blown
    foam.pop(bubble)
    if foam.fullness() < 0.72 { break }
  }

  for _ in 0..60 { blower.step(edit foam, edit rng) }
  expect blower.is_blowing and foam.air.blown > blown
}

test "a straw stops blowing when its bubble is popped, even if another is started at once" {
  var rng = random.new(1), foam = Foam(80, 50)
  var breath = Breath.start(edit foam, vec2(10, 40), 0, edit rng) else panic("There's no id.")
  foam.pop(foam.bubbles()[0])
  expect Breath.start(edit foam, vec2(70, 40), 0, edit rng) is not none
  blown = foam.air.blown
  expect not breath.blow(edit foam)
  expect foam.air.blown == blown
}
