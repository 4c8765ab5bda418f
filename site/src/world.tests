test "a world starts partly full, in a frame of the window's shape" {
  aspect: F32 = each(0.6, 2.0)
  foam = start(1, aspect).foam
  picture = foam.sheet.size() + framing.surround
  expect (picture.x / picture.y).is_near(aspect, 0.03)
  expect 0.25 < foam.fullness() < 0.6
}
