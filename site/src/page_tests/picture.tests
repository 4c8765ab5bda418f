// What the canvas, the figures and the legend show.
import shading { Vec2, vec2 }
import test_tabs { css, wait }
import ../world
import ./scene { Canvas, Hue, Scene, open_paused }

// A wall runs along the top or the left of the cell whose corner is nearest to this place.
fn is_on_seam(scene: Scene, place: Vec2) -> Bool {
  (x, y) = (place.x.round().to_int_clamped(), place.y.round().to_int_clamped())
  scene.first.wetness[y * scene.first.width + x] > 0
}

fn is_brass(canvas: Canvas, place: Vec2) -> Bool {
  color = canvas.color(place)
  color.r > color.g > color.b and color.r > 150
}

// A place on each of the frame's four rails. Those on the top and the bottom are at `x`.
fn rails(size: Vec2, x: F32) -> List<Vec2> {
  [vec2(x, -0.7), vec2(-0.7, 30), vec2(size.x + 0.7, 30), vec2(x, size.y + 11.7)]
}

test "bubbles are drawn where they are, in their dyes, with a glint" with test_tabs {
  set_time_limit(8m)
  scene = open_paused()
  canvas = scene.draw()
  for hue in Hue.all { expect canvas.hue(scene.bubble_dyed(hue).center) == hue }
  expect canvas.is_dark(scene.clearing())
  bubble = scene.highest_bubble()
  toward_window =
    List.filled_by(8, k => vec2(-0.55, -0.835) * bubble.radius * (0.4 + F32(k) * 0.04))
  expect toward_window.any(offset => canvas.paleness(bubble.center + offset) > 170)
}

test "bubbles can be tinted by their sides or their pressure" with test_tabs {
  set_time_limit(8m)
  scene = open_paused()
  by_sides = scene.large_bubbles().sorted_by(bubble => bubble.sides)
  hexagon = by_sides.first_where(bubble => bubble.sides > 5.9) else panic("There's no hexagon.")
  scene.tab.click("Sides")
  expect scene.draw().hues([by_sides[0], hexagon, by_sides[by_sides.size - 1]])
    == [:red, :green, :blue]

  by_pressure = scene.large_bubbles().sorted_by(bubble => bubble.tightness)
  scene.tab.click("Pressure")
  expect scene.draw().hues([by_pressure[0], by_pressure[by_pressure.size - 1]]) == [:blue, :red]
}

test "the page shows the world's figures, and a key to each tint" with test_tabs {
  set_time_limit(8m)
  scene = open_paused()
  place = scene.highest_bubble().center
  scene.tab.click("Pop")
  scene.tap(place)
  wait(300ms)

  counted = world.take_census(scene.twin_after(:pop, [place]))
  figures = [counted.bubbles(), counted.held, counted.escaped, counted.blown]
  expect counted.escaped > 0
  expect scene.tab.texts(css("dt")) == ["Bubbles", "Air in the foam", "+ escaped", "= blown"]
  expect scene.tab.texts(css("dd")) == figures.map(figure => figure.with_commas())

  scene.tab.press("2")
  expect scene.tab.texts(css("li")) == ["≤3", "4", "5", "6", "7", "8", "9+"]
  hexagons = scene.tab.attribute(css("li", text: "6"), "aria-label")
  expect hexagons == "{counted.classes[3].bubbles} with 6 sides"
  scene.tab.press("3")
  expect scene.tab.texts(css(".legend span")) == ["Roomy", "Tight"]
}

test "a pale seam runs round a bubble, and drops shine on the seams" with test_tabs {
  set_time_limit(8m)
  scene = open_paused()
  canvas = scene.draw()
  bubble = scene.highest_bubble()
  heights = List.filled_by(14, k => bubble.radius - 1 + F32(k) * 0.25)
  expect heights.any(height => canvas.paleness(bubble.center - vec2(0, height)) > 130)

  // A seam can move out from under a drop, which isn't drawn until it has caught up.
  drops = scene.first.drops.filter(drop => drop.size == 1 and is_on_seam(scene, drop.place))
  expect not drops.is_empty() and drops.all(drop => canvas.paleness(drop.place) > 215)
}

test "the frame, the trough and the straws are drawn" with test_tabs {
  set_time_limit(8m)
  scene = open_paused()
  canvas = scene.draw()
  size = scene.first.size()
  for place in rails(size, 100) { expect is_brass(canvas, place) }

  // The highest bubbles are held by a wire, which hangs from the top bar by a lattice.
  across = List.filled_by(16, k => 100 + F32(k) * 0.25)
  expect across.all(x => is_brass(canvas, vec2(x, 1.55)) and canvas.is_dark(vec2(x, 3)))
  expect 0 < across.count(x => canvas.is_dark(vec2(x, 0.5))) < 14

  water = vec2(5, size.y + 8)
  expect canvas.hue(water) == Hue.blue and canvas.color(water).b < 120

  // The foam is blue on the left and red on the right, and so is its reflection.
  expect canvas.color(vec2(size.x * 0.9, size.y + 2)).r
    > canvas.color(vec2(size.x * 0.15, size.y + 2)).r + 10
  for straw in scene.first.straws {
    stripes = List.filled_by(6, k => canvas.paleness(straw.tip + vec2(0, 1 + F32(k) * 0.7)))
    expect stripes.count(pale => pale > 210) >= 2 and stripes.any(pale => pale < 180)
  }
}

test "a popped bubble leaves a ring of mist" with test_tabs {
  set_time_limit(8m)
  scene = open_paused()
  place = scene.highest_bubble().center
  scene.tab.press("p")
  scene.tap(place)

  canvas = scene.draw()
  highest = world.look_at(scene.twin_after(:pop, [place])).specks[..4]
  expect canvas.is_dark(place) and highest.all(speck => canvas.paleness(speck.place) > 70)
}

test "wetting sprays water, and turns the seams nearby blue" with test_tabs {
  set_time_limit(8m)
  scene = open_paused()
  bubble = scene.highest_bubble()
  middle = List.filled_by(9, k => bubble.center + vec2(F32(k % 3 - 1), F32(k / 3 - 1)))
  seam = List.filled_by(10, k => bubble.center - vec2(0, bubble.radius - 1 + F32(k) * 0.35))
  dry = scene.draw()
  pale_before = middle.sum(place => dry.paleness(place))
  blue_before = seam.count(place => dry.color(place).b > 180)

  scene.tab.click("Wet")
  expect scene.tab.is_visible("Glowing red walls are thin enough to burst. Hold to soak them.")
  scene.press(scene.pixel(bubble.center))
  wait(34ms)
  wet = scene.draw()
  expect middle.sum(place => wet.paleness(place)) > pale_before + 100
  expect seam.count(place => wet.color(place).b > 180) > blue_before
}

test "the foam is as it was when a lost GPU comes back" with test_tabs {
  set_time_limit(8m)
  scene = open_paused()
  scene.tab.click("Pop")
  scene.tap(scene.highest_bubble().center)
  _ = scene.draw()
  scene.tab.lose_gpu(missing_for: 1s)
  wait(2100ms)
  canvas = scene.draw()
  expect canvas.is_dark(scene.highest_bubble().center)
  expect canvas.hue(scene.bubble_dyed(:red).center) == Hue.red
}

test "a tall, narrow window has room for the whole frame, and the pin lands where it's put"
    with test_tabs {
  set_time_limit(8m)
  scene = open_paused(width: 320, height: 1000)
  canvas = scene.draw()
  size = scene.first.size()
  expect size.y > 1.9 * size.x
  for place in rails(size, 50) { expect is_brass(canvas, place) }

  place = scene.highest_bubble().center
  expect not canvas.is_dark(place)
  scene.tab.click("Pop")
  scene.tap(place)
  expect scene.draw().is_dark(place)
}
