// How the mouse and fingers reach the foam.
import shading { Vec2, vec2 }
import test_tabs { css, wait }
import ../hand { Touch }
import ../world { Input }
import ./scene { Pixel, Pointer, Scene, Totals, open_hurried, open_paused }

// A tab's clock counts whole milliseconds, so waits of a single step would drift.
const three_steps = 50ms

// The pointer is at each place for three steps, as `thrice_each` has it for the twin.
fn drag_slowly(scene: Scene, places: [Vec2]) {
  pixels = places.map(place => scene.pixel(place))
  scene.stroke(pixels, pause: three_steps, last_pause: three_steps)
}

fn thrice_each(places: [Vec2]) -> List<Vec2> { places.flat_map(place => List.filled(3, place)) }

test "blowing makes a bubble under the pointer, and a tap of the pin pops it" with test_tabs {
  set_time_limit(8m)
  scene = open_paused()
  place = scene.clearing()
  expect scene.tab.is_visible("Hold on a bubble to inflate it, or drag to blow new ones.")
  scene.press(scene.pixel(place))
  wait(300ms)
  canvas = scene.draw()
  scene.tab.pointer_up()
  for side in [vec2(-1, 0), vec2(1, 0), vec2(0, -1), vec2(0, 1)] {
    expect not canvas.is_dark(place + side * 4) and canvas.is_dark(place + side * 16)
  }

  scene.tab.click("Pop")
  expect scene.tab.is_visible("Tap a bubble to pop it, or drag through a row of them.")
  expect scene.tab.attribute("Pop", "aria-pressed") == "true"
  scene.tap(place)
  expect scene.draw().is_dark(place)
}

test "dragging blows a string of bubbles along the pointer's path" with test_tabs {
  set_time_limit(8m)
  scene = open_paused()
  before = scene.figures()
  path = List.filled_by(7, k => scene.clearing() + vec2(F32(k - 3) * 6, 0) + 0.3)
  drag_slowly(scene, path)
  after = scene.figures()
  expect after == Totals.of(scene.twin_after(:blow, thrice_each(path)))
  expect after.blown > before.blown
  canvas = scene.draw()
  for place in [path[0], path[2], path[4]] {
    expect not canvas.is_dark(place) and canvas.is_dark(place - vec2(0, 12))
  }
}

test "dragging the pin pops a row of bubbles, and moving it without a press pops none"
    with test_tabs {
  set_time_limit(8m)
  scene = open_paused()
  before = scene.figures()
  path = List.filled_by(4, k => vec2(40.5 + F32(k) * 30, scene.first.size().y - 20.5))
  scene.tab.click("Pop")
  for place in path { scene.point_at(place) }
  expect scene.figures() == before

  drag_slowly(scene, path)
  after = scene.figures()
  expect after == Totals.of(scene.twin_after(:pop, thrice_each(path)))
  expect after.bubbles < before.bubbles - 4
}

test "a flick of the pin pops its whole path, even if it ends off the canvas between two steps"
    with test_tabs {
  set_time_limit(8m)
  scene = open_paused()
  before = scene.figures()
  start = vec2(60.5, scene.first.size().y - 20.5)
  end = start + vec2(100, 45)
  expect scene.pixel(end).y > F64(scene.canvas_size.y)
  scene.tab.click("Pop")
  scene.stroke([scene.pixel(start), scene.pixel(end)])
  after = scene.figures()
  expect after.bubbles < before.bubbles - 2
  expect after == Totals.of(scene.twin_after(:pop, [start, end]))
}

test "letting go off the canvas ends the press" with test_tabs {
  set_time_limit(8m)
  scene = open_paused()
  (inside, above) = (scene.clearing() + 0.3, vec2(100, -10))
  expect scene.pixel(above).y < 0.0
  drag_slowly(scene, [inside, above])
  scene.point_at(inside)
  expect scene.figures() == Totals.of(scene.twin_after(:blow, thrice_each([inside, above])))
}

test "the latest finger goes on when another lifts, and stops when the touch is canceled"
    with test_tabs {
  set_time_limit(8m)
  scene = open_paused()
  place = scene.clearing() + 0.3
  Pixel { x, y } = scene.pixel(place)
  scene.tab.finger_down(css("canvas"), x + 100.0, y, finger: 1)
  scene.tab.finger_down(css("canvas"), x, y, finger: 2)
  wait(three_steps)
  scene.tab.finger_move(css("canvas"), x + 150.0, y, finger: 1)
  scene.tab.finger_up(finger: 1)
  wait(three_steps)
  scene.tab.cancel_touch()
  expect scene.figures() == Totals.of(scene.twin_after(:blow, List.filled(6, place)))
}

test "no tap is lost at any speed, even if several come between two frames" with test_tabs {
  set_time_limit(8m)
  scene = open_paused()
  scene.tab.click("Pop")
  var twin = scene.twin()
  for row, speed in ["Quarter speed", "Normal speed", "Four times speed"] {
    scene.tab.click(speed)
    for column in 0..3 {
      place = vec2(40.5 + F32(column) * 90 + F32(row) * 30, scene.first.size().y - 20.5)
      scene.tap(place)
      world.step(edit twin, Input { touch: Touch { tool: :pop, place, phase: :landing } })
    }

    expect scene.figures() == Totals.of(twin)
  }
}

// Goes back to 0:30, when the frame is full.
fn go_to_full_frame(scene: Scene) {
  scene.stop_at(30)
  expect bubbles_and_escaped(scene) == (248, 0)
}

fn bubbles_and_escaped(scene: Scene) -> (Int, Int) {
  figures = scene.figures()
  (figures.bubbles, figures.escaped)
}

fn along_row(scene: Scene, across: [Int]) -> List<Pixel> {
  across.map(x => scene.in_window(x, 250))
}

test "a tap of the pin that slips pops one bubble, and a drag pops a row" with test_tabs {
  set_time_limit(15m)
  scene = open_hurried(width: 1060, height: 600)
  tab = scene.tab
  scene.play_until("0:31")
  tab.click("Pop")
  for (pointer, speed, end) in [
    (Pointer.mouse, "d", 530),
    (Pointer.mouse, "d", 531),
    (Pointer.finger, "d", 531),
    (Pointer.mouse, "f", 531),
  ] {
    go_to_full_frame(scene)
    tab.press(speed)
    scene.stroke(along_row(scene, [530, end]), pause: 100ms, pointer: pointer)
    (bubbles, escaped) = bubbles_and_escaped(scene)
    expect escaped == 98_676 and (speed == "f" or bubbles == 247)
  }

  go_to_full_frame(scene)
  tab.press("d")
  scene.stroke(along_row(scene, List.filled_by(11, k => 530 + k)), pause: 100ms)
  expect scene.figures().escaped == 98_676
  go_to_full_frame(scene)
  scene.play_until("0:32")
  expect scene.figures().escaped == 98_676

  go_to_full_frame(scene)
  scene.stroke(along_row(scene, [530, 730]))
  expect bubbles_and_escaped(scene) == (242, 561_499)

  go_to_full_frame(scene)
  scene.stroke(along_row(scene, [530, 535, 730, 530]), pause: 100ms)
  expect scene.figures().bubbles <= 242
}

test "only the left button uses a tool" with test_tabs {
  set_time_limit(8m)
  scene = open_paused(width: 1060, height: 600)
  before = scene.figures()
  scene.tab.right_click(css("canvas"))
  expect scene.figures() == before and scene.shown_moment() == 0
  scene.tab.click(css("canvas"))
  expect scene.figures().blown > before.blown
}

test "the frame keeps its shape in the middle of a taller canvas, and the pin still finds its bubble"
    with test_tabs {
  set_time_limit(8m)
  (height, y) = each((600, 420), (900, 570))
  scene = open_paused(width: 1060, height: 600)
  before = scene.figures()
  scene.tab.resize(1060, height)
  expect scene.figures() == before
  scene.tab.click("Pop")
  scene.stroke([scene.in_window(530, y)])
  expect bubbles_and_escaped(scene) == (120, 80_378)
}

test "a press that's held follows the choice of tool, but doesn't land again as the pin"
    with test_tabs {
  set_time_limit(8m)
  scene = open_paused(width: 1060, height: 600)
  before = scene.figures()
  scene.tab.click("Straws")
  scene.press(scene.in_window(530, 420))
  wait(500ms)
  expect scene.figures().blown > before.blown

  scene.tab.press("w")
  (blown, moment) = (scene.figures().blown, scene.shown_moment())
  expect scene.figures().blown == blown and scene.shown_moment() > moment
  scene.tab.press("p")
  wait(1s)
  expect scene.figures().escaped == 0
}

test "a tap that's held into a new foam makes its time pass, and pops nothing" with test_tabs {
  set_time_limit(8m)
  scene = open_paused(width: 1060, height: 600)
  scene.tab.click("Pop")
  scene.press(scene.in_window(530, 420))
  expect scene.figures().escaped == 80_378
  scene.tab.press("n")
  wait(1500ms)
  expect scene.ages()[1] == "Age 0:01" and scene.figures().escaped == 0
}
