// These follow a press of the pin from the page to the foam.
import test_tabs { BrowserTab, css, wait }
import ./app { Scene }
import ./playback { ages, open_hurried, play_until }

type Pointer = mouse | finger

// Presses at the first of these places on one row of the window, and moves to each of the others.
fn stroke(tab: BrowserTab, pointer: Pointer, across: [Int], pause: Duration) {
  canvas = tab.bounding_box(css("canvas"))
  for index, place in across {
    (x, y) = (F64(place) - canvas.x, 250.0 - canvas.y)
    if index > 0 { wait(pause) }
    match pointer {
      :mouse => tab.point_at(css("canvas"), x, y)
      :finger if index == 0 => tab.finger_down(css("canvas"), x, y)
      :finger => tab.finger_move(css("canvas"), x, y)
    }

    if index == 0 and pointer == :mouse { tab.pointer_down() }
  }

  if pointer == :mouse { tab.pointer_up() } else { tab.finger_up() }
}

fn bubbles_and_escaped(scene: Scene) -> (Int, Int) {
  figures = scene.figures()
  (figures.bubbles, figures.escaped)
}

fn go_back_to_full_frame(scene: Scene) {
  while ages(scene)[1] != "Age 0:30" { scene.tab.press("left") }
  if scene.tab.value("Timeline") != "30" { scene.tab.press("left") }
  expect bubbles_and_escaped(scene) == (248, 0)
}

test "a tap of the pin that slips pops one bubble, and a drag pops a row" with test_tabs {
  set_time_limit(15m)
  scene = open_hurried(width: 1060, height: 600)
  tab = scene.tab
  play_until(scene, "0:31")
  tab.click("Pop")
  for (pointer, speed, end) in [
    (Pointer.mouse, "d", 530),
    (Pointer.mouse, "d", 531),
    (Pointer.finger, "d", 531),
    (Pointer.mouse, "f", 531),
  ] {
    go_back_to_full_frame(scene)
    tab.press(speed)
    stroke(tab, pointer, [530, end], pause: 100ms)
    (bubbles, escaped) = bubbles_and_escaped(scene)
    expect escaped == 98_676 and (speed == "f" or bubbles == 247)
  }

  go_back_to_full_frame(scene)
  tab.press("d")
  stroke(tab, :mouse, List.filled_by(11, k => 530 + k), pause: 100ms)
  expect scene.figures().escaped == 98_676
  go_back_to_full_frame(scene)
  play_until(scene, "0:32")
  expect scene.figures().escaped == 98_676

  go_back_to_full_frame(scene)
  stroke(tab, :mouse, [530, 730], pause: 0ms)
  expect bubbles_and_escaped(scene) == (242, 561_499)
}
