// These follow the page through time: the timeline, playing on, and Last burst.
import shading { vec2 }
import test_tabs { TestColor, becomes_true, browser_only, css, wait }
import ../draw/outlines { lowered }
import ../history
import ../switch { Switch }
import ../timeline { age }
import ../world { Input }
import ./scene { Scene, Totals, open_hurried, open_paused }

const warning = "This is the past. Using a tool discards all that's later."

// The moments of the bursts that are marked on the timeline.
fn marks(scene: Scene) -> List<Int> {
  List.filled_by(scene.tab.count(css(".timeline line")), index => {
    mark = css(".timeline line:nth-of-type({index + 1})")
    scene.tab.attribute(mark, "x1")?.to_int() else panic("A mark has no place.")
  })
}

// A bubble is popped between 0:30 and 0:31, and the foam is paused after 0:40.
fn popped_once() -> Scene {
  scene = open_hurried()
  scene.play_until("0:30")
  scene.tab.click("Pop")
  before = scene.figures()
  scene.tap(scene.middle())
  after = scene.figures()
  expect before.escaped == 0 and after.escaped == before.held - after.held > 0
  scene.play_until("0:41")
  scene
}

// One page is left alone. The other goes back on its way, and plays at four times.
fn compare_lives(from: Int, back_to: Int, until: Int) {
  alone = open_hurried()
  alone.tab.press("d")
  alone.play_until(age(until * 60))
  alone.stop_at(until)
  expected = alone.sight()
  alone.tab.close()

  scene = open_hurried()
  scene.play_until(age(from * 60))
  scene.stop_at(back_to)
  expect scene.ages() == ["0:00", "Age {age(back_to * 60)}", age(from * 60)]
  expect scene.sight() != expected
  scene.play_until(age(until * 60))
  scene.stop_at(until)
  expect scene.sight() == expected
}

test "a foam that's taken back and hurried lives the same life as one that's left alone"
    with test_tabs {
  set_time_limit(10m)
  compare_lives(from: 5, back_to: 2, until: 6)
}

// slow/long-lives.sh runs the tests that are "at full length".
test "at full length, the two lives are still the same" with test_tabs {
  browser_only()
  set_time_limit(60m)
  compare_lives(from: 90, back_to: 20, until: 100)
}

test "at full length, the timeline covers the last five minutes, and memory stops growing"
    with test_tabs {
  browser_only()
  set_time_limit(60m)
  scene = open_hurried()
  scene.play_until("5:30")
  full = scene.tab.memory()
  scene.play_until("7:00")
  expect scene.tab.memory() < full * 105 / 100
  for (end, arrow, shown) in [("end", "right", "Age 7:00"), ("home", "left", "Age 2:00")] {
    scene.tab.press_in("Timeline", end)
    before = scene.sight()
    scene.tab.press(arrow)
    expect scene.ages() == ["2:00", shown, "7:00"] and scene.sight() == before
  }
}

test "going back undoes a pop, which then happens again by itself" with test_tabs {
  set_time_limit(10m)
  scene = popped_once()
  expect not scene.tab.is_visible(warning)
  expect scene.tab.is_disabled("Last burst") and marks(scene).is_empty()
  scene.stop_at(40)
  first_time = scene.sight()
  scene.stop_at(29)
  expect scene.figures().escaped == 0 and scene.tab.is_visible(warning)
  scene.play_until("0:40")
  expect scene.figures().escaped == first_time.0.escaped and scene.tab.is_visible(warning)
  scene.stop_at(40)
  expect scene.sight() == first_time
  scene.play_until("0:43")
  expect scene.ages() == ["0:00", "Age 0:43", "0:43"] and not scene.tab.is_visible(warning)
}

test "only a tool that's used inside the frame discards the future" with test_tabs {
  set_time_limit(10m)
  scene = popped_once()
  last = scene.figures()
  scene.stop_at(29)
  for label in ["Sides", "Wet", "Normal speed"] { scene.tab.click(label) }
  scene.tap(vec2(50, -2))
  expect scene.ages() == ["0:00", "Age 0:29", "0:41"]
  scene.go_to_end()
  expect scene.figures() == last and not scene.tab.is_visible(warning)

  scene.stop_at(29)
  scene.tap(scene.middle())
  expect scene.ages() == ["0:00", "Age 0:29", "0:29"] and not scene.tab.is_visible(warning)
  scene.tab.press("f")
  scene.play_until("0:40")
  expect scene.figures().escaped == 0
}

test "the arrows pause, repeat when held, and show each stop as it was" with test_tabs {
  set_time_limit(8m)
  scene = open_hurried()
  var twin = scene.twin(), stops = List<Totals>()
  for _ in 0..=3 {
    stops.push(Totals.of(twin))
    for _ in 0..60 { world.step(edit twin, Input {}) }
  }

  // The slider has keys of its own, which mustn't act as well.
  scene.tab.click("Play")
  if each(false, true) { scene.tab.focus("Timeline") }
  wait(900ms)
  scene.tab.key_down("left")
  expect scene.tab.is_visible("Play") and scene.figures() == stops[3]
  for _ in 0..2 { scene.tab.key_repeat("left") }
  expect scene.figures() == stops[1]
  for _ in 0..2 { scene.tab.key_repeat("left") }
  scene.tab.key_up("left")
  expect scene.figures() == stops[0] and scene.ages() == ["0:00", "Age 0:00", "0:03"]

  scene.tab.key_down("right")
  for _ in 0..2 { scene.tab.key_repeat("right") }
  expect scene.figures() == stops[3] and scene.tab.is_visible(warning)
  scene.tab.key_repeat("right")
  newest = scene.figures()
  scene.tab.key_repeat("right")
  expect scene.figures() == newest and newest != stops[3] and not scene.tab.is_visible(warning)
}

test "going back with the pointer still down discards nothing" with test_tabs {
  set_time_limit(8m)
  scene = open_hurried()
  scene.play_until("0:03")
  scene.press(scene.pixel(scene.middle()))
  for _ in 0..2 { scene.tab.press("left") }
  wait(500ms)
  scene.point_at(scene.middle() + 5)
  expect scene.ages() == ["0:00", "Age 0:02", "0:03"]
}

test "on a phone, a finger drags the timeline and not the foam" with test_tabs {
  set_time_limit(8m)
  scene = open_paused(width: 320, height: 640, has_touch_screen: true)
  tab = scene.tab
  tab.press("f")
  scene.play_until("0:03")
  scene.stop_at(3)
  at_three = scene.figures()
  tab.click("Play")

  slider = tab.bounding_box("Timeline")
  tab.finger_down("Timeline", slider.width - 8.0, 12.0)
  expect tab.is_visible("Play")
  tab.finger_move("Timeline", slider.width / 2.0, -20.0)
  expect scene.ages() == ["0:00", "Age 0:02", "0:03"]
  tab.finger_move("Timeline", 2.0, -60.0)
  tab.finger_up()
  expect scene.figures() == Totals.of(scene.twin())
  scene.stop_at(3)
  expect scene.figures() == at_three
}

test "Last burst shows the latest one slowly, and any other use of time or a tool ends that"
    with test_tabs {
  set_time_limit(30m)
  scene = open_hurried()
  tab = scene.tab
  scene.play_until("2:00")
  tab.click("Normal speed")
  (bursts, end) = (marks(scene), scene.shown_moment())
  expect bursts.size > 5 and bursts == bursts.sorted()
  scene.stop_at(118)
  burst = bursts.last_where(moment => moment <= 118 * 60) else panic("Nothing has burst.")

  tab.click("Last burst")
  wait(34ms)
  expect burst - 120 <= scene.shown_moment() <= burst - 119 and tab.is_visible(warning)
  wait(8s)
  expect burst <= scene.shown_moment() <= burst + 1 and tab.is_visible("Pause")
  wait(5s)
  expect scene.shown_moment() == burst + 60 and tab.is_visible("Play")
  expect tab.attribute("Normal speed", "aria-pressed") == "true"
  scene.go_to_end()
  expect scene.shown_moment() == end and marks(scene) == bursts

  // Each of these ends a showing of the first burst, and the foam then plays on past it.
  first = bursts[0]
  for ending in [["d"], ["k", "k"], ["right", "k"], []] {
    scene.stop_at(first / 60 - 1)
    expect tab.is_disabled("Last burst")
    scene.stop_at(first / 60 + 1)
    last = bursts.last_where(moment => moment <= scene.shown_moment()) else first
    tab.click("Last burst")
    wait(200ms)
    for key in ending { tab.press(key) }
    if ending.is_empty() { scene.tap(scene.middle()) }
    wait(3500ms)
    expect scene.shown_moment() > last + 60 and tab.is_visible("Pause")
  }

  tab.press("f")
  expect becomes_true(20s, () => tab.is_enabled("Last burst"))
  tab.press("l")
  wait(200ms)
  expect tab.is_visible(warning)
  tab.click("New foam")
  expect scene.ages()[2] == "0:00" and marks(scene).is_empty() and tab.is_disabled("Last burst")
}

fn is_ember(color: TestColor) -> Bool {
  color.r > 220 and color.r > color.b + 25 and color.r > color.g
}

test "on a phone, Last burst rings a wall, which is drawn as embers in every tint until it goes"
    with test_tabs {
  set_time_limit(30m)
  scene = open_hurried(width: 320, height: 640)
  tab = scene.tab
  var twin = history.start(1, scene.canvas_size.x / scene.canvas_size.y, Switch {})
  while history.timeline_of(twin).bursts.is_empty() {
    _ = history.step(edit twin, none, Switch {}, false)
  }

  burst = history.timeline_of(twin).bursts[0]
  tab.click("Play")
  expect becomes_true(1m, () => tab.is_enabled("Last burst"))
  expect marks(scene) == [burst.moment]

  // Just before the burst, the loop passes below the wall's lowest place.
  tab.click("Last burst")
  wait(7766ms)
  ringed = scene.draw()
  history.go_to(edit twin, scene.shown_moment())
  places = history.look_at(twin, burst).spotlight.places.map(lowered)
  lowest = places.max_by(place => place.y) else panic("No wall is pointed out.")
  below = List.filled_by(5, k => lowest + vec2(0, 3.7 + F32(k) * 0.35))
  expect below.any(place => ringed.paleness(place) > 215)
  tab.click("Pause")
  plain = scene.draw()
  expect not below.any(place => plain.paleness(place) > 215)

  middle_of_wall = places[places.size / 2]
  around = List.filled_by(9, k => middle_of_wall + vec2(F32(k % 3 - 1), F32(k / 3 - 1)) * 0.7)
  beside = [vec2(-1.5, 0.5), vec2(1.5, 0.5), vec2(0, 1.5)].map(offset => middle_of_wall + offset)
  for tint in ["Dye", "Sides", "Pressure"] {
    tab.click(tint)
    canvas = scene.draw()
    expect canvas.colors(around).any(is_ember)
    expect canvas.colors(beside).any(color => color.g < 80 and color.b < 80)
  }

  // Once it's wet, it's a pale seam again.
  tab.click("Dye")
  tab.click("Wet")
  scene.tap(middle_of_wall + vec2(0, 1))
  expect not scene.draw().colors(around).any(is_ember)
}

test "a new foam starts a new timeline, at the same speed" with test_tabs {
  set_time_limit(10m)
  scene = open_hurried()
  scene.play_until("1:00")
  scene.stop_at(10)
  scene.tab.click("New foam")
  expect scene.ages() == ["0:00", "Age 0:00", "0:00"] and not scene.tab.is_visible(warning)
  expect scene.tab.is_disabled("Last burst")
  fresh = scene.figures()
  for key in ["right", "left"] {
    scene.tab.press(key)
    expect scene.figures() == fresh
  }

  expect scene.tab.attribute("Four times speed", "aria-pressed") == "true"
}

test "left alone, the first foam always lives the same life" with test_tabs {
  set_time_limit(30m)
  scene = open_hurried(width: 1060, height: 600)
  expect scene.figures() == Totals { bubbles: 121, held: 4_833_920, escaped: 0, blown: 4_833_920 }
  scene.play_until("2:01")
  blown = 12_224_640
  scene.stop_at(60)
  expect scene.figures() == Totals { bubbles: 170, held: blown, escaped: 0, blown }
  scene.stop_at(120)
  expect scene.figures() == Totals { bubbles: 77, held: 9_405_123, escaped: 2_819_517, blown }
  expect marks(scene)[0] == 3928
}
