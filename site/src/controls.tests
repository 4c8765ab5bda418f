// These follow the page as its straws are switched.
import shading { vec2 }
import test_tabs { BrowserTab, browser_only, wait }
import ./app { Scene, Totals, paleness, redraw }
import ./blower { Switch }
import ./playback {
  ages, middle, open_hurried, play_until, shown_moment, sight, stop_at, tap_quietly,
}
import ./world { Input, World }

fn shows_on(tab: BrowserTab) -> Bool {
  match tab.attribute("Straws", "aria-pressed") {
    some("true") => true
    some("false") => false
    else => panic("The button shows neither on nor off.")
  }
}

// Plays to that age, and then gives the figures at the stop for each second.
fn figures_at(scene: Scene, seconds: [Int], until: Str) -> List<Totals> {
  play_until(scene, until)
  figures = seconds.map(second => {
    stop_at(scene, second)
    scene.figures()
  })

  go_to_end(scene)
  figures
}

fn go_to_end(scene: Scene) {
  scene.tab.press_in("Timeline", "end")
  wait(70ms)
}

// How many of the twin's straws are seen standing in the foam, going by their white stripes.
fn straws_seen(scene: Scene, twin: World) -> Int {
  redraw(scene.tab)
  wait(34ms)
  floor = scene.first.size().y
  seen = world.look_at(twin).straws.count(straw => {
    column = List.filled_by(12, k => vec2(straw.tip.x - 0.3, floor - 3 - F32(k) * 0.7))
    column.count(place => paleness(scene.color(place)) > 205) >= 4
  })

  scene.tab.set_gpu_drawing(false)
  seen
}

test "switched off, the straws are down within two seconds, and blow no more" with test_tabs {
  set_time_limit(10m)
  scene = open_hurried(width: 1060, height: 534)
  play_until(scene, "0:05")
  var twin = scene.twin_after(:pop, [])
  moment = shown_moment(scene)
  for _ in 0..moment { world.step(edit twin, Input {}) }
  expect shows_on(scene.tab) and straws_seen(scene, twin) == 4
  blown = scene.figures().blown

  scene.tab.click("Straws")
  play_until(scene, "0:08")
  stop_at(scene, 7)
  for _ in moment..7 * 60 { world.step(edit twin, Input { switch: Switch {}.flipped() }) }
  expect not shows_on(scene.tab) and straws_seen(scene, twin) == 0
  expect scene.figures() == Totals.of(twin) and scene.figures().blown == blown
}

// slow/long-lives.sh runs the tests that are "at full length".
test "at full length, a foam with no straws grows old" with test_tabs {
  browser_only()
  set_time_limit(60m)
  scene = open_hurried(width: 1060, height: 534)
  play_until(scene, "0:05")
  scene.tab.click("Straws")
  [young, aged] = figures_at(scene, [6, 180], until: "3:01") else panic("There are two stops.")
  expect aged.blown == young.blown and aged.bubbles * 2 < young.bubbles
  expect aged.held + aged.escaped == aged.blown
}

test "switched on again, the straws fill the frame, and then rest with the button still on"
    with test_tabs {
  set_time_limit(15m)
  scene = open_hurried()
  play_until(scene, "0:05")
  scene.tab.press("r")
  play_until(scene, "0:30")
  scene.tab.press("r")
  figures = figures_at(scene, [6, 30, 32, 33, 52, 55], until: "0:56")
  blown = figures.map(seen => seen.blown)
  expect blown[0] == blown[1] < blown[2] < blown[3] < blown[4] == blown[5] and shows_on(scene.tab)
  expect figures.all(seen => seen.held + seen.escaped == seen.blown)

  // At the open air's pressure, a cell holds 256 units.
  expect figures[5].held > scene.first.cells.size * 256 * 97 / 100
}

test "at full length, off and on again tops up a foam that has only begun to sink" with test_tabs {
  browser_only()
  set_time_limit(60m)
  scene = open_hurried(width: 1060, height: 534)
  [full, sunk] = figures_at(scene, [40, 105], until: "1:45") else panic("There are two stops.")
  expect sunk.blown == full.blown and sunk.escaped > 0
  scene.tab.click("Straws")
  play_until(scene, "1:46")
  scene.tab.click("Straws")
  play_until(scene, "1:48")
  expect scene.figures().blown > sunk.blown
}

test "with the straws off, a frame that's been cleared stays empty until the pointer blows"
    with test_tabs {
  set_time_limit(15m)
  scene = open_hurried()
  (tab, size) = (scene.tab, scene.first.size())
  blown = scene.figures().blown
  tab.click("Straws")
  tab.click("Pop")
  for row in 0..4 * scene.first.height {
    y = F32(row * 7 % scene.first.height) + 0.5
    scene.press(vec2(0.3, y))
    scene.point_at(vec2(size.x + 1, y))
    tab.pointer_up()
    if row % 10 == 9 and scene.figures().bubbles == 0 { break }
  }

  empty = Totals { bubbles: 0, held: 0, escaped: blown, blown }
  expect scene.figures() == empty
  play_until(scene, "0:35")
  expect scene.figures() == empty

  tab.click("Blow")
  tab.click("Play")
  scene.press(middle(scene))
  wait(300ms)
  tab.pointer_up()
  after = scene.figures()
  expect after.bubbles == 1 and after.held == after.blown - blown > 0
  wait(1s)
  expect scene.figures() == after
}

test "the switch works while paused, makes no time pass, and acts once if its key is held"
    with test_tabs {
  set_time_limit(8m)
  scene = open_hurried()
  tab = scene.tab
  play_until(scene, "0:03")
  (moment, paused) = (shown_moment(scene), scene.figures())
  tab.press("r")
  expect not shows_on(tab) and tab.is_visible("Play")
  expect scene.figures() == paused and shown_moment(scene) == moment
  play_until(scene, "0:10")
  expect scene.figures().blown == paused.blown

  tab.key_down("r")
  for _ in 0..5 {
    wait(400ms)
    tab.key_repeat("r")
    expect shows_on(tab)
  }

  tab.key_up("r")
  expect shows_on(tab) and tab.is_visible("Play")
}

test "the switch works at every speed, and the foam plays on" with test_tabs {
  set_time_limit(8m)
  scene = open_hurried()
  tab = scene.tab
  tab.click("Play")
  for (key, forty_steps) in [("s", 2670ms), ("d", 670ms), ("f", 170ms)] {
    tab.press(key)
    tab.press("r")
    blown = scene.figures().blown
    wait(forty_steps)
    expect scene.figures().blown == blown
    tab.press("r")
    wait(forty_steps)
    expect scene.figures().blown > blown and tab.is_visible("Pause")
  }
}

test "a new foam keeps the switch, and a reload doesn't" with test_tabs {
  set_time_limit(10m)
  scene = open_hurried()
  scene.tab.click("Straws")
  scene.tab.click("New foam")
  heap = scene.figures()
  expect heap.bubbles > 60 and not shows_on(scene.tab) and ages(scene)[1] == "Age 0:00"
  play_until(scene, "0:20")
  expect scene.figures().blown == heap.blown
  scene.tab.reload()
  expect shows_on(scene.tab)
}

// The straws are switched off between 0:02 and 0:03, and the foam is paused after 0:05.
fn switched_off() -> Scene {
  scene = open_hurried()
  play_until(scene, "0:02")
  scene.tab.click("Straws")
  play_until(scene, "0:05")
  scene
}

test "at an earlier moment, the switch is as it was, can't be used, and flips again by itself"
    with test_tabs {
  set_time_limit(8m)
  scene = switched_off()
  tab = scene.tab
  stop_at(scene, 4)
  first_time = sight(scene)
  for (second, was_on) in [(3, false), (1, true)] {
    stop_at(scene, second)
    expect shows_on(tab) == was_on and tab.attribute("Straws", "aria-disabled") == "true"
    tab.press("r")
    expect ages(scene) == ["0:00", "Age 0:0{second}", "0:05"] and shows_on(tab) == was_on
  }

  tab.press("r")
  play_until(scene, "0:06")
  expect not shows_on(tab) and tab.attribute("Straws", "aria-disabled") == "false"
  stop_at(scene, 4)
  expect sight(scene) == first_time
}

test "a flip during a pause is still there after a look at the past" with test_tabs {
  set_time_limit(8m)
  scene = switched_off()
  blown = scene.figures().blown
  scene.tab.click("Straws")
  stop_at(scene, 4)
  expect not shows_on(scene.tab)
  go_to_end(scene)
  expect shows_on(scene.tab)
  play_until(scene, "0:07")
  expect scene.figures().blown > blown
}

test "a tool at an earlier moment discards the later switching" with test_tabs {
  set_time_limit(8m)
  scene = switched_off()
  blown = scene.figures().blown
  stop_at(scene, 1)
  scene.tab.click("Wet")
  tap_quietly(scene, middle(scene))
  expect ages(scene) == ["0:00", "Age 0:01", "0:01"] and shows_on(scene.tab)
  play_until(scene, "0:05")
  expect scene.figures().blown > blown
}

test "a new foam that's started from an earlier moment keeps the latest choice" with test_tabs {
  set_time_limit(8m)
  scene = switched_off()
  stop_at(scene, 1)
  scene.tab.click("New foam")
  heap = scene.figures()
  play_until(scene, "0:02")
  expect not shows_on(scene.tab) and scene.figures().blown == heap.blown
}
