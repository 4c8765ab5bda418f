// These follow the page as its straws are switched.
import shading { vec2 }
import test_tabs { BrowserTab, browser_only, wait }
import ../switch { Switch }
import ../world { Input, World }
import ./scene { Scene, Totals, open_hurried }

fn shows_on(tab: BrowserTab) -> Bool {
  match tab.attribute("Straws", "aria-pressed") {
    some("true") => true
    some("false") => false
    else => panic("The button shows neither on nor off.")
  }
}

// Plays to that age, and then gives the figures at the stop for each second.
fn figures_at(scene: Scene, seconds: [Int], until: Str) -> List<Totals> {
  scene.play_until(until)
  figures = seconds.map(second => {
    scene.stop_at(second)
    scene.figures()
  })

  scene.go_to_end()
  figures
}

// How many of the twin's straws are seen standing in the foam, going by their white stripes.
fn straws_seen(scene: Scene, twin: World) -> Int {
  canvas = scene.draw()
  floor = scene.first.size().y
  world.look_at(twin).straws.count(straw => {
    column = List.filled_by(12, k => vec2(straw.tip.x - 0.3, floor - 3 - F32(k) * 0.7))
    column.count(place => canvas.paleness(place) > 205) >= 4
  })
}

test "switched off, the straws are down within two seconds, and blow no more" with test_tabs {
  set_time_limit(10m)
  scene = open_hurried(width: 1060, height: 534)
  scene.play_until("0:05")
  var twin = scene.twin()
  moment = scene.shown_moment()
  for _ in 0..moment { world.step(edit twin, Input {}) }
  expect shows_on(scene.tab) and straws_seen(scene, twin) == 4
  blown = scene.figures().blown

  scene.tab.click("Straws")
  scene.play_until("0:08")
  scene.stop_at(7)
  for _ in moment..7 * 60 { world.step(edit twin, Input { switch: Switch {}.flipped() }) }
  expect not shows_on(scene.tab) and straws_seen(scene, twin) == 0
  expect scene.figures() == Totals.of(twin) and scene.figures().blown == blown
}

// slow/long-lives.sh runs the tests that are "at full length".
test "at full length, a foam with no straws grows old" with test_tabs {
  browser_only()
  set_time_limit(60m)
  scene = open_hurried(width: 1060, height: 534)
  scene.play_until("0:05")
  scene.tab.click("Straws")
  [young, aged] = figures_at(scene, [6, 180], until: "3:01") else panic("There are two stops.")
  expect aged.blown == young.blown and aged.bubbles * 2 < young.bubbles
  expect aged.held + aged.escaped == aged.blown
}

test "switched on again, the straws fill the frame, and then rest with the button still on"
    with test_tabs {
  set_time_limit(15m)
  scene = open_hurried()
  scene.play_until("0:05")
  scene.tab.press("r")
  scene.play_until("0:30")
  scene.tab.press("r")
  figures = figures_at(scene, [6, 30, 32, 33, 52, 55], until: "0:56")
  blown = figures.map(seen => seen.blown)
  expect blown[0] == blown[1] < blown[2] < blown[3] < blown[4] == blown[5] and shows_on(scene.tab)
  expect figures.all(seen => seen.held + seen.escaped == seen.blown)

  // At the open air's pressure, a cell holds 256 units.
  expect figures[5].held > scene.first.cells.size * 256 * 97 / 100
}

test "at full length, off and on again tops up a foam that has only begun to sink" with test_tabs {
  browser_only()
  set_time_limit(60m)
  scene = open_hurried(width: 1060, height: 534)
  [full, sunk] = figures_at(scene, [40, 105], until: "1:45") else panic("There are two stops.")
  expect sunk.blown == full.blown and sunk.escaped > 0
  scene.tab.click("Straws")
  scene.play_until("1:46")
  scene.tab.click("Straws")
  scene.play_until("1:48")
  expect scene.figures().blown > sunk.blown
}

test "with the straws off, a frame that's been cleared stays empty until the pointer blows"
    with test_tabs {
  set_time_limit(15m)
  scene = open_hurried()
  (tab, size) = (scene.tab, scene.first.size())
  blown = scene.figures().blown
  tab.click("Straws")
  tab.click("Pop")
  for row in 0..4 * scene.first.height {
    y = F32(row * 7 % scene.first.height) + 0.5
    scene.stroke([scene.pixel(vec2(0.3, y)), scene.pixel(vec2(size.x + 1, y))])
    if row % 10 == 9 and scene.figures().bubbles == 0 { break }
  }

  empty = Totals { bubbles: 0, held: 0, escaped: blown, blown }
  expect scene.figures() == empty
  scene.play_until("0:35")
  expect scene.figures() == empty

  tab.click("Blow")
  tab.click("Play")
  scene.press(scene.pixel(scene.middle()))
  wait(300ms)
  tab.pointer_up()
  after = scene.figures()
  expect after.bubbles == 1 and after.held == after.blown - blown > 0
  wait(1s)
  expect scene.figures() == after
}

test "the switch works while paused, makes no time pass, and acts once if its key is held"
    with test_tabs {
  set_time_limit(8m)
  scene = open_hurried()
  tab = scene.tab
  scene.play_until("0:03")
  (moment, paused) = (scene.shown_moment(), scene.figures())
  tab.press("r")
  expect not shows_on(tab) and tab.is_visible("Play")
  expect scene.figures() == paused and scene.shown_moment() == moment
  scene.play_until("0:10")
  expect scene.figures().blown == paused.blown

  tab.key_down("r")
  for _ in 0..5 {
    wait(400ms)
    tab.key_repeat("r")
    expect shows_on(tab)
  }

  tab.key_up("r")
  expect shows_on(tab) and tab.is_visible("Play")
}

test "the switch works at every speed, and the foam plays on" with test_tabs {
  set_time_limit(8m)
  scene = open_hurried()
  tab = scene.tab
  tab.click("Play")
  for (key, forty_steps) in [("s", 2670ms), ("d", 670ms), ("f", 170ms)] {
    tab.press(key)
    tab.press("r")
    blown = scene.figures().blown
    wait(forty_steps)
    expect scene.figures().blown == blown
    tab.press("r")
    wait(forty_steps)
    expect scene.figures().blown > blown and tab.is_visible("Pause")
  }
}

test "a new foam keeps the switch, and a reload doesn't" with test_tabs {
  set_time_limit(10m)
  scene = open_hurried()
  scene.tab.click("Straws")
  scene.tab.click("New foam")
  heap = scene.figures()
  expect heap.bubbles > 60 and not shows_on(scene.tab) and scene.ages()[1] == "Age 0:00"
  scene.play_until("0:20")
  expect scene.figures().blown == heap.blown
  scene.tab.reload()
  expect shows_on(scene.tab)
}

// The straws are switched off between 0:02 and 0:03, and the foam is paused after 0:05.
fn switched_off() -> Scene {
  scene = open_hurried()
  scene.play_until("0:02")
  scene.tab.click("Straws")
  scene.play_until("0:05")
  scene
}

test "at an earlier moment, the switch is as it was, can't be used, and flips again by itself"
    with test_tabs {
  set_time_limit(8m)
  scene = switched_off()
  tab = scene.tab
  scene.stop_at(4)
  first_time = scene.sight()
  for (second, was_on) in [(3, false), (1, true)] {
    scene.stop_at(second)
    expect shows_on(tab) == was_on and tab.attribute("Straws", "aria-disabled") == "true"
    tab.press("r")
    expect scene.ages() == ["0:00", "Age 0:0{second}", "0:05"] and shows_on(tab) == was_on
  }

  tab.press("r")
  scene.play_until("0:06")
  expect not shows_on(tab) and tab.attribute("Straws", "aria-disabled") == "false"
  scene.stop_at(4)
  expect scene.sight() == first_time
}

test "a flip during a pause is still there after a look at the past" with test_tabs {
  set_time_limit(8m)
  scene = switched_off()
  blown = scene.figures().blown
  scene.tab.click("Straws")
  scene.stop_at(4)
  expect not shows_on(scene.tab)
  scene.go_to_end()
  expect shows_on(scene.tab)
  scene.play_until("0:07")
  expect scene.figures().blown > blown
}

test "a tool at an earlier moment discards the later switching" with test_tabs {
  set_time_limit(8m)
  scene = switched_off()
  blown = scene.figures().blown
  scene.stop_at(1)
  scene.tab.click("Wet")
  scene.tap(scene.middle())
  expect scene.ages() == ["0:00", "Age 0:01", "0:01"] and shows_on(scene.tab)
  scene.play_until("0:05")
  expect scene.figures().blown > blown
}

test "a new foam that's started from an earlier moment keeps the latest choice" with test_tabs {
  set_time_limit(8m)
  scene = switched_off()
  scene.stop_at(1)
  scene.tab.click("New foam")
  heap = scene.figures()
  scene.play_until("0:02")
  expect not shows_on(scene.tab) and scene.figures().blown == heap.blown
}
