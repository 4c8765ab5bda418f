// The keys for the speed, the pause and a new foam, and keys that are held down.
import shading { vec2 }
import test_tabs { open_tab, wait }
import ../world { Input }
import ./scene { Totals, open_paused }

test "the keys choose a speed, which sets how many steps the same foam takes" with test_tabs {
  set_time_limit(8m)
  scene = open_paused()
  expect scene.tab.attribute("Normal speed", "aria-pressed") == "true"
  var twin = scene.twin()
  for (key, label, steps) in [
    ("s", "Quarter speed", 3), ("f", "Four times speed", 48), ("d", "Normal speed", 12),
  ] {
    scene.tab.press(key)
    expect scene.tab.attribute(label, "aria-pressed") == "true"
    scene.tab.press("k")
    wait(200ms)
    scene.tab.press("k")
    for _ in 0..steps { world.step(edit twin, Input {}) }
    expect scene.figures() == Totals.of(twin)
  }
}

test "the foam holds still until it's played, and a new foam is different" with test_tabs {
  set_time_limit(8m)
  scene = open_paused()
  places = scene.first.straws.map(straw => straw.tip - vec2(0, 4))
  before = scene.draw().colors(places)
  wait(100ms)
  expect scene.draw().colors(places) == before

  scene.tab.press(each("k", "n"))
  wait(100ms)
  expect scene.draw().colors(places) != before
}

test "holding down the key for a new foam, a tool or a tint does no more than pressing it"
    with test_tabs {
  set_time_limit(8m)
  scene = open_paused()
  for key in ["n", "p", "w", "b", "2", "3", "1"] {
    scene.tab.key_down(key)
    _ = scene.figures()
    before = scene.tab.screen()
    scene.tab.key_repeat(key)
    scene.tab.key_up(key)
    _ = scene.figures()
    expect scene.tab.screen() == before
  }
}

test "a key that's held down only pauses once" with test_tabs {
  tab = open_tab("/")
  tab.key_down("k")
  tab.key_repeat("k")
  expect tab.is_visible("Play")
}

test "on the timeline, the down and up arrows go to the neighboring stop" with test_tabs {
  set_time_limit(8m)
  scene = open_paused(width: 1060, height: 600)
  scene.tab.click("Play")
  wait(3500ms)
  for (key, second) in [("down", 3), ("down", 2), ("up", 3)] {
    scene.tab.press_in("Timeline", key)
    expect scene.ages()[1] == "Age 0:0{second}" and scene.shown_moment() == second * 60
    expect scene.tab.is_visible("Play")
  }
}
