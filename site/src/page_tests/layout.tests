// test/layout.mjs checks that the page fits, in hundreds of windows. These are for what it doesn't
// do: the canvas's exact size, real taps and scrolling, and an earlier moment.
import shading { vec2 }
import test_tabs { BrowserTab, css, wait }
import ./scene { Hue, open_paused }

fn expect_in_view(tab: BrowserTab, selector: Str, width: Int, height: Int) {
  expect not tab.overflows_horizontally(css("html, .figures, .legend, footer"))
  boxes = tab.bounding_boxes(css(selector))
  for index, box in boxes {
    expect box.x >= 0.0 and box.x + box.width <= F64(width)
    expect box.y >= 0.0 and box.y + box.height <= F64(height)
    expect not boxes[..index].any(other => other.overlaps(box))
  }
}

// The canvas's size sets the frame's shape, and so the life that the foam lives.
test "the canvas has the size that gives the foam its life" with test_tabs {
  set_time_limit(8m)
  (width, height, has_touch_screen, canvas_size) = each(
    (1060, 600, false, vec2(1044, 458)),
    (1060, 600, true, vec2(1044, 395)),
    (320, 640, true, vec2(304, 339)),
    (750, 340, true, vec2(734, 202)),
    (375, 553, true, vec2(359, 281)),
    (320, 568, true, vec2(304, 296)),
  )
  scene = open_paused(width: width, height: height, has_touch_screen: has_touch_screen)
  expect scene.canvas_size == canvas_size
}

test "the canvas has its size in each layout, as the window changes" with test_tabs {
  set_time_limit(8m)
  tab = open_paused(width: 1060, height: 600).tab
  for (width, height, canvas_width, canvas_height) in [
    (1040, 600, 1024.0, 418.0),
    (760, 600, 744.0, 378.0),
    (600, 500, 584.0, 374.0),
    (567, 610, 551.0, 400.0),
    (420, 700, 404.0, 423.0),
    (420, 549, 404.0, 344.0),
  ] {
    tab.resize(width, height)
    box = tab.bounding_box(css("canvas"))
    expect (box.width.round(), box.height.round()) == (canvas_width, canvas_height)
  }
}

test "on a phone either way up, a finger can use the buttons, and Wet's hint shows if there's room"
    with test_tabs {
  set_time_limit(8m)
  (width, height) = each((320, 640), (750, 340), (320, 480), (375, 553), (320, 568))
  tab = open_paused(width: width, height: height, has_touch_screen: true).tab
  canvas = tab.bounding_box(css("canvas"))
  tab.tap("Straws")
  expect tab.attribute("Straws", "aria-pressed") == "false"
  for label in ["Wet", "Sides", "Pressure", "Dye"] {
    tab.tap(label)
    expect tab.attribute(label, "aria-pressed") == "true"
    expect tab.bounding_box(css("canvas")) == canvas
    expect_in_view(tab, ".figures div, .legend > *, canvas, input, button", width, height)
  }

  expect tab.is_visible("Glowing red walls are thin enough to burst. Hold to soak them.")
    == (height >= 550)
}

test "at an earlier moment on a phone, the notice and every control are in view" with test_tabs {
  set_time_limit(8m)
  scene = open_paused(width: 320, height: 640, has_touch_screen: true)
  scene.tab.press("f")
  scene.play_until("0:03")
  scene.stop_at(1)
  expect scene.tab.bounding_box(css("canvas")).height > 320.0
  expect scene.tab.is_visible(css(".notice span"))
  expect_in_view(scene.tab, "button, input, .notice span", 320, 640)
}

test "in a very short window, the foam still shows, and the rest can be scrolled to"
    with test_tabs {
  set_time_limit(8m)
  (width, height, has_touch_screen) = each((341, 162, false), (320, 454, true))
  scene = open_paused(width: width, height: height, has_touch_screen: has_touch_screen)
  tab = scene.tab
  expect scene.canvas_size.y >= 150
  canvas = scene.draw()
  for hue in [Hue.red, :blue] { expect canvas.hue(scene.bubble_dyed(hue).center) == hue }
  expect_in_view(tab, ".figures div, .legend > *", width, height)
  tab.scroll_by(css("dl"), 500.0, 500.0)
  wait(500ms)
  expect_in_view(tab, "input, button", width, height)
}
