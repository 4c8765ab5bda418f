// These open the page on a GPU. The first foam always has the same seed, so each test starts that
// world too, to learn where things should be in the picture.
import shading { Vec2, direction, vec2 }
import test_tabs { BrowserTab, TestColor, css, open_blank_tab, open_tab, wait }
import ./blower { Switch }
import ./framing
import ./hand { Tool, Touch }
import ./looks { Look }
import ./snapshot { Snapshot }
import ./world { Input }

pub data Scene { tab: BrowserTab, canvas_size: Vec2, first: Snapshot }
pub data Totals { bubbles: Int, held: Int, escaped: Int, blown: Int }

const red = direction(0.4)
const blue = direction(4.4)

// With reduced motion, the page starts paused.
pub fn open_paused(width: Int = 1060, height: Int = 534, has_touch_screen: Bool = false) -> Scene {
  tab = open_blank_tab()
  if has_touch_screen { tab.add_touch_screen() }
  tab.add_gpu()
  tab.set_reduced_motion(true)
  tab.resize(width, height)
  tab.visit("/")
  redraw(tab)
  box = tab.bounding_box(css("canvas"))
  canvas_size = vec2(F32(box.width), F32(box.height)).map(shading.round)
  first = world.look_at(world.start(1, canvas_size.x / canvas_size.y, Switch {}))
  Scene { tab, canvas_size, first }
}

// Drawing is slow in a test, so it's only on for the frames that are looked at.
pub fn redraw(tab: BrowserTab) {
  tab.set_gpu_drawing(true)
  wait(34ms)
}

pub fn Scene.pixel(self, place: Vec2) -> (F64, F64) {
  camera = framing.camera(@first.size(), @canvas_size)
  pixel = (place - camera.top_left) / camera.size * @canvas_size
  (F64(pixel.x), F64(pixel.y))
}

pub fn Scene.color(self, place: Vec2) -> TestColor {
  (x, y) = @pixel(place)
  @tab.color_at(css("canvas"), x, y)
}

pub fn Scene.point_at(self, place: Vec2) {
  (x, y) = @pixel(place)
  @tab.point_at(css("canvas"), x, y)
}

pub fn Scene.press(self, place: Vec2) {
  @point_at(place)
  @tab.pointer_down()
}

pub fn Scene.tap(self, place: Vec2) {
  @press(place)
  @tab.pointer_up()
  redraw(@tab)
}

// The world as the page should have it after one press, which is at each place for a step.
pub fn Scene.twin_after(self, tool: Tool, places: [Vec2]) -> world.World {
  var twin = world.start(1, @canvas_size.x / @canvas_size.y, Switch {})
  for index, place in places {
    world.step(edit twin, Input { touch: Touch { tool, place, is_new: index == 0 } })
  }

  twin
}

// The page's figures, once they've caught up with the world.
pub fn Scene.figures(self) -> Totals {
  @tab.set_gpu_drawing(false)
  wait(300ms)
  numbers = @tab.texts(css("dd")).filter_map(text => text.replace(",", "").to_int())
  [bubbles, held, escaped, blown] = numbers else panic("There should be four figures.")
  Totals { bubbles, held, escaped, blown }
}

pub fn Totals.of(twin: world.World) -> Totals {
  counted = world.take_census(twin)
  Totals {
    bubbles: counted.bubbles(),
    held: counted.held,
    escaped: counted.escaped,
    blown: counted.blown,
  }
}

fn Scene.hues(self, bubbles: [Look]) -> List<Str> {
  bubbles.map(bubble => hue_name(@color(bubble.center)))
}

fn Scene.large_bubbles(self) -> List<Look> { @first.bubbles.filter(bubble => bubble.radius > 6) }

fn Scene.bubble_dyed(self, dye: Vec2) -> Look {
  @large_bubbles().max_by(bubble => bubble.dye.dot(dye)) else panic("There's no foam.")
}

fn brightness(color: TestColor) -> Int { max(color.r, max(color.g, color.b)) }

// How near the color is to white. Dyes have little of this, and seams and glints have a lot.
pub fn paleness(color: TestColor) -> Int { min(color.r, min(color.g, color.b)) }

fn hue_name(color: TestColor) -> Str {
  if brightness(color) - paleness(color) < 25 { return "gray" }
  if color.r == brightness(color) { "red" } else if color.g > color.b { "green" } else { "blue" }
}

test "nothing is cut off or overlaps in a tall, narrow window, and the frame holds still"
    with test_tabs {
  set_time_limit(8m)
  tab = open_paused(width: 320, height: 800).tab
  tab.set_gpu_drawing(false)
  for width in [320, 360, 390, 768] {
    tab.resize(width, 800)
    canvas = tab.bounding_box(css("canvas"))
    for (tool, tint) in [("Pop", "Sides"), ("Wet", "Pressure"), ("Blow", "Dye")] {
      tab.click(tool)
      tab.click(tint)
      expect tab.bounding_box(css("canvas")) == canvas
      expect not tab.overflows_horizontally(css("html, hgroup, .figures, .legend, footer"))
      boxes = tab.bounding_boxes(css("h1, hgroup p, .figures div, .legend, canvas, input, button"))
      expect boxes.size == 22
      for index, box in boxes {
        expect box.x >= 0.0 and box.x + box.width <= F64(width)
        expect box.y >= 0.0 and box.y + box.height <= 800.0
        expect not boxes[..index].any(other => other.overlaps(box))
      }
    }
  }
}

// The canvas's height sets the frame's shape, and so the life that the foam lives.
test "on a phone either way up, every control is in view, and the frame has its room"
    with test_tabs {
  set_time_limit(8m)
  (width, height, canvas_height) = each((320, 640, 339), (750, 340, 202))
  scene = open_paused(width: width, height: height, has_touch_screen: true)
  tab = scene.tab
  tab.set_gpu_drawing(false)
  tab.tap("Straws")
  tab.tap("Wet")
  expect tab.attribute("Straws", "aria-pressed") == "false"
  expect scene.canvas_size.y == F32(canvas_height)
  expect not tab.overflows_horizontally(css("html, .figures, footer"))
  boxes = tab.bounding_boxes(css("dt, canvas, input, button"))
  expect boxes.size == 19
  for index, box in boxes {
    expect box.x >= 0.0 and box.x + box.width <= F64(width)
    expect box.y >= 0.0 and box.y + box.height <= F64(height)
    expect not boxes[..index].any(other => other.overlaps(box))
  }
}

// All of the page that has to be in view.
const parts = ".figures div, .legend > *, canvas, input, button"

fn expect_in_view(tab: BrowserTab, selector: Str, width: Int, height: Int) {
  expect not tab.overflows_horizontally(css("html, .figures, .legend, footer"))
  boxes = tab.bounding_boxes(css(selector))
  for index, box in boxes {
    expect box.x >= 0.0 and box.x + box.width <= F64(width)
    expect box.y >= 0.0 and box.y + box.height <= F64(height)
    expect not boxes[..index].any(other => other.overlaps(box))
  }
}

test "on a short upright phone, the figures and the whole legend are in view in each tint"
    with test_tabs {
  set_time_limit(8m)
  tab = open_paused(width: 320, height: 480, has_touch_screen: true).tab
  tab.set_gpu_drawing(false)
  for tint in ["Dye", "Sides", "Pressure"] {
    tab.tap(tint)
    expect tab.bounding_boxes(css(parts)).size == 20
    expect_in_view(tab, parts, 320, 480)
    labels = tab.bounding_boxes(css("dt"))
    expect labels[1].x - (labels[0].x + labels[0].width) >= 8.0
    expect tab.bounding_box(css("canvas")).height > 240.0
  }
}

test "on a small phone, the canvas is over half as tall as the window, and Wet's hint shows"
    with test_tabs {
  set_time_limit(8m)
  (width, height, least) = each((375, 553, 277.0), (320, 568, 285.0))
  tab = open_paused(width: width, height: height, has_touch_screen: true).tab
  tab.set_gpu_drawing(false)
  tab.tap("Wet")
  expect tab.bounding_box(css("canvas")).height >= least
  expect tab.is_visible("Glowing red walls are thin enough to burst. Hold to soak them.")
  expect_in_view(tab, "{parts}, hgroup p", width, height)
}

test "in a very short window, the foam still shows, and the rest can be scrolled to"
    with test_tabs {
  set_time_limit(8m)
  (width, height, has_touch_screen) = each((341, 162, false), (320, 454, true))
  scene = open_paused(width: width, height: height, has_touch_screen: has_touch_screen)
  tab = scene.tab
  expect scene.canvas_size.y >= 150
  expect scene.hues([red, blue].map(dye => scene.bubble_dyed(dye))) == ["red", "blue"]
  tab.set_gpu_drawing(false)
  expect_in_view(tab, ".figures div, .legend > *", width, height)
  tab.scroll_by(css("dl"), 500.0, 500.0)
  wait(500ms)
  expect_in_view(tab, "input, button", width, height)
}

test "in a large window, the canvas has the size that gives the foam its life" with test_tabs {
  set_time_limit(8m)
  (has_touch_screen, height) = each((false, 458), (true, 395))
  scene = open_paused(width: 1060, height: 600, has_touch_screen: has_touch_screen)
  expect scene.canvas_size == vec2(1044, F32(height))
}

test "Wet's whole hint can be read, in the narrowest window of each layout" with test_tabs {
  set_time_limit(8m)
  tab = open_paused(width: 320, height: 640, has_touch_screen: true).tab
  tab.set_gpu_drawing(false)
  tab.click("Wet")
  for width in [320, 421, 761, 1041] {
    tab.resize(width, 640)
    hint = tab.bounding_box(css("hgroup p"))
    expect not tab.bounding_boxes(css(".figures, .legend, canvas")).any(box => box.overlaps(hint))
    expect not tab.overflows_horizontally(css("html, header, hgroup, hgroup p"))
  }
}

test "on a phone on its side, the first two labels are well apart" with test_tabs {
  set_time_limit(8m)
  tab = open_paused(width: 750, height: 340, has_touch_screen: true).tab
  tab.set_gpu_drawing(false)
  for width in [750, 568, 844] {
    tab.resize(width, 340)
    labels = tab.bounding_boxes(css("dt"))
    expect labels[1].x - (labels[0].x + labels[0].width) >= 12.0
  }
}

test "the page starts playing unless motion is reduced" with test_tabs {
  tab = open_tab("/")
  tab.click("Pause")
  expect tab.is_visible("Play")
}

test "a browser with no GPU is told what it needs" with test_tabs {
  expect open_tab("/").is_visible("This page needs WebGPU.")
}
