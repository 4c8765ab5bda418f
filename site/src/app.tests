// These open the page on a GPU. The first foam always has the same seed, so each test starts that
// world too, to learn where things should be in the picture.
import shading { Vec2, vec2 }
import test_tabs { BrowserTab, TestColor, css, open_blank_tab, open_tab, wait }
import ./blower { Switch }
import ./framing
import ./hand { Tool, Touch }
import ./snapshot { Snapshot }
import ./world { Input }

pub data Scene { tab: BrowserTab, canvas_size: Vec2, first: Snapshot }
pub data Totals { bubbles: Int, held: Int, escaped: Int, blown: Int }

// With reduced motion, the page starts paused.
pub fn open_paused(width: Int = 1060, height: Int = 534, has_touch_screen: Bool = false) -> Scene {
  tab = open_blank_tab()
  if has_touch_screen { tab.add_touch_screen() }
  tab.add_gpu()
  tab.set_reduced_motion(true)
  tab.resize(width, height)
  tab.visit("/")
  redraw(tab)
  box = tab.bounding_box(css("canvas"))
  canvas_size = vec2(F32(box.width), F32(box.height)).map(shading.round)
  first = world.look_at(world.start(1, canvas_size.x / canvas_size.y, Switch {}))
  Scene { tab, canvas_size, first }
}

// Drawing is slow in a test, so it's only on for the frames that are looked at.
pub fn redraw(tab: BrowserTab) {
  tab.set_gpu_drawing(true)
  wait(34ms)
}

pub fn Scene.pixel(self, place: Vec2) -> (F64, F64) {
  camera = framing.camera(@first.size(), @canvas_size)
  pixel = (place - camera.top_left) / camera.size * @canvas_size
  (F64(pixel.x), F64(pixel.y))
}

pub fn Scene.color(self, place: Vec2) -> TestColor {
  (x, y) = @pixel(place)
  @tab.color_at(css("canvas"), x, y)
}

pub fn Scene.point_at(self, place: Vec2) {
  (x, y) = @pixel(place)
  @tab.point_at(css("canvas"), x, y)
}

pub fn Scene.press(self, place: Vec2) {
  @point_at(place)
  @tab.pointer_down()
}

pub fn Scene.tap(self, place: Vec2) {
  @press(place)
  @tab.pointer_up()
  redraw(@tab)
}

// The world as the page should have it after one press, which is at each place for a step.
pub fn Scene.twin_after(self, tool: Tool, places: [Vec2]) -> world.World {
  var twin = world.start(1, @canvas_size.x / @canvas_size.y, Switch {})
  for index, place in places {
    world.step(edit twin, Input { touch: Touch { tool, place, is_new: index == 0 } })
  }

  twin
}

// The page's figures, once they've caught up with the world.
pub fn Scene.figures(self) -> Totals {
  @tab.set_gpu_drawing(false)
  wait(300ms)
  numbers = @tab.texts(css("dd")).filter_map(text => text.replace(",", "").to_int())
  [bubbles, held, escaped, blown] = numbers else panic("There should be four figures.")
  Totals { bubbles, held, escaped, blown }
}

pub fn Totals.of(twin: world.World) -> Totals {
  counted = world.take_census(twin)
  Totals {
    bubbles: counted.bubbles(),
    held: counted.held,
    escaped: counted.escaped,
    blown: counted.blown,
  }
}

// How near the color is to white. Dyes have little of this, and seams and glints have a lot.
pub fn paleness(color: TestColor) -> Int { min(color.r, min(color.g, color.b)) }

test "the page starts playing unless motion is reduced" with test_tabs {
  tab = open_tab("/")
  tab.click("Pause")
  expect tab.is_visible("Play")
}

test "a browser with no GPU is told what it needs" with test_tabs {
  expect open_tab("/").is_visible("This page needs WebGPU.")
}
