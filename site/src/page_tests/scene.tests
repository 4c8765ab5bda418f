// What the page's tests share. A scene is the page in a tab with a GPU. Its first foam always has
// the same seed, so a test can start a twin of that world to learn what the page should show.
//
// Drawing is slow in a test, so it's always off, except inside `Scene.draw`.
import shading { Vec2, direction, vec2 }
import test_tabs { BrowserTab, TestColor, css, open_blank_tab, role, wait }
import ../framing
import ../hand { Phase, Tool, Touch }
import ../looks { Look }
import ../snapshot { Snapshot }
import ../switch { Switch }
import ../world { Input, World }

// ## Opening the page

// `first` is the foam at 0:00.
pub data Scene { tab: BrowserTab, canvas_size: Vec2, first: Snapshot, frame_time: Duration = 17ms }

// With reduced motion, the page starts paused.
pub fn open_paused(width: Int = 1060, height: Int = 534, has_touch_screen: Bool = false) -> Scene {
  tab = open_blank_tab()
  if has_touch_screen { tab.add_touch_screen() }
  tab.add_gpu()
  tab.set_gpu_drawing(false)
  tab.set_reduced_motion(true)
  tab.resize(width, height)
  tab.visit("/")
  wait(34ms)
  box = tab.bounding_box(css("canvas"))
  canvas_size = vec2(F32(box.width), F32(box.height)).map(shading.round)
  Scene { tab, canvas_size, first: world.look_at(first_world(canvas_size)) }
}

// The foam's steps are slow in a test, so this runs at four times, with half as many frames.
pub fn open_hurried(width: Int = 640, height: Int = 400) -> Scene {
  scene = open_paused(width: width, height: height)
  scene.tab.set_frame_rate(30)
  scene.tab.press("f")
  Scene { ..scene, frame_time: 34ms }
}

// ## The twin

fn first_world(canvas_size: Vec2) -> World {
  world.start(1, canvas_size.x / canvas_size.y, Switch {})
}

// The world as the page has it at 0:00.
pub fn Scene.twin(self) -> World { first_world(@canvas_size) }

// The same after one press, which is at each place for a step.
pub fn Scene.twin_after(self, tool: Tool, places: [Vec2]) -> World {
  var twin = @twin()
  for index, place in places {
    phase: Phase = if index == 0 { :landing } else { :moving }
    world.step(edit twin, Input { touch: Touch { tool, place, phase } })
  }

  twin
}

// ## Places in the first foam, in cells

pub fn Scene.large_bubbles(self) -> List<Look> {
  @first.bubbles.filter(bubble => bubble.radius > 6)
}

pub fn Scene.highest_bubble(self) -> Look {
  @large_bubbles().min_by(bubble => bubble.center.y) else panic("There's no foam.")
}

pub table Hue | angle: F32 {
  red         | 0.4
  green       | 2.6
  blue        | 4.4
}

pub fn Scene.bubble_dyed(self, hue: Hue) -> Look {
  dye = direction(hue.angle)
  @large_bubbles().max_by(bubble => bubble.dye.dot(dye)) else panic("There's no foam.")
}

// A place in the open air, well clear of every bubble.
pub fn Scene.clearing(self) -> Vec2 {
  places = List.filled_by(20, index => vec2(30 + F32(index) * 12, 25))
  places.first_where(
    place => @first.bubbles.all(bubble => (bubble.center - place).length() > bubble.radius + 20)
  ) else panic("There's no clearing.")
}

pub fn Scene.middle(self) -> Vec2 { @first.size().map(shading.floor) / 2 + 0.25 }

// ## The pointer

// It's measured from the canvas's top left corner.
pub data Pixel { x: F64, y: F64 }

pub fn Scene.pixel(self, place: Vec2) -> Pixel {
  camera = framing.camera(@first.size(), @canvas_size)
  pixel = (place - camera.top_left) / camera.size * @canvas_size
  Pixel { x: F64(pixel.x), y: F64(pixel.y) }
}

pub fn Scene.point_at(self, place: Vec2) {
  Pixel { x, y } = @pixel(place)
  @tab.point_at(css("canvas"), x, y)
}

// A place that's measured from the window's top left corner.
pub fn Scene.in_window(self, x: Int, y: Int) -> Pixel {
  canvas = @tab.bounding_box(css("canvas"))
  Pixel { x: F64(x) - canvas.x, y: F64(y) - canvas.y }
}

// The button stays down until `tab.pointer_up`.
pub fn Scene.press(self, pixel: Pixel) {
  @tab.point_at(css("canvas"), pixel.x, pixel.y)
  @tab.pointer_down()
}

pub type Pointer = mouse | finger

// Lands on the first pixel, and moves to each of the others after a `pause`. It lets go when it has
// been on the last one for `last_pause`.
pub fn Scene.stroke(
  self,
  pixels: [Pixel],
  pause: Duration = 0ms,
  last_pause: Duration = 0ms,
  pointer: Pointer = :mouse,
) {
  for index, pixel in pixels {
    if index > 0 { wait(pause) }
    match pointer {
      :mouse => @tab.point_at(css("canvas"), pixel.x, pixel.y)
      :finger if index == 0 => @tab.finger_down(css("canvas"), pixel.x, pixel.y)
      :finger => @tab.finger_move(css("canvas"), pixel.x, pixel.y)
    }

    if index == 0 and pointer == :mouse { @tab.pointer_down() }
  }

  wait(last_pause)
  if pointer == :mouse { @tab.pointer_up() } else { @tab.finger_up() }
}

pub fn Scene.tap(self, place: Vec2) { @stroke([@pixel(place)]) }

// ## The timeline

// The timeline's start, the age that's shown, and the timeline's end.
pub fn Scene.ages(self) -> List<Text> {
  wait(70ms)
  @tab.texts(css(".timeline p span"))
}

// It pauses within a second after that age.
pub fn Scene.play_until(self, goal: Str) {
  @tab.click("Play")
  for _ in 0..2000 {
    if @tab.texts(role(:timer)) == ["Age {goal}"] { break }
    wait(200ms)
  }

  @tab.click("Pause")
  expect @ages()[1] == "Age {goal}"
}

pub fn Scene.stop_at(self, second: Int) {
  @tab.type("Timeline", "{second}")
  wait(70ms)
}

pub fn Scene.go_to_end(self) {
  @tab.press_in("Timeline", "end")
  wait(70ms)
}

pub fn Scene.shown_moment(self) -> Int {
  second = @tab.value("Timeline").to_float() else panic("The timeline has no value.")
  (second * 60.0).round().to_int_clamped()
}

// ## The figures

pub data Totals { bubbles: Int, held: Int, escaped: Int, blown: Int }

pub fn Totals.of(twin: World) -> Totals {
  counted = world.take_census(twin)
  Totals {
    bubbles: counted.bubbles(),
    held: counted.held,
    escaped: counted.escaped,
    blown: counted.blown,
  }
}

// The page's figures, once they've caught up with the world.
pub fn Scene.figures(self) -> Totals {
  wait(300ms)
  numbers = @tab.texts(css("dd")).filter_map(text => text.replace(",", "").to_int())
  [bubbles, held, escaped, blown] = numbers else panic("There should be four figures.")
  Totals { bubbles, held, escaped, blown }
}

// ## The picture

// The canvas as it was just drawn. Once time has passed, draw it again.
pub type Canvas { scene: read Scene }

// This takes two frames of the page's time.
pub fn Scene.draw(self) -> Canvas {
  @tab.set_gpu_drawing(true)
  wait(@frame_time * 2)
  @tab.set_gpu_drawing(false)
  Canvas { scene: self }
}

pub fn Canvas.color(self, place: Vec2) -> TestColor {
  Pixel { x, y } = @scene.pixel(place)
  @scene.tab.color_at(css("canvas"), x, y)
}

pub fn Canvas.colors(self, places: [Vec2]) -> List<TestColor> { places.map(place => @color(place)) }

pub fn Canvas.is_dark(self, place: Vec2) -> Bool { @brightness(place) < 55 }

fn Canvas.brightness(self, place: Vec2) -> Int {
  TestColor { r, g, b, .. } = @color(place)
  max(r, max(g, b))
}

// How near the color is to white. Dyes have little of this, and seams and glints have a lot.
pub fn Canvas.paleness(self, place: Vec2) -> Int {
  TestColor { r, g, b, .. } = @color(place)
  min(r, min(g, b))
}

// A gray has none.
pub fn Canvas.hue(self, place: Vec2) -> Hue? {
  if @brightness(place) - @paleness(place) < 25 { return none }
  TestColor { r, g, b, .. } = @color(place)
  if r >= max(g, b) { Hue.red } else if g > b { Hue.green } else { Hue.blue }
}

pub fn Canvas.hues(self, bubbles: [Look]) -> List<Hue?> {
  bubbles.map(bubble => @hue(bubble.center))
}

// The figures, and the colors at places all over the frame and the trough.
pub fn Scene.sight(self) -> (Totals, List<TestColor>) {
  size = @first.size() + vec2(0, framing.trough_depth)
  places = List.filled_by(40, k => size * vec2((F32(k) + 0.5) / 40, (F32(k * 17 % 40) + 0.5) / 40))
  colors = @draw().colors(places)
  (@figures(), colors)
}
