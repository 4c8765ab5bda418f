// The canvas. It passes the pointer to the world, steps the world, and draws it on each frame.
import browser
import gpu
import graphics
import shading { Vec2, vec2 }
import ./census { Census }
import ./controls
import ./draw/painter { Picture }
import ./framing
import ./hand { Touch }
import ./history { History }
import ./world

const step_ms = 1000.0 / world.steps_per_second

// Figures that changed on every frame couldn't be read.
const census_ms = 250.0

// Every pixel takes a lot of shading, so a very large canvas is drawn a little softer.
const most_pixels = 3_000_000

// The place and the size are in the page's pixels. Of several fingers, only the latest counts.
data Press { pointer: Int, place: Vec2, canvas_size: Vec2 }

pub var latest_census: Census? = none
var screen: HTMLCanvasElement? = none
var has_gpu: Bool? = none
var was_gpu_lost = false
var held: Press? = none

// A quick tap can begin and end between two steps, so it's kept until one has seen it.
var unseen: Press? = none

// So is the last move of a flick.
var unseen_move: Press? = none

fn Press.of(event: PointerEvent) -> Press {
  Press {
    pointer: event.id,
    place: vec2(F32(event.x), F32(event.y)),
    canvas_size: vec2(F32(event.width), F32(event.height)),
  }
}

fn press(event: PointerEvent) {
  if event.button != 0 { return }
  @held = Press.of(event)
  (@unseen, @unseen_move) = (@held, none)
}

fn drag(event: PointerEvent) {
  if @held?.pointer != event.id { return }
  @held = Press.of(event)
  @unseen_move = @held
}

fn release(event: PointerEvent) {
  if @held?.pointer == event.id { @held = none }
}

fn next_touch(sheet_size: Vec2) -> Touch? {
  is_new = @unseen is not none
  Press { place, canvas_size, .. } = try (@unseen.take() else @unseen_move.take() else @held)
  camera = framing.camera(sheet_size, canvas_size)
  Touch { tool: controls.tool, place: camera.top_left + place / canvas_size * camera.size, is_new }
}

// A browser may take its GPU away, as after a long sleep, and then have none for a while.
task find_gpu {
  loop {
    @has_gpu = await gpu.start()
    if @has_gpu == true {
      await gpu.lost()
      (@has_gpu, @was_gpu_lost) = (none, true)
    }

    await sleep(2s)
  }
}

task play {
  run while @screen is some(canvas)
  restart on controls.seed

  var last_frame = await Window.next_frame()
  var show = Show(F32(canvas.client_width) / F32(max(canvas.client_height, 1)))
  loop {
    now = await Window.next_frame()
    if replace(edit @was_gpu_lost, false) { show.picture = none }
    if @has_gpu == true {
      show.advance(now - last_frame)
      show.report(now)
      show.draw(canvas)
    }

    last_frame = now
  }
}

// `picture` is none whenever it has to be made again.
type Show {
  history: History,
  sheet_size: Vec2,
  picture: Picture? = none,
  unspent_ms: F64 = step_ms / 4.0,
  next_census: F64 = 0.0,
}

fn Show.new(aspect: F32) -> Show {
  started = history.start(controls.seed, aspect)
  Show { sheet_size: history.look_at(started).size(), history: started }
}

// Steps are all the same length. A slow device takes two at most, and so sees a slower foam. While
// it's paused, time only passes under a touch.
fn Show.advance(edit self, elapsed_ms: F64) {
  @unspent_ms = min(@unspent_ms + elapsed_ms, 2.25 * step_ms)
  while @unspent_ms >= step_ms {
    @unspent_ms -= step_ms
    is_felt = history.step(edit @history, next_touch(@sheet_size), controls.is_paused)
    if is_felt or not controls.is_paused { @picture = none }
  }
}

fn Show.report(edit self, now: F64) {
  if now < @next_census { return }
  publish(history.take_census(@history))
  @next_census = now + census_ms
}

fn publish(counted: Census) { @latest_census = counted }

fn Show.draw(edit self, canvas: HTMLCanvasElement) {
  picture = @picture.take() else Picture.of(history.look_at(@history))
  graphics.resize_to_display(canvas, most_pixels)
  picture.paint(canvas, controls.tint)
  @picture = picture
}

pub view Stage() {
  <div class="stage">
    <canvas
      role="img"
      aria-label="Colored bubbles in a brass frame. Press on them to use the chosen tool."
      on.mount={@screen = element}
      on.pointerdown={press(event)}
      on.pointermove={drag(event)}
      on.pointerup={release(event)}
      on.pointercancel={release(event)}
    ></canvas>
    if @has_gpu == false { <p>"This page needs WebGPU."</p> }
  </div>
}
