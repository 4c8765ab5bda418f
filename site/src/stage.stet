// The canvas. It passes the pointer to the world, steps the world, and draws it on each frame.
import browser
import gpu
import graphics
import shading { Vec2, vec2 }
import ./census { Census }
import ./controls
import ./cues { Contact, Press }
import ./draw/painter { Picture }
import ./framing
import ./hand { Touch }
import ./history { History }
import ./pace { Pace }
import ./playback
import ./timeline { Burst }

// Figures that changed on every frame couldn't be read.
const census_ms = 250.0

// Every pixel takes a lot of shading, so a very large canvas is drawn a little softer.
const most_pixels = 3_000_000

pub var latest_census: Census? = none
var screen: HTMLCanvasElement? = none
var has_gpu: Bool? = none
var was_gpu_lost = false

fn press_of(event: PointerEvent) -> Press {
  Press {
    pointer: event.id,
    time_ms: event.time_stamp,
    tool: controls.tool,
    place: vec2(F32(event.x), F32(event.y)),
    canvas_size: vec2(F32(event.width), F32(event.height)),
  }
}

fn touch_of(contact: Contact, sheet_size: Vec2) -> Touch {
  Press { tool, place, canvas_size, .. } = contact.press
  camera = framing.camera(sheet_size, canvas_size)
  Touch { tool, place: camera.top_left + place / canvas_size * camera.size, phase: contact.phase }
}

// A browser may take its GPU away, as after a long sleep, and then have none for a while.
task find_gpu {
  loop {
    @has_gpu = await gpu.start()
    if @has_gpu == true {
      await gpu.lost()
      (@has_gpu, @was_gpu_lost) = (none, true)
    }

    await sleep(2s)
  }
}

task play {
  run while @screen is some(canvas)
  restart on controls.seed

  var last_frame = await Window.next_frame()
  var show = Show(F32(canvas.client_width) / F32(max(canvas.client_height, 1)))
  loop {
    now = await Window.next_frame()
    if replace(edit @was_gpu_lost, false) { show.picture = none }
    if @has_gpu == true {
      show.advance(now - last_frame)
      show.report(now)
      show.draw(canvas)
    }

    last_frame = now
  }
}

// `picture` is none whenever it has to be made again. `featured_burst` is the burst that it points
// out.
type Show {
  history: History,
  sheet_size: Vec2,
  picture: Picture? = none,
  featured_burst: Burst? = none,
  pace: Pace = Pace(),
  next_census: F64 = 0.0,
  is_counted: Bool = false,
}

fn Show.new(aspect: F32) -> Show {
  started = history.start(controls.seed, aspect, playback.newest_switch)
  Show { sheet_size: history.look_at(started, none).size(), history: started }
}

fn Show.advance(edit self, elapsed_ms: F64) {
  began = Clock.monotonic()
  @pace.start_frame(elapsed_ms, playback.current_speed)
  loop {
    if playback.next_moment() is some(moment) {
      history.go_to(edit @history, moment)
      @note_move(is_felt: false)
    }

    if not @pace.take_step(Clock.monotonic() - began, playback.is_urgent()) { break }
    touch = playback.next_contact(controls.tool).map(contact => touch_of(contact, @sheet_size))
    outcome = history.step(edit @history, touch, playback.newest_switch, playback.is_paused)
    if outcome is :changed_past(switch) { playback.discard_later_switching(switch) }
    if outcome is not :stood_still { @note_move(outcome.is_felt()) }
  }
}

// The foam has moved to another moment. `is_felt` is true if a tool was used on the way.
fn Show.note_move(edit self, is_felt: Bool) {
  (@picture, @is_counted) = (none, false)

  // If it's only finishing the taps from before a trip, the page already shows where that ends.
  if playback.is_urgent() { return }
  playback.follow(history.timeline_of(@history))
  playback.end_showing_if_over(is_felt)
}

// While it's paused, the figures are always those of the moment that's shown.
fn Show.report(edit self, now: F64) {
  if @is_counted or (now < @next_census and not playback.is_paused) { return }
  publish(history.take_census(@history))
  (@next_census, @is_counted) = (now + census_ms, true)
}

fn publish(counted: Census) { @latest_census = counted }

fn Show.draw(edit self, canvas: HTMLCanvasElement) {
  if replace(edit @featured_burst, playback.featured_burst) != playback.featured_burst {
    @picture = none
  }

  picture = @picture.take() else Picture.of(history.look_at(@history, @featured_burst))
  graphics.resize_to_display(canvas, most_pixels)
  picture.paint(canvas, controls.tint)
  @picture = picture
}

pub view Stage() {
  <div class="stage">
    <canvas
      role="img"
      aria-label="Colored bubbles in a brass frame. Press on them to use the chosen tool."
      on.mount={@screen = element}
      on.pointerdown={if event.button == 0 { playback.press(press_of(event)) }}
      on.pointermove={playback.drag(press_of(event))}
      on.pointerup={playback.release(event.id)}
      on.pointercancel={playback.release(event.id)}
    ></canvas>
    if @has_gpu == false { <p>"This page needs WebGPU."</p> }
    <div class="notice" role="status">
      if playback.timeline.is_past() {
        <span>"This is the past. Using a tool discards all that's later."</span>
      }
    </div>
  </div>
}
