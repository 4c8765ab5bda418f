import shading { Vec2, vec2 }
import ./hand { Tool }
import ./world { Likeness, likeness, small_world }

const second = steps_per_second
const off = Switch {}.flipped()

pub fn small_history() -> History { History(small_world(32, 32)) }

pub fn play(edit history: History, steps: Int, switch: Switch = Switch {}) {
  for _ in 0..steps { _ = step(edit history, none, switch, false) }
}

fn tap(
  edit history: History,
  tool: Tool,
  place: Vec2,
  is_paused: Bool = false,
  switch: Switch = Switch {},
) -> Bool {
  step(edit history, Touch { tool, place, phase: :landing }, switch, is_paused).is_felt()
}

// A later step of a press, while it's paused.
fn move(edit history: History, tool: Tool, place: Vec2) -> Bool {
  step(edit history, Touch { tool, place, phase: :moving }, Switch {}, true).is_felt()
}

pub fn seen(history: History) -> Likeness { likeness(history.shown_world()) }

pub fn span(history: History) -> (Int, Int, Int) {
  Timeline { start, shown, newest, .. } = timeline_of(history)
  (start, shown, newest)
}

// The frame is full by 0:03, and a bubble is popped half a second later.
fn popped_once() -> History {
  var history = small_history()
  play(edit history, 3 * second + 30)
  expect take_census(history).escaped == 0
  expect tap(edit history, :pop, vec2(16, 16))
  play(edit history, 89)
  expect take_census(history).escaped > 0 and span(history) == (0, 5 * second, 5 * second)
  expect timeline_of(history).bursts.is_empty()
  history
}

test "going back undoes a pop, and playing on pops it again and then carries on live" {
  var history = popped_once()
  first_time = seen(history)
  go_to(edit history, 3 * second)
  expect take_census(history).escaped == 0
  play(edit history, 2 * second)
  expect seen(history) == first_time
  play(edit history, 1)
  expect span(history) == (0, 301, 301)
}

test "a tool inside the frame at an earlier moment discards everything later" {
  var history = popped_once()
  go_to(edit history, 3 * second)
  expect tap(edit history, :wet, vec2(16, 16), is_paused: each(false, true))
  expect span(history) == (0, 181, 181)
  play(edit history, 119)
  expect take_census(history).escaped == 0
  go_to(edit history, 4 * second)
  expect take_census(history).escaped == 0
}

test "a tap outside the frame at an earlier moment changes nothing" {
  var history = popped_once()
  (last, is_paused) = (seen(history), each(false, true))
  go_to(edit history, 3 * second)
  expect not tap(
    edit history,
    each(Tool.all),
    each(vec2(-1, 16), vec2(16, 33)),
    is_paused: is_paused,
  )
  expect span(history) == (0, if is_paused { 180 } else { 181 }, 300)
  play(edit history, 300 - history.shown)
  expect seen(history) == last
}

test "a stroke from outside the frame changes the past when it arrives, along its own path" {
  var history = popped_once()
  go_to(edit history, 4 * second)
  (outside, end) = (vec2(-5, 28), each(vec2(6, 28), vec2(40, 28)))

  // The pin was last at the middle of the frame, which this stroke mustn't start from.
  stroke = Touch { tool: :pop, place: end, phase: :arriving(outside) }
  expected = after(history.shown_world(), Input { touch: stroke })
  escaped = take_census(history).escaped
  expect not tap(edit history, :pop, outside, is_paused: true)
  expect move(edit history, :pop, end)
  expect seen(history) == likeness(expected) and take_census(history).escaped > escaped
  expect span(history) == (0, 241, 241)
}

test "only the pin counts as used when it jumps right across the frame" {
  var history = popped_once()
  go_to(edit history, second)
  tool = each(Tool.blow, Tool.wet)
  expect not tap(edit history, tool, vec2(-5, 28), is_paused: true)
  expect not move(edit history, tool, vec2(40, 28))
  expect span(history) == (0, 60, 300)
}

// The straws are switched off half a second in, with the frame far from full.
fn switched_off() -> History {
  var history = History(small_world(60, 40))
  play(edit history, 30)
  play(edit history, 90, switch: off)
  history
}

test "playing on switches the straws as it did the first time, wherever the switch is now" {
  var history = switched_off()
  first_time = seen(history)
  go_to(edit history, 0)
  for moment in 0..120 {
    expect timeline_of(history).recorded_switch.is_on() == (moment < 30)
    play(edit history, 1, switch: if moment < 30 { off } else { off.flipped() })
  }

  expect seen(history) == first_time and span(history) == (0, 120, 120)
}

test "a tool at an earlier moment goes on with the switch as it stood then" {
  var history = switched_off()
  (moment, now, then) = each((29, off, Switch {}), (30, off.flipped(), off))
  go_to(edit history, moment)
  touch = Touch { tool: :wet, place: vec2(16, 16), phase: :landing }
  expect step(edit history, touch, now, false) == :changed_past(then)
  expect timeline_of(history).recorded_switch == then
  expect span(history) == (0, moment + 1, moment + 1)
  expect step(edit history, touch, then, false) == :touched
}

test "the switch makes no time pass while it's paused" {
  var history = switched_off()
  before = seen(history)
  expect step(edit history, none, off.flipped(), true) == :stood_still
  expect seen(history) == before and span(history) == (0, 120, 120)
}

test "it keeps five minutes, and what has dropped off stays gone when the past is changed" {
  set_time_limit(4m)
  var history = History(small_world(12, 12))
  play(edit history, 5 * 60 * second + 59)
  expect span(history) == (0, 18_059, 18_059)
  play(edit history, 1)
  expect span(history) == (60, 18_060, 18_060)
  play(edit history, 59 * second)
  at_six = seen(history)
  play(edit history, 60 * second)
  expect span(history) == (7200, 25_200, 25_200)
  expect (history.saved.size, history.inputs.size) == (301, 18_000)

  go_to(edit history, 6 * 60 * second)
  expect seen(history) == at_six
  go_to(edit history, 0)
  expect tap(edit history, :wet, vec2(6, 6))
  expect span(history) == (7200, 7201, 7201)
}

// It's played until a second after its second burst.
fn burst_twice() -> History {
  var history = History(small_world(40, 60))
  while history.bursts.size < 2 {
    play(edit history, 1)
    expect history.shown < 4 * 60 * second
  }

  play(edit history, second)
  history
}

test "a burst is marked once, when it happens, and the mark goes with its moment" {
  set_time_limit(4m)
  var history = burst_twice()
  marked = timeline_of(history).bursts
  for burst in marked {
    go_to(edit history, burst.moment - 1)
    before = take_census(history).bubbles()
    play(edit history, 1)
    expect take_census(history).bubbles() == before - 1
      and not look_at(history, none).specks.is_empty()
  }

  expect timeline_of(history).bursts == marked

  go_to(edit history, marked[1].moment)
  expect tap(edit history, :pop, vec2(20, 50)) and timeline_of(history).bursts == marked[..2]
  go_to(edit history, marked[0].moment - 2)
  expect tap(edit history, :wet, vec2(20, 50)) and timeline_of(history).bursts.is_empty()
}

test "the wall that's pointed out is the one that bursts, and it's flawed just before" {
  set_time_limit(4m)
  var history = burst_twice()
  for burst in timeline_of(history).bursts {
    go_to(edit history, burst.moment - 2 * second)
    var before = look_at(history, burst)
    expect before.spotlight.seconds_left == 2
    while history.shown < burst.moment {
      before = look_at(history, burst)
      expect not before.spotlight.places.is_empty()
      play(edit history, 1)
    }

    after = look_at(history, burst)
    expect after.spotlight.places.is_empty()
    for place in before.spotlight.places {
      expect before.flaws.any(flaw => flaw.place == place and flaw.frailty > 0.9)
      expect after.specks.any(speck => (speck.place - place).length() < 2)
    }
  }
}

test "a burst's mark drops off once the wall can't be seen before it" {
  set_time_limit(4m)
  var history = burst_twice()
  first = copy history.bursts[0]
  while history.start < first.moment {
    expect history.bursts[0] == first
    history.drop_oldest_second()
  }

  expect not history.bursts.has(first)
}

// The places run a little way outside the frame.
type Coordinate = Int where -3 <= it <= 22
type Count = Int where 1 <= it <= 70
type Percent = Int where 0 <= it <= 100
type Act = play(Count) | go(Percent) | tap(Tool, Coordinate, Coordinate, is_paused: Bool) | flip

// The model keeps every moment whole, and never lives one twice.
test "it always shows the moment that a list of all the moments would" (acts: [Act; 12]) {
  set_time_limit(4m)
  var history = History(small_world(20, 20)), moments: List<World> = [small_world(20, 20)], now = 0
  var switch = Switch {}
  for act in acts {
    match act {
      :play(steps) => {
        play(edit history, steps, switch: switch)
        now += steps
        while moments.size <= now {
          moments.push(after(moments[moments.size - 1], Input { switch }))
        }
      }
      :flip => switch = switch.flipped()
      :go(percent) => {
        now = (moments.size - 1) * percent / 100
        go_to(edit history, now)
      }
      :tap(tool, x, y, is_paused) => {
        place = vec2(F32(x), F32(y))
        _ = tap(edit history, tool, place, is_paused: is_paused, switch: switch)
        if now == moments.size - 1 or (0 <= x < 20 and 0 <= y < 20) {
          if moments.get(now + 1) is some(next) { switch = next.last_switch() }
          moments.truncate(now + 1)
          touch = Touch { tool, place, phase: :landing }
          moments.push(after(moments[now], Input { touch, switch }))
          now += 1
        } else if not is_paused {
          now += 1
        }
      }
    }

    expect span(history) == (0, now, moments.size - 1)
    expect seen(history) == likeness(moments[now])
  }
}

fn after(take before: World, input: Input) -> World {
  var next = before
  world.step(edit next, input)
  next
}
