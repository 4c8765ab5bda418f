// The steps that are taken in each of some frames, if each step keeps the device busy for `cost`.
fn steps_in(frames: Int, frame_ms: F64, speed: Speed, cost: Duration = 0ms) -> List<Int> {
  var pace = Pace(), counts = List<Int>()
  for _ in 0..frames {
    pace.start_frame(frame_ms, speed)
    var count = 0
    while pace.take_step(cost * count, false) { count += 1 }
    counts.push(count)
  }

  counts
}

test "a second has 15, 60 or 240 steps, whatever the screen's rate" {
  rate = each(30, 60, 144)
  expect Speed.all.map(speed => steps_in(rate, 1000.0 / F64(rate), speed).sum()) == [15, 60, 240]
}

test "a slow device takes fewer steps, and doesn't fall into debt" {
  expect steps_in(3, 500.0, :normal) == [2, 2, 2]
  expect steps_in(3, 500.0, :four_times) == [8, 8, 8]
  expect steps_in(3, 500.0, :four_times, cost: 10ms) == [3, 3, 3]
  expect steps_in(3, 500.0, each(Speed.all), cost: 400ms) == [1, 1, 1]
}

test "an urgent step is taken at once, in place of the next" {
  var pace = Pace()
  expect not pace.take_step(0ms, false) and pace.take_step(0ms, true)
  pace.start_frame(step_ms, :normal)
  expect not pace.take_step(0ms, false)
  pace.start_frame(step_ms, :normal)
  expect pace.take_step(0ms, false)
}
