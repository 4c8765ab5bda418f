import shading { vec2 }
import ./foam/films { Film }
import ./foam/survey { Pair }

fn burst_at(moment: Size) -> Burst {
  film = Film { thickness: 0, length: 1, middle: vec2(0, 0), serial: 1 }
  Burst { moment, rupture: Rupture { wall: Pair { low: 1, high: 2 }, film } }
}

test "the last burst is the latest one at or before the moment shown" {
  (shown, last) = each((149, none), (150, some(150)), (399, some(150)), (400, some(400)))
  timeline = Timeline { start: 120, shown, newest: 500, bursts: [burst_at(150), burst_at(400)] }
  expect timeline.last_burst()?.moment == last
}

test "a burst is shown from two seconds before, or from the start, until a second after" {
  timeline = Timeline { start: 120, shown: 500, newest: 500 }
  expect (timeline.lead_in(burst_at(400)), burst_at(400).lead_out()) == (280, 460)
  expect timeline.lead_in(burst_at(150)) == 120
}

test "the arrows go to the neighboring stop, and no further than either end" {
  (shown, before, after) = each(
    (120, 120, 180),
    (121, 120, 180),
    (180, 120, 240),
    (240, 180, 250),
    (245, 240, 250),
    (250, 240, 250),
  )
  timeline = Timeline { start: 120, shown, newest: 250 }
  expect (timeline.stop_before(), timeline.stop_after()) == (before, after)
}

test "a drag goes to the nearest whole second, or to the newest moment" {
  timeline = Timeline { start: 120, shown: 245, newest: 250 }
  expect [0, 149, 151, 244, 246, 999].map(moment => timeline.nearest_stop(moment))
    == [120, 120, 180, 240, 250, 250]
}
