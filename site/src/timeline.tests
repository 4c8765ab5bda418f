test "the arrows go to the neighboring stop, and no further than either end" {
  (shown, before, after) = each(
    (120, 120, 180),
    (121, 120, 180),
    (180, 120, 240),
    (240, 180, 250),
    (245, 240, 250),
    (250, 240, 250),
  )
  timeline = Timeline { start: 120, shown, newest: 250 }
  expect (timeline.stop_before(), timeline.stop_after()) == (before, after)
}

test "a drag goes to the nearest whole second, or to the newest moment" {
  timeline = Timeline { start: 120, shown: 245, newest: 250 }
  expect [0, 149, 151, 244, 246, 999].map(moment => timeline.nearest_stop(moment))
    == [120, 120, 180, 240, 250, 250]
}
