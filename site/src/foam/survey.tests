import ./sketches { sketch }

fn wall(survey: Survey, low: Id, high: BubbleId) -> (Int, Vec2)? {
  tally = try survey.walls.get(Pair { low, high })
  (tally.count, tally.middle())
}

test "a survey finds each body, wall and corner" {
  survey = Survey.of(sketch(["000", "122", "333"]))
  expect survey.bodies[2].middle() == vec2(20, 15)
  expect survey.walls.size == 5 and survey.corners.size == 2
  expect wall(survey, 1, 2) == some((10, vec2(10, 15)))
  expect wall(survey, 2, 3) == some((20, vec2(20, 20)))
}

test "a bubble at the top of the frame has a wall with the open air" {
  survey = Survey.of(sketch(["11", "22"]))
  expect wall(survey, open_air, 1) == some((20, vec2(10, 0)))
  expect wall(survey, open_air, 2) is none
}

test "a bubble's sides are its walls, and the sides of the frame that it touches" {
  expect Survey.of(sketch(["000", "122", "333"])).sides[1..4] == [4, 4, 5]
  expect Survey.of(sketch(["000", "010", "000"])).sides[1] == 1
}
