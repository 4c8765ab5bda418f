import shading { vec2 }
import ./foam/films { fresh }
import ./foam/foam { foam_like }

// Holds the pointer at each place for a step, and then lifts it.
fn stroke(edit foam: Foam, tool: Tool, places: [Vec2], later: Phase = :moving) {
  var hand = Hand(), specks = List<Speck>(), rng = random.new(1)
  for index, place in places {
    phase: Phase = if index == 0 { :landing } else { later }
    hand.press(Touch { tool, place, phase }, edit foam, edit specks, edit rng)
    foam.step(edit rng)
  }
}

fn bubble_count(foam: Foam) -> Int { foam.air.amounts.count(amount => amount > 0) }

test "blowing on a bubble inflates that bubble" {
  var foam = foam_like(["0000", "0000", "1122"])
  stroke(edit foam, :blow, List.filled(20, vec2(30, 25)))
  expect bubble_count(foam) == 2
  expect foam.sheet.area(2) > 300 * cell_area and foam.sheet.area(1) < 210 * cell_area
}

test "blowing in the open makes one bubble, and dragging makes a string of them" {
  var held = Foam(100, 40), dragged = Foam(100, 40)
  stroke(edit held, :blow, List.filled(28, vec2(50, 15)))
  stroke(edit dragged, :blow, List.filled_by(28, step => vec2(10 + 3 * F32(step), 15)))
  expect (bubble_count(held), bubble_count(dragged)) == (1, 4)
}

test "when its bubble bursts, the pointer only blows into the next one if it's over it" {
  is_over = each(false, true)
  var foam = Foam(100, 40), hand = Hand(), specks = List<Speck>(), rng = random.new(1)
  touch = Touch { tool: :blow, place: vec2(20, 20), phase: :moving }
  hand.press(touch, edit foam, edit specks, edit rng)
  foam.pop(1)
  expect foam.start_bubble(if is_over { touch.place } else { vec2(80, 20) }, vec2(1, 0)) == 1
  air = foam.air.amounts[1]
  for _ in 0..shortest_puff { hand.press(touch, edit foam, edit specks, edit rng) }
  expect (foam.air.amounts[1] > air) == is_over
}

test "a quick stroke of the pin pops every bubble on its way" {
  var foam = foam_like(["1234", "5555"])
  stroke(edit foam, :pop, [vec2(5, 5), vec2(25, 5)])
  expect foam.air.amounts[1..6].map(amount => amount > 0) == [false, false, false, true, true]
}

test "a quick stroke into or out of the frame pops what it crosses, and nothing that it passes over" {
  var foam = foam_like(["1234", "5678"])
  (inside, outside) = (vec2(2, 18), vec2(40, -12))
  stroke(edit foam, :pop, each([inside, outside], [outside, inside]))
  expect foam.bubbles() == [1, 4, 7, 8]
}

test "two taps of the pin spare the bubble between them" {
  var foam = foam_like(["123"]), hand = Hand(), specks = List<Speck>(), rng = random.new(1)
  for place in [vec2(5, 5), vec2(25, 5)] {
    hand.press(Touch { tool: :pop, place, phase: :landing }, edit foam, edit specks, edit rng)
  }

  expect foam.air.amounts[1..4] == [0, 100 * cell_area, 0]
}

test "a pin that's held still pops just one, be it a tap that rests or a drag that has stopped" {
  var foam = foam_like(["1122", "1322", "4444"])
  stroke(edit foam, :pop, List.filled(60, vec2(15, 15)), later: each(Phase.resting, Phase.moving))
  expect foam.air.escaped == 100 * cell_area
}

test "in a foam that it didn't land in, a resting pin pops none, and a dragged one pops one" {
  (phase, left) = each((Phase.resting, 2), (Phase.moving, 1))
  var foam = foam_like(["12"]), hand = Hand(), specks = List<Speck>(), rng = random.new(1)
  hand.press(Touch { tool: :pop, place: vec2(5, 5), phase }, edit foam, edit specks, edit rng)
  expect bubble_count(foam) == left
}

test "wetting soaks the walls near the pointer" {
  var foam = foam_like(["12223", "12223"])
  stroke(edit foam, :wet, List.filled(5, vec2(12, 5)))
  expect (foam.films.walls.get(Pair { low: 1, high: 2 })?.thickness else 0) > soaked * 9 / 10
  expect (foam.films.walls.get(Pair { low: 2, high: 3 })?.thickness else soaked) < soaked * 3 / 4
}

test "wetting reaches a short wall that ends in a corner" {
  var foam = foam_like(List.filled(4, "11122222") + List.filled(4, "11134444"), scale: 1)
  wet(vec2(4, 4), edit foam)
  expect foam.films.walls[Pair { low: 2, high: 3 }].thickness > fresh
}

type Digit = Int where 0 <= it <= 9

test "wetting reaches every wall under the spray, whatever its shape" (cells: [Digit; 64]) {
  digits = cells.map(digit => "{digit}").join("")
  var foam = foam_like(List.filled_by(8, y => digits[y * 8..y * 8 + 8]), scale: 1)
  wet(vec2(4, 4), edit foam)
  expect foam.films.walls.all((_, film) => film.thickness == fresh + soaked / 8)
}

test "a press outside the frame does nothing" {
  var foam = foam_like(["12"]), hand = Hand(), specks = List<Speck>(), rng = random.new(1)
  touch = Touch {
    tool: each(Tool.all),
    place: each(vec2(-1, 5), vec2(10, 11)),
    phase: each(Phase.landing, Phase.moving),
  }

  hand.press(touch, edit foam, edit specks, edit rng)
  expect foam == foam_like(["12"]) and specks.is_empty()
}
