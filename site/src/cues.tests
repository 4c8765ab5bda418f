import shading { vec2 }

fn at(x: F32, tool: Tool = :pop, pointer: Int = 1, time_ms: F64 = 0.0) -> Press {
  Press { pointer, time_ms, tool, place: vec2(x, 0), canvas_size: vec2(100, 100) }
}

fn tap(edit cues: Cues, press: Press) {
  cues.press(press)
  cues.release(press.pointer)
}

// What the next few steps see, while Blow is the chosen tool.
fn seen(edit cues: Cues, steps: Int) -> List<Text> {
  var lines = List<Text>()
  for _ in 0..steps {
    Contact { press, phase } = cues.next_contact(:blow) else break
    lines.push("{if phase is :landing { "new " } else { "" }}{press.tool.name} {press.place.x}")
  }

  lines
}

test "several taps between two steps are all seen, in order, each with its own tool" {
  var cues = Cues()
  for press in [at(1), at(2, tool: :wet), at(3, pointer: 2)] { tap(edit cues, press) }
  expect seen(edit cues, 9) == ["new pop 1", "new wet 2", "new pop 3"]
}

test "a drag is seen at its start and its end, and is then held with the chosen tool" {
  var cues = Cues()
  cues.press(at(1))
  for x in [20, 30, 40] { cues.drag(at(F32(x))) }
  expect seen(edit cues, 3) == ["new pop 1", "pop 40", "blow 40"]
}

test "the pin becomes a drag more than ten pixels from where it landed, and stays one" {
  (right, down) = (each(-11..=11), each(-11..=11))
  var cues = Cues()
  cues.press(at(50))
  _ = cues.next_contact(:pop)
  away = vec2(F32(50 + right), F32(down))
  cues.drag(Press { ..at(50), place: away })
  if each(false, true) { _ = cues.next_contact(:pop) }
  cues.drag(at(51))
  is_drag = right * right + down * down > 100
  expect cues.next_contact(:pop)
    == if is_drag {
      Contact { press: at(51), phase: :moving }
    } else {
      Contact { press: at(50), phase: :resting }
    }
}

test "Blow and Wet follow the smallest slip" {
  tool = each(Tool.blow, Tool.wet)
  var cues = Cues()
  cues.press(at(1, tool: tool))
  cues.drag(at(2, tool: tool))
  expect seen(edit cues, 3) == ["new {tool.name} 1", "{tool.name} 2", "blow 2"]
}

test "each finger's tap is measured from where that finger landed" {
  var cues = Cues()
  cues.press(at(1))
  cues.drag(at(30))
  cues.press(at(60, pointer: 2, time_ms: 40.0))
  cues.drag(at(90))
  cues.drag(at(61, pointer: 2))
  cues.release(2)
  expect seen(edit cues, 9) == ["new pop 1", "pop 30", "new pop 60"]
}

test "a second finger takes over from one that has only just landed, but not from a tap" {
  var cues = Cues()
  tap(edit cues, at(1))
  cues.press(at(2))
  cues.press(at(3, pointer: 2))
  cues.drag(at(4))
  cues.release(1)
  expect seen(edit cues, 3) == ["new pop 1", "new pop 3", "blow 3"]
}

test "two taps that overlap are both seen" {
  var cues = Cues()
  cues.press(at(1))
  tap(edit cues, at(2, pointer: 2, time_ms: 40.0))
  cues.release(1)
  expect seen(edit cues, 9) == ["new pop 1", "new pop 2"]
}

test "taps stay on their own side of a trip to another moment, which ends a press that's held" {
  var cues = Cues()
  cues.press(at(1))
  cues.go_to(120)
  cues.go_to(60)
  cues.drag(at(2))
  tap(edit cues, at(3))
  expect cues.is_urgent()
  expect cues.next_moment() is none and seen(edit cues, 9) == ["new pop 1"]
  expect cues.next_moment() == 60 and not cues.is_urgent()
  expect seen(edit cues, 9) == ["new pop 3"]
}

test "a new foam gets no taps that were waiting, but does get a press that's still held" {
  var cues = Cues()
  tap(edit cues, at(1))
  cues.press(at(2))
  cues.drop_waiting()
  expect seen(edit cues, 2) == ["blow 2", "blow 2"]
}
