const off = Switch {}.flipped()
const on_again = off.flipped()

type Rig { foam: Foam, blower: Blower, rng: Rng }

fn Rig.new() -> Rig {
  var rng = random.new(1)
  blower = Blower(edit rng)
  Rig { foam: Foam(80, 50), blower, rng }
}

fn Rig.step_blower(edit self, switch: Switch) { @blower.step(switch, edit @foam, edit @rng) }

fn Rig.run(edit self, switch: Switch, steps: Int) {
  for _ in 0..steps {
    @step_blower(switch)
    @foam.step(edit @rng)
  }
}

fn Rig.pop_below(edit self, fullness: F32) {
  for bubble in @foam.bubbles() {
    if @foam.fullness() >= fullness { @foam.pop(bubble) }
  }
}

fn Rig.is_down(self) -> Bool { @blower.straws.all(straw => straw.tip.y > 50) }

test "the blower fills the frame, rests, and starts again once the foam has sunk" {
  var rig = Rig()
  rig.run(Switch {}, 600)
  expect rig.foam.fullness() > 0.99 and not rig.blower.is_blowing

  blown = rig.foam.air.blown
  for bubble in rig.foam.bubbles() {
    rig.step_blower(Switch {})
    expect not rig.blower.is_blowing and rig.foam.air.blown == blown
    rig.foam.pop(bubble)
    if rig.foam.fullness() < 0.72 { break }
  }

  for _ in 0..60 { rig.step_blower(Switch {}) }
  expect rig.blower.is_blowing and rig.foam.air.blown > blown
}

test "a straw stops blowing when its bubble is popped, even if another is started at once" {
  var rng = random.new(1), foam = Foam(80, 50)
  var breath = Breath.start(edit foam, vec2(10, 40), 0, edit rng) else panic("There's no id.")
  foam.pop(foam.bubbles()[0])
  expect Breath.start(edit foam, vec2(70, 40), 0, edit rng) is not none
  blown = foam.air.blown
  expect not breath.blow(edit foam)
  expect foam.air.blown == blown
}

test "switched off, the straws let go of their bubbles, sink, and stay down in an empty frame" {
  var rig = Rig()
  rig.run(Switch {}, 20)
  expect rig.blower.straws.any(straw => straw.breath is not none) and not rig.is_down()

  before = copy rig.foam
  rig.step_blower(off)
  expect rig.foam == before and rig.blower.straws.all(straw => straw.breath is none)
  rig.run(off, 60)
  expect rig.is_down() and rig.foam.air.total() == before.air.total()

  rig.pop_below(0)
  rig.run(off, 600)
  expect rig.is_down() and rig.foam.bubbles().is_empty() and rig.foam.air.blown == before.air.blown
}

test "switched on again, they fill the frame at once, and then wait for the foam to sink" {
  var rig = Rig()
  rig.run(Switch {}, 600)
  rig.pop_below(0.9)
  rig.run(Switch {}, 60)
  expect rig.is_down() and rig.foam.fullness() > 0.75

  // While the page is paused, no step sees them off.
  rig.run(off, each(0, 1, 60))
  rig.run(on_again, 30)
  expect not rig.is_down()
  rig.run(on_again, 400)
  expect rig.is_down() and rig.foam.fullness() > 0.99

  rig.pop_below(0.9)
  rig.run(on_again, 60)
  expect rig.is_down()
  rig.pop_below(0.7)
  rig.run(on_again, 30)
  expect not rig.is_down()
}

test "switched on under a full frame, they stay down" {
  var rig = Rig()
  rig.run(Switch {}, 600)
  blown = rig.foam.air.blown
  rig.run(off, 10)
  rig.run(on_again, 60)
  expect rig.is_down() and rig.foam.air.blown == blown
}

test "going off and on between two steps still lets go of the half-blown bubbles" {
  var rig = Rig()
  rig.run(Switch {}, 20)
  held = rig.blower.straws.filter_map(straw => straw.breath?.bubble)
  rig.run(on_again, 1)
  expect not held.is_empty()
  expect not rig.blower.straws.any(straw => straw.breath is some(now) and held.has(now.bubble))
}
