// These follow a press of the pin from its cues to the foam, with no browser.
import ./cues { Cues }
import ./hand { Tool }
import ./history { seen, small_history, span }
import ./switch { Switch }

// The small frame has a pixel for each cell, so that ten pixels cross several bubbles. Its pixels
// run a little way outside the frame.
type Pixel = Int where 0 <= it <= 37
type Offset = Int where -10 <= it <= 10
type Act = slip(Offset, Offset) | step

const small_sheet = vec2(32, 32)

// A page with no browser, which is paused.
type Rig { history: History, cues: Cues = Cues(), tool: Tool = :pop }

fn Rig.new() -> Rig {
  var filled = small_history()
  history.play(edit filled, 70)
  Rig { history: filled }
}

fn Rig.at(self, x: Int, y: Int) -> Press {
  canvas_size = small_sheet + framing.surround
  Press { pointer: 1, time_ms: 0.0, tool: @tool, place: vec2(F32(x), F32(y)), canvas_size }
}

fn Rig.step(edit self) {
  touch = @cues.next_contact(@tool).map(contact => touch_of(contact, small_sheet))
  _ = history.step(edit @history, touch, Switch {}, true)
}

// Lands, acts and lets go. Any slip of more than ten pixels is halved, so that it's still a tap.
fn Rig.tap(edit self, x: Int, y: Int, acts: [Act]) {
  @cues.press(@at(x, y))
  for act in acts {
    match act {
      :slip(right, down) if right * right + down * down <= 100 =>
        @cues.drag(@at(x + right, y + down))
      :slip(right, down) => @cues.drag(@at(x + right / 2, y + down / 2))
      :step => @step()
    }
  }

  @cues.release(1)
  for _ in 0..3 { @step() }
}

test "however a tap of the pin slips, it does just what it does when it's held still" (
  x: Pixel,
  y: Pixel,
  acts: [Act; 10],
  is_past: Bool,
) {
  set_time_limit(4m)
  var slipped = Rig(), still = Rig()
  if is_past {
    history.go_to(edit slipped.history, 60)
    history.go_to(edit still.history, 60)
  }

  slipped.tap(x, y, acts)
  still.tap(x, y, acts.filter(act => act is :step))
  expect span(slipped.history) == span(still.history)
  expect seen(slipped.history) == seen(still.history)
}

// Choosing a tool or a new foam doesn't end a press that's held.
type Mishap = slip(Offset, Offset) | choose(Tool) | new_foam

test "once a tap has landed, nothing that happens within ten pixels lets out any more air" (
  x: Pixel,
  y: Pixel,
  first_tool: Tool,
  mishaps: [Mishap; 8],
) {
  set_time_limit(4m)
  var rig = Rig { ..Rig(), tool: first_tool }
  rig.cues.press(rig.at(x, y))
  rig.step()
  for mishap in mishaps {
    match mishap {
      :slip(right, down) => rig.cues.drag(rig.at(x + right * 7 / 10, y + down * 7 / 10))
      :choose(tool) => rig.tool = tool
      :new_foam => {
        rig.cues.drop_waiting()
        rig.history = Rig().history
      }
    }

    escaped = history.take_census(rig.history).escaped
    rig.step()
    expect history.take_census(rig.history).escaped == escaped
  }
}
