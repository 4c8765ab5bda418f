// The foam's last five minutes. This runs as Wasm, and the page only sees snapshots of it.
//
// The world is saved at each whole second, with what the pointer did and how the straws' switch
// stood in each step. Any other moment is lived again from those.
import shading { Vec2 }
import ./census { Census }
import ./drops
import ./foam/air { Air }
import ./foam/films { Film, Films }
import ./foam/foam { Foam, Rupture }
import ./foam/sheet { Sheet }
import ./hand { Hand, Touch }
import ./pace { steps_per_second }
import ./snapshot { Snapshot, Spotlight }
import ./switch { Switch }
import ./timeline { Burst, Timeline }
import ./world { Input, World }

const seconds_kept = 5 * 60

// - `saved` has the world at each whole second from `start`, and `inputs` an item for each step.
// - `earlier` is the world at the moment `shown`, unless that's the newest.
// - `missed_at` is the place of the pointer's latest touch, if the foam didn't feel it.
// - `lived` is only for the proofs. It has every moment from `start`, as it was the first time.
pub unique type History {
  saved: List<World>,
  inputs: List<Input> = [],
  newest: World,
  earlier: World? = none,
  start: Size = 0,
  shown: Size = 0,
  bursts: List<Burst> = [],
  missed_at: Vec2? = none,
  lived: ProofOnly<List<World>>,
}
  claim @start % 60 == 0 and @start <= @shown <= @start + @inputs.size
  claim @lived.size == @inputs.size + 1 and @saved.size == @inputs.size / 60 + 1
  // Each moment is one step on from the one before, however it was reached.
  claim every index in 0..@inputs.size {
    identical(@lived[index + 1], stepped(@lived[index], @inputs[index]))
  }
  claim every second in 0..@saved.size { identical(@saved[second], @lived[second * 60]) }
  claim identical(@newest, @lived[@inputs.size])
  claim (@earlier is none) == (@shown == @start + @inputs.size)
  claim if @earlier is some(past) { identical(past, @lived[@shown - @start]) }
  // There's a mark for each wall that burst by itself, at that very moment, and for nothing else.
  claim every burst in @bursts {
    before = burst.moment - @start - 1
    0 <= before < @inputs.size
      and identical(rupture_in(@lived[before], @inputs[before]), some(burst.rupture))
  }
  claim every index in 0..@inputs.size {
    rupture_in(@lived[index], @inputs[index]) is none
      or any burst in @bursts { burst.moment == @start + index + 1 }
  }

spec fn stepped(before: World, input: Input) -> World {
  var after = before
  _ = world.step(edit after, input)
  after
}

spec fn rupture_in(before: World, input: Input) -> Rupture? {
  var after = before
  rupture = world.step(edit after, input)
  rupture
}

// Those of the moments up to `last` that haven't dropped off are still there, and are as they were.
spec fn keeps_moments(before: History, after: History, last: Int) -> Bool {
  before.start <= after.start
    and last <= after.start + after.inputs.size
    and every moment in after.start..=last {
      identical(after.lived[moment - after.start], before.lived[moment - before.start])
    }
}

// The foam's claims are about these few functions, so nothing in the world may go around them.
claim never uses Sheet.put except [Foam.step, Foam.pop, Foam.start_bubble]
claim never uses Foam.pop except [Foam.step, Hand.press]
claim never uses Hand.press except [world.step]
claim never uses Air.blow except [Foam.start_bubble, Foam.inflate]
claim never uses Air.release except [Foam.step, Foam.pop]
claim never uses Air.merge except [Foam.step]
claim never uses Air.leak except [Foam.step]
claim never uses Film.wet except [Foam.step, drops.step, Hand.press]
claim never uses Films.pass_on except [Foam.step, Foam.pop]
claim never uses Sheet.new except [world.start]
claim never uses Air.new except [world.start]
claim never uses Films.new except [world.start]

fn History.new(first: World) -> History {
  History { saved: [first], newest: first, lived: proof_only([first]) }
}

// `aspect` is the canvas's width over its height.
export fn start(seed: u32, aspect: F32, switch: Switch) -> History {
  History(world.start(seed, aspect, switch))
}

// What came of a step.
// - `stood_still`: it's paused, and the foam felt no touch.
// - `played`: it went on untouched, live or from an earlier moment.
// - `touched`: a tool was used at the newest moment.
// - `changed_past`: one was used at an earlier moment, whose switch is now the newest.
pub type Outcome = stood_still | played | touched | changed_past(newest_switch: Switch)

pub fn Outcome.is_felt(self) -> Bool { self is :touched | :changed_past(_) }

// Takes a step, unless it's paused and the pointer isn't pressing. At an earlier moment, only a
// press inside the frame counts, and it discards the future.
export fn step(
  edit history: History,
  touch: Touch?,
  newest_switch: Switch,
  is_paused: Bool,
) -> Outcome {
  spec is_felt = result.is_felt()
  claim history.shown == old history.shown + if is_felt or not is_paused { 1 } else { 0 }
  claim (result is :stood_still) == (history.shown == old history.shown)

  // Only a touch discards anything, and then just what's later than the moment shown.
  claim keeps_moments(
    old history,
    history,
    if is_felt { old history.shown } else { old history.end() },
  )
  claim if is_felt { touch is not none and history.end() == history.shown }
  claim if not is_felt { history.end() == max(old history.end(), history.shown) }

  // No moment drops off before it's five minutes old, and none is kept for a second longer.
  claim history.start == old history.start or history.end() - history.start >= 5 * 60 * 60
  claim if old history.inputs.size < 301 * 60 { history.inputs.size < 301 * 60 }

  // A step from the newest moment goes by the newest switch, and any other by that moment's own.
  claim if history.shown > old history.shown {
    history.inputs[history.shown - 1 - history.start].switch
      == if old history.shown == old history.end() {
        newest_switch
      } else {
        old history.inputs[history.shown - history.start].switch
      }
  }

  felt = history.feel(touch)
  if is_paused and felt is none { return :stood_still }
  past_switch = history.past_switch()
  if felt is not none { history.discard_future() }
  if history.earlier is none {
    history.live(Input { touch: felt, switch: past_switch else newest_switch })
    if history.saved.size > seconds_kept + 1 { history.drop_oldest_second() }
  } else {
    history.replay()
  }

  if felt is none { return :played }
  if past_switch is some(switch) { :changed_past(switch) } else { :touched }
}

// A moment that has been discarded or has dropped off can't be shown, so the nearest one is.
export fn go_to(edit history: History, moment: Int) {
  claim if old history.start <= moment <= old history.end() { history.shown == moment }
  claim history.start == old history.start and identical(history.lived, old history.lived)
  claim identical(history.bursts, old history.bursts)

  goal = moment.clamp(history.start, history.end())
  if goal == history.end() {
    (history.earlier, history.shown) = (none, goal)
    return
  }

  second = (goal - history.start) / steps_per_second
  history.earlier = history.saved[second]
  history.shown = history.start + second * steps_per_second
  while history.shown < goal { history.replay() }
}

// It points out the wall of the featured burst, until that has gone.
export fn look_at(history: History, featured_burst: Burst?) -> Snapshot {
  var seen = world.look_at(history.shown_world())
  if featured_burst is some(burst) and history.shown < burst.moment {
    seen.spotlight = Spotlight {
      places: history.shown_world().places_before(burst.rupture),
      seconds_left: F32(burst.moment - history.shown) / steps_per_second,
    }
  }

  seen
}

export fn take_census(history: History) -> Census {
  claim result.held + result.escaped == result.blown

  world.take_census(history.shown_world())
}

export fn timeline_of(history: History) -> Timeline {
  Timeline {
    start: history.start,
    shown: history.shown,
    newest: history.end(),
    bursts: history.bursts,
    recorded_switch: history.past_switch() else history.newest.last_switch(),
  }
}

fn History.end(self) -> Size { @start + @inputs.size }

fn History.shown_world(self) -> read World {
  claim identical(result, @lived[@shown - @start])

  if @earlier is some(past) { past } else { @newest }
}

// The switch at the moment shown, unless that's the newest.
fn History.past_switch(self) -> Switch? { @inputs.get(@shown - @start)?.switch }

// At an earlier moment, the foam misses a press until that reaches the frame. It then arrives from
// where it was last missed, or else the hand would go on from wherever it was back then.
fn History.feel(edit self, given: Touch?) -> Touch? {
  touch = try given
  came_from = if touch.phase is :landing { none } else { copy @missed_at }
  is_missed = @earlier is not none and not @newest.is_reached_by(touch, came_from)
  @missed_at = if is_missed { touch.place } else { none }
  if is_missed { return none }
  if touch.phase is :moving and came_from is some(from) {
    return Touch { ..touch, phase: :arriving(from) }
  }

  touch
}

fn History.discard_future(edit self) {
  claim @start == old @start and @shown == old @shown and @earlier is none
  claim keeps_moments(old self, self, @shown)

  @newest = @earlier.take() else return
  @inputs.truncate(@shown - @start)
  @lived = proof_only(@lived[..=@inputs.size])
  @saved.truncate(@inputs.size / steps_per_second + 1)
  @bursts.retain(burst => burst.moment <= @shown)
}

fn History.live(edit self, input: Input) {
  require @earlier is none
  claim @start == old @start and @shown == old @shown + 1 and @earlier is none
  claim keeps_moments(old self, self, old @shown)
  claim @inputs[@shown - 1 - @start].switch == input.switch

  @shown += 1
  @inputs.push(input)
  if world.step(edit @newest, input) is some(rupture) {
    @bursts.push(Burst { moment: @shown, rupture })
  }

  @lived = proof_only(@lived + [@newest])
  if @inputs.size % steps_per_second == 0 { @saved.push(@newest) }
}

fn History.drop_oldest_second(edit self) {
  require @shown >= @start + steps_per_second
  claim @start == old @start + 60 and @shown == old @shown and @end() == old @end()
  claim keeps_moments(old self, self, @end())
  claim identical(@inputs, old @inputs[60..])

  @saved.remove_range(0, 1)
  @inputs.remove_range(0, steps_per_second)
  @lived = proof_only(@lived[steps_per_second..])
  @start += steps_per_second
  @bursts.retain(burst => burst.moment > @start)
}

fn History.replay(edit self) {
  require @earlier is not none
  claim @start == old @start and @shown == old @shown + 1 and identical(@lived, old @lived)
  claim identical(@inputs, old @inputs)

  if edit @earlier is some(past) { world.step(edit past, @inputs[@shown - @start]) }
  @shown += 1
  if @shown == @start + @inputs.size { @earlier = none }
}
