// The foam's last five minutes. This runs as Wasm, and the page only sees snapshots of it.
//
// The world is saved at each whole second, with what the pointer did in each step. Any other moment
// is lived again from those.
import ./census { Census }
import ./drops
import ./foam/air { Air }
import ./foam/films { Film, Films }
import ./foam/foam { Foam }
import ./foam/sheet { Sheet }
import ./hand { Hand, Touch }
import ./snapshot { Snapshot, Spotlight }
import ./timeline { Burst, Timeline }
import ./world { World, steps_per_second }

const seconds_kept = 5 * 60

// - `saved` has the world at each whole second from `start`, and `touches` an item for each step.
// - `earlier` is the world at the moment `shown`, unless that's the newest.
// - `missed` is the pointer's latest touch, if the foam didn't feel it.
pub unique type History {
  saved: List<World>,
  touches: List<Touch?> = [],
  newest: World,
  earlier: World? = none,
  start: Size = 0,
  shown: Size = 0,
  bursts: List<Burst> = [],
  missed: Touch? = none,
}

// The foam's claims are about these few functions, so nothing in the world may go around them.
claim never uses Sheet.put except [Foam.step, Foam.pop, Foam.start_bubble]
claim never uses Foam.pop except [Foam.step, Hand.press]
claim never uses Hand.press except [world.step]
claim never uses Air.blow except [Foam.start_bubble, Foam.inflate]
claim never uses Air.release except [Foam.step, Foam.pop]
claim never uses Air.merge except [Foam.step]
claim never uses Air.leak except [Foam.step]
claim never uses Film.wet except [Foam.step, drops.step, Hand.press]
claim never uses Films.pass_on except [Foam.step, Foam.pop]
claim never uses Sheet.new except [world.start]
claim never uses Air.new except [world.start]
claim never uses Films.new except [world.start]

fn History.new(first: World) -> History { History { saved: [first], newest: first } }

// `aspect` is the canvas's width over its height.
export fn start(seed: u32, aspect: F32) -> History { History(world.start(seed, aspect)) }

// Takes a step, unless it's paused and the pointer isn't pressing. At an earlier moment, only a
// press inside the frame counts, and it discards the future. Returns whether the foam felt a touch.
export fn step(edit history: History, touch: Touch?, is_paused: Bool) -> Bool {
  felt = history.feel(touch)
  if is_paused and felt is none { return false }
  if felt is not none { history.discard_future() }
  if history.earlier is none { history.live(felt) } else { history.replay() }
  felt is not none
}

// A moment that has been discarded or has dropped off can't be shown, so the nearest one is.
export fn go_to(edit history: History, moment: Int) {
  goal = moment.clamp(history.start, history.end())
  if goal == history.end() {
    (history.earlier, history.shown) = (none, goal)
    return
  }

  second = (goal - history.start) / steps_per_second
  history.earlier = history.saved[second]
  history.shown = history.start + second * steps_per_second
  while history.shown < goal { history.replay() }
}

// It points out the wall of the burst that's awaited, until that has gone.
export fn look_at(history: History, awaited: Burst?) -> Snapshot {
  var seen = world.look_at(history.showing())
  if awaited is some(burst) and history.shown < burst.moment {
    seen.spotlight = Spotlight {
      places: history.showing().places_before(burst.rupture),
      seconds_left: F32(burst.moment - history.shown) / steps_per_second,
    }
  }

  seen
}

export fn take_census(history: History) -> Census { world.take_census(history.showing()) }

export fn timeline_of(history: History) -> Timeline {
  Timeline {
    start: history.start,
    shown: history.shown,
    newest: history.end(),
    bursts: history.bursts,
  }
}

fn History.end(self) -> Size { @start + @touches.size }

fn History.showing(self) -> read World {
  if @earlier is some(past) { past } else { @newest }
}

// A press that began outside the frame at an earlier moment is new to the foam when it arrives.
// Otherwise the hand would go on from wherever it was back then.
fn History.feel(edit self, touch: Touch?) -> Touch? {
  var felt = try touch
  if @missed.take() is some(before) and not felt.is_new {
    (felt.is_new, felt.came_from) = (true, before.place)
  }

  if @earlier is none or @newest.is_reached_by(felt) { return felt }
  @missed = felt
  none
}

fn History.discard_future(edit self) {
  @newest = @earlier.take() else return
  @touches.truncate(@shown - @start)
  @saved.truncate(@touches.size / steps_per_second + 1)
  @bursts.retain(burst => burst.moment <= @shown)
}

fn History.live(edit self, touch: Touch?) {
  @shown += 1
  @touches.push(touch)
  if world.step(edit @newest, touch) is some(rupture) {
    @bursts.push(Burst { moment: @shown, rupture })
  }

  if @touches.size % steps_per_second == 0 { @saved.push(@newest) }
  if @saved.size > seconds_kept + 1 { @drop_oldest_second() }
}

fn History.drop_oldest_second(edit self) {
  @saved.remove_range(0, 1)
  @touches.remove_range(0, steps_per_second)
  @start += steps_per_second
  @bursts.retain(burst => burst.moment > @start)
}

fn History.replay(edit self) {
  if edit @earlier is some(past) { world.step(edit past, @touches[@shown - @start]) }
  @shown += 1
  if @shown == @end() { @earlier = none }
}
