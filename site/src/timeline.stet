// The part of the foam's life that can be gone back to. A moment is a number of steps since 0:00.
import ./foam/foam { Rupture }
import ./pace { steps_per_second }
import ./switch { Switch }

// Its moment is the first at which the wall has gone.
pub data Burst { key moment: Size, rupture: Rupture }

// The bursts are those that can still be watched, in order. `recorded_switch` is the switch at the
// moment shown as far as the history knows, which is without any flip since the newest step.
pub data Timeline {
  start: Size = 0,
  shown: Size = 0,
  newest: Size = 0,
  bursts: List<Burst> = [],
  recorded_switch: Switch = Switch {},
} where start <= shown <= newest and start % steps_per_second == 0

pub fn Timeline.is_past(self) -> Bool { @shown < @newest }

// The switch that counts at the moment shown.
pub fn Timeline.shown_switch(self, newest_switch: Switch) -> Switch {
  if @is_past() { @recorded_switch } else { newest_switch }
}

// The stops are the whole seconds and the newest moment. Past either end, this is that end.
fn Timeline.stop_at(self, second: Int) -> Size {
  (second * steps_per_second).clamp(@start, @newest)
}

pub fn Timeline.nearest_stop(self, moment: Int) -> Size {
  claim @is_stop(result)
  claim every other: Int {
    not @is_stop(other) or (result - moment).abs() <= (other - moment).abs()
  }

  second = moment.floor_div(steps_per_second)
  (before, after) = (@stop_at(second), @stop_at(second + 1))
  if moment - before < after - moment { before } else { after }
}

pub fn Timeline.stop_before(self) -> Size {
  claim @is_stop(result) and (result < @shown or result == @shown == @start)
  claim every skipped in result + 1..@shown { not @is_stop(skipped) }

  @stop_at(@shown.ceil_div(steps_per_second) - 1)
}

pub fn Timeline.stop_after(self) -> Size {
  claim @is_stop(result) and (result > @shown or result == @shown == @newest)
  claim every skipped in @shown + 1..result { not @is_stop(skipped) }

  @stop_at(@shown / steps_per_second + 1)
}

spec fn Timeline.is_stop(self, moment: Int) -> Bool {
  @start <= moment <= @newest and (moment % 60 == 0 or moment == @newest)
}

pub fn Timeline.last_burst(self) -> Burst? {
  claim (result is none) == every burst in @bursts { burst.moment > @shown }
  claim if result is some(last) {
    last.moment <= @shown
      and any burst in @bursts { identical(burst, last) }
      and every burst in @bursts { burst.moment <= last.moment or burst.moment > @shown }
  }

  @bursts.filter(burst => burst.moment <= @shown).max_by(burst => burst.moment)
}

// A burst is shown from two seconds before it until one second after.
pub fn Timeline.lead_in(self, burst: Burst) -> Size {
  max(burst.moment - 2 * steps_per_second, @start)
}

pub fn Burst.lead_out(self) -> Size { @moment + steps_per_second }

// The foam's age at a moment, in minutes and seconds.
pub fn age(moment: Size) -> Text {
  seconds = moment / steps_per_second
  "{seconds / 60}:{(seconds % 60).zero_pad(2)}"
}

expect [0, 59, 60, 6000, 216_000].map(moment => age(moment))
  == ["0:00", "0:00", "0:01", "1:40", "60:00"]
