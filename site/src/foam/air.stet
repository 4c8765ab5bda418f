// The air in each bubble, counted in whole units so that none is lost to rounding.
//
// A bubble's pressure is its air divided by its area. The open air's pressure is 1.
import ./ids { BubbleId, id_count, open_air }

pub type Air {
  pub readonly amounts: List<Int>,
  pub readonly blown: Int = 0,
  pub readonly escaped: Int = 0,
}
  // All the air that was ever blown is in a bubble, or has escaped from one.
  claim @amounts.sum() + @escaped == @blown
  claim every amount in @amounts { amount >= 0 }
  claim @amounts.size == id_count and @amounts[open_air] == 0

// A bubble on one side of a wall.
pub data Side { bubble: BubbleId, area: Size }

pub fn Air.new() -> Air { Air { amounts: List.filled(id_count, 0) } }

// The air that's in all the bubbles together.
pub fn Air.total(self) -> Int { @amounts.sum() }

pub fn Air.blow(edit self, bubble: BubbleId, amount: Size) {
  claim @amounts[bubble] == old @amounts[bubble] + amount
  claim @blown == old @blown + amount and @escaped == old @escaped

  @amounts[bubble] += amount
  @blown += amount
}

// Lets all of a bubble's air out into the open.
pub fn Air.release(edit self, bubble: BubbleId) {
  claim @amounts[bubble] == 0
  claim @escaped == old @escaped + old @amounts[bubble] and @blown == old @blown

  @escaped += @amounts[bubble]
  @amounts[bubble] = 0
}

pub fn Air.merge(edit self, from: BubbleId, into: BubbleId) {
  require from != into
  claim @amounts[from] == 0 and @amounts[into] == old @amounts[into] + old @amounts[from]
  claim only_trades(old self, self, from, into)

  @amounts[into] += @amounts[from]
  @amounts[from] = 0
}

// Passes up to `most` units through a wall, and stops short of reversing the two pressures. A
// bubble with no area has no limit to its pressure, so all of its air can pass.
pub fn Air.leak(edit self, from: Side, to: Side, most: Size) {
  require from.bubble != to.bubble
  spec before = old @amounts[from.bubble]
  claim before - most <= @amounts[from.bubble] <= before
  claim only_trades(old self, self, from.bubble, to.bubble)

  // Air only goes from higher pressure to lower, and never so far that it would have to come back.
  claim if @amounts[from.bubble] < before {
    excess(old self, from, to) > 0 and excess(self, from, to) >= 0
  }

  // It only holds back when one more unit would reverse the pressures.
  claim if @amounts[from.bubble] > before - most and to.area > 0 {
    excess(self, from, to) < from.area + to.area
  }

  surplus = @amounts[from.bubble] * to.area - @amounts[to.bubble] * from.area
  if surplus <= 0 { return }
  amount = min(most, surplus / (from.area + to.area))
  @amounts[from.bubble] -= amount
  @amounts[to.bubble] += amount
}

// This is positive just when a's pressure is above b's. It compares them without dividing.
spec fn excess(air: Air, a: Side, b: Side) -> Int {
  air.amounts[a.bubble] * b.area - air.amounts[b.bubble] * a.area
}

// The total is the same, nothing was blown or escaped, and no third bubble was touched.
pub spec fn only_trades(before: Air, after: Air, a: BubbleId, b: BubbleId) -> Bool {
  after.amounts.sum() == before.amounts.sum()
    and after.blown == before.blown
    and after.escaped == before.escaped
    and every id in 0..id_count {
      id == a or id == b or after.amounts[id] == before.amounts[id]
    }
}
