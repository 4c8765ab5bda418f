// The foam as a whole: what it does by itself, and what can be done to it.
import random { Rng }
import shading { Vec2, vec2 }
import ./air { Air, Side, only_trades }
import ./films { Film, Films, soaked, too_thin }
import ./ids { BubbleId, Id, bubble_ids, id_count, open_air }
import ./pieces { Piece }
import ./sheet {
  Cell, Sheet, Span, Spot, cell_area, is_handed_over, is_inner, is_on, keeps_cells, owns,
}
import ./survey { Pair, Survey, is_wall }
import ./tension

// The air that one cell of wall passes in a step, for each unit of pressure across it.
const permeability: F32 = 45

const seed_radius: F32 = 2

// Bubbles are seldom cut in two, so most steps don't take the time to look for the pieces.
const stray_search_chance = 0.25

// Nobody can blow into a bubble that's tighter than this.
const lung_pressure: F32 = 1.6

// A dye is a point on the color wheel, so mixing two gives a hue between them and never mud.
pub type Dye = Vec2

// A bit of a wall that has just burst.
pub data Shred { place: Vec2, outward: Vec2, dye: Dye }

// A wall that has burst by itself, as it was at the last.
pub data Rupture { wall: Pair, film: Film }

// One particular bubble. An id won't do for that, since it passes to another when its bubble goes.
pub type Handle { pub readonly id: BubbleId, generation: Size }

// `generations` counts the bubbles that have had each id.
pub type Foam {
  pub readonly sheet: Sheet,
  pub readonly air: Air,
  pub readonly survey: Survey,
  pub readonly films: Films,
  pub readonly dyes: List<Dye>,
  shreds: List<Shred> = [],
  generations: [Size; id_count] = [0; id_count],
}

pub fn Foam.new(width: Span, height: Span) -> Foam {
  sheet = Sheet(width, height)
  survey = Survey.of(sheet)
  Foam { sheet, air: Air(), survey, films: Films(), dyes: List.filled(id_count, Vec2.zero()) }
}

// The bubbles that the last survey found, and any that have been started since.
pub fn Foam.bubbles(self) -> List<BubbleId> { bubble_ids.filter(id => @is_surveyed(id)) }

fn Foam.is_surveyed(self, id: Id) -> Bool { @survey.bodies[id].count > 0 }

// The bubble that has this id now.
pub fn Foam.handle(self, id: BubbleId) -> Handle { Handle { id, generation: @generations[id] } }

pub fn Foam.pressure(self, id: Id) -> F32 { tension.pressure(@sheet, @air, id) }

// The part of the frame that bubbles cover, from 0 to 1.
pub fn Foam.fullness(self) -> F32 {
  1 - F32(@sheet.area(open_air)) / F32(@sheet.cells.size * cell_area)
}

// The shreds of the walls that have burst since this was last called.
pub fn Foam.take_shreds(edit self) -> List<Shred> { replace(edit @shreds, []) }

// ## What it does by itself

pub fn Foam.step(edit self, edit rng: Rng) -> ignorable Rupture? {
  // A wall bursts by itself only after it has drained too thin, and nothing else breaks one.
  claim before Foam.burst(foam, wall) {
    foam.films.walls.get(wall) is some(film) and film.thickness * 20 < soaked
  }

  // It reports the wall that burst, if one did.
  claim (result is not none) == (Foam.burst called)
  claim if result is some(rupture) {
    Foam.burst(_, rupture.wall) called and rupture.film.thickness * 20 < soaked
  }

  claim never uses Sheet.hand_over except [Foam.burst]
  claim never uses Air.merge except [Foam.burst]
  claim never uses Air.release except [Foam.burst]

  // Only draining changes a wall's thickness here, unless the wall passes to another bubble.
  claim never uses Film.wet except [Films.drain]
  claim never uses Films.pass_on except [Foam.burst, Foam.split_off]

  // Cells have no other way to change hands, and each of these says which it may change.
  claim never uses Sheet.put except [tension.relax, Foam.split_off, Foam.burst]

  // Until a wall bursts, no air gets out, and the open air doesn't get into a bubble.
  claim Foam.burst called or (keeps_total(old @air, @air) and stays_closed(old @sheet, @sheet))

  // Air is only traded between bubbles that are touching at that moment. Its other two ways to move
  // are out of a bubble that has vanished, and into a piece that has split off.
  claim before Foam.trade(foam, wall, _, _) { is_wall(foam.sheet, wall) }
  claim never uses Air.leak except [Foam.leak]
  claim never uses Foam.leak except [Foam.trade, Foam.settle_if_vanished, Foam.split_off]

  // It ends with a film on each wall in the sheet, and nowhere else.
  claim has_true_walls(self)

  // Left alone, the foam never gains air.
  claim @air.blown == old @air.blown and @air.escaped >= old @air.escaped

  @age(edit rng)
  rupture = try @failing_wall(edit rng)
  @burst(rupture.wall)
  rupture
}

fn Foam.age(edit self, edit rng: Rng) {
  // However bubbles move, trade, vanish and split, they hold the same air between them.
  claim keeps_total(old @air, @air)
  claim stays_closed(old @sheet, @sheet)
  claim has_true_walls(self)

  // No bubble that has vanished is overlooked.
  claim every bubble in bubble_ids { Foam.settle_if_vanished(_, bubble) called }

  tension.relax(edit @sheet, @air, edit rng)
  for bubble in bubble_ids { @settle_if_vanished(bubble) }
  if rng.chance(stray_search_chance) and pieces.find_stray(@sheet) is some(piece) {
    @split_off(piece)
  }

  @resurvey()
  for pair, film in copy @films.walls { @trade(pair, film, edit rng) }
  @films.drain(@survey.corners, @sheet.size().y)
}

fn Foam.trade(edit self, wall: Pair, film: Film, edit rng: Rng) {
  // What one bubble loses goes to the one across the wall. A wall with the open air doesn't leak.
  claim if wall.low == open_air {
    identical(@air, old @air)
  } else {
    only_trades(old @air, @air, wall.low, wall.high)
  }

  claim never_overshoots(old self, self, wall.low, wall.high)
  claim never_overshoots(old self, self, wall.high, wall.low)

  if wall.low == open_air { return }
  gap = @pressure(wall.low) - @pressure(wall.high)

  // Most flows are only a unit or two, so they're rounded at random to come out right on average.
  flow = (permeability * F32(film.length) * gap.abs() + F32(rng.float())).to_int_clamped(0, 1 << 20)
  if gap > 0 { @leak(wall.low, wall.high, flow) } else { @leak(wall.high, wall.low, flow) }
}

// A bubble can lose its last cell before its last air, which then goes to the one in its place.
fn Foam.settle_if_vanished(edit self, bubble: BubbleId) {
  // No bubble that still covers anything loses air this way, and no other gains any.
  claim every id: BubbleId {
    if covered(@sheet, id) > 0 {
      @air.amounts[id] >= old @air.amounts[id]
    } else {
      @air.amounts[id] <= old @air.amounts[id]
    }
  }

  // It leaves all of its air, as long as there's a bubble to take it.
  claim if covered(@sheet, bubble) == 0 and any id: BubbleId { covered(@sheet, id) > 0 } {
    @air.amounts[bubble] == 0
  }

  // The sheet says which bubble that is.
  claim before Foam.leak(_, from, to) {
    from == bubble and last Sheet.heir_of(_, from) returned heir and heir == to
  }

  if @air.amounts[bubble] == 0 or @sheet.area(bubble) > 0 { return }
  heir = @sheet.heir_of(bubble) else return
  @leak(bubble, heir, @air.amounts[bubble])
}

// The piece becomes a bubble of its own, and takes air until the two pressures are level.
fn Foam.split_off(edit self, piece: Piece) {
  proved require every spot in piece.spots { owns(@sheet, piece.bubble, spot) }

  // Only the piece's own bubble loses anything, and only to a bubble that wasn't there before.
  claim every id: Id {
    id == piece.bubble
      or is_untouched(old self, self, id)
      or (id != open_air and old @air.amounts[id] == 0 and old @sheet.area(id) == 0)
  }

  claim every spot: Spot {
    if is_on(@sheet, spot) and not piece.spots.has(spot) {
      @sheet.at(spot.x, spot.y) == old @sheet.at(spot.x, spot.y)
    }
  }

  claim renews_ids(old self, self)

  bubble = @take_id() else return
  for spot in piece.spots {
    invariant every id: Id {
      id == piece.bubble or id == bubble or keeps_cells(old @sheet, @sheet, id)
    }

    invariant every held in piece.spots {
      owns(@sheet, piece.bubble, held) or owns(@sheet, bubble, held)
    }

    @sheet.set(spot, Cell { ..@sheet.at(spot.x, spot.y), owner: bubble })
  }

  @films.pass_on(piece.bubble, bubble)
  @leak(piece.bubble, bubble, @air.amounts[piece.bubble])
}

fn Foam.leak(edit self, from: BubbleId, to: BubbleId, most: Size) {
  // Going by the cells that they really cover, the bubble that loses air had the higher pressure.
  claim if @air.amounts[from] != old @air.amounts[from] {
    @air.amounts[from] < old @air.amounts[from] and is_tighter(old self, from, to)
  }

  // Nor does it end up with the lower one.
  claim never_overshoots(old self, self, from, to)

  before = @air.amounts[to]
  @air.leak(@side(from), @side(to), most)
  @stain(to, @dyes[from], @air.amounts[to] - before)
}

fn Foam.side(self, bubble: BubbleId) -> Side { Side { bubble, area: @sheet.area(bubble) } }

fn Foam.failing_wall(self, edit rng: Rng) -> Rupture? {
  for wall, film in @films.walls {
    if film.thickness < too_thin and rng.chance(burst_chance(wall, film)) {
      return Rupture { wall, film }
    }
  }

  none
}

// The chance that a wall that's too thin bursts in one step. A short outer wall lasts a while,
// which lets the bubbles at the top merge into great ones, but a great one's long skin soon goes.
fn burst_chance(wall: Pair, film: Film) -> F64 {
  if wall.low == open_air { F64(film.length) / 80_000.0 } else { 1.0 / 700.0 }
}

fn Foam.burst(edit self, wall: Pair) {
  // Every bubble that isn't on this wall keeps its air, and its part of each cell.
  claim every id: Id { wall.has(id) or is_untouched(old self, self, id) }

  // One side takes the other's place. Air only escapes if that side is the open air.
  claim is_handed_over(old @sheet, @sheet, wall.high, wall.low)
    or (wall.low != open_air and is_handed_over(old @sheet, @sheet, wall.low, wall.high))
  claim if wall.low != open_air { keeps_total(old @air, @air) }
  claim if wall.low == open_air {
    @air.escaped == old @air.escaped + old @air.amounts[wall.high]
  }

  if wall.low == open_air {
    @pop(wall.high)
  } else if @sheet.area(wall.low) < @sheet.area(wall.high) {
    @merge(wall.low, wall.high)
  } else {
    @merge(wall.high, wall.low)
  }
}

fn Foam.merge(edit self, from: BubbleId, into: BubbleId) {
  // The air goes the same way as the cells.
  claim @air.amounts[into] == old @air.amounts[into] + old @air.amounts[from]
  claim is_handed_over(old @sheet, @sheet, from, into)

  @shred_walls(from, facing: into)
  amount = @air.amounts[from]
  @air.merge(from, into)
  @stain(into, @dyes[from], amount)
  @hand_over(from, into)
}

fn Foam.hand_over(edit self, from: BubbleId, to: Id) {
  claim has_true_walls(self)

  @sheet.hand_over(from, to)
  @films.pass_on(from, to)
  @resurvey()
}

// Notes where all of a bubble's walls are, or just the one that faces another bubble.
fn Foam.shred_walls(edit self, bubble: BubbleId, facing: BubbleId? = none) {
  for y in 0..@sheet.height {
    for x in 0..@sheet.width {
      is_torn = Pair.both_at(@sheet, x, y)
        .any(found => found is some(wall) and wall.has(bubble) and wall.has(facing else bubble))
      if not is_torn { continue }
      place = vec2(F32(x), F32(y))
      outward = (place - @survey.bodies[bubble].middle()).normalize_or_zero()
      @shreds.push(Shred { place, outward, dye: @dyes[bubble] })
    }
  }
}

// Mixes in the dye of some air that the bubble has just been given.
fn Foam.stain(edit self, bubble: BubbleId, dye: Dye, amount: Int) {
  @dyes[bubble] = @dyes[bubble].mix(dye, F32(amount) / F32(max(@air.amounts[bubble], 1)))
}

fn Foam.resurvey(edit self) {
  @survey = Survey.of(@sheet)
  @films.follow(@survey)
}

spec fn has_true_walls(foam: Foam) -> Bool {
  every wall: Pair { foam.films.walls.has(wall) == is_wall(foam.sheet, wall) }
}

// If `from` lost air, then it was the tighter of the two, and `to` hasn't become tighter than it.
spec fn never_overshoots(before: Foam, after: Foam, from: Id, to: Id) -> Bool {
  after.air.amounts[from] >= before.air.amounts[from]
    or (is_tighter(before, from, to) and not is_tighter(after, to, from))
}

spec fn is_tighter(foam: Foam, a: Id, b: Id) -> Bool {
  foam.air.amounts[a] * covered(foam.sheet, b) > foam.air.amounts[b] * covered(foam.sheet, a)
}

spec fn covered(sheet: Sheet, id: Id) -> Int { sheet.cells.sum(cell => cell.share_of(id)) }

spec fn is_untouched(before: Foam, after: Foam, id: Id) -> Bool {
  after.air.amounts[id] == before.air.amounts[id] and keeps_cells(before.sheet, after.sheet, id)
}

// Each cell that was within a bubble's walls is still in a bubble.
spec fn stays_closed(before: Sheet, after: Sheet) -> Bool {
  every spot: Spot {
    if is_inner(before, spot) and not owns(before, open_air, spot) {
      after.at(spot.x, spot.y).share_of(open_air) == 0
    }
  }
}

// No old handle fits a bubble that has just appeared.
spec fn renews_ids(before: Foam, after: Foam) -> Bool {
  every id: BubbleId {
    before.sheet.area(id) > 0
      or after.sheet.area(id) == 0
      or after.generations[id] > before.generations[id]
  }
}

spec fn keeps_total(before: Air, after: Air) -> Bool {
  after.amounts.sum() == before.amounts.sum() and after.escaped == before.escaped
}

// ## What can be done to it

// Starts a tiny bubble, unless there are as many as there can be.
pub fn Foam.start_bubble(edit self, place: Vec2, dye: Dye) -> BubbleId? {
  // It takes no air from the others, and no cells but the few at its place.
  claim every id: BubbleId { result == id or @air.amounts[id] == old @air.amounts[id] }
  claim if result is some(id) { old @air.amounts[id] == 0 and covered(old @sheet, id) == 0 }
  claim renews_ids(old self, self)
  claim never uses Sheet.put except [Sheet.set]
  claim before Sheet.set(_, spot, _) {
    (spot.center() - (old @sheet).spot_near(place).center()).length() <= 2
  }

  bubble = try @take_id()
  center = @sheet.spot_near(place).center()
  for spot in @sheet.spots_within(center, seed_radius) { @sheet.set(spot, Cell.whole(bubble)) }
  @survey.add_bubble(bubble, center)

  // So small a bubble needs a high pressure to hold its own.
  @air.blow(bubble, @sheet.area(bubble) * 5 / 4)
  @dyes[bubble] = dye
  bubble
}

fn Foam.take_id(edit self) -> BubbleId? {
  for id in bubble_ids {
    if @air.amounts[id] == 0 and @sheet.area(id) == 0 and not @is_surveyed(id) {
      @generations[id] += 1
      return id
    }
  }

  none
}

// Returns false if the bubble has gone, or is too tight to take any more.
pub fn Foam.inflate(edit self, bubble: Handle, amount: Size) -> Bool {
  // The air goes to that very bubble, or to none.
  claim every id: BubbleId {
    @air.amounts[id]
      == old @air.amounts[id] + if result and @handle(id) == bubble { amount } else { 0 }
  }

  if @handle(bubble.id) != bubble or @sheet.area(bubble.id) == 0 { return false }
  if @pressure(bubble.id) > lung_pressure { return false }
  @air.blow(bubble.id, amount)
  true
}

pub fn Foam.pop(edit self, bubble: BubbleId) {
  claim @air.amounts.sum() == old @air.amounts.sum() - old @air.amounts[bubble]
  claim is_handed_over(old @sheet, @sheet, bubble, open_air)
  claim every other: BubbleId { other == bubble or is_untouched(old self, self, other) }

  @shred_walls(bubble)
  @air.release(bubble)
  @hand_over(bubble, open_air)
}

pub fn Foam.wet(edit self, wall: Pair, change: Int) { @films.wet(wall, change) }
