// Everything that moves, at one moment. Its next moment depends only on this one and an `Input`.
import random { Rng }
import shading { Vec2, sqrt, vec2 }
import ./blower { Blower }
import ./census { Census }
import ./drops { Drop }
import ./foam/air { Air }
import ./foam/foam { Foam, Rupture }
import ./framing
import ./hand { Hand, Tool, Touch }
import ./heap
import ./looks { Look }
import ./pace { steps_per_second }
import ./snapshot { DropLook, Snapshot, StrawLook }
import ./spray { Speck }
import ./switch { Switch }

// The frame takes the canvas's shape, but the picture always covers about this many cells.
const picture_area: F32 = 48_000

pub type World {
  foam: Foam,
  blower: Blower,
  hand: Hand = Hand(),
  drops: List<Drop> = [],
  specks: List<Speck> = [],
  looks: List<Look> = looks.none_yet(),
  rng: Rng,
  steps: Size = 0,
}

// What one step goes by: the pointer's touch, and the straws' switch.
pub data Input { touch: Touch? = none, switch: Switch = Switch {} }

// `aspect` is the canvas's width over its height.
pub fn start(seed: u32, aspect: F32, switch: Switch) -> World {
  height = sqrt(picture_area / aspect.clamp(0.5, 3.5))
  size = vec2(picture_area / height, height) - framing.surround
  foam = Foam(size.x.to_int_clamped(8, 1024), size.y.to_int_clamped(8, 1024))
  var rng = random.new(seed)
  blower = Blower(edit rng)
  var world = World { foam, blower, rng }
  world.lather(switch)
  world
}

pub fn step(edit world: World, input: Input) -> ignorable Rupture? {
  // Only the pointer can pop a bubble whose walls are sound, and only with the pin.
  claim Foam.burst called
    or input.touch?.tool == Tool.pop
    or world.foam.air.escaped == old world.foam.air.escaped

  // While the straws are off, only the pointer adds air, and only with Blow.
  claim input.switch.is_on()
    or input.touch?.tool == Tool.blow
    or world.foam.air.blown == old world.foam.air.blown
  claim never uses Air.blow except [Hand.press, Blower.step]
  claim before Blower.step(_, given, _, _) { given == input.switch }
  claim world.last_switch() == input.switch

  Input { touch, switch } = input
  if touch is some(held) {
    world.hand.press(held, edit world.foam, edit world.specks, edit world.rng)
  }

  world.blower.step(switch, edit world.foam, edit world.rng)
  rupture = world.foam.step(edit world.rng)
  drops.step(edit world.drops, edit world.foam, edit world.rng)
  spray.step(edit world.specks, world.foam.take_shreds(), edit world.rng)
  world.looks = looks.follow(world.looks, world.foam)
  world.steps += 1
  rupture
}

pub fn look_at(world: World) -> Snapshot {
  // The shaders' clock starts again every six hours, before an F32 gets too coarse for it.
  time = F32(world.steps % (6 * 3600 * steps_per_second)) / steps_per_second
  Snapshot {
    width: world.foam.sheet.width,
    height: world.foam.sheet.height,
    cells: world.foam.sheet.cells.map(snapshot.pack),
    wetness: snapshot.wetness_of_cells(world.foam),
    bubbles: world.looks,
    straws: world.blower.straws.map(straw => StrawLook { tip: straw.tip, dye: straw.dye() }),
    drops: world.drops.map(drop => DropLook { place: drop.place, size: drop.size }),
    flaws: snapshot.flaws(world.foam),
    specks: world.specks,
    time,
  }
}

pub fn take_census(world: World) -> Census { Census.of(world.foam) }

pub fn World.places_before(self, rupture: Rupture) -> List<Vec2> {
  snapshot.places_before(@foam, rupture)
}

pub fn World.last_switch(self) -> Switch { @blower.last_switch }

pub fn World.is_reached_by(self, touch: Touch, came_from: Vec2?) -> Bool {
  touch.reaches(@foam.sheet, came_from)
}

// The heap of suds is blown in the second before 0:00.
fn World.lather(edit self, switch: Switch) {
  var breaths = heap.start(edit @foam, @blower, edit @rng)
  for _ in 0..steps_per_second {
    for edit breath in breaths { _ = breath.blow(edit @foam) }
    step(edit self, Input { switch })
  }
}
