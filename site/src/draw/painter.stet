// Draws a snapshot on the canvas, from back to front.
import browser
import gpu
import graphics { Fragment, Frame, Grid, RenderPass, Texture }
import shading { Camera2d, Quad, rgb, transparent, vec2 }
import ../foam/ids { id_count }
import ../framing
import ../looks { Look, Tint }
import ../snapshot { Snapshot }
import ./colors { Point }
import ./outlines { Blur }
import ./scenery
import ./suds

// A snapshot that's ready to draw. It can be drawn again until the world takes another step.
pub type Picture { seen: Snapshot, blurs: Grid<Blur> }

pub fn Picture.of(take seen: Snapshot) -> Picture { Picture { blurs: outlines.blur(seen), seen } }

data Lens { pixel_size: F32, time: F32 }

fn Lens.point(self, pixel: Fragment) -> Point {
  Point { place: pixel.position_2d(), size: @pixel_size, time: @time }
}

pub fn Picture.paint(self, canvas: HTMLCanvasElement, tint: Tint) {
  var frame = Frame.new(canvas)
  camera = framing.camera(@seen.size(), vec2(F32(frame.width), F32(frame.height)))
  lens = Lens { pixel_size: camera.size.y / F32(frame.height), time: @seen.time }
  bubbles = gpu.Buffer.of(@seen.bubbles.map(bubble => bubble.tinted(tint)))
  glow = paint_glow(edit frame, camera, bubbles)
  accents = @paint_accents(edit frame, camera)

  frame.render_to_screen(scenery.night, (edit pass) => {
    pass.camera = camera
    @paint_foam(edit pass, lens, bubbles, glow, accents)
    @paint_straws(edit pass, lens)
    @paint_mist(edit pass)
  })
}

// The glow is so soft that a small picture of it is enough.
fn paint_glow(edit frame: Frame, camera: Camera2d, bubbles: gpu.Buffer<Look>) -> Texture {
  frame.render_to_texture(160, 120, transparent, (edit pass) => {
    pass.camera = camera
    pass.draw_quads(
      bubbles,
      :add,
      scenery.glow_quad,
      (pixel, bubble) => scenery.glow(pixel.position_2d(), bubble),
    )
  })
}

// Drops and flaws are drawn as changes to whatever seam they're on, so they can't be seen to stray
// off one. This picture has the drops' swelling in red, the walls' frailty in green, and
// nearness to the wall that's pointed out in blue.
fn Picture.paint_accents(self, edit frame: Frame, camera: Camera2d) -> Texture {
  frame.render_to_texture(frame.width / 2 + 1, frame.height / 2 + 1, transparent, (edit pass) => {
    pass.camera = camera
    pass.draw_quads(
      gpu.Buffer.of(@seen.drops),
      :max,
      drop => Quad.square(drop.place, suds.drop_reach),
      (pixel, drop) => rgb(suds.swelling_at(pixel.position_2d(), drop), 0, 0).opaque(),
    )
    pass.draw_quads(
      gpu.Buffer.of(@seen.flaws),
      :max,
      flaw => Quad.square(outlines.lowered(flaw.place), suds.flaw_reach),
      (pixel, flaw) => rgb(0, suds.frailty_at(pixel.position_2d(), flaw), 0).opaque(),
    )
    pass.draw_quads(
      gpu.Buffer.of(@seen.spotlight.places.map(outlines.lowered)),
      :max,
      place => Quad.square(place, scenery.spotlight_reach),
      (pixel, place) => rgb(0, 0, scenery.nearness(pixel.position_2d(), place)).opaque(),
    )
  })
}

fn Picture.paint_foam(
  self,
  edit pass: RenderPass,
  lens: Lens,
  bubbles: gpu.Buffer<Look>,
  glow: Texture,
  accents: Texture,
) {
  (size, seconds_left) = (@seen.size(), @seen.spotlight.seconds_left)
  pass.fill(pixel => {
    point = lens.point(pixel)
    source = Point { ..point, place: scenery.source_of(point, size) }
    outline = outlines.outline_at(@blurs, source.place)
    bubble = bubbles.items()[outline.bubble.to_int_clamped(0, id_count - 1)]
    (light, accent) = (pixel.sample(glow, pixel.uv).rgb(), pixel.sample(accents, pixel.uv))
    sound = scenery.backdrop(light) + suds.color_at(source, outline, bubble, light, accent.r)
    foam = suds.frayed(sound, source, outline, accent.g)
    held = scenery.behind_lattice(foam, point)
    whole = scenery.framed(scenery.under_water(held, point, size), point, size)
    scenery.spotlit(whole, point, accent.b, seconds_left)
  })
}

fn Picture.paint_straws(self, edit pass: RenderPass, lens: Lens) {
  size = @seen.size()
  pass.draw_quads(
    gpu.Buffer.of(@seen.straws),
    :alpha,
    straw => scenery.straw_quad(straw, size),
    (pixel, straw) => scenery.straw_color(lens.point(pixel), straw, size),
  )
}

fn Picture.paint_mist(self, edit pass: RenderPass) {
  pass.draw_quads(
    gpu.Buffer.of(@seen.specks),
    :add,
    speck => Quad.square(speck.place, suds.speck_reach),
    (pixel, speck) => suds.speck_color(pixel.position_2d(), speck),
  )
}
