// Draws a snapshot on the canvas, from back to front.
import browser
import gpu
import graphics { Fragment, Frame, Grid, RenderPass, Texture }
import shading { Camera2d, Quad, gray, transparent, vec2 }
import ../foam/ids { id_count }
import ../framing
import ../looks { Look, Tint }
import ../snapshot { Snapshot }
import ./colors { Point }
import ./outlines { Blur }
import ./scenery
import ./suds

// A snapshot that's ready to draw. It can be drawn again until the world takes another step.
pub type Picture { seen: Snapshot, blurs: Grid<Blur> }

pub fn Picture.of(take seen: Snapshot) -> Picture { Picture { blurs: outlines.blur(seen), seen } }

data Lens { pixel_size: F32, time: F32 }

fn Lens.point(self, pixel: Fragment) -> Point {
  Point { place: pixel.position_2d(), size: @pixel_size, time: @time }
}

pub fn Picture.paint(self, canvas: HTMLCanvasElement, tint: Tint) {
  var frame = Frame.new(canvas)
  camera = framing.camera(@seen.size(), vec2(F32(frame.width), F32(frame.height)))
  lens = Lens { pixel_size: camera.size.y / F32(frame.height), time: @seen.time }
  bubbles = gpu.Buffer.of(@seen.bubbles.map(bubble => bubble.tinted(tint)))
  glow = paint_glow(edit frame, camera, bubbles)
  swellings = @paint_swellings(edit frame, camera)

  frame.render_to_screen(scenery.night, (edit pass) => {
    pass.camera = camera
    @paint_foam(edit pass, lens, bubbles, glow, swellings)
    @paint_straws(edit pass, lens)
    @paint_mist(edit pass)
  })
}

// The glow is so soft that a small picture of it is enough.
fn paint_glow(edit frame: Frame, camera: Camera2d, bubbles: gpu.Buffer<Look>) -> Texture {
  frame.render_to_texture(160, 120, transparent, (edit pass) => {
    pass.camera = camera
    pass.draw_quads(
      bubbles,
      :add,
      scenery.glow_quad,
      (pixel, bubble) => scenery.glow(pixel.position_2d(), bubble),
    )
  })
}

// A drop is drawn as a swelling of whatever seam it's on, so it can't be seen to stray off one.
fn Picture.paint_swellings(self, edit frame: Frame, camera: Camera2d) -> Texture {
  frame.render_to_texture(frame.width / 2 + 1, frame.height / 2 + 1, transparent, (edit pass) => {
    pass.camera = camera
    pass.draw_quads(
      gpu.Buffer.of(@seen.beads),
      :max,
      bead => Quad.square(bead.place, suds.bead_reach),
      (pixel, bead) => gray(suds.swelling_at(pixel.position_2d(), bead)).opaque(),
    )
  })
}

fn Picture.paint_foam(
  self,
  edit pass: RenderPass,
  lens: Lens,
  bubbles: gpu.Buffer<Look>,
  glow: Texture,
  swellings: Texture,
) {
  size = @seen.size()
  pass.fill(pixel => {
    point = lens.point(pixel)
    source = Point { ..point, place: scenery.source_of(point, size) }
    outline = outlines.outline_at(@blurs, source.place)
    bubble = bubbles.items()[outline.bubble.to_int_clamped(0, id_count - 1)]
    (light, swelling) = (pixel.sample(glow, pixel.uv).rgb(), pixel.sample(swellings, pixel.uv).r)
    foam = scenery.backdrop(light) + suds.color_at(source, outline, bubble, light, swelling)
    scenery.framed(scenery.under_water(foam, point, size), point, size)
  })
}

fn Picture.paint_straws(self, edit pass: RenderPass, lens: Lens) {
  size = @seen.size()
  pass.draw_quads(
    gpu.Buffer.of(@seen.straws),
    :alpha,
    straw => scenery.straw_quad(straw, size),
    (pixel, straw) => scenery.straw_color(lens.point(pixel), straw, size),
  )
}

fn Picture.paint_mist(self, edit pass: RenderPass) {
  pass.draw_quads(
    gpu.Buffer.of(@seen.specks),
    :add,
    speck => Quad.square(speck.place, suds.speck_reach),
    (pixel, speck) => suds.speck_color(pixel.position_2d(), speck),
  )
}
