// Draws a snapshot on the canvas, from back to front.
import browser
import gpu
import graphics { Frame, Texture }
import shading { Camera2d, Quad, gray, transparent, vec2 }
import ../foam/ids { id_count }
import ../framing
import ../looks { Look, Tint }
import ../snapshot { Bead, Snapshot }
import ./colors { Point }
import ./outlines
import ./scenery
import ./suds

pub fn paint(canvas: HTMLCanvasElement, seen: Snapshot, tint: Tint) {
  (size, time) = (seen.size(), seen.time)
  blurs = outlines.blur(seen)
  bubbles = gpu.Buffer.of(seen.bubbles.map(bubble => bubble.tinted(tint)))

  var frame = Frame.new(canvas)
  camera = framing.camera(size, vec2(F32(frame.width), F32(frame.height)))
  pixel_size = camera.size.y / F32(frame.height)
  glow = paint_glow(edit frame, camera, bubbles)
  swellings = paint_swellings(edit frame, camera, gpu.Buffer.of(seen.beads))

  frame.render_to_screen(scenery.night, (edit pass) => {
    pass.camera = camera
    pass.fill(pixel => {
      point = Point { place: pixel.position_2d(), size: pixel_size, time }
      light = pixel.sample(glow, pixel.uv).rgb()
      source = Point { ..point, place: scenery.source_of(point, size) }
      outline = outlines.outline_at(blurs, source.place)
      bubble = bubbles.items()[outline.bubble.to_int_clamped(0, id_count - 1)]
      swelling = pixel.sample(swellings, pixel.uv).r
      foam = scenery.backdrop(light) + suds.color_at(source, outline, bubble, light, swelling)
      scenery.framed(scenery.under_water(foam, point, size), point, size)
    })

    pass.draw_quads(
      gpu.Buffer.of(seen.straws),
      :alpha,
      straw => scenery.straw_quad(straw, size),
      (pixel, straw) => {
        point = Point { place: pixel.position_2d(), size: pixel_size, time }
        scenery.straw_color(point, straw, size)
      },
    )
    pass.draw_quads(
      gpu.Buffer.of(seen.specks),
      :add,
      speck => Quad.square(speck.place, suds.speck_reach),
      (pixel, speck) => suds.speck_color(pixel.position_2d(), speck),
    )
  })
}

// A drop is drawn as a swelling of whatever seam it's on, so it can't be seen to stray off one.
fn paint_swellings(edit frame: Frame, camera: Camera2d, beads: gpu.Buffer<Bead>) -> Texture {
  frame.render_to_texture(frame.width / 2 + 1, frame.height / 2 + 1, transparent, (edit pass) => {
    pass.camera = camera
    pass.draw_quads(
      beads,
      :max,
      bead => Quad.square(bead.place, suds.bead_reach),
      (pixel, bead) => gray(suds.swelling_at(pixel.position_2d(), bead)).opaque(),
    )
  })
}

// The glow is so soft that a small picture of it is enough.
fn paint_glow(edit frame: Frame, camera: Camera2d, bubbles: gpu.Buffer<Look>) -> Texture {
  frame.render_to_texture(160, 120, transparent, (edit pass) => {
    pass.camera = camera
    pass.draw_quads(
      bubbles,
      :add,
      scenery.glow_quad,
      (pixel, bubble) => scenery.glow(pixel.position_2d(), bubble),
    )
  })
}
