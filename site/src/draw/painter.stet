// Draws a snapshot on the canvas.
import browser
import gpu
import graphics { Frame }
import shading { Camera2d, Vec2, rgb, vec2 }
import ../snapshot { Snapshot }
import ./outlines
import ./suds { Point }

// Shows the whole frame, as large as it fits.
pub fn camera(frame_size: Vec2, canvas_size: Vec2) -> Camera2d {
  size = canvas_size * max(frame_size.x / canvas_size.x, frame_size.y / canvas_size.y)
  Camera2d { top_left: (frame_size - size) / 2, size }
}

pub fn paint(canvas: HTMLCanvasElement, seen: Snapshot, time: F32) {
  blurs = outlines.blur(seen)
  bubbles = gpu.Buffer.of(seen.bubbles)
  frame = Frame.new(canvas)
  shown = camera(vec2(F32(seen.width), F32(seen.height)), vec2(F32(frame.width), F32(frame.height)))
  pixel_size = shown.size.y / F32(frame.height)

  frame.render_to_screen(shading.black, (edit pass) => {
    pass.camera = shown
    pass.fill(pixel => {
      point = Point { place: pixel.position_2d(), size: pixel_size, time }
      outline = outlines.outline_at(blurs, point.place)
      bubble = bubbles.items()[outline.bubble.to_int_clamped(0, 1023)]
      suds.color_at(point, outline, bubble, rgb(0.004, 0.007, 0.016))
    })
  })
}
