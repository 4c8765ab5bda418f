// How the foam looks: glassy bubbles, and seams of liquid that are as wide as they're wet.
import shading {
  Rgb, Rgba, Vec2, black, exp, mix, noise, rgb, saturate, smoothstep, sqrt, vec2, white,
}
import ../looks { Look }
import ../snapshot { Bead }
import ../spray { Speck }
import ./colors { Point, coverage }
import ./outlines { Outline }

const toward_light = vec2(-0.55, -0.835)
const liquid = rgb(0.72, 0.9, 1)

pub const bead_reach: F32 = 6

// A running drop is round below, and has a tail above.
pub fn swelling_at(place: Vec2, bead: Bead) -> F32 {
  offset = place - bead.place
  head = exp(-offset.length_squared() * 0.55)
  tail = smoothstep(bead_reach, 0, offset.length()) * smoothstep(0.5, -0.8, offset.y)
  bead.size * mix(tail * 0.35, 1, head)
}

// `light` is the glow of the bubbles nearby.
pub fn color_at(point: Point, outline: Outline, bubble: Look, light: Rgb, swelling: F32) -> Rgb {
  // Wet seams swell most at the corners, where they round the bubbles off.
  rounding = saturate(0.1 + outline.wetness * 1.3)
  half_width = max(0.04 + outline.wetness * 0.42, point.size * 0.3) + swelling * 0.6
  to_seam = mix(outline.to_wall, outline.to_outline, rounding) - half_width

  inside = if outline.bubble < 0.5 { black } else { glass(point, outline, bubble) }
  inside.mix(
    seam(point, outline, -to_seam, light) + liquid * swelling,
    coverage(to_seam, point.size),
  )
}

fn glass(point: Point, outline: Outline, bubble: Look) -> Rgb {
  // The film is a dome over the whole bubble, which bends down more steeply at the outline.
  from_center = (point.place - bubble.center) / max(bubble.radius, 1)
  rim = smoothstep(4.4, -0.6, outline.to_outline).powi(2)
  tilt = from_center * 0.75 - outline.inward * (rim * 0.6)
  steepness = saturate(tilt.length_squared() * 0.75)

  // Light comes through the dome, and gathers on the side that's away from the window.
  gathered = smoothstep(-0.2, 1.2, -tilt.dot(toward_light))
  tint = colors.of_dye(bubble.dye)
  body = tint * (0.09 + 0.42 * steepness + 0.42 * gathered * gathered + 0.25 * rim)
  body
    + sheen(point, tilt, bubble) * (tint + 0.25) * (0.015 + 0.4 * steepness * steepness)
    + white * glints(tilt)
}

// Bands of color, which swirl slowly over the dome.
fn sheen(point: Point, tilt: Vec2, bubble: Look) -> Rgb {
  on_dome = tilt * (0.5 * sqrt(bubble.radius)) + bubble.center * 0.04
  eddy = noise(on_dome + vec2(point.time * 0.11, 0))
  swirl = noise(on_dome * 1.3 + vec2(eddy * 2.5, eddy - point.time * 0.13))
  colors.of_film(1.7 + tilt.y * 0.7 + swirl * 1.1)
}

// The window is reflected in the front of the dome, and more faintly in the back.
fn glints(tilt: Vec2) -> F32 {
  (height, facing) = (tilt.length(), tilt.normalize_or_zero().dot(toward_light))
  front = smoothstep(1, 0.45, ((height - 0.5) / 0.075).powi(2) + (1 - facing) * 9)
  back = smoothstep(1, 0, ((height - 0.68) / 0.06).powi(2) + (1 + facing) * 6)
  front * 0.6 + back * 0.14
}

// A seam is bright along its edges. As it dries it turns to the colors of a thin film, and dims.
fn seam(point: Point, outline: Outline, depth: F32, light: Rgb) -> Rgb {
  edge = exp(-max(depth, 0) * 5)
  shine = 0.6 + 0.5 * outline.inward.dot(toward_light).powi(2)
  wet = light * 0.1 + liquid * (0.02 + edge * shine)
  shimmer = noise(point.place * 0.2 + vec2(0, -point.time * 0.6))
  dry = colors.of_film(0.5 + outline.wetness * 5 + shimmer * 0.7) * 0.9 + 0.15
  dry.mix(wet, smoothstep(0.05, 0.22, outline.wetness))
}

pub const speck_reach: F32 = 1.6

pub fn speck_color(place: Vec2, speck: Speck) -> Rgba {
  distance = (place - speck.place).length()
  core = smoothstep(0.2 + 0.25 * speck.life, 0.05, distance)
  halo = smoothstep(speck_reach, 0, distance).powi(2) * 0.2
  (colors.of_dye(speck.dye) * (core + halo) + white * core).with_alpha(speck.life)
}
