// How the foam looks: glassy bubbles, and seams of liquid that are as wide as they're wet.
import shading {
  Rgb, Rgba, Vec2, black, exp, mix, noise, rgb, saturate, smoothstep, sqrt, tanh, vec2, white,
}
import ../looks { Look }
import ../snapshot { DropLook, Flaw }
import ../spray { Speck }
import ./colors { Point, coverage }
import ./outlines { Outline }

const toward_light = vec2(-0.55, -0.835)
const liquid = rgb(0.72, 0.9, 1)
const ember = rgb(1, 0.045, 0.02)
const deep_liquid = rgb(0.005, 0.03, 0.06)

pub const drop_reach: F32 = 6

// A running drop is round below, and has a tail above.
pub fn swelling_at(place: Vec2, drop: DropLook) -> F32 {
  offset = place - drop.place
  head = exp(-offset.length_squared() * 0.55)
  tail = smoothstep(drop_reach, 0, offset.length()) * smoothstep(0.5, -0.8, offset.y)
  drop.size * mix(tail * 0.35, 1, head)
}

// `light` is the glow of the bubbles nearby.
pub fn color_at(point: Point, outline: Outline, bubble: Look, light: Rgb, swelling: F32) -> Rgb {
  // Wet seams swell most at the corners, where they round the bubbles off.
  rounding = saturate(0.1 + outline.wetness * 1.3)
  half_width = max(0.04 + outline.wetness * 0.42, point.size * 0.3) + swelling * 0.6
  to_seam = mix(outline.to_wall, outline.to_outline, rounding) - half_width

  inside = if outline.bubble < 0.5 { black } else { glass(point, outline, bubble) }
  inside.mix(
    seam(point, outline, -to_seam, light) + liquid * swelling,
    coverage(to_seam, point.size),
  )
}

fn glass(point: Point, outline: Outline, bubble: Look) -> Rgb {
  // The film is a dome over the whole bubble, which bends down more steeply at the outline.
  from_center = (point.place - bubble.center) / max(bubble.radius, 1)
  rim = smoothstep(4.4, -0.6, outline.to_outline).powi(2)
  tilt = from_center * 0.75 - outline.inward * (rim * 0.6)
  steepness = tanh(tilt.length_squared() * 0.85)

  // Light comes through the dome, and gathers on the side that's away from the window.
  gathered = smoothstep(-0.2, 1.2, -tilt.dot(toward_light))
  tint = colors.of_dye(bubble.dye)
  body = colors.deepened(tint) * (0.07 + 0.1 * smoothstep(12, 3, bubble.radius) + 0.28 * steepness)
    + (tint + 0.06) * (0.26 * steepness * steepness + 0.4 * gathered.powi(3) + 0.2 * rim)

  // The colors of a thin film show best on large bubbles, where there's room for their bands.
  bands = sheen(point, tilt.mix(from_center * 0.75, 0.7), bubble)
  strength = (0.3 + 0.55 * steepness) * smoothstep(2, 14, bubble.radius)
  body * white.mix(bands * 2, strength * 0.4)
    + bands * (strength * (0.012 + 0.2 * steepness))
    + white * glints(tilt, max(bubble.radius, 1) / point.size)
}

// Bands of color, which swirl slowly over the dome.
fn sheen(point: Point, tilt: Vec2, bubble: Look) -> Rgb {
  on_dome = tilt * (0.42 * sqrt(bubble.radius)) + bubble.center * 0.04
  eddy = noise(on_dome + vec2(point.time * 0.11, 0))
  swirl = noise(on_dome * 1.2 + vec2(eddy * 2.5, eddy - point.time * 0.13))
  colors.of_film(2 + tilt.y * 0.8 + swirl * 1.3)
}

// A window with four panes is reflected in the front of the dome, and faintly in the back. On a
// bubble that's too small to show them, the panes swell and run together.
fn glints(tilt: Vec2, radius_in_pixels: F32) -> F32 {
  (height, facing) = (tilt.length(), tilt.normalize_or_zero().dot(toward_light))
  in_window = vec2(height - 0.48, tilt.cross(toward_light) * 0.48 / max(height, 0.1))
  beyond_pane = (in_window.abs() - vec2(0.042, 0.075)).abs() - vec2(0.018, 0.05)
  swell = 0.018 + 0.03 * smoothstep(60, 20, radius_in_pixels)
  front = coverage(beyond_pane.max(Vec2.zero()).length() - swell, 1 / radius_in_pixels + 0.006)
  back = smoothstep(1, 0, ((height - 0.68) / 0.06).powi(2) + (1 + facing) * 6)
  front * smoothstep(0, 0.5, facing) * (0.55 + 3 * in_window.x) + back * 0.1
}

// A seam is bright along its edges, and blue in the middle when it's soaked. As it dries, it turns
// to the colors of a thin film.
fn seam(point: Point, outline: Outline, depth: F32, light: Rgb) -> Rgb {
  edge = exp(-max(depth, 0) * 5)
  shine = 0.6 + 0.5 * outline.inward.dot(toward_light).powi(2)
  wet = light * 0.07
    + deep_liquid * (1 + 9 * smoothstep(0.8, 1, outline.wetness))
    + liquid * (edge * shine)
  shimmer = noise(point.place * 0.2 + vec2(0, -point.time * 0.6))
  dry = colors.of_film(0.5 + outline.wetness * 5 + shimmer * 0.7) * 0.9 + 0.15
  dry.mix(wet, smoothstep(0.05, 0.22, outline.wetness))
}

pub const flaw_reach: F32 = 4

pub fn frailty_at(place: Vec2, flaw: Flaw) -> F32 {
  flaw.frailty * smoothstep(flaw_reach, 0, (place - outlines.lowered(flaw.place)).length())
}

// A film goes black just before it bursts. So a wall that's too thin is a thread of embers in a
// dark gap, which stands out against every hue, and against the brass.
pub fn frayed(color: Rgb, point: Point, outline: Outline, frailty: F32) -> Rgb {
  flicker = noise(point.place * 0.6 + vec2(point.time * 1.7, -point.time * 1.1))
  spark = smoothstep(0.4, 0.75, flicker)
  half_width = max(0.38, point.size * 0.7) * (0.8 + 0.6 * spark)
  thread = coverage(outline.to_wall - half_width, point.size) * smoothstep(0.55, 0.8, frailty)
  halo = exp(-outline.to_wall * 1.7) * smoothstep(0.2, 0.9, frailty)
  gap = color * (1 - 0.92 * smoothstep(0, 0.6, frailty)) + ember * (0.55 * halo)
  gap.mix(ember * 1.5 + rgb(1, 0.8, 0.6) * spark, thread)
}

pub const speck_reach: F32 = 1.6

pub fn speck_color(place: Vec2, speck: Speck) -> Rgba {
  distance = (place - speck.place).length()
  core = smoothstep(0.2 + 0.25 * speck.life, 0.05, distance)
  halo = smoothstep(speck_reach, 0, distance).powi(2) * 0.2
  (colors.of_dye(speck.dye) * (core + halo) + white * core).with_alpha(speck.life)
}
