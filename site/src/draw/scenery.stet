// What's around the foam: its glow, the trough that it stands in, the frame and the straws.
import shading { Quad, Rgb, Rgba, Vec2, exp, noise, rgb, saturate, sin, smoothstep, vec2, white }
import ../framing { trough_depth }
import ../looks { Look }
import ../snapshot { StrawLook }
import ./colors { Point, coverage }
import ./outlines { headroom }

pub const night = rgb(0.003, 0.0048, 0.0103)
const brass = rgb(0.62, 0.4, 0.15)
const soapy_water = rgb(0.012, 0.06, 0.095)

const rail_radius: F32 = 0.75
const wire_radius: F32 = 0.3
const straw_radius: F32 = 1

// ## The light that bubbles cast behind them

pub fn glow_quad(bubble: Look) -> Quad {
  Quad.square(bubble.center, bubble.radius + min(bubble.radius * 2.5, 26))
}

pub fn glow(place: Vec2, bubble: Look) -> Rgba {
  reach = max(glow_quad(bubble).across.x, 1)
  nearness = smoothstep(reach, 0, (place - bubble.center).length())
  colors.of_dye(bubble.dye).with_alpha(nearness * nearness * 0.45)
}

pub fn backdrop(light: Rgb) -> Rgb { night * 1.7 + light * 0.03 }

// ## The trough

// The place whose light is seen here. Under the water, that's a rippling reflection.
pub fn source_of(point: Point, size: Vec2) -> Vec2 {
  depth = max(point.place.y - size.y, 0)
  ripple = noise(vec2(point.place.x * 0.09 + point.time * 0.2, depth * 1.1 - point.time * 0.9))
  point.place + vec2((ripple - 0.5) * depth * 0.7, -2.5 * depth)
}

pub fn under_water(color: Rgb, point: Point, size: Vec2) -> Rgb {
  depth = point.place.y - size.y + 0.3 + 0.15 * sin(point.place.x * 0.23 + point.time * 1.3)
  surface = rgb(0.5, 0.75, 0.85) * exp(-depth.abs() * 4)
  water = soapy_water * exp(-depth.abs() * 0.1) + color * (0.45 * exp(-depth.abs() * 0.22))
  color.mix(water + surface, coverage(-depth, point.size))
}

// ## The frame

pub fn framed(color: Rgb, point: Point, size: Vec2) -> Rgb {
  corner_radius: F32 = 2.5
  half = (size + vec2(0, trough_depth)) / 2
  beyond = ((point.place - half).abs() - half + corner_radius).max(Vec2.zero())
  outside = beyond.length() - corner_radius

  across = saturate(outside / (2 * rail_radius)) * 2 - 1
  polish = 0.55 + 0.45 * sin((point.place.x + point.place.y) * 0.035 + 1).powi(2)
  rail =
    (brass * (1 - 0.85 * across * across) + white * (0.25 * exp(-across * across * 14))) * polish
  color
    .mix(rail, coverage(-outside, point.size))
    .mix(night, coverage(2 * rail_radius - outside, point.size))
}

// A lattice hangs from the top bar. It holds the highest bubbles down, and is open to the air.
pub fn behind_lattice(color: Rgb, point: Point) -> Rgb {
  wire_y = F32(headroom) - wire_radius - 0.15
  zigzag = (point.place.x / 4 - (point.place.x / 4).round()).abs() * 2 * wire_y
  to_strut = max((point.place.y - zigzag).abs() * 0.78 - 0.17, point.place.y - wire_y)
  across = (point.place.y - wire_y) / wire_radius
  wire = brass * (0.9 - 0.5 * saturate(across * across))
  color
    .mix(brass * 0.6, coverage(to_strut, point.size))
    .mix(wire, coverage((across.abs() - 1) * wire_radius, point.size))
}

// ## The spotlight on a wall that's about to burst

pub const spotlight_reach: F32 = 9
const loop_radius: F32 = 4.4

pub fn nearness(place: Vec2, on_wall: Vec2) -> F32 {
  saturate(1 - (place - on_wall).length() / spotlight_reach)
}

// A white loop goes round the wall, and the rest is dimmed. The light comes back in time for the
// burst.
pub fn spotlit(color: Rgb, point: Point, near: F32, seconds_left: F32) -> Rgb {
  outside = (1 - near) * spotlight_reach - loop_radius
  dimming = 0.8 * smoothstep(0, 1, seconds_left) * smoothstep(0, 2, outside)
  line = coverage(outside.abs() - max(0.32, point.size * 0.7), point.size)
  color.mix(night, dimming).mix(white, line)
}

// ## The straws

pub fn straw_quad(straw: StrawLook, size: Vec2) -> Quad {
  foot = vec2(straw.tip.x, size.y + trough_depth)
  Quad.rectangle(straw.tip.mix(foot, 0.5), vec2(4 * straw_radius, foot.y - straw.tip.y), 0)
}

// It's a paper straw, with a stripe of the color that it blows.
pub fn straw_color(point: Point, straw: StrawLook, size: Vec2) -> Rgba {
  offset = (point.place - straw.tip) / straw_radius
  stripe = smoothstep(-0.3, 0.3, sin((offset.y + offset.x * 0.8) * 1.7))
  paper = (white * 0.9).mix(colors.of_dye(straw.dye), stripe)
  lit = paper * saturate(1 - 0.5 * (offset.x + 0.3).powi(2))
  sunk = smoothstep(-0.5, 0.5, point.place.y - size.y) * 0.7
  outside = max(offset.x.abs() - 1, 0.2 - offset.y) * straw_radius
  lit.mix(soapy_water, sunk).with_alpha(coverage(outside, point.size))
}
