// The colors that the picture's parts share.
import shading { Rgb, Vec2, cos, direction, rgb, smoothstep, white }

// A pixel of the picture. Its place and size are in cells, and the time is in seconds.
pub data Point { place: Vec2, size: F32, time: F32 }

// The dye's hue in Oklab, where all hues look equally bright. Yellows are lifted, or they'd be
// olive.
pub fn of_dye(dye: Vec2) -> Rgb {
  hue = dye.normalize_or_zero() * 0.17
  light = lightness(dye)
  long = (light + 0.3963 * hue.x + 0.2158 * hue.y).powi(3)
  medium = (light - 0.1056 * hue.x - 0.0639 * hue.y).powi(3)
  short = (light - 0.0895 * hue.x - 1.2915 * hue.y).powi(3)
  color = rgb(4.0767, -1.2684, -0.0042) * long
    + rgb(-3.3077, 2.6098, -0.7034) * medium
    + rgb(0.2310, -0.3413, 1.7076) * short
  color.map(channel => max(channel, 0.01))
}

pub fn lightness(dye: Vec2) -> F32 {
  0.75 + 0.13 * smoothstep(0.55, 1, dye.normalize_or_zero().dot(direction(1.8)))
}

// A color as it looks through a greater depth. Yellow turns amber, since a dark yellow is muddy.
pub fn deepened(color: Rgb) -> Rgb {
  yellowness = smoothstep(0.2, 0.6, min(color.r, color.g) - color.b)
  color * (color * 0.5 + 0.6) * white.mix(rgb(1.8, 1.1, 1), yellowness)
}

// The light that a soap film reflects. Its thickness is in wavelengths of red light.
pub fn of_film(thickness: F32) -> Rgb {
  rgb(1, 1.2, 1.42).map(frequency => 0.5 - 0.5 * cos(6.2832 * frequency * thickness))
}

// How much of a pixel of this size a shape covers, given the distance outside the shape's edge.
pub fn coverage(distance: F32, pixel_size: F32) -> F32 {
  smoothstep(0.7 * pixel_size, -0.7 * pixel_size, distance)
}
