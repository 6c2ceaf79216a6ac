// Compares colors roughly as an eye does.

import vectors

// A color in sRGB.
pub data Color { red: u8, green: u8, blue: u8 }

// A color in CIELAB, with L*, a* and b* as x, y and z.
pub type Lab = vectors.Vec3<F64>

// Paint may differ by this share of max_color_difference just from fading. It's a little over half,
// so that grain doesn't take paint that has faded by half over the line.
pub const max_fading = 0.55

pub fn Color.lab(self) -> Lab {
  (r, g, b) = (linear_light(@red), linear_light(@green), linear_light(@blue))

  // These are CIE XYZ, as shares of the D65 white.
  x = perceived((0.4124564 * r + 0.3575761 * g + 0.1804375 * b) / 0.95047)
  y = perceived(0.2126729 * r + 0.7151522 * g + 0.072175 * b)
  z = perceived((0.0193339 * r + 0.119192 * g + 0.9503041 * b) / 1.08883)
  vectors.vec3(116.0 * y - 16.0, 500.0 * (x - y), 200.0 * (y - z))
}

// Returns the CIE 1976 delta E. About 2 is just noticeable, and from black to white is 100.
pub fn color_difference(first: Lab, second: Lab) -> F64 { (first - second).length() }

fn linear_light(channel: u8) -> F64 {
  level = F64(channel) / 255.0
  if level <= 0.04045 { level / 12.92 } else { ((level + 0.055) / 1.055).pow(2.4) }
}

fn perceived(light: F64) -> F64 {
  if light > 216.0 / 24389.0 { light.cbrt() } else { light * 841.0 / 108.0 + 4.0 / 29.0 }
}
