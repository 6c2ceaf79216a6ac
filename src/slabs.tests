// A slab that's broken in two, for the other tests to put together.

import math { tau }
import random
import ./fragments { Fragments }
import ./geometry { Placement, Point, point }
import ./paint { Color }
import ./rim { Rim }

pub const ochre = Color { red: 200, green: 150, blue: 60 }
pub const blue = Color { red: 40, green: 70, blue: 170 }
const green = Color { red: 20, green: 110, blue: 70 }

// A break has a point for each millimeter of x, from 0 to this.
pub const slab_width = 80

pub data Shard { outline: List<Point>, colors: List<Color>, thickness: F64 = 10.0 }

// Returns the lower and upper halves where they lay. Each outline runs counterclockwise and begins
// with the break, which is ochre. The halves' other sides have different colors.
pub fn broken_slab(seed: Int) -> (Shard, Shard) {
  var rng = random.new(seed), crack = List<Point>(), y = 0.0, slope = 0.0
  for x in 0..=slab_width {
    crack.push(point(F64(x), y))
    slope = 0.7 * slope + 0.4 * rng.normal() - 0.02 * y
    y += slope
  }

  (half_slab(crack.reversed(), -40.0, blue), half_slab(crack, 40.0, green))
}

fn half_slab(crack: [Point], far_y: F64, color: Color) -> Shard {
  (start, end) = (crack[0], crack[slab_width])
  inward = point(0.0, far_y.sign())
  Shard {
    outline: crack + [end + inward, point(end.x, far_y), point(start.x, far_y), start + inward],
    colors: List.filled(crack.size, ochre) + [color; 4],
  }
}

pub fn somewhere_on_a_tray(seed: Int) -> Placement {
  var rng = random.stream(seed, 1)
  Placement { rotation: tau * rng.float(), shift: point(rng.float(), rng.float()) * 900.0 }
}

pub fn Shard.moved(self, placement: Placement) -> Shard {
  Shard { ..self, outline: placement.apply(@outline) }
}

// Returns the same shard, with its outline beginning at another of its points.
pub fn Shard.starting_at(self, at: Int) -> Shard {
  Shard { ..self, outline: @outline[at..] + @outline[..at], colors: @colors[at..] + @colors[..at] }
}

// Returns an upper half that has lost a chip 3 mm deep from its break, between two values of x.
pub fn Shard.chipped(self, from: Int, to: Int) -> Shard {
  var outline = @outline
  for x in from..to { outline[x].y += 3.0 }
  Shard { ..self, outline }
}

// Returns an upper half that has lost a chip with upright walls, between two values of x.
pub fn Shard.notched(self, from: Int, to: Int, depth: F64) -> Shard {
  floor = @outline[from..=to].map(spot => spot + point(0.0, depth))
  Shard {
    ..self,
    outline: @outline[..=from] + floor + @outline[to..],
    colors: @colors[..=from] + @colors[from..=to] + @colors[to..],
  }
}

// Returns an upper half whose break has lost from 0 to 0.5 mm, in gentle waves.
pub fn Shard.worn(self) -> Shard {
  var outline = @outline
  for x in 0..=slab_width { outline[x].y += 0.25 + 0.25 * (F64(x) / 4.0).sin() }
  Shard { ..self, outline }
}

// Returns a half that's all ochre, and whose two straight sides reach this far from the break.
pub fn Shard.sawn(self, length: F64) -> Shard {
  var outline = @outline
  for corner in [slab_width + 2, slab_width + 3] {
    outline[corner].y = outline[corner].y.sign() * length
  }

  Shard { ..self, outline, colors: outline.map(_ => ochre) }
}

pub fn Shard.rim(self) -> Rim { Rim(@outline, @colors, 1.0) }

// Owns the arrays that a Fragments borrows.
pub type Packed {
  points: List<Point>,
  colors: List<Color>,
  starts: List<u32>,
  thicknesses: List<F64>,
}

pub fn pack(shards: [Shard]) -> Packed {
  Packed {
    points: shards.flat_map(shard => shard.outline),
    colors: shards.flat_map(shard => shard.colors),
    starts: List.filled_by(shards.size, k => u32(shards[..k].sum(shard => shard.outline.size))),
    thicknesses: shards.map(shard => shard.thickness),
  }
}

pub fn Packed.fragments(self) -> Fragments {
  Fragments { points: @points, colors: @colors, starts: @starts, thicknesses: @thicknesses }
}
