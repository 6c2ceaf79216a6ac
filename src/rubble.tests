// Awkward fragments that the library has to accept, for the other tests to use.

import math { tau }
import random
import ./geometry { Point, point }
import ./paint { Color }
import ./settings { Settings }
import ./shapes { rectangle, star }
import ./slabs { Shard, ochre, somewhere_on_a_tray }

pub type Shape = jagged | round | comb | sliver | ring | crumb

pub type Tracings = Int where 0 <= it <= 6

pub data Rubble {
  shape: Shape,
  seed: u16,
  // How often the outline goes out and back along a spur.
  spur_tracings: Tracings = 0,
  repeats_a_point: Bool = false,
  is_clockwise: Bool = false,
  // A piece that isn't scattered keeps its whole coordinates, so many comparisons tie.
  is_scattered: Bool = false,
}

pub type Pile = List<Rubble> where it.size <= 5

// Rubble seldom fits well, so it needs these settings to get rows.
pub const any_contact = Settings { min_score: 0.0, min_contact_length: 1.0 }

pub fn Rubble.shard(self) -> Shard {
  var rng = random.new(@seed)
  var outline = @shape.outline(edit rng)
  at = rng.below(outline.size)
  for _ in 0..@spur_tracings {
    outline.insert(at, outline[at])
    outline.insert(at + 1, outline[at] + point(6.0, 0.0))
  }

  if @repeats_a_point { outline.insert(at, outline[at]) }
  if @is_clockwise { outline.reverse() }

  colors = outline.map(_ => Color { ..ochre, blue: u8(40 + rng.below(40)) })
  shard =
    Shard { outline, colors, thickness: F64(8 + rng.below(5)) }.starting_at(rng.below(outline.size))
  if @is_scattered { shard.moved(somewhere_on_a_tray(@seed)) } else { shard }
}

fn Shape.outline(self, edit rng: random.Rng) -> List<Point> {
  count = 3 + rng.below(10)
  match self {
    :jagged => star(edit rng, count).map(corner => corner / 2.0)
    :round => polygon(3 * count, 12.0)
    :comb => comb(edit rng, count)
    :sliver => rectangle(0.0, 0.0, F64(4 * count), 0.01)
    :crumb => rectangle(0.0, 0.0, F64(count) / 4.0, 1.0)
    :ring => ring(3 * count)
  }
}

// Its hole has a radius of 12 mm. The outline touches itself where it goes in and out again.
pub fn ring(corners: Size) -> List<Point> {
  (outer, inner) = (polygon(corners, 16.0), polygon(corners, 12.0))
  outer + [outer[0], inner[0]] + inner.reversed()
}

pub fn polygon(corners: Size, radius: F64) -> List<Point> {
  List.filled_by(corners, corner => {
    angle = tau * F64(corner) / F64(corners)
    point(angle.cos(), angle.sin()) * radius
  })
}

fn comb(edit rng: random.Rng, teeth: Size) -> List<Point> {
  var outline: List<Point> = [point(0.0, 0.0), point(F64(4 * teeth), 0.0)]
  for tooth in reverse 0..teeth {
    height = F64(1 + 4 * rng.below(3))
    outline.extend([point(F64(4 * tooth + 4), height), point(F64(4 * tooth), height)])
  }

  outline
}
