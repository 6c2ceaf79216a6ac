// Scores a seam by its gaps, its colors and its shape.

import ./geometry { Point }
import ./paint { color_difference }
import ./seam { Pair, Seam }
import ./settings { Settings }

// Any two straight edges fit, so a straight seam earns only this share of its score.
const straight_share = 0.5

// A seam whose normals have this variance, or wander by about 10 degrees, earns half of the rest.
const half_locked_variance = 0.03

pub data Rating { score: F64, color_difference: F64 }

// The sums over some contacts, which may belong to several seams.
pub data Tally {
  count: F64 = 0.0,
  closeness: F64 = 0.0,
  colors: F64 = 0.0,
  normals: Point = Point.zero(),
}

pub fn rate(pair: Pair, seam: Seam) -> Rating { Tally.of(pair, seam).rating(pair.settings) }

pub fn Tally.of(pair: Pair, seam: Seam) -> Tally {
  var tally = Tally { count: F64(seam.contacts.size) }
  for contact in seam.contacts {
    sample = pair.first.at(contact.first)
    tally.closeness += pair.closeness(contact)
    tally.colors += color_difference(sample.paint, pair.second.at(contact.second).paint)
    tally.normals += sample.normal
  }

  tally
}

// Adds another seam, whose normals are first turned by this cosine and sine to the total's axes.
pub fn Tally.add(edit self, other: Tally, turn: Point) {
  @count += other.count
  @closeness += other.closeness
  @colors += other.colors
  @normals += other.normals.rotate(turn)
}

pub fn Tally.contact_length(self, settings: Settings) -> F64 { @count * settings.sample_spacing }

pub fn Tally.rating(self, settings: Settings) -> Rating {
  gap_factor = (@closeness / @count).powi(2)
  color_factor = 1.0 - @colors / @count / settings.max_color_difference
  Rating {
    score: @contact_length(settings) * gap_factor * color_factor * shape_factor(@normals / @count),
    color_difference: @colors / @count,
  }
}

fn shape_factor(mean_normal: Point) -> F64 {
  variance = 1.0 - mean_normal.length_squared()
  straight_share + (1.0 - straight_share) * variance / (variance + half_locked_variance)
}
