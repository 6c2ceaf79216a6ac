// Scores a seam by its gaps, its colors and its shape.

import ./geometry { Point }
import ./paint { color_difference }
import ./seam { Pair, Seam }

// Any two straight edges fit, so a straight seam earns only this share of its score.
const straight_share = 0.5

// A seam whose normals have this variance, or wander by about 10 degrees, earns half of the rest.
const half_locked_variance = 0.03

pub data Rating { score: F64, color_difference: F64 }

pub fn rate(pair: Pair, seam: Seam) -> Rating {
  var closeness = 0.0, colors = 0.0, normals = Point.zero()
  for contact in seam.contacts {
    sample = pair.first.at(contact.first)
    closeness += pair.closeness(contact)
    colors += color_difference(sample.paint, pair.second.at(contact.second).paint)
    normals += sample.normal
  }

  count = F64(seam.contacts.size)
  gap_factor = (closeness / count).powi(2)
  color_factor = 1.0 - colors / count / pair.settings.max_color_difference
  Rating {
    score: pair.contact_length(seam) * gap_factor * color_factor * shape_factor(normals / count),
    color_difference: colors / count,
  }
}

fn shape_factor(mean_normal: Point) -> F64 {
  variance = 1.0 - mean_normal.length_squared()
  straight_share + (1.0 - straight_share) * variance / (variance + half_locked_variance)
}
