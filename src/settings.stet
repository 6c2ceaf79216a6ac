// What the workstation may tune. Lengths are in millimeters.
pub data Settings {
  // The distance between the samples that are taken around each outline. Halving it makes the
  // search four times as long.
  sample_spacing: F64 = 1.0,
  // The most area, in mm², that two joined pieces may share. It may be 0.
  overlap_allowance: F64 = 5.0,
  // Worn edges count as being in contact where they're no further apart than this.
  max_gap: F64 = 1.0,
  // The longest chip that a seam may pass over without contact, measured in a straight line from
  // where the contact was lost. It may be 0.
  max_chip_length: F64 = 15.0,
  // The least contact that a join needs.
  min_contact_length: F64 = 25.0,
  // The most that the paint may differ across a seam on average, as a CIE 1976 delta E. Infinity
  // ignores the colors.
  max_color_difference: F64 = 20.0,
  // Pieces whose thicknesses differ by more than this aren't compared. It may be 0 or infinity.
  max_thickness_difference: F64 = 3.0,
  // Joins that score less than this aren't proposed. It may be 0, which is slower.
  min_score: F64 = 12.0,
  // The most samples that one outline may need. Comparing two outlines takes the product of their
  // samples, so this catches a mistake in the units before it takes hours. Anything over ten
  // million counts as ten million.
  max_samples: Int = 20_000,
  // Two placements of a pair of fragments are the same if, with the lower-numbered one held still,
  // no point of the other differs by more than this. find_joins doesn't read it.
  same_placement_distance: F64 = 5.0,
  // A row stands its moved piece back from the closest fit by up to this, to leave room for the
  // plaster that wore away. It's from 0 to max_gap. Confirmed rows are laid out as they're given.
  seam_width: F64 = 0.0,
}

pub type Setting =
  | sample_spacing
  | overlap_allowance
  | max_gap
  | max_chip_length
  | min_contact_length
  | max_color_difference
  | max_thickness_difference
  | min_score
  | max_samples
  | same_placement_distance
  | seam_width

// Every test here is false of a NaN.
pub fn Settings.is_in_range(self, setting: Setting) -> Bool {
  match setting {
    :sample_spacing => 0.0 < @sample_spacing < F64.infinity()
    :overlap_allowance => 0.0 <= @overlap_allowance < F64.infinity()
    :max_gap => 0.0 < @max_gap < F64.infinity()
    :max_chip_length => 0.0 <= @max_chip_length < F64.infinity()
    :min_contact_length => 0.0 < @min_contact_length < F64.infinity()
    :max_color_difference => 0.0 < @max_color_difference
    :max_thickness_difference => 0.0 <= @max_thickness_difference
    :min_score => 0.0 <= @min_score < F64.infinity()
    :max_samples => 0 < @max_samples
    :same_placement_distance => 0.0 < @same_placement_distance < F64.infinity()
    :seam_width => 0.0 <= @seam_width <= @max_gap
  }
}
