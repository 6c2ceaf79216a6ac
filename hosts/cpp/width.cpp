// Tests the seam width on simulated ceilings, and measures what MEASUREMENTS.md says of it.
#include "rounds.hpp"

static void a_seam_width_leaves_room_in_the_holes() {
  fresco_Settings settings = fresco_default_settings();
  settings.seam_width = 0.4;
  expect(share_of_holes("worn, width 0.4", Ceiling(14, 14, 22), settings) > 0.95, "worn holes are filled");

  settings.max_gap = 2;
  settings.seam_width = 1;
  expect(share_of_holes("badly worn, gap 2, width 1", Ceiling(14, 14, 23, heavy_damage), settings) > 0.9,
         "badly worn holes are filled, with the usual allowance");
}

// Returns how far a ceiling's true rows put their pieces from where they lay, on average.
static double mean_miss(const Ceiling &ceiling, double seam_width) {
  fresco_Settings settings = fresco_default_settings();
  settings.seam_width = seam_width;
  const Joins joins = true_joins(ceiling, settings);
  double total = 0;
  for (const fresco_Join &join : joins) {
    const fresco_Placement truth = ceiling.true_join(join.fixed.fragment, join.moved.fragment).placement;
    total += distance(ceiling.pieces[join.moved.fragment].outline, join.placement, truth);
  }
  std::printf("width %.1f: rows miss by %.2f mm\n", seam_width, total / double(joins.size()));
  return total / double(joins.size());
}

static void the_width_that_wore_away_is_truest() {
  // Each edge has lost 0.2 mm on average.
  const Ceiling ceiling(6, 6, 19);
  const double miss = mean_miss(ceiling, 0.4);
  expect(miss < mean_miss(ceiling, 0) && miss < mean_miss(ceiling, 0.8), "the width that wore away misses by least");
}

int main() {
  a_seam_width_leaves_room_in_the_holes();
  the_width_that_wore_away_is_truest();
}
