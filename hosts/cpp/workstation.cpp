// A small caller: it matches the pieces of a simulated ceiling, and prints the table.
#include <cinttypes>
#include <cstdio>

#include "ceiling.hpp"

static void print_stretch(const fresco_Stretch &stretch) {
  std::printf("%5" PRId64 " %4" PRId64 "-%-4" PRId64, stretch.fragment, stretch.first_edge,
              stretch.last_edge);
}

int main() {
  const Ceiling ceiling(3, 2, 1);
  const std::vector<fresco_Join> joins = ceiling.trays().find_joins(fresco_default_settings(), 20);

  std::puts("fixed   edges  moved   edges  degrees  shift x  shift y score contact   gap color overlap");
  for (const fresco_Join &join : joins) {
    print_stretch(join.fixed);
    print_stretch(join.moved);
    std::printf("%7.1f %8.1f %8.1f %5.1f %7.0f %5.2f %5.1f %7.2f  %s\n",
                join.placement.rotation * 180 / std::numbers::pi, join.placement.shift.x,
                join.placement.shift.y, join.score, join.contact_length, join.mean_gap,
                join.color_difference, join.overlap, ceiling.is_true(join) ? "true" : "false");
  }
}
