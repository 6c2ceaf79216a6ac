// A small caller: it matches the pieces of a simulated ceiling, and plays a conservator who tries
// the best few rows of each table, until there are none left.
#include <cinttypes>
#include <cstdio>

#include "ceiling.hpp"

constexpr size_t rows_per_round = 4;

static void print_stretch(const fresco_Stretch &stretch) {
  std::printf("%5" PRId64 " %4" PRId64 "-%-4" PRId64, stretch.fragment, stretch.first_edge,
              stretch.last_edge);
}

static void print_table(const Ceiling &ceiling, const Joins &joins) {
  std::puts("fixed   edges  moved   edges  degrees  shift x  shift y score contact   gap color overlap");
  for (const fresco_Join &join : joins) {
    print_stretch(join.fixed);
    print_stretch(join.moved);
    std::printf("%7.1f %8.1f %8.1f %5.1f %7.0f %5.2f %5.1f %7.2f  %s\n",
                join.placement.rotation * 180 / std::numbers::pi, join.placement.shift.x,
                join.placement.shift.y, join.score, join.contact_length, join.mean_gap,
                join.color_difference, join.overlap, ceiling.is_true(join) ? "true" : "false");
  }
}

static void print_layout(const Round &round) {
  std::puts("fragment group degrees  shift x  shift y overlap");
  for (size_t fragment = 0; fragment < round.layout.size(); fragment++) {
    const auto &[group, placement, overlap] = round.layout[fragment];
    std::printf("%8zu %5" PRId64 " %7.1f %8.1f %8.1f %7.2f\n", fragment, group,
                placement.rotation * 180 / std::numbers::pi, placement.shift.x, placement.shift.y, overlap);
  }
  std::printf("Misfits:");
  for (double misfit : round.misfits) std::printf(" %.2f", misfit);
  std::puts("");
}

int main() {
  const Ceiling ceiling(3, 3, 1);
  const Trays trays = ceiling.trays();
  const fresco_Settings settings = fresco_default_settings();

  Decisions decisions;
  Round round = trays.assemble(settings, decisions, rows_per_round);
  for (int number = 1; !round.joins.empty(); number++) {
    std::printf("Round %d\n", number);
    print_table(ceiling, round.joins);
    for (const fresco_Join &join : round.joins) {
      (ceiling.is_true(join) ? decisions.confirmed : decisions.rejected).push_back(join);
    }
    round = trays.assemble(settings, decisions, rows_per_round);
  }
  print_layout(round);
}
