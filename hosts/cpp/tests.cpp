// Tests the built library as the workstation sees it. The rules are checked here with geometry that
// shares nothing with the library's.
#include <cstring>
#include <future>

#include "checks.hpp"

static std::vector<int64_t> edges_of(const Ceiling &ceiling, const fresco_Stretch &stretch) {
  const int64_t count = std::ssize(ceiling.pieces.at(stretch.fragment).outline);
  for (int64_t edge : {stretch.first_edge, stretch.last_edge}) {
    expect(0 <= edge && edge < count, "a stretch is on its outline");
  }
  std::vector<int64_t> edges = {stretch.first_edge};
  while (edges.back() != stretch.last_edge) edges.push_back((edges.back() + 1) % count);
  return edges;
}

static bool share_an_edge(const Ceiling &ceiling, const fresco_Stretch &a, const fresco_Stretch &b) {
  if (a.fragment != b.fragment) return false;
  const std::vector<int64_t> edges = edges_of(ceiling, a);
  return std::ranges::find_first_of(edges, edges_of(ceiling, b)) != edges.end();
}

static Complex along_edge(const Outline &outline, size_t edge, double share) {
  const Point a = outline[edge], b = outline[(edge + 1) % outline.size()];
  return {std::lerp(a.x, b.x, share), std::lerp(a.y, b.y, share)};
}

static double edge_distance(const Outline &first, size_t i, const Outline &second, size_t j) {
  double least = INFINITY;
  for (double s = 0; s <= 1; s += 0.125) {
    for (double t = 0; t <= 1; t += 0.125) {
      least = std::min(least, std::norm(along_edge(first, i, s) - along_edge(second, j, t)));
    }
  }
  return std::sqrt(least);
}

static void check_join(const Ceiling &ceiling, const fresco_Settings &settings, const fresco_Join &join) {
  expect(join.fixed.fragment < join.moved.fragment, "no fragment is matched with itself");
  const Outline &fixed = ceiling.pieces.at(join.fixed.fragment).outline;
  const Outline moved = placed(ceiling.pieces.at(join.moved.fragment).outline, join.placement);
  expect(join.overlap <= settings.overlap_allowance, "the overlap is within the allowance");
  expect(std::abs(scanned_overlap(fixed, moved) - join.overlap) < scan_error, "the overlap is real");
  expect(join.contact_length >= settings.min_contact_length, "the contact is long enough");
  expect(join.mean_gap <= settings.max_gap, "the edges are close enough");
  expect(join.color_difference <= settings.max_color_difference, "the colors are close enough");

  // Samples in contact may be out of step, and then drawn apart by half of max_gap.
  const double reach = 1.5 * settings.max_gap + settings.sample_spacing;
  for (int64_t end : {join.moved.first_edge, join.moved.last_edge}) {
    const auto is_near = [&](int64_t edge) { return edge_distance(fixed, edge, moved, end) < reach; };
    expect(std::ranges::any_of(edges_of(ceiling, join.fixed), is_near), "the two stretches meet");
  }
}

// Finds a ceiling's joins, and checks every rule on them.
static Joins checked_joins(const Ceiling &ceiling, const fresco_Settings &settings) {
  const Joins joins = ceiling.trays().find_joins(settings, plenty_of_rows);
  for (size_t row = 0; row < joins.size(); row++) {
    check_join(ceiling, settings, joins[row]);
    for (size_t above = 0; above < row; above++) {
      expect(joins[above].score >= joins[row].score, "the table is ranked");
      expect(!share_an_edge(ceiling, joins[above].fixed, joins[row].fixed) ||
                 !share_an_edge(ceiling, joins[above].moved, joins[row].moved),
             "no pair of stretches appears twice");
    }
  }
  return joins;
}

// How many of a ceiling's n true joins are in the table's first n rows.
struct Found {
  size_t count;
  double share;
};

static Found true_joins_found(const char *name, const Ceiling &ceiling, const fresco_Settings &settings) {
  Joins joins = checked_joins(ceiling, settings);
  const size_t wanted = ceiling.neighbors.size();
  joins.resize(std::min(joins.size(), wanted));
  const size_t found = std::ranges::count_if(joins, [&](auto &join) { return ceiling.is_true(join); });
  std::printf("%s: %zu pieces, %zu of %zu true joins\n", name, ceiling.pieces.size(), found, wanted);
  return {found, double(found) / double(wanted)};
}

static void true_joins_head_the_table() {
  const fresco_Settings usual = fresco_default_settings();
  const Found unworn = true_joins_found("unworn", Ceiling(10, 10, 11, no_damage), usual);
  expect(unworn.share == 1, "clean breaks are found");

  const Found worn = true_joins_found("worn", Ceiling(25, 20, 12), usual);
  expect(worn.share > 0.93, "worn breaks are found");

  const Found plain = true_joins_found("one color", Ceiling(10, 10, 13, {.is_plain = true}), usual);
  expect(plain.share > 0.75, "most breaks are found by shape alone");

  fresco_Settings loose = usual;
  loose.max_gap = 2;
  const Found badly_worn = true_joins_found("badly worn", Ceiling(10, 10, 14, heavy_damage), loose);
  expect(badly_worn.share > 0.8, "badly worn breaks are found with a wider gap");

  fresco_Settings strict = usual;
  strict.overlap_allowance = 0;
  const Found apart = true_joins_found("no overlap", Ceiling(10, 10, 15), strict);
  expect(apart.share > 0.9, "worn breaks are found with no overlap at all");

  // These five ceilings got this many from the search by runs of turns, before spans were added for
  // nicks and steps. Finding such breaks mustn't lower the total.
  constexpr size_t found_by_runs_alone = 2334;
  expect(unworn.count + worn.count + plain.count + badly_worn.count + apart.count >= found_by_runs_alone,
         "a change to the search may trade joins between ceilings, but not lose them");
}

static void poor_joins_keep_the_rules_too() {
  fresco_Settings lenient = fresco_default_settings();
  lenient.min_score = 0;
  lenient.min_contact_length = 5;
  lenient.overlap_allowance = 1;
  expect(checked_joins(Ceiling(5, 4, 16, {.is_plain = true}), lenient).size() > 200,
         "lenient settings give many joins");
}

static double distance_to(const Outline &outline, Complex spot) {
  double least = INFINITY;
  for (size_t edge = 0; edge < outline.size(); edge++) {
    const Complex start = along_edge(outline, edge, 0), end = along_edge(outline, edge, 1);
    const double share = std::clamp(((spot - start) / (end - start)).real(), 0.0, 1.0);
    least = std::min(least, std::norm(spot - along_edge(outline, edge, share)));
  }
  return std::sqrt(least);
}

// Compares the true rows' gaps with the distance between their outlines. Returns the mean error.
static double gap_error(const fresco_Settings &settings) {
  // With no chips, a stretch is in contact from end to end.
  const Ceiling ceiling(6, 6, 19, {.chip_depth = 0});
  Joins joins = checked_joins(ceiling, settings);
  std::erase_if(joins, [&](auto &join) { return !ceiling.is_true(join); });
  expect(joins.size() > 75, "there are gaps to measure");
  double total_error = 0;
  for (const fresco_Join &join : joins) {
    const Outline &fixed = ceiling.pieces[join.fixed.fragment].outline;
    const Outline moved = placed(ceiling.pieces[join.moved.fragment].outline, join.placement);

    // This measures at the points between the stretch's edges. The library also counts a few
    // wide gaps beyond them, where a broken corner leads away from the seam.
    const std::vector<int64_t> edges = edges_of(ceiling, join.moved);
    double total = 0;
    for (size_t at = 1; at < edges.size(); at++) total += distance_to(fixed, along_edge(moved, edges[at], 0));
    const double error = std::abs(total / double(edges.size() - 1) - join.mean_gap);
    expect(error < 0.08, "each row's gap is real");
    total_error += error;
  }
  return total_error / double(joins.size());
}

static void a_rows_gap_is_the_one_at_its_placement() {
  fresco_Settings settings = fresco_default_settings();
  for (double allowance : {5, 0}) {
    settings.overlap_allowance = allowance;
    expect(gap_error(settings) < 0.025, "the rows' gaps are close on average");
  }

  // From further off, the nearest point of a rough edge is more often a bump to one side.
  settings = fresco_default_settings();
  settings.seam_width = 0.8;
  expect(gap_error(settings) < 0.04, "the gaps of rows that stand back are close on average");
}

static void a_mirrored_piece_loses_its_joins() {
  const fresco_Settings settings = fresco_default_settings();
  Ceiling ceiling(3, 3, 17, no_damage);
  const int64_t middle = 4;
  const auto has_middle = [](const fresco_Join &join) {
    return join.fixed.fragment == middle || join.moved.fragment == middle;
  };
  expect(std::ranges::count_if(checked_joins(ceiling, settings), has_middle) == 6,
         "the middle piece joins its six neighbors");

  for (Point &point : ceiling.pieces[middle].outline) point.x = -point.x;
  expect(std::ranges::none_of(checked_joins(ceiling, settings), has_middle),
         "the middle piece's mirror image joins nothing");
}

static void callers_on_several_threads_get_the_same_best_rows() {
  const Trays trays = Ceiling(6, 6, 18).trays();
  const auto best = [&](size_t rows) { return trays.find_joins(fresco_default_settings(), rows); };
  const Joins all = best(plenty_of_rows);

  std::map<size_t, std::future<Joins>> calls;
  for (size_t rows : {1, 5, 20, 50}) calls[rows] = std::async(std::launch::async, best, rows);
  for (auto &[rows, call] : calls) {
    const Joins joins = call.get();
    expect(joins.size() == rows && std::memcmp(joins.data(), all.data(), rows * sizeof all[0]) == 0,
           "a short table is the start of the whole one");
  }
  expect(best(0).empty(), "a table may have no rows");
}

static void bad_input_is_refused_with_a_reason() {
  Trays trays;
  expect(trays.find_joins(fresco_default_settings(), 5).empty(), "empty trays have no joins");

  trays.add({{0, 0}, {9, 9}, {9, 0}, {0, 5}}, std::vector<fresco_Color>(4), 10);
  std::string reason;
  try {
    trays.find_joins(fresco_default_settings(), 5);
  } catch (const std::invalid_argument &error) {
    reason = error.what();
  }
  expect(reason == "fragment 0 has an outline that crosses itself", "a bow tie is refused");
}

int main() {
  true_joins_head_the_table();
  poor_joins_keep_the_rules_too();
  a_rows_gap_is_the_one_at_its_placement();
  a_mirrored_piece_loses_its_joins();
  callers_on_several_threads_get_the_same_best_rows();
  bad_input_is_refused_with_a_reason();
}
