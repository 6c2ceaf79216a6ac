// Tests fresco_assemble on simulated ceilings, and measures what MEASUREMENTS.md says of it.
#include <chrono>
#include <cstring>
#include <future>

#include "rounds.hpp"

// Counts the true joins whose two pieces are in one group, and lie there as they did on the ceiling.
static size_t joins_made(const Ceiling &ceiling, const Round &round) {
  return std::ranges::count_if(ceiling.neighbors, [&](auto pair) {
    const fresco_LaidFragment &fixed = round.layout[pair.first], &moved = round.layout[pair.second];
    fresco_Join join = ceiling.true_join(pair.first, pair.second);
    join.placement = then(moved.placement, inverse(fixed.placement));
    return fixed.group == moved.group && ceiling.is_true(join);
  });
}

static size_t group_count(const Round &round) {
  std::set<int64_t> groups;
  for (const fresco_LaidFragment &laid : round.layout) groups.insert(laid.group);
  return groups.size();
}

// Tries every row of every table, until one is empty. Returns the share of the true joins made.
static double share_made(const char *name, const Ceiling &ceiling, const fresco_Settings &settings) {
  std::printf("%s, %zu true joins:\n", name, ceiling.neighbors.size());
  Decisions decisions;
  Round round = ceiling.trays().assemble(settings, decisions, plenty_of_rows);
  for (int number = 1; !round.joins.empty(); number++) {
    expect(number < 20, "the rounds come to an end");
    for (const fresco_Join &join : round.joins) {
      (ceiling.is_true(join) ? decisions.confirmed : decisions.rejected).push_back(join);
    }
    round = checked_round(ceiling, settings, decisions);
    std::printf("  after round %d: %zu rows confirmed, %zu joins made, %zu groups\n", number,
                decisions.confirmed.size(), joins_made(ceiling, round), group_count(round));
  }
  return double(joins_made(ceiling, round)) / double(ceiling.neighbors.size());
}

static void later_rounds_find_more() {
  const fresco_Settings usual = fresco_default_settings();
  expect(share_made("worn", Ceiling(10, 10, 12), usual) > 0.97, "a worn ceiling is put together");
  expect(share_made("one color", Ceiling(10, 10, 13, {.is_plain = true}), usual) > 0.9,
         "a ceiling of one color is put together");
  expect(share_made("badly worn", Ceiling(10, 10, 14, heavy_damage), usual) > 0.85,
         "a badly worn ceiling is put together");
  expect(share_made("half size", Ceiling(10, 10, 20, {.noise = 0.2, .wear = 0.8}).scale(0.5), usual) > 0.9,
         "pieces that often touch too briefly are put together");
  expect(share_made("small", Ceiling(10, 10, 20, {.noise = 0.2, .wear = 0.8}).scale(0.4), usual) > 0.85,
         "pieces that mostly touch too briefly are put together");
}

static void pieces_are_found_for_their_holes() {
  const fresco_Settings usual = fresco_default_settings();
  const Ceiling unworn(14, 14, 21, no_damage);
  const Ceiling worn(14, 14, 22), badly_worn(14, 14, 23, heavy_damage);
  expect(share_of_holes("unworn", unworn, usual) > 0.95, "clean holes are filled");
  expect(share_of_holes("worn", worn, usual) > 0.7, "most worn holes are filled");

  fresco_Settings generous = usual;
  generous.overlap_allowance = 10;
  expect(share_of_holes("worn, allowance 10", worn, generous) > 0.95, "a larger allowance fills more");

  fresco_Settings loose = usual;
  loose.max_gap = 2;
  expect(share_of_holes("badly worn, gap 2", badly_worn, loose) > 0.1, "some badly worn holes are filled");
  loose.overlap_allowance = 30;
  expect(share_of_holes("badly worn, gap 2, allowance 30", badly_worn, loose) > 0.8,
         "a large allowance fills most badly worn holes");
}

static void five_hundred_pieces_take_seconds() {
  const Ceiling ceiling(25, 20, 12);
  const Joins joins = true_joins(ceiling, fresco_default_settings());
  for (int64_t size : {2, 100, 500}) {
    Decisions decisions = {joins, {}};
    std::erase_if(decisions.confirmed,
                  [&](auto &join) { return join.fixed.fragment / size != join.moved.fragment / size; });

    const auto start = std::chrono::steady_clock::now();
    const Round round = ceiling.trays().assemble(fresco_default_settings(), decisions, plenty_of_rows);
    const std::chrono::duration<double> time = std::chrono::steady_clock::now() - start;
    const double misfit = std::ranges::max(round.misfits);
    std::printf("500 pieces in %zu groups: %.1f s, misfits up to %.2f mm\n", group_count(round), time.count(), misfit);
    expect(time.count() < 90, "500 pieces take seconds, even on a busy machine");
    expect(misfit < 1.5, "the rings' errors don't add up");
  }
}

static bool are_same(const Joins &one, const Joins &other) {
  return one.size() == other.size() && std::memcmp(one.data(), other.data(), one.size() * sizeof one[0]) == 0;
}

static void callers_on_several_threads_get_the_same_best_rows() {
  const Trays trays = Ceiling(6, 6, 18, {.is_plain = true}).trays();
  const fresco_Settings settings = fresco_default_settings();
  const Joins first = trays.find_joins(settings, plenty_of_rows);
  expect(are_same(trays.assemble(settings, {}, plenty_of_rows).joins, first),
         "with no decisions, the table is the first call's");

  const Decisions decisions = {{first.begin(), first.begin() + 10}, {first.end() - 10, first.end()}};
  const auto best = [&](size_t rows) { return trays.assemble(settings, decisions, rows).joins; };
  const Joins all = best(plenty_of_rows);
  expect(all.size() > 20, "there are rows to compare");
  std::map<size_t, std::future<Joins>> calls;
  for (size_t rows : {1, 5, 20}) calls[rows] = std::async(std::launch::async, best, rows);
  for (auto &[rows, call] : calls) {
    expect(are_same(call.get(), {all.begin(), all.begin() + rows}), "a short table is the start of the whole one");
  }
}

static void a_bad_row_is_refused_with_a_reason() {
  expect(Trays().assemble(fresco_default_settings(), {}, 5).joins.empty(), "empty trays have no joins");

  const Ceiling ceiling(2, 1, 1);
  std::string reason;
  try {
    ceiling.trays().assemble(fresco_default_settings(), {{}, {ceiling.true_join(1, 1)}}, 5);
  } catch (const std::invalid_argument &error) {
    reason = error.what();
  }
  expect(reason == "rejected row 0 names one fragment twice", "a bad row is refused");
}

int main() {
  later_rounds_find_more();
  pieces_are_found_for_their_holes();
  five_hundred_pieces_take_seconds();
  callers_on_several_threads_get_the_same_best_rows();
  a_bad_row_is_refused_with_a_reason();
}
