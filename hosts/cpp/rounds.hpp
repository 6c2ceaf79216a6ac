// What the C++ tests of fresco_assemble share.
#pragma once

#include "checks.hpp"

inline fresco_Placement then(const fresco_Placement &first, const fresco_Placement &next) {
  return {first.rotation + next.rotation, placed({first.shift}, next)[0]};
}

inline fresco_Placement inverse(const fresco_Placement &placement) {
  const Point back = {-placement.shift.x, -placement.shift.y};
  return {-placement.rotation, placed({back}, {-placement.rotation, {0, 0}})[0]};
}

inline bool may_overlap(const Outline &first, const Outline &second) {
  for (double Point::*axis : {&Point::x, &Point::y}) {
    const auto [low, high] = std::ranges::minmax(first, {}, axis);
    const auto [other_low, other_high] = std::ranges::minmax(second, {}, axis);
    if (high.*axis < other_low.*axis || other_high.*axis < low.*axis) return false;
  }
  return true;
}

// Returns where a row puts each fragment of its two groups, in the fixed one's layout.
inline std::map<int64_t, fresco_Placement> glued(const Round &round, const fresco_Join &join) {
  const fresco_LaidFragment &fixed = round.layout.at(join.fixed.fragment);
  const fresco_LaidFragment &moved = round.layout.at(join.moved.fragment);
  const fresco_Placement motion = then(then(inverse(moved.placement), join.placement), fixed.placement);
  std::map<int64_t, fresco_Placement> placements;
  for (int64_t at = 0; at < std::ssize(round.layout); at++) {
    const fresco_LaidFragment &laid = round.layout[at];
    if (laid.group == fixed.group) placements[at] = laid.placement;
    if (laid.group == moved.group) placements[at] = then(laid.placement, motion);
  }
  return placements;
}

inline void check_join(const Ceiling &ceiling, const fresco_Settings &settings, const Decisions &decisions,
                       const Round &round, const fresco_Join &join) {
  const auto group = [&](int64_t fragment) { return round.layout.at(fragment).group; };
  expect(group(join.fixed.fragment) != group(join.moved.fragment), "no group is joined to itself");

  const std::map<int64_t, fresco_Placement> placements = glued(round, join);
  std::vector<Outline> fixed, moved;
  for (const auto &[fragment, placement] : placements) {
    (group(fragment) == group(join.fixed.fragment) ? fixed : moved)
        .push_back(placed(ceiling.pieces[fragment].outline, placement));
  }
  double overlap = 0;
  for (const Outline &one : fixed) {
    for (const Outline &other : moved) {
      if (may_overlap(one, other)) overlap = std::max(overlap, scanned_overlap(one, other));
    }
  }
  expect(join.overlap <= settings.overlap_allowance, "the overlap is within the allowance");
  expect(std::abs(overlap - join.overlap) < scan_error, "the overlap is the groups' largest");

  for (const fresco_Join &rejected : decisions.rejected) {
    const int64_t one = rejected.fixed.fragment, other = rejected.moved.fragment;
    if (!placements.contains(one) || !placements.contains(other) || group(one) == group(other)) continue;
    const fresco_Placement implied = then(placements.at(other), inverse(placements.at(one)));
    expect(distance(ceiling.pieces[other].outline, implied, rejected.placement) > settings.same_placement_distance,
           "a rejected join doesn't come back");
  }
}

inline Round checked_round(const Ceiling &ceiling, const fresco_Settings &settings, const Decisions &decisions) {
  const Round round = ceiling.trays().assemble(settings, decisions, plenty_of_rows);
  for (const fresco_Join &join : round.joins) check_join(ceiling, settings, decisions, round, join);
  return round;
}

inline Joins true_joins(const Ceiling &ceiling, const fresco_Settings &settings) {
  Joins joins = ceiling.trays().find_joins(settings, plenty_of_rows);
  std::erase_if(joins, [&](auto &join) { return !ceiling.is_true(join); });
  return joins;
}

// Confirms the first call's true rows, but for those of pieces that are left out here and there.
// Returns the share of those pieces whose best row puts them in their hole.
inline double share_of_holes(const char *name, const Ceiling &ceiling, const fresco_Settings &settings) {
  constexpr int side = 14;
  const Joins joins = true_joins(ceiling, settings);
  int found = 0, holes = 0;
  for (int offset = 0; offset < 3; offset++) {
    std::set<int64_t> left_out;
    for (int y = 1 + offset; y < side - 1; y += 3) {
      for (int x = 1 + offset; x < side - 1; x += 3) left_out.insert(y * side + x);
    }
    Decisions decisions = {joins, {}};
    std::erase_if(decisions.confirmed, [&](auto &join) {
      return left_out.contains(join.fixed.fragment) || left_out.contains(join.moved.fragment);
    });

    const Round round = checked_round(ceiling, settings, decisions);
    for (int64_t piece : left_out) {
      const auto best = std::ranges::find_if(round.joins, [&](auto &join) {
        return join.fixed.fragment == piece || join.moved.fragment == piece;
      });
      found += best != round.joins.end() && ceiling.is_true(*best);
      holes++;
    }
  }
  std::printf("%s: %d of %d pieces found for their holes\n", name, found, holes);
  return double(found) / holes;
}
