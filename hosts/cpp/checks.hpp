// What the C++ tests share. Its geometry has nothing in common with the library's.
#pragma once

#include <cstdio>
#include <cstdlib>

#include "ceiling.hpp"

constexpr size_t plenty_of_rows = 20000;

inline void expect(bool is_true, const char *what) {
  if (is_true) return;
  std::printf("FAILED: %s\n", what);
  std::exit(1);
}

inline Outline placed(Outline outline, const fresco_Placement &placement) {
  const double cos = std::cos(placement.rotation), sin = std::sin(placement.rotation);
  for (Point &point : outline) {
    point = {point.x * cos - point.y * sin + placement.shift.x,
             point.x * sin + point.y * cos + placement.shift.y};
  }
  return outline;
}

inline double distance(const Outline &outline, const fresco_Placement &a, const fresco_Placement &b) {
  const Outline one = placed(outline, a), other = placed(outline, b);
  double furthest = 0;
  for (size_t at = 0; at < outline.size(); at++) {
    furthest = std::max(furthest, std::hypot(one[at].x - other[at].x, one[at].y - other[at].y));
  }
  return furthest;
}

// Returns where each of many horizontal lines, `step` apart, crosses an outline.
inline std::map<long, std::vector<double>> scan(const Outline &outline, double step) {
  std::map<long, std::vector<double>> lines;
  for (size_t at = 0; at < outline.size(); at++) {
    const Point a = outline[at], b = outline[(at + 1) % outline.size()];
    const long end = std::lround(std::ceil(std::max(a.y, b.y) / step));
    for (long line = std::lround(std::ceil(std::min(a.y, b.y) / step)); line < end; line++) {
      lines[line].push_back(a.x + (b.x - a.x) * (line * step - a.y) / (b.y - a.y));
    }
  }
  for (auto &[line, crossings] : lines) std::ranges::sort(crossings);
  return lines;
}

// Measures an overlap in thin strips, to within about `scan_error` mm².
constexpr double scan_error = 0.15;
inline double scanned_overlap(const Outline &first, const Outline &second) {
  const double step = 0.02;
  auto second_lines = scan(second, step);
  double length = 0;
  for (const auto &[line, a] : scan(first, step)) {
    const std::vector<double> &b = second_lines[line];
    for (size_t i = 0; i < a.size(); i += 2) {
      for (size_t j = 0; j < b.size(); j += 2) {
        length += std::max(0.0, std::min(a[i + 1], b[j + 1]) - std::max(a[i], b[j]));
      }
    }
  }
  return length * step;
}
