// The workstation's side of the call: it packs the measurements, and owns the table.
#pragma once

#include <stdexcept>
#include <string>
#include <vector>

#include "fresco.h"

using Point = fresco_Vec2F64;
using Outline = std::vector<Point>;

class Trays {
 public:
  // Adds a fragment, with a color for each point of its outline.
  void add(const Outline &outline, const std::vector<fresco_Color> &colors, double thickness) {
    if (colors.size() != outline.size()) throw std::invalid_argument("each point needs a color");
    starts_.push_back(static_cast<uint32_t>(points_.size()));
    points_.insert(points_.end(), outline.begin(), outline.end());
    colors_.insert(colors_.end(), colors.begin(), colors.end());
    thicknesses_.push_back(thickness);
  }

  // Returns the best joins, or throws std::invalid_argument if the library refuses the input.
  std::vector<fresco_Join> find_joins(const fresco_Settings &settings, size_t max_rows) const {
    const fresco_Fragments fragments = {
        .points = {points_.data(), points_.size()},
        .colors = {colors_.data(), colors_.size()},
        .starts = {starts_.data(), starts_.size()},
        .thicknesses = {thicknesses_.data(), thicknesses_.size()},
    };
    std::vector<fresco_Join> rows(max_rows);
    const auto answer = fresco_find_joins(&fragments, &settings, {rows.data(), rows.size()});
    if (answer.kind == fresco_CountsOrProblem_failed) {
      fresco_Text text = fresco_describe(&answer.failed);
      const std::string message(text.data, text.size);
      fresco_drop_Text(&text);
      throw std::invalid_argument(message);
    }

    rows.resize(static_cast<size_t>(answer.ok.written));
    return rows;
  }

 private:
  std::vector<Point> points_;
  std::vector<fresco_Color> colors_;
  std::vector<uint32_t> starts_;
  std::vector<double> thicknesses_;
};
