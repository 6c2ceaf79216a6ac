// The workstation's side of the call: it packs the measurements, and owns the table.
#pragma once

#include <stdexcept>
#include <string>
#include <vector>

#include "fresco.h"

using Point = fresco_Vec2F64;
using Outline = std::vector<Point>;
using Joins = std::vector<fresco_Join>;

struct Decisions {
  Joins confirmed, rejected;
};

struct Round {
  std::vector<fresco_LaidFragment> layout;  // One for each fragment.
  std::vector<double> misfits;              // One for each confirmed row.
  Joins joins;
};

class Trays {
 public:
  // Adds a fragment, with a color for each point of its outline.
  void add(const Outline &outline, const std::vector<fresco_Color> &colors, double thickness) {
    if (colors.size() != outline.size()) throw std::invalid_argument("each point needs a color");
    starts_.push_back(static_cast<uint32_t>(points_.size()));
    points_.insert(points_.end(), outline.begin(), outline.end());
    colors_.insert(colors_.end(), colors.begin(), colors.end());
    thicknesses_.push_back(thickness);
  }

  // Returns the best joins, or throws std::invalid_argument if the library refuses the input.
  Joins find_joins(const fresco_Settings &settings, size_t max_rows) const {
    const fresco_Fragments fragments = packed();
    Joins rows(max_rows);
    rows.resize(written(fresco_find_joins(&fragments, &settings, {rows.data(), rows.size()})));
    return rows;
  }

  // Returns the groups that the decisions make, and the best joins between them. It throws likewise.
  Round assemble(const fresco_Settings &settings, const Decisions &decisions, size_t max_rows) const {
    const fresco_Fragments fragments = packed();
    const fresco_Decisions decided = {
        .confirmed = {decisions.confirmed.data(), decisions.confirmed.size()},
        .rejected = {decisions.rejected.data(), decisions.rejected.size()},
    };
    std::vector<fresco_LaidFragment> layout(starts_.size());
    std::vector<double> misfits(decisions.confirmed.size());
    Joins rows(max_rows);
    rows.resize(written(fresco_assemble(&fragments, &settings, &decided, {layout.data(), layout.size()},
                                        {misfits.data(), misfits.size()}, {rows.data(), rows.size()})));
    return {layout, misfits, rows};
  }

 private:
  fresco_Fragments packed() const {
    return {
        .points = {points_.data(), points_.size()},
        .colors = {colors_.data(), colors_.size()},
        .starts = {starts_.data(), starts_.size()},
        .thicknesses = {thicknesses_.data(), thicknesses_.size()},
    };
  }

  static size_t written(const fresco_CountsOrProblem &answer) {
    if (answer.kind == fresco_CountsOrProblem_failed) {
      fresco_Text text = fresco_describe(&answer.failed);
      const std::string message(text.data, text.size);
      fresco_drop_Text(&text);
      throw std::invalid_argument(message);
    }
    return static_cast<size_t>(answer.ok.written);
  }

  std::vector<Point> points_;
  std::vector<fresco_Color> colors_;
  std::vector<uint32_t> starts_;
  std::vector<double> thicknesses_;
};
