// Stands in for the lab's camera. It paints a ceiling, breaks it, wears and chips the edges, and
// scatters the pieces. It remembers where each one came from, so that joins can be judged.
#pragma once

#include <algorithm>
#include <cmath>
#include <complex>
#include <map>
#include <numbers>
#include <random>
#include <set>

#include "trays.hpp"

// A point or a rotation. Multiplying by one of length 1 rotates.
using Complex = std::complex<double>;

// Lengths are in millimeters.
struct Damage {
  double noise = 0.08;  // The most that the camera misplaces a point.
  double wear = 0.4;    // The most that an edge has lost between its chips.
  double chip_depth = 3;
  bool is_plain = false;  // Whether the paint is all one color.
};

constexpr Damage no_damage = {.noise = 0, .wear = 0, .chip_depth = 0};
constexpr Damage heavy_damage = {.noise = 0.2, .wear = 1, .chip_depth = 4};

struct Piece {
  Outline outline;  // On its tray.
  std::vector<fresco_Color> colors;
  double thickness;
  Complex turn, shift;  // These took it from the ceiling to its tray.

  Complex on_ceiling(Point point) const { return (Complex(point.x, point.y) - shift) / turn; }
};

// The pieces lie like crooked bricks of about 90 by 60 mm, so each has up to six neighbors, and a
// long side is shared between two of them.
class Ceiling {
 public:
  std::vector<Piece> pieces;
  std::set<std::pair<int64_t, int64_t>> neighbors;

  Ceiling(int columns, int rows, unsigned seed, Damage damage = {}) : random_(seed), damage_(damage) {
    for (int y = 0; y < rows; y++) {
      for (int column = 0; column < columns; column++) {
        const int x = 2 * column + y % 2;
        add_piece({{x, y}, {x + 1, y}, {x + 2, y}, {x + 2, y + 1}, {x + 1, y + 1}, {x, y + 1}});
      }
    }
  }

  // Scales the pieces, and their damage with them.
  Ceiling &scale(double factor) {
    for (Piece &piece : pieces) {
      for (Point &point : piece.outline) point = {point.x * factor, point.y * factor};
      piece.shift *= factor;
    }
    return *this;
  }

  Trays trays() const {
    Trays trays;
    for (const Piece &piece : pieces) trays.add(piece.outline, piece.colors, piece.thickness);
    return trays;
  }

  // Returns the row that puts two pieces exactly as they lay.
  fresco_Join true_join(int64_t fixed, int64_t moved) const {
    const Complex turn = pieces[fixed].turn / pieces[moved].turn;
    const Complex shift = pieces[fixed].shift - pieces[moved].shift * turn;
    fresco_Join join = {};
    join.fixed.fragment = fixed;
    join.moved.fragment = moved;
    join.placement = {.rotation = std::arg(turn), .shift = {shift.real(), shift.imag()}};
    return join;
  }

  // Whether a join is between neighbors, and puts every point within 3 mm of where it belongs.
  bool is_true(const fresco_Join &join) const {
    const Piece &fixed = pieces[join.fixed.fragment], &moved = pieces[join.moved.fragment];
    return neighbors.contains({join.fixed.fragment, join.moved.fragment}) &&
           std::ranges::all_of(moved.outline, [&](Point point) {
             const Point placed = fresco_place(&join.placement, &point);
             return std::abs(fixed.on_ceiling(placed) - moved.on_ceiling(point)) < 3;
           });
  }

 private:
  using Corner = std::pair<int, int>;
  struct Crack {
    std::vector<Complex> points;
    int64_t first_piece;
  };

  static constexpr int crack_steps = 128;

  std::mt19937 random_;
  Damage damage_;
  std::map<Corner, Complex> corners_;
  std::map<std::pair<Corner, Corner>, Crack> cracks_;

  // The standard distributions differ from one C++ library to another.
  double between(double low, double high) { return low + (high - low) * (random_() / 0x1p32); }

  Complex position(Corner corner) {
    const Complex jittered{45 * corner.first + between(-8, 8), 60 * corner.second + between(-10, 10)};
    return corners_.try_emplace(corner, jittered).first->second;
  }

  // Returns a fractal line's heights, which are 0 at both ends.
  std::vector<double> rough_line(double height, double roughness) {
    std::vector<double> line(crack_steps + 1);
    for (int half = crack_steps / 2; half > 0; half /= 2, height *= roughness) {
      for (int at = half; at < crack_steps; at += 2 * half) {
        line[at] = (line[at - half] + line[at + half]) / 2 + between(-height, height);
      }
    }
    return line;
  }

  // Returns the next piece's side between two corners, as it was when it broke.
  std::vector<Complex> fresh_side(Corner from, Corner to) {
    const auto piece = static_cast<int64_t>(pieces.size());
    if (auto other = cracks_.find({to, from}); other != cracks_.end()) {
      neighbors.insert({other->second.first_piece, piece});
      return {other->second.points.rbegin(), other->second.points.rend()};
    }

    const Complex start = position(from), along = position(to) - start;
    const std::vector<double> heights = rough_line(0.1, 0.5);
    std::vector<Complex> points;
    for (int at = 0; at <= crack_steps; at++) {
      points.push_back(start + along * Complex(double(at) / crack_steps, heights[at]));
    }
    cracks_[{from, to}] = {points, piece};
    return points;
  }

  std::vector<Complex> crumbled(const std::vector<Complex> &side) {
    const Complex along = side.back() - side.front();
    const Complex inward = Complex(0, 1) * along / std::abs(along);
    const std::vector<double> wear = rough_line(0.4, 0.7);
    const double chip_middle = between(0.2, 0.8) * crack_steps, chip_radius = between(4, 12);
    const double chip_depth = random_() % 2 ? between(0.3, 1) * damage_.chip_depth : 0;

    // Enough of each end crumbles away that two worn sides don't cross at a sharp corner.
    const int corner_loss = std::max(6, int(12 * damage_.wear));
    std::vector<Complex> points;
    for (int at = corner_loss; at <= crack_steps - corner_loss; at++) {
      const double worn = damage_.wear * std::clamp(0.5 + wear[at], 0.0, 1.0);
      const double chip = chip_depth * std::max(0.0, 1 - std::pow((at - chip_middle) / chip_radius, 2));
      points.push_back(side[at] + inward * (worn + chip + between(-damage_.noise, damage_.noise)));
    }
    return points;
  }

  // Washes of color that are crossed by dark bands, as a grainy camera sees them.
  fresco_Color paint(Complex spot, double fading) {
    if (damage_.is_plain) spot = 0;
    const double x = spot.real(), y = spot.imag();
    const double band = std::sin(x / 23 + 2 * std::sin(y / 41)) > 0.8 ? 0.5 : 1;
    const auto seen = [&](double level) { return uint8_t(level * band + fading + between(-4, 4)); };
    return {
        .red = seen(170 + 50 * std::sin(x / 130 + y / 310)),
        .green = seen(140 + 35 * std::sin(y / 110 - x / 270)),
        .blue = seen(110 + 60 * std::sin(x / 190 - y / 150)),
    };
  }

  void add_piece(const std::vector<Corner> &corners) {
    Piece piece;
    piece.turn = std::polar(1.0, between(0, 2 * std::numbers::pi));
    piece.shift = Complex{between(0, 1000), between(0, 1000)} - piece.turn * position(corners[0]);
    piece.thickness = 12 + 2 * std::sin(corners[0].first / 9.0) + between(-0.8, 0.8);
    const double fading = between(-4, 4);
    for (size_t at = 0; at < corners.size(); at++) {
      for (Complex spot : crumbled(fresh_side(corners[at], corners[(at + 1) % corners.size()]))) {
        const Complex on_tray = spot * piece.turn + piece.shift;
        piece.outline.push_back({on_tray.real(), on_tray.imag()});
        piece.colors.push_back(paint(spot, fading));
      }
    }

    // A tracing may begin anywhere, and run either way.
    const size_t start = random_() % piece.outline.size();
    std::ranges::rotate(piece.outline, piece.outline.begin() + start);
    std::ranges::rotate(piece.colors, piece.colors.begin() + start);
    if (random_() % 2) {
      std::ranges::reverse(piece.outline);
      std::ranges::reverse(piece.colors);
    }
    pieces.push_back(piece);
  }
};
