// Draws breaks that are hard to find, and measures what MEASUREMENTS.md says of them.
#include "checks.hpp"

constexpr fresco_Color ochre = {200, 150, 60};
constexpr int drawings = 200;

static std::mt19937 rng;

static double between(double low, double high) { return low + (high - low) * (rng() / 0x1p32); }

// A break runs from left to right. Each of these is irregular in its own way.
static Outline irregular_break(double length) {
  Outline crack;
  const int style = rng() % 3;
  const int corners = style == 0 ? 6 : int(length) / style;
  double y = 0, slope = 0;
  for (int at = 0; at <= corners; at++) {
    crack.push_back({length * at / corners, y});
    if (style == 0) y = between(-4, 4);  // A few straight facets.
    if (style == 1) y += slope = 0.8 * slope + between(-0.2, 0.2);  // A gentle curve.
    if (style == 2) y += between(-1.2, 1.2);  // A rough edge.
  }
  return crack;
}

// Two pieces as they fit, each with three long straight sides besides the break.
struct Halves {
  Outline lower, upper;
  fresco_Color upper_color = ochre;
};

static Halves halves_of(Outline lower, Outline upper) {
  const double length = lower.back().x;
  lower.insert(lower.end(), {{length - 7, -40}, {13, -54}});
  upper.insert(upper.end(), {{length - 17, 65}, {4, 55}});
  return {lower, upper};
}

static Outline traced_anyhow(Outline outline) {
  std::ranges::rotate(outline, outline.begin() + rng() % outline.size());
  if (rng() % 2) std::ranges::reverse(outline);
  return outline;
}

// Says whether the table has the true row. In a group, the lower half has a piece glued to its far
// side.
static bool is_found(const Halves &halves, bool is_in_group) {
  const int64_t lower = rng() % 2;
  const Outline outlines[] = {lower ? halves.upper : halves.lower, lower ? halves.lower : halves.upper};
  Trays trays;
  for (int64_t at : {0, 1}) {
    const fresco_Color color = at == lower ? ochre : halves.upper_color;
    trays.add(traced_anyhow(outlines[at]), std::vector(outlines[at].size(), color), 12);
  }

  Joins joins;
  if (is_in_group) {
    const Point corner = halves.lower.end()[-2];
    trays.add(traced_anyhow({corner, {13, -54}, {16, -79}, {corner.x + 5, -60}}), std::vector(4, ochre), 12);
    fresco_Join glued = {};
    glued.fixed.fragment = lower;
    glued.moved.fragment = 2;
    joins = trays.assemble(fresco_default_settings(), {{glued}, {}}, 100).joins;
  } else {
    joins = trays.find_joins(fresco_default_settings(), 100);
  }

  const fresco_Placement unmoved = {};
  return std::ranges::any_of(joins, [&](const fresco_Join &join) {
    return join.moved.fragment == 1 && distance(outlines[1], join.placement, unmoved) <= 3;
  });
}

// Returns an edge with a pointed or a square nick, which goes upward if its depth is positive.
static Outline nicked(Outline edge, double middle, double width, double depth) {
  const auto after = [&](double x) { return std::ranges::upper_bound(edge, x, {}, &Point::x); };
  const auto spot = [&](double x, double rise) {
    const Point a = after(x)[-1], b = *after(x);
    return Point{x, std::lerp(a.y, b.y, (x - a.x) / (b.x - a.x)) + rise};
  };
  const double left = middle - width / 2, right = middle + width / 2;
  const Outline nick = rng() % 2 ? Outline{spot(left, 0), spot(middle, depth), spot(right, 0)}
                                 : Outline{spot(left, 0), spot(left, depth), spot(right, depth), spot(right, 0)};
  edge.insert(edge.erase(after(left), after(right)), nick.begin(), nick.end());
  return edge;
}

// Each nick is somewhere in its own share of the break, in either piece.
static Halves with_nicks(const Outline &crack, int count, double width) {
  Outline lower = crack, upper = crack;
  const double share = (crack.back().x - 6) / count;
  for (int at = 0; at < count; at++) {
    const double middle = 3 + share * at + between(width / 2, share - width / 2), depth = between(1.5, 3);
    if (rng() % 2) {
      lower = nicked(lower, middle, width, -depth);
    } else {
      upper = nicked(upper, middle, width, depth);
    }
  }
  return halves_of(lower, upper);
}

// Draws breaks with each count of nicks. Returns the least share that got their rows.
static double share_despite_nicks(const char *name, auto draw, double width, bool is_in_group) {
  std::printf("%s:", name);
  int least = drawings;
  for (int count = 1; count <= 3; count++) {
    rng.seed(count);
    int found = 0;
    for (int at = 0; at < drawings; at++) found += is_found(with_nicks(draw(), count, width), is_in_group);
    std::printf(" %d", found);
    least = std::min(least, found);
  }
  std::printf(" of %d, with one, two and three nicks\n", drawings);
  return double(least) / drawings;
}

static void nicks_dont_hide_a_break() {
  const auto usual = [] { return irregular_break(60); };
  expect(share_despite_nicks("60 mm", usual, 4, false) >= 0.9, "nine in ten nicked breaks are found");
  expect(share_despite_nicks("60 mm, in a group", usual, 4, true) >= 0.9,
         "nine in ten nicked breaks are found in a group");

  // These show where the search starts to miss.
  share_despite_nicks("60 mm, nicks of 8 mm", usual, 8, false);
  share_despite_nicks("40 mm", [] { return irregular_break(40); }, 4, false);
  share_despite_nicks("60 mm, straight", [] { return Outline{{0, 0}, {60, 0}}; }, 4, false);
}

// Draws straight breaks with one step, which is undercut if its run is negative. Returns how many
// get no row.
static int steps_missed(double low, double high, bool is_in_group) {
  rng.seed(4);
  int missed = 0;
  for (int at = 0; at < 5 * drawings; at++) {
    const double x = between(18, 32), run = between(-3, 3), rise = between(low, high) * (at % 2 ? 1 : -1);
    const Outline crack = {{0, 0}, {x, 0}, {x + run, rise}, {50, rise}};
    missed += !is_found(halves_of(crack, crack), is_in_group);
  }
  std::printf("steps of %.0f to %.0f mm, %s: %d of %d\n", low, high,
              is_in_group ? "in a group" : "loose", 5 * drawings - missed, 5 * drawings);
  return missed;
}

static void a_step_doesnt_hide_a_break() {
  for (bool is_in_group : {false, true}) {
    expect(steps_missed(2, 6, is_in_group) == 0, "a step doesn't hide a break, however it's traced");
    steps_missed(1, 2, is_in_group);  // This shows where the search starts to miss.
  }
}

static void a_ceiling_with_faded_pieces_keeps_its_joins() {
  Ceiling ceiling(10, 10, 3, no_damage);
  for (size_t at = 1; at < ceiling.pieces.size(); at += 2) {
    for (fresco_Color &color : ceiling.pieces[at].colors) color.red -= 5, color.green -= 12;
  }

  std::map<std::pair<int64_t, int64_t>, fresco_Join> found;
  for (const fresco_Join &join : ceiling.trays().find_joins(fresco_default_settings(), plenty_of_rows)) {
    if (ceiling.is_true(join)) found.insert({{join.fixed.fragment, join.moved.fragment}, join});
  }
  std::printf("half faded: %zu of %zu true joins\n", found.size(), ceiling.neighbors.size());
  expect(found.size() == ceiling.neighbors.size() && found.size() == 261, "every faded join is found");
  const fresco_Join &join = found.at({77, 78});
  expect(std::abs(join.contact_length - 66) <= 2 && std::abs(join.color_difference - 7.7) < 0.1,
         "a faded join has its contact and its color difference");
}

// Returns the CIE 1976 difference between two colors.
static double color_difference(fresco_Color one, fresco_Color other) {
  const auto lab = [](fresco_Color color) {
    const auto light = [](int level) { return std::pow((level / 255.0 + 0.055) / 1.055, 2.4); };
    const double r = light(color.red), g = light(color.green), b = light(color.blue);
    const double x = std::cbrt((0.4124 * r + 0.3576 * g + 0.1805 * b) / 0.9505);
    const double y = std::cbrt(0.2126 * r + 0.7152 * g + 0.0722 * b);
    const double z = std::cbrt((0.0193 * r + 0.1192 * g + 0.9505 * b) / 1.089);
    return std::vector{116 * y, 500 * (x - y), 200 * (y - z)};
  };
  const auto a = lab(one), b = lab(other);
  return std::hypot(a[0] - b[0], a[1] - b[1], a[2] - b[2]);
}

static fresco_Color faded_by_up_to(double limit) {
  for (;;) {
    const auto near = [](int level) { return uint8_t(level + between(-30, 30)); };
    const fresco_Color color = {near(ochre.red), near(ochre.green), near(ochre.blue)};
    if (color_difference(color, ochre) <= limit) return color;
  }
}

// These breaks are long enough to keep min_score when they're marked down for color.
static void fading_hides_no_break() {
  int found = 0;
  for (int at = 0; at < 2 * drawings; at++) {
    rng.seed(at);
    const double length = between(70, 120);
    const Outline crack = at % 4 ? irregular_break(length) : Outline{{0, 0}, {length, 0}};
    Halves halves = with_nicks(crack, at % 3, 4);
    const fresco_Color faded = faded_by_up_to(fresco_default_settings().max_color_difference / 2);
    const bool is_in_group = rng() % 2;
    const std::mt19937 same_tracing = rng;
    if (!is_found(halves, is_in_group)) continue;

    rng = same_tracing;
    halves.upper_color = faded;
    expect(is_found(halves, is_in_group), "a break that's found in matching paint is found when faded");
    found++;
  }
  expect(found > 1.5 * drawings, "there are breaks to fade");
}

int main() {
  nicks_dont_hide_a_break();
  a_step_doesnt_hide_a_break();
  a_ceiling_with_faded_pieces_keeps_its_joins();
  fading_hides_no_break();
}
