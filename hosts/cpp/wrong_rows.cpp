// Tests the layout when one of the confirmed rows is wrong.
#include "checks.hpp"
#include "true_rows.hpp"

static fresco_Join join_of(const Row &row) {
  fresco_Join join = {};
  join.fixed.fragment = row.fixed;
  join.moved.fragment = row.moved;
  join.placement = {row.rotation, {row.x, row.y}};
  return join;
}

static Joins joins_of(const std::vector<Row> &rows) {
  Joins joins;
  for (const Row &row : rows) joins.push_back(join_of(row));
  return joins;
}

static Round laid_out(const Ceiling &ceiling, const Joins &confirmed) {
  // No setting changes the layout, and this one leaves little to search.
  fresco_Settings settings = fresco_default_settings();
  settings.sample_spacing = 30;
  return ceiling.trays().assemble(settings, {confirmed, {}}, 0);
}

static double squared_misfits(const Round &round) {
  double total = 0;
  for (double misfit : round.misfits) total += misfit * misfit;
  return total;
}

static void the_order_of_the_rows_doesnt_matter(const Row &wrong, double limit) {
  const Ceiling ceiling(8, 8, 14, {.is_plain = true});
  Joins joins = joins_of(rows_of_64);
  joins.push_back(join_of(wrong));
  const Round last = laid_out(ceiling, joins);
  expect(squared_misfits(last) < limit, "one wrong row doesn't tangle the rest");

  // The wrong row comes first, and then the rows are shuffled.
  std::vector<size_t> order = {joins.size() - 1};
  for (size_t at = 0; at < joins.size() - 1; at++) order.push_back(at);
  std::mt19937 rng;
  for (int trial = 0; trial < 20; trial++, std::ranges::shuffle(order, rng)) {
    Joins confirmed;
    for (size_t at : order) confirmed.push_back(joins[at]);
    const Round round = laid_out(ceiling, confirmed);
    for (size_t at = 0; at < order.size(); at++) {
      expect(std::abs(round.misfits[at] - last.misfits[order[at]]) < 0.01, "the misfits are the same in any order");
    }
    for (size_t at = 0; at < ceiling.pieces.size(); at++) {
      expect(distance(ceiling.pieces[at].outline, round.layout[at].placement, last.layout[at].placement) < 0.01,
             "the layout is the same in any order");
    }
  }
}

// Laying the ceiling out by its true rows leaves just the wrong one with a misfit. Spreading that
// gives about as much in all, or less, and a tangle gives more.
static void no_false_row_tangles_the_rest() {
  const Ceiling ceiling(8, 8, 14, {.is_plain = true});
  Joins table = ceiling.trays().find_joins(fresco_default_settings(), 700);
  std::erase_if(table, [&](auto &join) { return ceiling.is_true(join); });
  size_t greatest = 0;
  for (const fresco_Join &wrong : table) {
    Joins confirmed = joins_of(rows_of_64);
    confirmed.insert(confirmed.begin(), wrong);
    const Round round = laid_out(ceiling, confirmed);
    const fresco_Join truth = ceiling.true_join(wrong.fixed.fragment, wrong.moved.fragment);
    const double error = distance(ceiling.pieces[wrong.moved.fragment].outline, wrong.placement, truth.placement);
    expect(std::sqrt(squared_misfits(round)) < 1.4 * error, "a wrong row's error is spread, and hardly grows");
    greatest += round.misfits[0] == std::ranges::max(round.misfits);
  }
  std::printf("the wrong row has the greatest misfit for %zu of %zu false rows\n", greatest, table.size());
  expect(table.size() > 500, "there are false rows to try");
}

static void a_row_in_no_ring_is_kept() {
  Joins confirmed = joins_of(rows_of_36);
  confirmed.push_back(join_of({13, 34, -2.006428, 421.1021, 1011.2867}));
  const Round round = laid_out(Ceiling(6, 6, 14, {.is_plain = true}), confirmed);
  expect(confirmed[41].fixed.fragment == 32 && round.misfits[41] < 1e-6, "a row that's in no ring has no misfit");
}

int main() {
  the_order_of_the_rows_doesnt_matter({25, 50, -2.709232, 1184.0240, 1040.2110}, 60000);
  the_order_of_the_rows_doesnt_matter({4, 23, -2.120424, -292.1056, 1262.8969}, 125000);
  no_false_row_tangles_the_rest();
  a_row_in_no_ring_is_kept();
}
