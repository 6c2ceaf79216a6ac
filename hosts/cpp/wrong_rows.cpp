// Tests the layout when one of the confirmed rows is wrong.
#include "checks.hpp"
#include "true_rows.hpp"

static fresco_Join join_of(const Row &row) {
  fresco_Join join = {};
  join.fixed.fragment = row.fixed;
  join.moved.fragment = row.moved;
  join.placement = {row.rotation, {row.x, row.y}};
  return join;
}

static Joins joins_of(const std::vector<Row> &rows) {
  Joins joins;
  for (const Row &row : rows) joins.push_back(join_of(row));
  return joins;
}

static Round laid_out(const Ceiling &ceiling, const Joins &confirmed) {
  // No setting changes the layout, and this one leaves little to search.
  fresco_Settings settings = fresco_default_settings();
  settings.sample_spacing = 30;
  return ceiling.trays().assemble(settings, {confirmed, {}}, 0);
}

static double squared_misfits(const Round &round) {
  double total = 0;
  for (double misfit : round.misfits) total += misfit * misfit;
  return total;
}

static void the_order_of_the_rows_doesnt_matter(const Row &wrong, double limit) {
  const Ceiling ceiling(8, 8, 14, {.is_plain = true});
  Joins joins = joins_of(rows_of_64);
  joins.push_back(join_of(wrong));
  const Round last = laid_out(ceiling, joins);
  expect(squared_misfits(last) < limit, "one wrong row doesn't tangle the rest");

  // The wrong row comes first, and then the rows are shuffled.
  std::vector<size_t> order = {joins.size() - 1};
  for (size_t at = 0; at < joins.size() - 1; at++) order.push_back(at);
  std::mt19937 rng;
  for (int trial = 0; trial < 20; trial++, std::ranges::shuffle(order, rng)) {
    Joins confirmed;
    for (size_t at : order) confirmed.push_back(joins[at]);
    const Round round = laid_out(ceiling, confirmed);
    for (size_t at = 0; at < order.size(); at++) {
      expect(std::abs(round.misfits[at] - last.misfits[order[at]]) < 0.01, "the misfits are the same in any order");
    }
    for (size_t at = 0; at < ceiling.pieces.size(); at++) {
      expect(distance(ceiling.pieces[at].outline, round.layout[at].placement, last.layout[at].placement) < 0.01,
             "the layout is the same in any order");
    }
  }
}

int main() {
  the_order_of_the_rows_doesnt_matter({25, 50, -2.709232, 1184.0240, 1040.2110}, 60000);
  the_order_of_the_rows_doesnt_matter({4, 23, -2.120424, -292.1056, 1262.8969}, 125000);
}
