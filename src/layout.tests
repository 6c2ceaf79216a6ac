import ./geometry { signed_area }
import ./pieces { a_b_c, shift }
import ./rubble { Rubble }
import ./shapes { clipped_area }
import ./slabs { Shard, pack, somewhere_on_a_tray }

fn lay_out(shards: [Shard], links: [Link]) -> (List<LaidFragment>, List<F64>) {
  packed = pack(shards)
  layout = Layout(packed.fragments(), links)
  laid = List.filled_by(shards.size, fragment => layout.laid_fragment(fragment))
  (laid, links.map(link => layout.misfit(link)))
}

test "loose fragments stay where they are, even on top of each other" {
  a = a_b_c()[0]
  expect lay_out([a, a], []).0
    == [0, 1].map(group => LaidFragment { group, placement: unmoved, overlap: 0.0 })
}

test "twins that are confirmed in one place report their overlap" {
  links = [1, 2].map(moved => Link { fixed: 0, moved, placement: shift(-100.0 * F64(moved), 0.0) })
  (laid, misfits) = lay_out(a_b_c(), links)
  expect laid == [
    LaidFragment { group: 0, placement: unmoved, overlap: 0.0 },
    LaidFragment { group: 0, placement: links[0].placement, overlap: 927.5 },
    LaidFragment { group: 0, placement: links[1].placement, overlap: 927.5 },
  ]

  expect misfits == [0.0, 0.0]
}

// Follows the links outward from a fragment, and returns the lowest one that's reached.
fn lowest_reached(start: Int, links: [Link]) -> Int {
  var reached = Set.of([start])
  for _ in links {
    for link in links {
      ends = [link.fixed, link.moved]
      if ends.any(end => reached.has(end)) { reached.extend(ends) }
    }
  }

  reached.keys().min() else never
}

type Number = Int where 0 <= it < 6
type Pairs = List<(Number, Number)> where it.size <= 9

test "links that agree are laid out as they say, in any order" (pile: [Rubble; 6], pairs: Pairs) {
  // The pieces overlap in a heap, from which each is taken to its tray.
  heap = pile.map(rubble => Rubble { ..rubble, is_scattered: false }.shard())
  trays = List.filled_by(6, somewhere_on_a_tray)
  shards = List.filled_by(6, at => heap[at].moved(trays[at]))
  links = pairs.filter(((fixed, moved)) => fixed != moved).map(((fixed, moved)) => {
    Link { fixed, moved, placement: trays[moved].inverse().then(trays[fixed]) }
  })

  (laid, misfits) = lay_out(shards, links)
  expect misfits.all(misfit => 0.0 <= misfit < 1e-9)
  for at, each in laid {
    expect each.group == lowest_reached(at, links) and laid[each.group].placement == unmoved

    outline = each.placement.apply(shards[at].outline)
    for k, spot in trays[each.group].apply(heap[at].outline) {
      expect (spot - outline[k]).length() < 1e-9
    }

    expect signed_area(outline).is_near(signed_area(shards[at].outline), 1e-6)
    var overlap = 0.0
    for other in 0..6 {
      if other != at and laid[other].group == each.group {
        overlap = max(overlap, clipped_area(heap[at].outline, heap[other].outline))
      }
    }

    expect each.overlap.is_near(overlap, 1e-5)
  }
}
