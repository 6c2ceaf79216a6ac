import random
import ./geometry { point }
import ./pieces { grid_links }
import ./shapes { rectangle }

test "a group settles as well with a wrong link in its chain as without" {
  var links = grid_links(6), rng = random.new(each(0..60))
  rng.shuffle(edit links)
  fixed = rng.below(36)
  wrong = Link {
    fixed,
    moved: (fixed + 1 + rng.below(35)) % 36,
    placement: Placement.taking(point(20.0, 20.0), point(60.0, 20.0), 6.0 * rng.float() - 3.0),
  }

  discs = List.filled(36, Disc.around(rectangle(0.0, 0.0, 40.0, 40.0)))
  (first, last) = ([wrong][..] + links, links + [wrong])
  untangled = energy_of(last, discs, settled(last, discs))
  expect energy_of(last, discs, spread_errors(first, discs)) < 1.01 * untangled
}

type RingSize = Int where 3 <= it <= 8

test "a ring settles until the forces on every fragment balance" (count: RingSize, seed: u32) {
  var rng = random.new(seed)
  spots = List.filled_by(count, _ => point(rng.float(), rng.float()) * 100.0)
  links = List.filled_by(count, fixed => {
    moved = (fixed + 1) % count
    off = point(rng.float(), rng.float()) - point(0.5, 0.5)
    placement = Placement {
      rotation: 0.01 * rng.normal(),
      shift: spots[moved] - spots[fixed] + off,
    }

    Link { fixed, moved, placement }
  })

  discs = List.filled(count, Disc.around(rectangle(0.0, 0.0, 40.0, 40.0)))
  placements = spread_errors(links, discs)
  var forces = List.filled(count, Step.zero())
  for spring in links.map(link => Spring(link, discs, placements)) {
    spring.pull(spring.strain, edit forces)
  }

  for force in forces { expect force.length() < 1e-3 }
}
