import ./paint { Color, color_difference }
import ./rim { Rim }
import ./signature { Signature, find_seeds }
import ./slabs { Shard, broken_slab, ochre, somewhere_on_a_tray }

fn signature_of(shard: Shard) -> Signature { Signature(shard.rim().samples, Settings {}) }

test "a seed pairs samples that faced each other, wherever the outline begins" (
  seed: u32,
  start: u8,
) {
  (half, upper) = broken_slab(seed)
  lower = half.starting_at(Int(start) % half.outline.size)
  seeds = find_seeds(signature_of(lower), signature_of(upper.moved(somewhere_on_a_tray(seed))))

  (best, first, second) = (seeds[0], lower.rim(), upper.rim())
  :run(length) = best.kind else panic("not a run")
  expect length >= 30
  middle = length / 2
  here = first.at(best.first + middle).position + first.origin
  there = second.at(best.second - middle).position + second.origin
  expect (here - there).length() < 1.5
}

test "each alignment's best run is the one that trying every run finds" {
  (lower, upper) = broken_slab(each(1, 2))
  first = Marks(Rim(lower.outline, lower.colors, 4.0).samples, Settings {})
  second = Marks(Rim(upper.outline, upper.colors, 4.0).samples, Settings {})
  (lowest, count) = each((0, second.size()), (-9, 20))
  is_seeded = each(List.filled(first.size(), false), List.filled_by(first.size(), k => 5 <= k < 12))
  runs = best_runs(first, second, lowest, count, is_seeded)

  limit = first.size() + wrap_around
  for at in 0..count {
    alignment = lowest + at
    var best = F32(0), best_end = 0
    for start in 0..limit {
      var total = F32(0)
      for end in start..limit {
        if is_seeded[end % first.size()] { break }
        total += gain(first.mark(end), second.mark(alignment - end))
        if total > best { (best, best_end) = (total, end) }
      }
    }

    expect runs.gains[at] == best and runs.ends[at] == best_end
  }
}

test "turns gain only if they're opposite" {
  left = Mark { turn: 0.5, l: 0.0, a: 0.0, b: 0.0 }
  expect gain(left, Mark { ..left, turn: -0.5 }) > 0.0 and gain(left, left) < 0.0
}

type Fading = Int where -16 <= it <= 16

test "fading by up to half of the limit changes no seed" (seed: u32, fading: [Fading; 3]) {
  faded = Color { red: u8(200 + fading[0]), green: u8(150 + fading[1]), blue: u8(60 + fading[2]) }
  difference = color_difference(faded.lab(), ochre.lab())
  settings = Settings { max_color_difference: max(2.0 * difference, 1.0) * each(1.0, 1.5) }
  (lower, upper) = broken_slab(seed)
  first = Signature(lower.sawn(40.0).rim().samples, settings)
  seeds = [ochre, faded].map(color => {
    second = Shard { ..upper, colors: upper.colors.map(_ => color) }.rim()
    find_seeds(first, Signature(second.samples, settings))
  })

  expect seeds[1] == seeds[0]
}
