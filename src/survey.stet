// Finds everywhere that two rims touch at a given placement, with no seed to start from. Groups
// need this, since one motion places many pairs of fragments at once.

import ./geometry { Placement, Point }
import ./rim { max_index }
import ./seam { Contact, Pair, Probe, Seam, min_contacts }

// Looking for seams passes over this many samples at once, where they're far from the other rim.
const block_size = 18

// Returns every seam that two rims have at a placement, however short. No sample is in two of them.
pub fn seams_at(pair: Pair, placement: Placement) -> List<Seam> {
  claim every seam in result {
    seam.contacts.size >= min_contacts and seam.is_within(max_index)
  }

  var seams = List<Seam>()
  var first_is_used = List.filled(pair.first.size(), false)
  var second_is_used = List.filled(pair.second.size(), false)
  cos_sin = placement.cos_sin()
  for second in samples_to_try(pair, placement) {
    if second_is_used[second] { continue }
    start = contact_anywhere(pair, pair.probe(second, cos_sin, placement.shift)) else continue
    if first_is_used[start.first] { continue }

    // The start may be a chance touch, which following from the middle leaves out.
    rough = pair.follow(placement, start)
    if rough.contacts.is_empty() { continue }
    contacts = pair.follow(placement, rough.middle()).contacts.filter(contact => {
      not first_is_used[contact.first.floor_mod(pair.first.size())]
        and not second_is_used[contact.second.floor_mod(pair.second.size())]
    })

    if contacts.size < min_contacts { continue }
    for contact in contacts {
      first_is_used[contact.first.floor_mod(pair.first.size())] = true
      second_is_used[contact.second.floor_mod(pair.second.size())] = true
    }

    seams.push(Seam { placement, contacts })
  }

  seams
}

// Returns enough of the second rim's samples that any seam has one of them.
fn samples_to_try(pair: Pair, placement: Placement) -> List<Int> {
  claim every second in result { 0 <= second < pair.second.size() }

  cos_sin = placement.cos_sin()
  reach = pair.settings.max_gap + F64(block_size / 2 + 1) * pair.settings.sample_spacing
  var samples = List<Int>()
  for start in 0..pair.second.size() by block_size {
    middle = pair.probe(start + block_size / 2, cos_sin, placement.shift).position
    if sample_within(pair, reach, middle, 0) is none { continue }
    for second in start..min(start + block_size, pair.second.size()) by min_contacts {
      samples.push(second)
    }
  }

  samples
}

// Marks each sample of the second rim that's in contact with the first at a placement.
pub fn mark_contacts(pair: Pair, placement: Placement, edit marks: [Bool]) {
  cos_sin = placement.cos_sin()
  for second, edit mark in marks {
    mark = mark or contact_anywhere(pair, pair.probe(second, cos_sin, placement.shift)) is not none
  }
}

fn contact_anywhere(pair: Pair, probe: Probe) -> Contact? {
  claim if result is some(contact) {
    0 <= contact.first < pair.first.size() and contact.second == probe.second
  }

  reach = pair.settings.max_gap + 2.0 * pair.settings.sample_spacing
  var from = 0
  while sample_within(pair, reach, probe.position, from) is some(first) {
    decreases pair.first.size() - from

    if pair.contact_at(first, probe) is some(contact) { return contact }
    from = first + 1
  }

  none
}

// Returns the first rim's next sample that's within reach of a spot.
fn sample_within(pair: Pair, reach: F64, spot: Point, from: Size) -> Int? {
  claim if result is some(first) { from <= first < pair.first.size() }

  per_millimeter = 1.0 / pair.settings.sample_spacing
  var first: Int = from
  while first < pair.first.size() {
    decreases pair.first.size() - first

    excess = (pair.first.samples[first].position - spot).length() - reach
    if excess <= 0.0 { return first }

    // The samples in between can't be near enough.
    first += 1 + (excess * per_millimeter).to_int_clamped(0, pair.first.size())
  }

  none
}
