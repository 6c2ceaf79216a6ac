// Grows a seed into a seam: places the second rim against the first, follows their contact as far
// as it goes, and fits the placement to that contact again.

import ./balance { Balance }
import ./geometry { Placement, Point }
import ./rim { Rim, max_index, max_rim_size }
import ./score { rate }
import ./seed { Seed, SeedIndex }
import ./settings { Settings }

// There's a round of fitting for each of these. Most seeds are false, so after each round, a seam
// is given up unless it scores this share of min_score, or has just grown by a good deal.
const hopeful_shares = [0.55, 0.7, 0.8, 0.8, 0.8]
const good_growth = 1.2

// A placement has three unknowns.
pub const min_contacts = 3

// Edges are in contact only if they face each other to within about 45 degrees. This is its cosine.
const min_facing = 0.7

// The furthest that following a seam can move an index. It takes at most a lap of the second rim,
// and its start and each step slide at most a lap of the first.
const max_drift = (max_rim_size + 1) * max_rim_size

// Two samples that face each other. The gap is negative where one piece is inside the other.
pub data Contact { first: Int, second: Int, gap: F64 }

pub data Seam {
  // Takes the second rim's positions to the first's.
  placement: Placement,
  // In the order of the first rim's samples. Indexes run on past a rim's ends, and don't wrap.
  contacts: List<Contact>,
}

// How far a contact's indexes are from 0.
pub spec fn Contact.reach(self) -> Int { max(@first.abs(), @second.abs()) }

// Counts the samples between two contacts on the rim that has fewer, which is the one with no chip.
fn Contact.samples_between(self, other: Contact) -> Int {
  proved require max(@reach(), other.reach()) <= 2 * max_index

  claim 0 <= result <= (other.second - @second).abs()

  max(min((other.first - @first).abs(), (other.second - @second).abs()) - 1, 0)
}

pub spec fn Seam.is_within(self, limit: Int) -> Bool {
  every contact in @contacts { contact.reach() <= limit }
}

// A sample of the second rim, where a placement puts it.
pub data Probe { second: Int, position: Point, normal: Point }

// Two rims that are being tried against each other.
pub data Pair { first: read Rim, second: read Rim, settings: Settings }
  where first.size() > 0 and second.size() > 0

// Returns none if the rims have too little contact there, or fit far too poorly.
pub fn Pair.fit(self, seed: Seed) -> Seam? {
  claim if result is some(seam) { @is_long_enough(seam) and seam.is_within(max_index) }

  (placement, near) = @starting_point(seed)
  var seam = @follow(placement, near)
  for round, share in hopeful_shares {
    invariant seam.is_within(near.reach() + (round + 1) * max_drift)

    if seam.contacts.size < min_contacts { return none }
    next = @follow(@tighten(seam), seam.middle())
    has_grown = F64(next.contacts.size) > good_growth * F64(seam.contacts.size)
    if not has_grown and rate(self, next).score < share * @settings.min_score { return none }
    seam = next
  }

  if @is_long_enough(seam) { seam } else { none }
}

// Returns a seed's placement, and two samples that should meet there.
fn Pair.starting_point(self, seed: Seed) -> (Placement, Contact) {
  (placement, along) = match seed.kind {
    :run(length) => (@align(seed.first, seed.second, length), length / 2)
    :spans(together) => (together, 0)
  }

  (placement, Contact { first: seed.first + along, second: seed.second - along, gap: 0.0 })
}

pub inline fn Pair.probe(self, second: Int, cos_sin: Point, shift: Point) -> Probe {
  sample = @second.at(second)
  Probe {
    second,
    position: sample.position.rotate(cos_sin) + shift,
    normal: sample.normal.rotate(cos_sin),
  }
}

// Returns the same contacts, with the gaps that they have once the second rim has taken a step.
pub fn Pair.shifted(self, seam: Seam, step: Point) -> Seam {
  contacts = seam.contacts.map(contact => {
    Contact { ..contact, gap: contact.gap + step.dot(@first.at(contact.first).normal) }
  })

  Seam { placement: Placement { ..seam.placement, shift: seam.placement.shift + step }, contacts }
}

// Returns a seam's placement in the caller's coordinates.
pub fn Pair.placement(self, seam: Seam) -> Placement {
  Placement.taking(@second.origin, @first.origin + seam.placement.shift, seam.placement.rotation)
}

// Returns a placement in the caller's coordinates as a seam would have it.
pub fn Pair.rim_placement(self, placement: Placement) -> Placement {
  Placement { ..placement, shift: placement.place(@second.origin) - @first.origin }
}

pub fn Pair.contact_length(self, seam: Seam) -> F64 {
  F64(seam.contacts.size) * @settings.sample_spacing
}

// Returns 1 for edges that touch, a half at a quarter of max_gap, and little for a wider gap.
pub fn Pair.closeness(self, contact: Contact) -> F64 {
  relative_gap = 4.0 * contact.gap / @settings.max_gap
  1.0 / (1.0 + relative_gap * relative_gap)
}

pub fn Pair.is_long_enough(self, seam: Seam) -> Bool {
  seam.contacts.size >= min_contacts and @contact_length(seam) >= @settings.min_contact_length
}

pub fn Seam.mean_gap(self) -> F64 {
  // Each gap is divided first, since under a huge max_gap their plain sum could overflow.
  @contacts.sum(contact => contact.gap.abs() / F64(@contacts.size))
}

pub fn Seam.middle(self) -> Contact {
  proved require @contacts.size > 0

  @contacts[@contacts.size / 2]
}

// Returns the placement that brings a run's pairs of samples closest, by least squares. Solving
// for an angle, and not for a matrix, means that a mirror image can't come out as the better fit.
fn Pair.align(self, first: SeedIndex, second: SeedIndex, length: Size) -> Placement {
  var first_sum = Point.zero(), second_sum = Point.zero(), dot = 0.0, cross = 0.0
  for k in 0..length {
    (target, source) = (@first.at(first + k).position, @second.at(second - k).position)
    first_sum += target
    second_sum += source
    dot += source.dot(target)
    cross += source.cross(target)
  }

  (first_center, second_center) = (first_sum / F64(length), second_sum / F64(length))
  rotation = (cross - second_sum.cross(first_center)).atan2(dot - second_sum.dot(first_center))
  Placement.taking(second_center, first_center, rotation)
}

// Follows the contact both ways from a place where the rims are thought to meet.
pub fn Pair.follow(self, placement: Placement, near: Contact) -> Seam {
  proved require near.reach() < max_index - max_rim_size

  claim result.is_within(near.reach() + max_drift)

  position = @second.at(near.second).position.rotate(placement.cos_sin()) + placement.shift
  from = Contact { ..near, first: nearest_sample(@first, position, near.first) }
  var contacts = List<Contact>()
  @walk(placement, from, 1, @second.size(), edit contacts)
  used = if contacts.last() is some(last) { last.second + 1 - from.second } else { 0 }
  contacts.reverse()
  @walk(
    placement,
    Contact { ..from, second: from.second - 1 },
    -1,
    @second.size() - used,
    edit contacts,
  )
  Seam { placement, contacts }
}

// Adds the contacts in one direction along the second rim, until a gap is too long to be a chip.
fn Pair.walk(
  self,
  placement: Placement,
  from: Contact,
  direction: Int,
  max_steps: Int,
  edit contacts: List<Contact>,
) {
  proved require from.reach() <= max_index
    and (direction == 1 or direction == -1)
    and max_steps <= max_rim_size
  proved require contacts.size <= max_rim_size
  proved require every contact in contacts { contact.reach() <= max_index + max_drift }

  claim (old contacts).is_prefix_of(contacts) and contacts.size <= old contacts.size + max_rim_size
  claim every contact in contacts[old contacts.size..] {
    (contact.first - from.first).abs() <= max_drift - max_rim_size
      and 0 <= direction * (contact.second - from.second) < max_steps
  }

  cos_sin = placement.cos_sin()
  var last = Contact { ..from, second: from.second - direction }

  // Contact beyond a chip is kept only if it's over half as long as the chip. Otherwise any chance
  // touch past the end of the break would become part of the seam.
  var credit = 0, best_credit = 0, kept = contacts.size
  for step in 0..max_steps {
    invariant (last.first - from.first).abs() <= step * max_rim_size
    invariant (last.second - from.second).abs() <= step + 1
    invariant every contact in contacts { contact.reach() <= max_index + max_drift }

    second = from.second + direction * step
    probe = @probe(second, cos_sin, placement.shift)
    if @next_contact(last, direction, probe) is some(contact) {
      // A seam goes round the first rim at most once.
      if contacts.first() is some(end) and (contact.first - end.first).abs() >= @first.size() {
        break
      }

      contacts.push(contact)
      credit += 2 - last.samples_between(contact)
      if credit > best_credit { (best_credit, kept) = (credit, contacts.size) }
      last = contact
    } else if @is_past_any_chip(@second, last.second, second) {
      break
    }
  }

  contacts.truncate(kept)
}

// Returns a probe's contact with the first rim, which is beside the last one or beyond a chip.
// It's never behind the last one, or a spur could touch the same samples again.
fn Pair.next_contact(self, last: Contact, direction: Int, probe: Probe) -> Contact? {
  proved require last.reach() <= max_index + max_drift - max_rim_size
    and (direction == 1 or direction == -1)

  claim if result is some(contact) {
    contact.second == probe.second and (contact.first - last.first).abs() <= max_rim_size
  }

  if probe.second == last.second + direction {
    beside = nearest_sample(@first, probe.position, last.first)
    is_behind = direction * (beside - last.first) > 0
    if not is_behind and @contact_at(beside, probe) is some(contact) { return contact }
  }

  // Sliding stops at the lip of a steep chip in the first rim, so this looks further along it.
  // More than half a lap ahead would be behind.
  var ahead = 1
  while ahead < @first.size() / 2 {
    decreases @first.size() - ahead

    first = last.first - direction * ahead
    position = @first.at(first).position
    steps_away =
      ((position - probe.position).length() - @settings.max_gap) / @settings.sample_spacing
    if steps_away < 2.0
        and @contact_at(first, probe) is some(contact)
        and nearest_sample(@first, probe.position, first) == first {
      return contact
    }

    if @is_past_any_chip(@first, last.first, first) { break }

    // The samples in between can't be near enough.
    ahead += steps_away.to_int_clamped(1, @first.size())
  }

  none
}

// A chip is measured in a straight line from its lip, so that its walls don't add to its length.
fn Pair.is_past_any_chip(self, rim: Rim, lip: Int, index: Int) -> Bool {
  proved require rim.size() > 0

  (rim.at(index).position - rim.at(lip).position).length() > @settings.max_chip_length
}

// Returns none if this sample of the first rim isn't in contact with the probe.
pub fn Pair.contact_at(self, first: Int, probe: Probe) -> Contact? {
  sample = @first.at(first)
  offset = probe.position - sample.position

  // The samples are seldom in step. Along the mean of their normals, a curve doesn't count as a
  // gap.
  gap = offset.dot(sample.normal - probe.normal) / 2.0
  is_opposite = offset.cross(sample.normal).abs() <= @settings.sample_spacing
  is_facing = -probe.normal.dot(sample.normal) >= min_facing
  if not (gap.abs() <= @settings.max_gap and is_opposite and is_facing) { return none }
  Contact { first, second: probe.second, gap }
}

// Slides along a rim from `start` for as long as that gets nearer to the target.
fn nearest_sample(rim: Rim, target: Point, start: Int) -> Int {
  proved require rim.size() > 0 and start.abs() <= max_index + max_drift

  claim (result - start).abs() <= rim.size()

  var nearest = start, least = (rim.at(start).position - target).length_squared()
  for direction in [1, -1] {
    // Each step gets nearer, so it stops before it has gone all the way round.
    for _ in 0..rim.size() {
      next = (rim.at(nearest + direction).position - target).length_squared()
      if not next < least { break }
      (nearest, least) = (nearest + direction, next)
    }
  }

  nearest
}

// Returns a placement with smaller gaps, by one step of weighted least squares. Wide gaps weigh
// little, so a crumbled spot doesn't pull the sound parts of the seam into each other.
fn Pair.tighten(self, seam: Seam) -> Placement {
  proved require seam.contacts.size > 0

  var balance = Balance { pivot: @first.at(seam.middle().first).position }
  for contact in seam.contacts {
    sample = @first.at(contact.first)
    balance.add(sample.position, sample.normal, contact.gap, @closeness(contact))
  }

  seam.placement.then(balance.step(1.0))
}
