import ./settings { Settings }
import ./slabs { broken_slab, somewhere_on_a_tray }

test "every seam at a placement is found, once" {
  (lower, whole) = broken_slab(each(0..5))
  (max_chip_length, count) = each((15.0, 1), (3.0, 2))
  tray = somewhere_on_a_tray(1)
  upper = whole.chipped(37, 43).starting_at(each(0, 20, 60)).moved(tray)
  (first, second) = (lower.rim(), upper.rim())
  pair = Pair { first, second, settings: Settings { max_chip_length } }
  seams = seams_at(pair, pair.rim_placement(tray.inverse()))
  expect seams.size == count

  contacts = seams.flat_map(seam => seam.contacts)
  expect Set.of(contacts.map(contact => contact.second.floor_mod(second.size()))).size
    == contacts.size
  expect 70 <= contacts.size <= 100
  expect seams_at(pair, pair.rim_placement(tray)).is_empty()
}
