// The measurements that the workstation supplies, and why they may be refused.

import ./decisions { Contradiction, FlawedRow }
import ./geometry { Point, perimeter, signed_area }
import ./overlap { crosses_itself }
import ./paint { Color }
import ./rim { fits_in_rim, max_rim_size }
import ./settings { Setting, Settings }

// Every fragment's measurements, in packed arrays. Fragments are numbered from 0.
pub data Fragments {
  // The outlines, one after another, in millimeters. Each is seen from the painted side, may run
  // either way round, and is closed from its last point back to its first.
  points: [Point],
  // For each point, the paint just inside it.
  colors: [Color],
  // For each fragment, the index of its first point. Its outline ends where the next one starts.
  starts: [u32],
  // For each fragment, its thickness in millimeters.
  thicknesses: [F64],
}

pub table Flaw   | description: Str {
  too_few_points | "has fewer than three points"
  not_finite     | "has a point that isn't finite"
  bad_thickness  | "has a thickness that isn't a finite number over 0"
  too_long       | "needs more than max_samples samples, so check its units and sample_spacing"
  crosses_itself | "has an outline that crosses itself"
  no_area        | "has an outline with no area"
}

pub data FlawedFragment { fragment: Int, flaw: Flaw }

pub type Problem =
  | sizes_differ
  | bad_starts
  | bad_setting(Setting)
  | bad_fragment(FlawedFragment)
  | bad_row(FlawedRow)
  | contradiction(Contradiction)
  | no_room

pub Problem is Shown {
  fn text(self) -> Text {
    match self {
      :sizes_differ => "there must be a color for each point, and a thickness for each start"
      :bad_starts => "the starts must rise from 0, and stay within the points"
      :bad_setting(setting) => "the setting {setting.name} is out of range"
      :bad_fragment(flawed) => "fragment {flawed.fragment} {flawed.flaw.description}"
      :bad_row(flawed) => "{flawed.list.name} row {flawed.row} {flawed.flaw.description}"
      :contradiction(rows) =>
        "confirmed row {rows.confirmed} has the same placement as rejected row {rows.rejected}"
      :no_room =>
        "the layout needs an entry for each fragment, and the misfits one for each confirmed row"
    }
  }
}

pub fn Fragments.count(self) -> Size { @starts.size }

// The arrays belong together, and each point is in just one outline.
pub spec fn Fragments.is_packed(self) -> Bool {
  @colors.size == @points.size
    and @thicknesses.size == @starts.size
    and @start_of(0) == 0
    and every fragment in 0..@starts.size {
      @start_of(fragment) <= @start_of(fragment + 1) <= @points.size
    }
}

spec fn Fragments.start_of(self, fragment: Int) -> Int {
  if 0 <= fragment < @starts.size { @starts[fragment] } else { @points.size }
}

// An outline has as many edges as points.
pub spec fn Fragments.edge_count(self, fragment: Int) -> Int {
  @start_of(fragment + 1) - @start_of(fragment)
}

pub fn Fragments.outline(self, fragment: Int) -> [Point] {
  proved require @is_packed() and 0 <= fragment < @count()

  claim identical(result, @points[@start_of(fragment)..@start_of(fragment + 1)])

  @points[@starts[fragment]..@end(fragment)]
}

pub fn Fragments.edge_colors(self, fragment: Int) -> [Color] {
  proved require @is_packed() and 0 <= fragment < @count()

  claim result == @colors[@start_of(fragment)..@start_of(fragment + 1)]

  @colors[@starts[fragment]..@end(fragment)]
}

fn Fragments.end(self, fragment: Size) -> Int {
  if fragment + 1 < @count() { @starts[fragment + 1] } else { @points.size }
}

// What a fragment needs in order to be accepted.
pub spec fn is_sound(outline: [Point], thickness: F64, settings: Settings) -> Bool {
  outline.size >= 3
    and outline.all(each => each.x.is_finite() and each.y.is_finite())
    and thickness.is_finite()
    and thickness > 0.0
    and not is_too_long(outline, settings)
    and not crosses_itself(outline)
    and has_area(outline)
}

// Returns the first reason that these fragments can't be matched with these settings. The
// setting that's only for decisions is checked with those.
pub fn Fragments.problem(self, settings: Settings) -> Problem? {
  claim (result is none)
    == (Setting.all.all(
      setting => setting is :same_placement_distance or settings.is_in_range(setting)
    )
      and @is_packed()
      and every fragment in 0..@count() {
        is_sound(@outline(fragment), @thicknesses[fragment], settings)
      })

  claim result is not some(:bad_row(_) | :contradiction(_))

  // A good setting or a sound fragment is never blamed.
  claim if result is some(:bad_setting(setting)) { not settings.is_in_range(setting) }
  claim if result is some(:bad_fragment(FlawedFragment { fragment, .. })) {
    @is_packed()
      and 0 <= fragment < @count()
      and not is_sound(@outline(fragment), @thicknesses[fragment], settings)
  }

  for setting in Setting.all {
    if setting is :same_placement_distance { continue }
    if not settings.is_in_range(setting) { return :bad_setting(setting) }
  }

  if @colors.size != @points.size or @thicknesses.size != @count() { return :sizes_differ }
  if not @starts_divide_points() { return :bad_starts }
  for fragment in 0..@count() {
    if find_flaw(@outline(fragment), @thicknesses[fragment], settings) is some(flaw) {
      return :bad_fragment(FlawedFragment { fragment, flaw })
    }
  }

  none
}

fn Fragments.starts_divide_points(self) -> Bool {
  last = @starts.last() else return @points.is_empty()
  @starts[0] == 0 and @starts.is_sorted() and last <= @points.size
}

fn find_flaw(outline: [Point], thickness: F64, settings: Settings) -> Flaw? {
  if outline.size < 3 { return :too_few_points }
  if not outline.all(each => each.is_finite()) { return :not_finite }
  if not 0.0 < thickness < F64.infinity() { return :bad_thickness }
  if is_too_long(outline, settings) { return :too_long }
  if crosses_itself(outline) { return :crosses_itself }
  if not has_area(outline) { return :no_area }
  none
}

fn is_too_long(outline: [Point], settings: Settings) -> Bool {
  proved require outline.size > 0

  // The perimeter tells at once. Counting the steps too means that no index relies on rounding.
  perimeter(outline) / settings.sample_spacing > F64(min(settings.max_samples, max_rim_size))
    or not fits_in_rim(outline, settings.sample_spacing)
}

fn has_area(outline: [Point]) -> Bool { signed_area(outline).round_to(6) != 0.0 }
