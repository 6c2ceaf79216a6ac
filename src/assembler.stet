// Decides which joins between groups are proposed.

import parallel
import ./decisions { Decisions, Link }
import ./fragments { Fragments }
import ./join { Join, rank, without_repeats }
import ./layout { Layout, members_of }
import ./matcher { Matcher }
import ./settings { Settings }

pub type Assembler {
  matcher: Matcher,
  pub readonly layout: Layout,
  rejected: List<Link>,
  // For each fragment, the members of the group that it names, if it names one.
  members: List<List<Int>>,
}

pub fn Assembler.new(fragments: Fragments, settings: Settings, decisions: Decisions) -> Assembler {
  layout = Layout(fragments, decisions.confirmed.map(Link.of))
  members = List.filled_by(fragments.count(), group => members_of(group, layout.groups))
  Assembler {
    matcher: Matcher(fragments, settings),
    layout,
    rejected: decisions.rejected.map(Link.of),
    members,
  }
}

pub fn Assembler.ranked_joins(self) -> List<Join> {
  found = parallel.filled_by(@members.size, second => @joins_to_earlier(second))
  var joins = List<Join>()
  for second in 0..@members.size { joins.extend(found[second]) }
  joins.sort_by(join => (join.moved.fragment, join.fixed.fragment))
  rank(edit joins)
  joins
}

fn Assembler.joins_to_earlier(self, second: Int) -> List<Join> {
  found = parallel.filled_by(second, first => @joins_between(first, second))
  var joins = List<Join>()
  for first in 0..second { joins.extend(found[first]) }
  joins
}

fn Assembler.joins_between(self, first: Int, second: Int) -> List<Join> {
  if @members[first].size != 1 or @members[second].size != 1 { return [] }

  // Rejected joins go first, or they'd displace others as repeats.
  without_repeats(@matcher.proposals(first, second).filter(join => not @is_rejected(join)))
}

fn Assembler.is_rejected(self, join: Join) -> Bool {
  @rejected.any(link => Link.of(join).is_same_as(link, @matcher.fragments, @matcher.settings))
}
