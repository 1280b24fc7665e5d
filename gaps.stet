// Says which gap in the layout belongs to which open blank.
//
// A blank's handle has the place where it starts, which never changes, and the backlog files it by
// that place's section. At first, the blank has that section's own gap.
//
// A revision that doesn't merge (see `Node.limits_to_revise`) closes the section, and moves the gap
// to a new child that starts at the blank's place. That child is empty, so later revisions merge,
// and a blank's gap moves only once.

part of blanks

fn Sequence.gap_of(self, blank: Blank) -> SectionId {
  claim result == blank.gap_in(@layout)

  has_moved = @layout.is_closed(blank.place.section)
  if has_moved { @layout.child_at(blank.place) } else { blank.place.section }
}

// The other way. If no open blank starts in the gap's section, the gap has moved from its parent.
fn Sequence.blank_with(self, gap: SectionId) -> Blank {
  proved require gap != layout.root and @layout.is_open(gap)
  claim has_blank(@entries(), result) and result.gap_in(@layout) == gap

  proof gap_has_blank(self, gap)
  @backlog.blank_in(gap) else @backlog.blank_in(@layout.parent_of(gap)) else never
}
