// Finds the gap that an uncertain position is waiting on, for `Sequence.waiting_on`.

part of layout

// Returns the last open gap before a place that starts at a certain position, or none if the
// place's own position is certain.
pub fn Layout.holdup(self, place: Place) -> SectionId? {
  proved require @is_valid() and @has_place(place)
  claim (result is none) == @offset_bounds(place).is_exact()
  claim if result is some(gap) { @is_holdup(gap, place.section, place.children) }

  if @offset(place).is_exact() { return none }
  proof place_is_point(self, place)
  proof climb_finds_holdup(self, place.section, place.children)

  // Positions are certain from that section's start until its first child of unknown length.
  var id = @last_with_certain_start(place.section)
  proof anchor_is_unsettled(self, place.section, place.children)
  proof stored_is_well_formed(self, id)
  while @nodes[id].children.first_inexact() is some(at) {
    invariant @is_unsettled(id) and @first_loose(id) == @first_loose(@anchor(place.section))
    decreases @nodes.size - id

    child = @nodes[id].child_ids[at]
    proof stored_child_is_loose(self, id)
    id = @shortcuts.bottom(child)
    proof run_has_one_holdup(self, child, id)
    proof stored_is_well_formed(self, id)
  }

  proof stored_child_is_loose(self, id)
  id
}

// Of a section and those around it, returns the innermost whose start is certain.
fn Layout.last_with_certain_start(self, inner: SectionId) -> SectionId {
  proved require @is_valid() and inner < @sections.size
  claim result == @anchor(inner) and result < @sections.size

  var path = List<SectionId>(), outer = inner
  while outer != root {
    invariant outer < @sections.size and (path.first() else outer) == inner
    invariant every at, id in path {
      root < id < @sections.size and @next_up(id) == (path.get(at + 1) else outer)
    }

    decreases outer

    proof way_ends_below_root(self, outer, @shortcuts.get(outer).top)
    path.push(outer)
    outer = @next_up(outer)
  }

  var frame = root_frame, found = root
  for at, id in reverse path {
    invariant frame.ends() == @ends(path.get(at) else root)
    invariant found == @anchor(path.get(at) else root) and found < @sections.size

    proof way_keeps_anchor(self, id, @shortcuts.get(id).top)
    Surroundings { before, after, length, .. } = @surroundings(id)
    frame = Frame {
      start: frame.offset(before, after.plus(length)),
      end: frame.offset(before.plus(length), after),
    }

    if frame.start.is_exact() { found = id }
  }

  found
}

// The claims are written in terms of these definitions, which are never compiled.

// Which of a section's children another section is, or is inside.
spec fn Layout.branch(self, id: Int, outer: Int) -> Int? {
  decreases max(id, 0)
  claim if result is some(at) { at >= 0 }

  if not @has_parent(id) { return none }
  start = @sections[id].start
  if start.section == outer { start.children } else { @branch(start.section, outer) }
}

// A gap comes before the places that follow so many of a section's children. It's in one of those
// children, or else it comes before the section itself.
pub spec fn Layout.precedes(self, gap: Int, id: Int, children: Int) -> Bool {
  decreases max(id, 0)

  if @branch(gap, id) is some(at) and at < children { return true }
  @has_parent(id) and @precedes(gap, @sections[id].start.section, @sections[id].start.children)
}

spec fn Layout.has_certain_gap(self, id: Int) -> Bool { @is_certain(id, @child_count(id)) }

// It's an open blank's gap, starts at a certain position, and has room for more than one length.
spec fn Layout.is_loose_gap(self, gap: Int) -> Bool {
  root < gap < @sections.size
    and @is_open(gap)
    and @has_certain_gap(gap)
    and not @room_bounds(gap).is_exact()
}

// Of the gaps that come before a point and start at certain positions, it's the last, and is loose.
pub spec fn Layout.is_holdup(self, gap: Int, id: Int, children: Int) -> Bool {
  @is_loose_gap(gap) and @precedes(gap, id, children) and every other in 0..@sections.size {
    if @precedes(other, id, children) and @has_certain_gap(other) {
      other == gap or @precedes(other, gap, @child_count(gap))
    }
  }
}

// Its start is certain, but not its end, or not every point in it.
spec fn Layout.is_unsettled(self, id: Int) -> Bool {
  ends = @ends(id)
  0 <= id < @sections.size
    and ends.start.is_exact()
    and (not ends.end.is_exact() or any at in 0..=@child_count(id) { not @is_certain(id, at) })
}

// What `last_with_certain_start` finds.
spec fn Layout.anchor(self, id: Int) -> Int {
  decreases max(id, 0)

  if @ends(id).start.is_exact() or not @has_parent(id) { return id }
  @anchor(@sections[id].start.section)
}

// The section that's reached by going into the first child of unknown length, until there's none.
spec fn Layout.first_loose(self, id: Int) -> Int {
  decreases max(@sections.size - id, 0)

  section = @sections.get(id) else return id
  at = section.children.find_where(length => not length.is_exact()) else return id
  child = section.child_ids.get(at) else return id
  if child > id { @first_loose(child) } else { id }
}
