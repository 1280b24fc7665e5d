// Why `holdup` finds the last gap with a certain position before a point.

part of layout

// A section is inside another just if it's that one, or is in one of its children.
proof fn branch_is_child(layout: Layout, id: Int, outer: Int) {
  require layout.is_tree(), 0 <= id < layout.sections.size, 0 <= outer < layout.sections.size

  spec ids = layout.sections[outer].child_ids
  claim layout.is_inside(id, outer) == (id == outer or layout.branch(id, outer) is not none)
  claim if layout.branch(id, outer) is some(at) {
    0 <= at < ids.size and layout.is_inside(id, ids[at])
  }

  claim every at, child in ids {
    if layout.is_inside(id, child) { layout.branch(id, outer) == at }
  }

  decreases id

  if id != root {
    branch_is_child(layout, layout.sections[id].start.section, outer)
  }
}

// Nothing is certain inside a section that has no certain end.
proof fn nothing_is_certain(layout: Layout, id: Int, children: Int, outer: Int) {
  require layout.is_valid(), 0 <= outer, 0 <= id < layout.sections.size, layout.is_inside(id, outer)
  require 0 <= children <= layout.child_count(id)
  require not layout.ends(outer).start.is_exact(), not layout.ends(outer).end.is_exact()
  claim not layout.is_certain(id, children)
  decreases id

  why_certain(layout, id, children)
  if id != outer {
    start = layout.sections[id].start
    ends_are_points(layout, id)
    nothing_is_certain(layout, start.section, start.children, outer)
    nothing_is_certain(layout, start.section, start.children + 1, outer)
  }
}

// So a gap in a run of children between two uncertain points is uncertain too.
proof fn run_has_no_certain_gap(layout: Layout, id: Int, from: Int, to: Int, gap: Int) {
  require layout.is_valid(), 0 <= id < layout.sections.size, 0 <= gap < layout.sections.size
  require 0 <= from <= to <= layout.child_count(id), not layout.is_certain(id, from)
  require not layout.is_certain(id, to) or not layout.ends(id).end.is_exact()
  claim if layout.branch(gap, id) is some(at) and from <= at < to {
    not layout.has_certain_gap(gap)
  }

  if layout.branch(gap, id) is some(at) and from <= at < to {
    child = layout.sections[id].child_ids[at]
    branch_is_child(layout, gap, id)
    ends_are_points(layout, child)
    uncertain_between(layout, id, from, at, to)
    uncertain_between(layout, id, from, at + 1, to)
    nothing_is_certain(layout, gap, layout.child_count(gap), child)
  }
}

// In a section with a certain start, the first uncertain point follows the first loose child.
proof fn loose_child_is_holdup(layout: Layout, id: Int, to: Int) {
  require layout.is_valid(), 0 <= id < layout.sections.size, 0 <= to <= layout.child_count(id)
  require layout.ends(id).start.is_exact(), not layout.is_certain(id, to)
  claim layout.is_holdup(layout.first_loose(id), id, to)
    and layout.is_inside(layout.first_loose(id), id)
  decreases (layout.sections.size - id, 0)

  child_bounds = layout.sections[id].children
  at = child_bounds.find_where(length => not length.is_exact()) else child_bounds.size
  why_certain(layout, id, to)
  totals.total_is_exact(child_bounds, 0, min(at, to))
  prove at < to  // Or else the point would be certain.

  child = layout.sections[id].child_ids[at]
  gap = layout.first_loose(child)
  why_certain(layout, id, at)
  why_certain(layout, id, at + 1)
  totals.total_is_possible(child_bounds, at + 1, to)
  totals.total_is_possible(child_bounds, to, child_bounds.size)
  totals.total_splits(child_bounds, at + 1, to, child_bounds.size)
  prove layout.is_certain(id, at) and not layout.is_certain(id, at + 1)

  ends_are_points(layout, child)
  last_gap_inside(layout, child)
  branch_is_child(layout, gap, id)
  prove every other in 0..layout.sections.size {
    if layout.precedes(other, id, to) and layout.has_certain_gap(other) {
      layout.is_inside(other, child) or layout.precedes(other, child, 0)
    }
  } by {
    branch_is_child(layout, other, id)
    run_has_no_certain_gap(layout, id, at + 1, to, other)
  }
}

// For a section whose start is certain, and whose end isn't.
proof fn last_gap_inside(layout: Layout, id: Int) {
  require layout.is_valid(), 0 < id < layout.sections.size
  require layout.ends(id).start.is_exact(), not layout.ends(id).end.is_exact()

  spec gap = layout.first_loose(id)
  claim layout.is_loose_gap(gap) and layout.is_inside(gap, id)
  claim every other in 0..layout.sections.size {
    if (layout.is_inside(other, id) or layout.precedes(other, id, 0))
        and layout.has_certain_gap(other) {
      other == gap or layout.precedes(other, gap, layout.child_count(gap))
    }
  } by {
    branch_is_child(layout, other, id)
  }

  decreases (layout.sections.size - id, 1)

  child_bounds = layout.sections[id].children
  why_certain(layout, id, child_bounds.size)
  if child_bounds.find_where(length => not length.is_exact()) is some(at) {
    totals.total_splits(child_bounds, 0, at + 1, child_bounds.size)
    totals.total_is_possible(child_bounds, 0, at)
    totals.total_is_possible(child_bounds, at + 1, child_bounds.size)
    loose_child_is_holdup(layout, id, child_bounds.size)
  } else {
    totals.total_is_exact(child_bounds, 0, child_bounds.size)
    room_is_loose(layout, id)
  }
}

// If a gap started at a certain position and had just one length, its section's end would be
// certain.
proof fn room_is_loose(layout: Layout, id: Int) {
  require layout.is_valid(), 0 < id < layout.sections.size
  require layout.has_certain_gap(id), not layout.ends(id).end.is_exact()
  claim layout.is_loose_gap(id)

  Section { start, item_count, is_open, .. } = layout.sections[id]
  room = if is_open { layout.room_bounds(id) } else { only(0) }
  if room.is_exact() {
    from = layout.end_of(id)
    to = Place { ..start, children: start.children + 1 }
    place_is_point(layout, from)
    end = layout.offset_bounds(from).plus(room)
    prove every ending: Ending {
      if layout.is_ending(ending.lengths) { end.has(layout.final_position(to, ending.lengths)) }
    } by {
      offset_holds(layout, ending.lengths, from)
      if is_open { room_holds(layout, ending.lengths, id) }
    }

    offset_is_tight(layout, to, end)
  }
}

// Going out from a section whose start is uncertain passes no gap that's certain.
proof fn climb_finds_holdup(layout: Layout, id: Int, children: Int) {
  require layout.is_valid(), 0 <= id < layout.sections.size
  require 0 <= children <= layout.child_count(id), not layout.is_certain(id, children)
  claim layout.is_holdup(layout.first_loose(layout.anchor(id)), id, children)
  decreases id

  if layout.ends(id).start.is_exact() {
    loose_child_is_holdup(layout, id, children)
  } else {
    start = layout.sections[id].start
    child_bounds = layout.sections[id].children
    climb_finds_holdup(layout, start.section, start.children)
    why_certain(layout, id, 0)
    why_certain(layout, id, children)
    totals.total_splits(child_bounds, 0, children, child_bounds.size)
    totals.total_is_possible(child_bounds, 0, children)
    totals.total_is_possible(child_bounds, children, child_bounds.size)
    prove every other in 0..layout.sections.size {
      if layout.precedes(other, id, children) and layout.has_certain_gap(other) {
        layout.precedes(other, start.section, start.children)
      }
    } by {
      run_has_no_certain_gap(layout, id, 0, children, other)
    }
  }
}

// A section with an uncertain start is in a run that has no certain one.
proof fn way_keeps_anchor(layout: Layout, id: Int, top: Int) {
  require layout.is_valid(), 0 < id < layout.sections.size, layout.way(id, top) is not none
  claim layout.has_parent(top)
  claim layout.ends(id).start.is_exact()
    or layout.anchor(id) == layout.anchor(layout.sections[top].start.section)

  decreases id

  if id != top {
    wrapper_shifts(layout, id)
    way_keeps_anchor(layout, layout.sections[id].start.section, top)
  }
}

proof fn anchor_is_unsettled(layout: Layout, id: Int, children: Int) {
  require layout.is_valid(), 0 <= id < layout.sections.size
  require 0 <= children <= layout.child_count(id), not layout.is_certain(id, children)
  claim layout.is_unsettled(layout.anchor(id))
  decreases id

  if not layout.ends(id).start.is_exact() {
    ends_are_points(layout, id)
    anchor_is_unsettled(
      layout,
      layout.sections[id].start.section,
      layout.sections[id].start.children,
    )
  }
}

// In an unsettled section, the first child of unknown length is the one that its node has first.
proof fn stored_child_is_loose(layout: Layout, id: Int) {
  require layout.is_valid(), layout.is_unsettled(id)

  spec section = layout.sections[id]
  spec first = section.children.find_where(length => not length.is_exact())
  claim layout.nodes[id].children.bounds().find_where(length => not length.is_exact()) == first
  claim if first is some(at) {
    section.child_ids.get(at) is some(child)
      and id < child < layout.sections.size
      and layout.ends(child).start.is_exact()
      and not layout.ends(child).end.is_exact()
  }

  child_bounds = section.children
  stored_is_well_formed(layout, id)
  ends_fit(layout, id)
  totals.total_is_exact(child_bounds, 0, child_bounds.size)
  to = range_list(0, child_bounds.size + 1).find_where(at => not layout.is_certain(id, at))
    else child_bounds.size
  why_certain(layout, id, to)
  totals.total_is_exact(child_bounds, 0, to)
  totals.total_is_exact(child_bounds, to, child_bounds.size)
  prove not section.contents().is_exact()
  if first is some(at) {
    why_certain(layout, id, at)
    why_certain(layout, id, at + 1)
    totals.total_is_exact(child_bounds, 0, at)
    totals.total_is_exact(child_bounds, 0, at + 1)
    totals.total_is_exact(child_bounds, at + 1, child_bounds.size)
    prove layout.is_certain(id, at) and not layout.is_certain(id, at + 1)
    ends_are_points(layout, section.child_ids[at])
  }
}

// For two sections in one run. The first has a certain start, and an uncertain end.
proof fn run_has_one_holdup(layout: Layout, id: SectionId, other: SectionId) {
  require layout.is_valid(), 0 < id < layout.sections.size, id <= other
  require layout.shortcuts.get(id).top == layout.shortcuts.get(other).top
  require layout.ends(id).start.is_exact(), not layout.ends(id).end.is_exact()
  claim layout.is_unsettled(other) and layout.first_loose(other) == layout.first_loose(id)

  top = layout.shortcuts.get(id).top
  prove layout.way(other, top) is not none and other < layout.sections.size
  way_shifts(layout, id, top)
  way_shifts(layout, other, top)
  way_keeps_holdup(layout, id, top)  // Each has the same holdup as the top.
  way_keeps_holdup(layout, other, top)
}

proof fn way_keeps_holdup(layout: Layout, id: Int, top: Int) {
  require layout.is_valid(), 0 < id < layout.sections.size, layout.way(id, top) is not none
  require layout.ends(id).start.is_exact(), not layout.ends(id).end.is_exact()
  claim layout.first_loose(id) == layout.first_loose(top)
  decreases id

  if id != top {
    start = layout.sections[id].start
    wrapper_shifts(layout, id)
    section_lies_in_parent(layout, id)
    way_keeps_holdup(layout, start.section, top)
  }
}
