// Why `holdup` finds the last gap with a certain position before a point.

part of layout

// A section is inside another just if it's that one, or is in one of its children.
proof fn branch_is_child(layout: Layout, id: Int, outer: Int) {
  require layout.is_tree(), 0 <= id < layout.sections.size, 0 <= outer < layout.sections.size

  spec ids = layout.sections[outer].child_ids
  claim layout.is_inside(id, outer) == (id == outer or layout.branch(id, outer) is not none)
  claim if layout.branch(id, outer) is some(at) {
    0 <= at < ids.size and layout.is_inside(id, ids[at])
  }

  claim every at, child in ids {
    if layout.is_inside(id, child) { layout.branch(id, outer) == at }
  }

  decreases id

  if id != root {
    branch_is_child(layout, layout.sections[id].start.section, outer)
  }
}

// Nothing is certain inside a section that has no certain end.
proof fn nothing_is_certain(layout: Layout, id: Int, children: Int, outer: Int) {
  require layout.is_valid(), 0 <= outer, 0 <= id < layout.sections.size, layout.is_inside(id, outer)
  require 0 <= children <= layout.child_count(id)
  require not layout.ends(outer).start.is_exact(), not layout.ends(outer).end.is_exact()
  claim not layout.is_certain(id, children)
  decreases id

  why_certain(layout, id, children)
  if id != outer {
    start = layout.sections[id].start
    ends_are_points(layout, id)
    nothing_is_certain(layout, start.section, start.children, outer)
    nothing_is_certain(layout, start.section, start.children + 1, outer)
  }
}

// So a gap in a run of children between two uncertain points is uncertain too.
proof fn run_has_no_certain_gap(layout: Layout, id: Int, from: Int, to: Int, gap: Int) {
  require layout.is_valid(), 0 <= id < layout.sections.size, 0 <= gap < layout.sections.size
  require 0 <= from <= to <= layout.child_count(id), not layout.is_certain(id, from)
  require not layout.is_certain(id, to) or not layout.ends(id).end.is_exact()
  claim if layout.branch(gap, id) is some(at) and from <= at < to {
    not layout.has_certain_gap(gap)
  }

  if layout.branch(gap, id) is some(at) and from <= at < to {
    child = layout.sections[id].child_ids[at]
    branch_is_child(layout, gap, id)
    ends_are_points(layout, child)
    uncertain_between(layout, id, from, at, to)
    uncertain_between(layout, id, from, at + 1, to)
    nothing_is_certain(layout, gap, layout.child_count(gap), child)
  }
}

proof fn exact_run(spans: [Bounds], to: Int) {
  require 0 <= to <= spans.size, every at in 0..to { spans[at].is_exact() }
  claim total(spans, 0, to).is_exact()

  if to > 0 { exact_run(spans, to - 1) }
}

// In a section with a certain start, the first uncertain point follows the first loose child.
proof fn loose_child_is_holdup(layout: Layout, id: Int, to: Int) {
  require layout.is_valid(), 0 <= id < layout.sections.size, 0 <= to <= layout.child_count(id)
  require layout.ends(id).start.is_exact(), not layout.is_certain(id, to)
  claim layout.is_holdup(layout.first_loose(id), id, to)
    and layout.is_inside(layout.first_loose(id), id)
  decreases (layout.sections.size - id, 0)

  spans = layout.sections[id].children
  at = spans.find_where(length => not length.is_exact()) else spans.size
  why_certain(layout, id, to)
  exact_run(spans, min(at, to))
  prove at < to  // Or else the point would be certain.

  child = layout.sections[id].child_ids[at]
  gap = layout.first_loose(child)
  why_certain(layout, id, at)
  why_certain(layout, id, at + 1)
  totals.total_is_possible(spans, at + 1, to)
  totals.total_is_possible(spans, to, spans.size)
  totals.total_splits(spans, at + 1, to, spans.size)
  prove layout.is_certain(id, at) and not layout.is_certain(id, at + 1)

  ends_are_points(layout, child)
  last_gap_inside(layout, child)
  branch_is_child(layout, gap, id)
  prove every other in 0..layout.sections.size {
    if layout.precedes(other, id, to) and layout.has_certain_gap(other) {
      layout.is_inside(other, child) or layout.precedes(other, child, 0)
    }
  } by {
    branch_is_child(layout, other, id)
    run_has_no_certain_gap(layout, id, at + 1, to, other)
  }
}

// For a section whose start is certain, and whose end isn't.
proof fn last_gap_inside(layout: Layout, id: Int) {
  require layout.is_valid(), 0 < id < layout.sections.size
  require layout.ends(id).start.is_exact(), not layout.ends(id).end.is_exact()

  spec gap = layout.first_loose(id)
  claim layout.is_loose_gap(gap) and layout.is_inside(gap, id)
  claim every other in 0..layout.sections.size {
    if (layout.is_inside(other, id) or layout.precedes(other, id, 0))
        and layout.has_certain_gap(other) {
      other == gap or layout.precedes(other, gap, layout.child_count(gap))
    }
  } by {
    branch_is_child(layout, other, id)
  }

  decreases (layout.sections.size - id, 1)

  spans = layout.sections[id].children
  why_certain(layout, id, spans.size)
  if spans.find_where(length => not length.is_exact()) is some(at) {
    totals.total_splits(spans, 0, at + 1, spans.size)
    totals.total_is_possible(spans, 0, at)
    totals.total_is_possible(spans, at + 1, spans.size)
    loose_child_is_holdup(layout, id, spans.size)
  } else {
    exact_run(spans, spans.size)
    room_is_loose(layout, id)
  }
}

// If a gap started at a certain position and had just one length, its section's end would be
// certain.
proof fn room_is_loose(layout: Layout, id: Int) {
  require layout.is_valid(), 0 < id < layout.sections.size
  require layout.has_certain_gap(id), not layout.ends(id).end.is_exact()
  claim layout.is_loose_gap(id)

  Section { start, item_count, is_open, .. } = layout.sections[id]
  room = if is_open { layout.room_bounds(id) } else { only(0) }
  if room.is_exact() {
    from = layout.end_of(id)
    to = Place { ..start, children: start.children + 1 }
    place_is_point(layout, from)
    end = layout.offset_bounds(from).plus(room)
    prove every ending: Ending {
      if layout.is_ending(ending.lengths) { end.has(layout.final_position(to, ending.lengths)) }
    } by {
      offset_holds(layout, ending.lengths, from)
      if is_open { room_holds(layout, ending.lengths, id) }
    }

    offset_is_tight(layout, to, end)
  }
}

// Going out from a section whose start is uncertain passes no gap that's certain.
proof fn climb_finds_holdup(layout: Layout, id: Int, children: Int) {
  require layout.is_valid(), 0 <= id < layout.sections.size
  require 0 <= children <= layout.child_count(id), not layout.is_certain(id, children)
  claim layout.is_holdup(layout.first_loose(layout.anchor(id)), id, children)
  decreases id

  if layout.ends(id).start.is_exact() {
    loose_child_is_holdup(layout, id, children)
  } else {
    start = layout.sections[id].start
    spans = layout.sections[id].children
    climb_finds_holdup(layout, start.section, start.children)
    why_certain(layout, id, 0)
    why_certain(layout, id, children)
    totals.total_splits(spans, 0, children, spans.size)
    totals.total_is_possible(spans, 0, children)
    totals.total_is_possible(spans, children, spans.size)
    prove every other in 0..layout.sections.size {
      if layout.precedes(other, id, children) and layout.has_certain_gap(other) {
        layout.precedes(other, start.section, start.children)
      }
    } by {
      run_has_no_certain_gap(layout, id, 0, children, other)
    }
  }
}
