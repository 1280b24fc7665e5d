// Why a frontier passes just the points that are certain.

part of layout

// A frame that's wider than the true one only settles what's certain.
proof fn frame_is_sound(layout: Layout, id: Int, frame: Frame, children: Int) {
  require layout.is_valid(), 0 <= id < layout.sections.size, 0 <= children <= layout.child_count(id)
  require layout.ends(id).is_within(frame.ends())

  spec offset = frame.ends().offset(layout.nodes[id].section().sides_at(0, children))
  claim if offset.is_exact() { offset == layout.offset_at(id, 0, children) }

  offset_is_framed(layout, id, 0, children)
  stored_offset_is_true(layout, id, 0, children)
}

// A node that has no point to pass by the lengths that it stores is at rest by the true ones.
proof fn node_rests(layout: Layout, id: Int, progress: Progress) {
  require layout.is_valid(), 0 <= id < layout.sections.size, progress.is_true_of(layout, id)

  spec stored = layout.nodes[id].section()
  claim if progress.is_stuck(stored) { progress.is_at_rest(layout.sections[id]) }

  stored_is_well_formed(layout, id)
  if range_list(0, stored.children.size).find_where(at => stored.wraps(at)) is some(at) {
    if progress.is_stuck(stored) { wrapper_rests(layout, id, progress, stored, at) }
  } else {
    prove stored.children == layout.sections[id].children
  }
}

// A wrapper that was at rest with a wider length for its child is at rest with the true one.
proof fn wrapper_rests(layout: Layout, id: Int, progress: Progress, wider: Section, at: Int) {
  require layout.is_valid(), 0 <= id < layout.sections.size, progress.is_true_of(layout, id)
  require wider.is_well_formed(), wider.wraps(at), layout.sections[id].follows(wider)
  require progress.is_at_rest(wider)
  claim progress.is_at_rest(layout.sections[id])

  section = layout.sections[id]
  (front, last) = (progress.front, section.children.size - progress.back)
  if front <= last {
    ends_fit(layout, id)
    wrapper_has_exact_side(wider, at, 0, front)
    wrapper_has_exact_side(wider, at, 0, last)
    sides_narrow(section, wider, 0, front)
    sides_narrow(section, wider, 0, last)
    parts_are_possible(section, 0, front)
    parts_are_possible(section, 0, last)
    offset_is_framed(layout, id, 0, front)
    offset_is_framed(layout, id, 0, last)
  }
}

// Between a section and the top of its run, there are only wrappers.
proof fn way_disturbs_nothing(layout: Layout, id: Int, top: Int) {
  require layout.is_tree(), 0 < id < layout.sections.size, layout.way(id, top) is not none
  claim layout.has_parent(top)
  claim every outer in 0..layout.sections.size {
    if outer != id and layout.disturbs(id, outer) {
      layout.disturbs(layout.sections[top].start.section, outer)
    }
  }

  decreases id

  if id != top {
    way_disturbs_nothing(layout, layout.sections[id].start.section, top)
  }
}

// It settles all that's certain, so long as it has each end that's certain.
proof fn frame_is_complete(layout: Layout, id: Int, frame: Frame, children: Int) {
  require layout.is_valid(), 0 <= id < layout.sections.size, 0 <= children <= layout.child_count(id)
  require layout.ends(id).is_within(frame.ends()), layout.is_certain(id, children)
  require frame.start.is_exact() or not layout.ends(id).start.is_exact()
  require frame.end.is_exact() or not layout.ends(id).end.is_exact()
  claim frame.settles(layout.sections[id], children)

  ends_fit(layout, id)
  sides_add_up(layout.sections[id], 0, children)
  offset_is_framed(layout, id, 0, children)
}

proof fn nothing_is_missed(frontier: Frontier, layout: Layout) {
  require layout.is_valid(), frontier.tracks(layout)
  require frontier.progress.size == layout.sections.size, frontier.stale.size == 0
  claim every point: Point {
    if layout.has_point(point) and layout.is_certain(point.section, point.children) {
      frontier.is_past(layout, point.section, point.children)
    }
  } by {
    certain_is_past(frontier, layout, point.section, point.children)
  }
}

// The parent has missed nothing, so this section has its certain ends, and is at rest.
proof fn certain_is_past(frontier: Frontier, layout: Layout, id: Int, children: Int) {
  require layout.is_valid(), frontier.tracks(layout)
  require frontier.progress.size == layout.sections.size, frontier.stale.size == 0
  require 0 <= id < layout.sections.size, 0 <= children <= layout.child_count(id)
  claim if layout.is_certain(id, children) { frontier.is_past(layout, id, children) }
  decreases id

  if id != root {
    start = layout.sections[id].start
    ends_are_points(layout, id)
    certain_is_past(frontier, layout, start.section, start.children)
    certain_is_past(frontier, layout, start.section, start.children + 1)
  }

  if not frontier.is_past(layout, id, children) {
    Progress { frame, front, back, .. } = frontier.progress[id]
    last = layout.child_count(id) - back
    why_certain(layout, id, front)
    ends_fit(layout, id)
    sides_add_up(layout.sections[id], 0, front)
    sides_add_up(layout.sections[id], 0, last)
    totals.total_is_exact(layout.sections[id].children, 0, front)
    totals.total_is_exact(layout.sections[id].children, 0, last)
    totals.total_is_exact(layout.sections[id].children, front, layout.child_count(id))
    if layout.is_certain(id, front) { frame_is_complete(layout, id, frame, front) }

    // The same, for the other end of the run.
    if layout.is_certain(id, last) { frame_is_complete(layout, id, frame, last) }
    uncertain_between(layout, id, front, children, last)
  }
}

// A write changes the lengths of just the sections around its gap.
proof fn elsewhere_is_unchanged(layout: Layout, filling: Filling, earlier: Layout, id: Int) {
  require layout.is_after(filling, earlier), 0 <= id < earlier.sections.size
  require not layout.is_inside(filling.gap, id)
  claim layout.sections[id].is_as_written(earlier.sections[id])
  claim layout.sections[id].children == earlier.sections[id].children
  decreases earlier.sections.size - id

  (child_bounds, earlier_bounds) = (layout.sections[id].children, earlier.sections[id].children)
  prove every at, length in earlier_bounds { child_bounds[at] == length } by {
    child = earlier.sections[id].child_ids[at]
    if layout.is_inside(filling.gap, child) { is_inside_parent(layout, filling.gap, child) }
    elsewhere_is_unchanged(layout, filling, earlier, child)
  }
}

// So a section that it doesn't disturb is unchanged, or was already a wrapper.
proof fn undisturbed_rests(
  layout: Layout,
  filling: Filling,
  earlier: Layout,
  id: Int,
  progress: Progress,
) {
  require layout.is_after(filling, earlier), 0 <= id < earlier.sections.size
  require not layout.disturbs(filling.gap, id), progress.is_true_of(layout, id)
  require progress.is_at_rest(earlier.sections[id])
  claim progress.is_at_rest(layout.sections[id])

  was = earlier.sections[id]
  branch_is_child(layout, filling.gap, id)
  if layout.branch(filling.gap, id) is some(at) {
    prove every other, length in was.children {
      other == at or length == layout.sections[id].children[other]
    } by {
      if other != at {
        elsewhere_is_unchanged(layout, filling, earlier, was.child_ids[other])
      }
    }

    wrapper_rests(layout, id, progress, was, at)
  } else {
    elsewhere_is_unchanged(layout, filling, earlier, id)
  }
}

proof fn point_narrows(layout: Layout, earlier: Layout, id: Int, items: Int, children: Int) {
  require layout.is_valid(), earlier.is_valid(), layout.follows(earlier)
  require 0 <= id < earlier.sections.size, earlier.sections[id].has_point(items, children)
  claim layout.offset_at(id, items, children).is_within(earlier.offset_at(id, items, children))
  claim layout.offset_at(id, items, children).is_possible()

  offset_narrows(layout, earlier, Place { section: id, items, children })
  offset_is_framed(layout, id, items, children)
}

pub proof fn certain_stays_certain(layout: Layout, earlier: Layout) {
  require layout.is_valid(), earlier.is_valid(), layout.follows(earlier)
  claim every id in 0..earlier.sections.size {
    every children in 0..=earlier.child_count(id) {
      if earlier.is_certain(id, children) { layout.is_certain(id, children) }
    }
  } by {
    point_narrows(layout, earlier, id, 0, children)
  }
}

// A frontier that has been told of a write tracks the new layout, and has passed the same points.
pub proof fn write_is_tracked(
  frontier: Frontier,
  before: Frontier,
  layout: Layout,
  filling: Filling,
  earlier: Layout,
) {
  require layout.is_after(filling, earlier), before.tracks(earlier)
  require frontier.has_noted(layout, filling.gap, before)
  claim frontier.tracks(layout)
  claim every point: Point {
    frontier.is_past(layout, point.section, point.children)
      == before.is_past(earlier, point.section, point.children)
  }

  prove layout.is_valid() and earlier.is_valid() and layout.follows(earlier)
  prove every id, progress in frontier.progress { progress.is_true_of(layout, id) } by {
    if id != root {
      Place { section: parent, items, children } = earlier.sections[id].start
      point_narrows(layout, earlier, parent, items, children)
      point_narrows(layout, earlier, parent, items, children + 1)
    }
  }

  prove every id, progress in frontier.progress {
    progress.is_stale or progress.is_at_rest(layout.sections[id])
  } by {
    if not progress.is_stale { undisturbed_rests(layout, filling, earlier, id, progress) }
  }

  certain_stays_certain(layout, earlier)
  prove every id in 1..layout.sections.size { frontier.has_told(layout, id) }
}
