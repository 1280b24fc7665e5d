// Why a walk can skip a run of wrappers, and go by lengths that are out of date inside one.

part of layout

// What a wrapper is

proof fn wrapper_has_exact_sides(section: Section, items: Int, at: Int) {
  require section.is_well_formed(), 0 <= at < section.children.size
  claim section.wraps(at)
    == (section.bounds_before(items, at).is_exact()
      and section.bounds_after(items, at + 1).is_exact())

  totals.total_is_exact(section.children, 0, at)
  totals.total_is_exact(section.children, at + 1, section.children.size)
}

// So each point in a wrapper is a fixed distance from one of its ends.
proof fn wrapper_has_exact_side(section: Section, at: Int, items: Int, children: Int) {
  require section.is_well_formed(), section.wraps(at), 0 <= children <= section.children.size
  claim if children <= at {
    section.bounds_before(items, children).is_exact()
  } else {
    section.bounds_after(items, children).is_exact()
  }

  totals.total_is_exact(section.children, children, section.children.size)
}

// What the nodes store

proof fn stored_is_well_formed(layout: Layout, id: Int) {
  require layout.is_tree(), layout.is_stored(), 0 <= id < layout.sections.size

  spec stored = layout.nodes[id].section()
  claim stored.is_well_formed() and stored.stands_for(layout.sections[id])
  claim layout.sections[id].follows(stored)
}

proof fn open_is_stored(layout: Layout, id: Int) {
  require layout.is_stored(), 0 <= id < layout.sections.size, layout.sections[id].is_open
  claim identical(layout.nodes[id].section(), layout.sections[id])
}

// Sides that are exact as they're stored are the true ones.
proof fn stored_sides_are_true(layout: Layout, id: Int) {
  require layout.is_tree(), layout.is_stored(), 0 < id < layout.sections.size

  spec start = layout.sections[id].start
  claim layout.is_in_parent(id)
  spec stored = layout.nodes[start.section].section()
  spec parent = layout.sections[start.section]
  spec sides = stored.sides_around(start)
  claim if sides.before.is_exact() and sides.after.is_exact() {
    parent.wraps(start.children) and stored.way_from(start) == parent.way_from(start)
  }

  parent_splits(layout, id)
  sides_narrow(parent, stored, start.items, start.children)
  sides_narrow(parent, stored, start.items, start.children + 1)
  wrapper_has_exact_sides(parent, start.items, start.children)
}

// A node's lengths are all true, or else it wraps a child.
proof fn stored_is_true_or_wraps(layout: Layout, id: Int, items: Int, children: Int) {
  require layout.is_tree(), layout.is_stored(), 0 <= id < layout.sections.size
  require layout.sections[id].has_point(items, children)

  spec stored = layout.nodes[id].section()
  spec section = layout.sections[id]
  spec sides = stored.sides_at(items, children)
  claim sides.before.is_possible() and sides.after.is_possible()
  claim section.bounds_before(items, children).is_within(sides.before)
  claim section.bounds_after(items, children).is_within(sides.after)
  claim identical(stored, section)
    or (not section.is_open and (sides.before.is_exact() or sides.after.is_exact()))

  sides_narrow(section, stored, items, children)
  parts_are_possible(stored, items, children)
  if range_list(0, stored.children.size).find_where(at => stored.wraps(at)) is some(at) {
    wrapper_has_exact_side(stored, at, items, children)
  }
}

// In a wrapper, the exact side of a point decides its position, so the other side may be too wide.
proof fn stored_offset_is_true(layout: Layout, id: Int, items: Int, children: Int) {
  require layout.is_valid(), 0 <= id < layout.sections.size
  require layout.sections[id].has_point(items, children)

  spec sides = layout.nodes[id].section().sides_at(items, children)
  claim sides.before.is_possible() and sides.after.is_possible()
  claim layout.ends(id).offset(sides) == layout.offset_at(id, items, children)

  section = layout.sections[id]
  stored_is_true_or_wraps(layout, id, items, children)
  offset_is_framed(layout, id, items, children)
  if not identical(layout.nodes[id].section(), section) {
    sides_add_up(section, items, children)
    ends_fit(layout, id)

    // The node wraps a child, so one of the sides that it stores is exact.
    exact_side_decides(layout.ends(id), section.sides_at(items, children), sides)
  }
}

proof fn exact_side_decides(ends: Ends, sides: Sides, wider: Sides) {
  spec contents = sides.together()

  require sides.before.is_possible(), sides.after.is_possible()
  require ends.fit(contents), ends.end.is_within(ends.start.plus(contents))
  require sides.before.is_within(wider.before), sides.after.is_within(wider.after)

  claim if wider.before.is_exact() { ends.offset(wider) == ends.start.plus(sides.before) }
  claim if wider.after.is_exact() { ends.offset(wider).plus(sides.after) == ends.end }
  claim if wider.before.is_exact() or wider.after.is_exact() {
    ends.offset(wider) == ends.offset(sides)
  }
}

// Steps out of a section

proof fn section_lies_in_parent(layout: Layout, id: Int) {
  require layout.is_valid(), 0 < id < layout.sections.size

  spec start = layout.sections[id].start
  claim layout.is_in_parent(id)
  spec sides = layout.sections[start.section].sides_around(start)
  claim layout.lies_in(id, start.section, sides, layout.sections[id].bounds())
  claim layout.final_bounds(id).is_possible()

  parent = layout.sections[start.section]
  parent_splits(layout, id)
  ends_fit(layout, start.section)
  contents_are_allowed(layout, id)
  child_is_between(parent, start.children)
  offset_is_framed(layout, start.section, start.items, start.children)
  offset_is_framed(layout, start.section, start.items, start.children + 1)
}

// The same goes for the sides that are stored, and any length from the true one to the stored one.
proof fn section_lies_in_node(layout: Layout, id: Int, length: Bounds) {
  require layout.is_valid(), 0 < id < layout.sections.size, layout.is_in_parent(id)

  spec start = layout.sections[id].start
  spec stored = layout.nodes[start.section].section()

  require layout.sections[id].bounds().is_within(length)
  require length.is_within(stored.children[start.children])

  claim layout.lies_in(id, start.section, stored.sides_around(start), length)

  parent = layout.sections[start.section]
  section_lies_in_parent(layout, id)
  stored_is_well_formed(layout, start.section)
  if not identical(stored, parent) {
    prove stored.children != parent.children
    child_is_between(stored, start.children)
    stored_offset_is_true(layout, start.section, start.items, start.children)
    stored_offset_is_true(layout, start.section, start.items, start.children + 1)
    sides_narrow(parent, stored, start.items, start.children)
    sides_narrow(parent, stored, start.items, start.children + 1)
    parts_are_possible(stored, start.items, start.children)
    parts_are_possible(stored, start.items, start.children + 1)
    wrapper_has_exact_sides(stored, start.items, start.children)
    parent_splits(layout, id)
    prove stored.wraps(start.children) or stored.children[start.children].is_exact()
  }
}

// Ways through wrappers

proof fn way_ends_below_root(layout: Layout, id: Int, top: Int) {
  require layout.is_tree(), 0 < id < layout.sections.size, layout.way(id, top) is not none
  claim 0 < top and layout.is_in_parent(top)
  decreases id

  if id != top {
    way_ends_below_root(layout, layout.sections[id].start.section, top)
  }
}

// A section has the frame and the length of the top of its run, but for the fixed lengths beside
// it.
spec fn Layout.is_shifted(self, id: Int, top: Int, before: Int, after: Int) -> Bool {
  0 < top <= id < @sections.size
    and before >= 0
    and after >= 0
    and @ends(id).start == @ends(top).start.plus(only(before))
    and @ends(top).end == @ends(id).end.plus(only(after))
    and @final_bounds(top) == @final_bounds(id).plus(only(before + after))
    and @sections[top].bounds().is_within(@sections[id].bounds().plus(only(before + after)))
}

proof fn wrapper_shifts(layout: Layout, id: Int) {
  require layout.is_valid(), 0 < id < layout.sections.size, layout.is_in_parent(id)

  spec start = layout.sections[id].start
  spec parent = layout.sections[start.section]

  require parent.wraps(start.children)

  spec way = parent.way_from(start)
  claim layout.is_shifted(id, start.section, way.before, way.after)

  (sides, length) = (parent.sides_around(start), layout.sections[id].bounds())
  section_lies_in_parent(layout, id)
  parent_splits(layout, id)
  wrapper_has_exact_sides(parent, start.items, start.children)
  ends_fit(layout, start.section)
  exact_side_decides(layout.ends(start.section), sides.at_start(length), sides.at_start(length))
  exact_side_decides(layout.ends(start.section), sides.at_end(length), sides.at_end(length))
}

proof fn way_shifts(layout: Layout, id: Int, top: Int) {
  require layout.is_valid(), 0 < id < layout.sections.size, layout.way(id, top) is not none
  claim layout.way(id, top) is some(way) and layout.is_shifted(id, top, way.before, way.after)
  decreases id

  if id != top {
    wrapper_shifts(layout, id)
    way_shifts(layout, layout.sections[id].start.section, top)
  }
}

// What `surroundings` works out.
proof fn shortcut_leads_out(layout: Layout, id: SectionId) {
  require layout.is_valid(), 0 < id < layout.sections.size

  spec shortcut = layout.shortcuts.get(id)
  claim 0 < shortcut.top <= id and layout.is_in_parent(shortcut.top)
  spec start = layout.sections[shortcut.top].start
  spec stored = layout.nodes[start.section].section()
  spec sides = stored.sides_around(start)
  spec fixed = only(shortcut.before + shortcut.after)
  spec length = stored.children[start.children].minus(fixed)
  spec wider = Sides {
    before: sides.before.plus(only(shortcut.before)),
    after: sides.after.plus(only(shortcut.after)),
  }

  claim layout.lies_in(id, start.section, wider, length)

  way_ends_below_root(layout, id, shortcut.top)
  way_shifts(layout, id, shortcut.top)
  section_lies_in_parent(layout, id)
  ends_fit(layout, id)
  stored_is_well_formed(layout, start.section)
  section_lies_in_node(layout, shortcut.top, length.plus(fixed))
}

proof fn ways_join(layout: Layout, id: Int, middle: Int, top: Int) {
  require layout.is_tree(), id != middle
  claim if layout.way(id, middle) is some(first) and layout.way(middle, top) is some(second) {
    layout.way(id, top) == first.then(second)
  }

  decreases max(id, 0)

  if layout.has_parent(id) and layout.sections[id].start.section != middle {
    ways_join(layout, layout.sections[id].start.section, middle, top)
  }
}

// A section whose parent wraps it has been given a shortcut by way of that parent.
proof fn shortcut_is_added(layout: Layout, earlier: Layout, id: SectionId) {
  require earlier.is_tree(), earlier.has_true_shortcuts(), layout.only_shortcuts_differ(earlier)

  spec onward = layout.shortcuts.get(id)

  require earlier.shortcuts.get(id).top == id, earlier.way(id, onward.top) == onward.way()
  require every other: SectionId {
    other == id
      or layout.shortcuts.get(other) == earlier.shortcuts.get(other)
      or layout.shortcuts.get(other).is_continued(earlier.shortcuts.get(other), id, onward)
  }

  claim layout.has_true_shortcuts()

  prove every other: SectionId {
    layout.way(other, layout.shortcuts.get(other).top) == layout.shortcuts.get(other).way()
  } by {
    if other != id { ways_join(earlier, other, id, onward.top) }
  }
}

// A wrapper stays one, with the same fixed lengths and limits.
proof fn shortcuts_stay_true(layout: Layout, earlier: Layout) {
  require layout.is_tree(), earlier.is_tree(), layout.keeps_closed(earlier)
  require earlier.has_true_shortcuts(), identical(layout.shortcuts, earlier.shortcuts)
  claim layout.has_true_shortcuts()

  prove every id: SectionId {
    layout.way(id, layout.shortcuts.get(id).top) == layout.shortcuts.get(id).way()
  } by {
    way_stays(layout, earlier, id, layout.shortcuts.get(id).top)
  }
}

spec fn Layout.keeps_closed(self, earlier: Layout) -> Bool {
  @follows(earlier)
    and every id, was in earlier.sections { was.is_open or @sections[id].limits == was.limits }
}

proof fn way_stays(layout: Layout, earlier: Layout, id: Int, top: Int) {
  require layout.is_tree(), earlier.is_tree(), layout.keeps_closed(earlier)
  require earlier.way(id, top) is not none
  claim layout.way(id, top) == earlier.way(id, top)
  decreases max(id, 0)

  if id != top {
    start = earlier.sections[id].start
    (now, then) = (layout.sections[start.section], earlier.sections[start.section])
    prove now.wraps(start.children) and now.children.size == then.children.size
    totals.totals_agree(now.children, then.children, 0, start.children)
    totals.totals_agree(now.children, then.children, start.children + 1, then.children.size)
    way_stays(layout, earlier, start.section, top)
  }
}

// Passing a length up

proof fn parent_can_pass_up(layout: Layout, id: SectionId) {
  require id != root, layout.can_pass_up(id)

  spec next = layout.passed_up(id)
  spec start = layout.sections[id].start
  claim next.follows(layout) and next.can_pass_up(start.section)
  claim next.is_as_written(layout) and next.allowed(id) == layout.allowed(id)
  claim every other in id..layout.sections.size {
    identical(next.sections[other], layout.sections[other])
  }

  parent_splits(layout, id)
  contents_are_allowed(layout, start.section)
  parent_splits(next, id)
  allowed_is_unchanged(next, layout, start.section)
  child_bounds = next.sections[start.section].children
  earlier_bounds = layout.sections[start.section].children
  totals.totals_agree(child_bounds, earlier_bounds, 0, start.children)
  totals.totals_agree(child_bounds, earlier_bounds, start.children + 1, child_bounds.size)
}

proof fn parent_is_passed_to(layout: Layout, id: SectionId, changed: SectionId, first: Layout) {
  require id != root, layout.has_passed_up(changed, id, first)
  claim layout.passed_up(id).has_passed_up(changed, layout.sections[id].start.section, first)

  parent_can_pass_up(layout, id)
  allowed_inside_is_unchanged(layout.passed_up(id), layout, first, changed, id)
  is_inside_parent(first, changed, id)
}

// No node on the way through a run of wrappers has to store its child's new length.
proof fn wrappers_pass_up(
  layout: Layout,
  id: SectionId,
  top: SectionId,
  changed: SectionId,
  first: Layout,
) {
  require id != root, layout.has_passed_up(changed, id, first)
  require layout.is_stored(), layout.has_true_shortcuts(), layout.way(id, top) is not none

  spec last = layout.passed_up_to(id, top)
  claim identical(last, Layout { ..layout, sections: last.sections })
  claim top != root and last.has_passed_up(changed, top, first)
  claim last.is_stored() and last.has_true_shortcuts()
  claim layout.way(id, top) is some(way)
    and last.sections[top].bounds() == way.wrap(layout.sections[id].bounds())

  decreases id

  if id != top {
    start = layout.sections[id].start
    next = layout.passed_up(id)
    parent_is_passed_to(layout, id, changed, first)
    wrapper_passes_up(layout, id)
    shortcuts_stay_true(next, layout)  // Only a wrapped child's length has changed.
    way_stays(next, layout, start.section, top)
    wrappers_pass_up(next, start.section, top, changed, first)
  }
}

proof fn wrapper_passes_up(layout: Layout, id: SectionId) {
  require id != root, layout.can_pass_up(id), layout.is_stored(), layout.is_in_parent(id)

  spec start = layout.sections[id].start
  spec parent = layout.sections[start.section]

  require parent.wraps(start.children)

  spec next = layout.passed_up(id)
  claim next.is_stored()
  claim next.sections[start.section].bounds()
    == parent.way_from(start).wrap(layout.sections[id].bounds())

  parent_can_pass_up(layout, id)
  parent_splits(next, id)
  wrapper_has_exact_sides(parent, start.items, start.children)
  child_bounds = next.sections[start.section].children
  totals.totals_agree(child_bounds, parent.children, 0, start.children)
  totals.totals_agree(child_bounds, parent.children, start.children + 1, child_bounds.size)
  stored_is_well_formed(layout, start.section)
  prove layout.nodes[start.section].section().stands_for(next.sections[start.section])
}

// If a section's parent already stores its new length, there's nothing more to pass up.
proof fn stored_length_is_current(layout: Layout, id: SectionId) {
  require id != root, layout.can_pass_up(id), layout.is_stored(), layout.is_in_parent(id)

  spec start = layout.sections[id].start

  require layout.sections[id].bounds()
    == layout.nodes[start.section].children.bounds()[start.children]

  claim layout.is_current_except(root)

  stored_is_well_formed(layout, start.section)
}

// How far a change has been passed up doesn't depend on the nodes or the shortcuts.
proof fn sections_decide(
  layout: Layout,
  other: Layout,
  changed: SectionId,
  id: SectionId,
  first: Layout,
) {
  require identical(layout.sections, other.sections), other.has_passed_up(changed, id, first)
  claim layout.has_passed_up(changed, id, first)

  allowed_is_unchanged(layout, other, changed)
}
