// Lemmas for the layout's claims.

part of layout

proof fn parts_are_possible(section: Section, items: Int, children: Int) {
  require section.is_well_formed(), 0 <= items <= section.item_count
  claim section.bounds_before(items, children).is_possible()
  claim section.bounds_after(items, children).is_possible()

  totals.total_is_possible(section.children, 0, children)
}

// A parent's contents are one child and what's around it.
proof fn parent_splits(layout: Layout, id: Int) {
  require layout.is_tree(), 0 < id < layout.sections.size

  spec start = layout.sections[id].start
  claim layout.is_in_parent(id)
  spec parent = layout.sections[start.section]
  spec sides = parent.sides_around(start)
  claim parent.contents() == layout.length_in_parent(id).plus(sides.together())
  claim layout.length_in_parent(id).is_possible()
  claim sides.before.is_possible() and sides.after.is_possible()

  child_bounds = parent.children
  totals.total_splits(child_bounds, 0, start.children + 1, child_bounds.size)
  parts_are_possible(parent, start.items, start.children)
}

// What a section is allowed depends only on the sections before it.
proof fn allowed_is_unchanged(layout: Layout, earlier: Layout, id: Int) {
  require 0 <= id < earlier.sections.size <= layout.sections.size
  require every other in 0..id { identical(layout.sections[other], earlier.sections[other]) }
  require layout.sections[id].start == earlier.sections[id].start
  require layout.sections[id].limits == earlier.sections[id].limits
  claim layout.allowed(id) == earlier.allowed(id)
  decreases id

  if layout.has_parent(id) {
    allowed_is_unchanged(layout, earlier, layout.sections[id].start.section)
  }
}

proof fn contents_are_allowed(layout: Layout, id: Int) {
  require layout.is_tree(), 0 <= id < layout.sections.size
  require every other in 1..=id {
    layout.length_in_parent(other) == layout.sections[other].bounds()
  }

  claim layout.sections[id].contents().overlap(layout.allowed(id)).is_possible()
  decreases id

  if id != root {
    parent_splits(layout, id)
    contents_are_allowed(layout, layout.sections[id].start.section)
  }
}

pub proof fn room_is_possible(layout: Layout, gap: SectionId) {
  require layout.is_valid(), layout.is_open(gap)
  claim layout.room_bounds(gap).is_possible()

  section = layout.sections[gap]
  parts_are_possible(section, section.item_count, section.children.size)
  contents_are_allowed(layout, gap)
}

// A gap has taken parts that it had room for, and its section's limits have gained a bound. Nothing
// around that section knows yet, and `update_ancestors` is ready to tell them.
proof fn write_can_pass_up(
  layout: Layout,
  earlier: Layout,
  gap: SectionId,
  added: Bounds,
  bound: Bounds,
) {
  require earlier.is_valid(), earlier.is_open(gap), gap != root
  require added.is_possible(), added.overlap(earlier.room_bounds(gap)).is_possible()
  require layout.is_current_except(gap), layout.keeps_closed(earlier)
  require identical(layout.shortcuts, earlier.shortcuts)
  require every other in 0..gap { identical(layout.sections[other], earlier.sections[other]) }

  spec (section, was) = (layout.sections[gap], earlier.sections[gap])

  require section.limits.bounds() == was.limits.bounds().overlap(bound)
  require section.contents().overlap(bound) == was.bounds_written().plus(added)

  claim layout.allowed(gap) == earlier.allowed(gap).overlap(bound)
  claim layout.can_pass_up(gap) and layout.has_true_shortcuts()

  allowed_is_unchanged(layout, earlier, was.start.section)
  contents_are_allowed(earlier, gap)
  parts_are_possible(was, was.item_count, was.children.size)
  shortcuts_stay_true(layout, earlier)
}

proof fn is_inside_parent(layout: Layout, id: Int, outer: Int) {
  require layout.is_inside(id, outer), layout.has_parent(outer)
  claim layout.is_inside(id, layout.sections[outer].start.section)
  decreases max(id, 0)

  if id != outer {
    is_inside_parent(layout, layout.sections[id].start.section, outer)
  }
}

// What's inside a section only sees its surroundings through what that section is allowed.
proof fn allowed_inside_is_unchanged(
  layout: Layout,
  earlier: Layout,
  first: Layout,
  id: Int,
  outer: Int,
) {
  require 0 <= outer <= id < layout.sections.size
  require layout.sections.size == earlier.sections.size == first.sections.size
  require earlier.follows(first), first.is_inside(id, outer)
  require every other in outer..layout.sections.size {
    identical(layout.sections[other], earlier.sections[other])
  }

  require layout.allowed(outer) == earlier.allowed(outer)
  claim layout.allowed(id) == earlier.allowed(id)
  decreases id

  if id != outer {
    allowed_inside_is_unchanged(layout, earlier, first, first.sections[id].start.section, outer)
  }
}
