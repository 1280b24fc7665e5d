// Why working from the top down gives the same positions, and what makes one certain.

part of layout

// A point's offset follows from where its section can start and end.
proof fn climb_is_framed(layout: Layout, id: Int, sides: Sides) {
  require layout.is_valid(), 0 <= id < layout.sections.size
  require sides.can_lean(layout.sections[id].contents())
  claim layout.offset_from(id, sides) == layout.ends(id).offset(sides)
  claim layout.ends(id).start.min >= 0
  decreases id

  if id != root {
    Place { section: parent, items, children } = layout.sections[id].start
    parent_splits(layout, id)
    cuts_nest(layout, id, sides, layout.sections[parent].contents().min, :front)
    child_is_between(layout.sections[parent], children)
    sides_add_up(layout.sections[parent], items, children + 1)
    climb_is_framed(layout, parent, layout.in_parent(id, sides))
    climb_is_framed(layout, parent, layout.sections[parent].sides_at(items, children))
    climb_is_framed(layout, parent, layout.sections[parent].sides_at(items, children + 1))

    around = layout.sections[parent].sides_around(layout.sections[id].start)
    length = layout.length_in_parent(id)
    prove layout.sections[parent].sides_at(items, children) == around.at_start(length)
    prove layout.sections[parent].sides_at(items, children + 1) == around.at_end(length)

    // The sides already allow for the section's contents, so only its limits can narrow them.
    prove layout.in_parent(id, sides) == sides.step_out(length, around)
    offset_steps_out(layout.ends(parent), around, length, sides)
  }
}

// It's the same to take a point's sides out to a section that's around it, as to bring that
// section's frame in.
proof fn offset_steps_out(outer: Ends, around: Sides, length: Bounds, sides: Sides) {
  require outer.start.min >= 0, around.before.min >= 0, around.after.min >= 0
  require length.min >= 0, sides.before.min >= 0, sides.after.min >= 0

  spec climbed = sides.step_out(length, around)
  claim outer.offset(climbed).min == outer.inside(around, length).offset(sides).min
  claim outer.offset(climbed).max == outer.inside(around, length).offset(sides).max
}

proof fn sides_add_up(section: Section, items: Int, children: Int) {
  require section.is_well_formed(), section.has_point(items, children)

  spec sides = section.sides_at(items, children)
  claim sides.before.is_possible() and sides.after.is_possible()
  claim sides.together() == section.contents()
  claim sides.can_lean(section.contents())

  parts_are_possible(section, items, children)
  totals.total_splits(section.children, 0, children, section.children.size)
}

// Each start goes with some end, and each end with some start. The root's end is left unbounded.
spec fn Ends.fit(self, contents: Bounds) -> Bool {
  @start.is_possible()
    and @end.is_possible()
    and @start.is_within(@end.minus(contents))
    and (@end.is_within(@start.plus(contents)) or (@end == unlimited() and contents.max is none))
}

proof fn ends_fit(layout: Layout, id: Int) {
  require layout.is_valid(), 0 <= id < layout.sections.size
  claim layout.ends(id).fit(layout.sections[id].contents())
  claim id == root
    or layout.ends(id).end.is_within(layout.ends(id).start.plus(layout.sections[id].contents()))

  decreases id

  parts_are_possible(layout.sections[id], 0, 0)
  if id != root {
    Place { section: parent, items, children } = layout.sections[id].start
    section = layout.sections[parent]
    parent_splits(layout, id)
    ends_fit(layout, parent)
    child_is_between(section, children)
    sides_add_up(section, items, children)
    sides_add_up(section, items, children + 1)
    climb_is_framed(layout, parent, section.sides_at(items, children))
    climb_is_framed(layout, parent, section.sides_at(items, children + 1))
  }
}

proof fn offset_is_framed(layout: Layout, id: Int, items: Int, children: Int) {
  require layout.is_valid(), 0 <= id < layout.sections.size
  require layout.sections[id].has_point(items, children)

  spec offset = layout.offset_at(id, items, children)
  claim offset == layout.ends(id).offset(layout.sections[id].sides_at(items, children))
  claim offset.is_possible()
  claim offset == layout.offset_at(id, 0, children).plus(only(items))

  section = layout.sections[id]
  ends_fit(layout, id)
  sides_add_up(section, items, children)
  climb_is_framed(layout, id, section.sides_at(items, children))
  climb_is_framed(layout, id, section.sides_at(0, children))
}

// Both ends are certain, and what's between them has to be as short or as long as it can.
spec fn Ends.squeeze(self, contents: Bounds) -> Bool {
  length = @end.min - @start.min
  @start.is_exact() and @end.is_exact() and (contents.min == length or contents.max == length)
}

// These are the three reasons that frontier.stet gives.
proof fn why_certain(layout: Layout, id: Int, children: Int) {
  require layout.is_valid(), 0 <= id < layout.sections.size
  require layout.sections[id].has_point(0, children)

  spec ends = layout.ends(id)
  spec section = layout.sections[id]
  claim layout.is_certain(id, children)
    == ((ends.start.is_exact() and section.bounds_before(0, children).is_exact())
      or (ends.end.is_exact() and section.bounds_after(0, children).is_exact())
      or ends.squeeze(section.contents()))

  ends_fit(layout, id)
  sides_add_up(section, 0, children)
  offset_is_framed(layout, id, 0, children)
}

// What's uncertain in a section is one run.
proof fn uncertain_between(layout: Layout, id: Int, from: Int, at: Int, to: Int) {
  require layout.is_valid(), 0 <= id < layout.sections.size
  require 0 <= from <= at <= to <= layout.sections[id].child_ids.size
  require not layout.is_certain(id, from)
  require not layout.is_certain(id, to)
    or not layout.ends(id).end.is_exact()
    or layout.sections[id].is_open
  claim not layout.is_certain(id, at)

  child_bounds = layout.sections[id].children
  why_certain(layout, id, from)
  why_certain(layout, id, at)
  why_certain(layout, id, to)
  totals.total_splits(child_bounds, 0, from, at)
  totals.total_is_possible(child_bounds, 0, from)
  totals.total_is_possible(child_bounds, from, at)
  totals.total_splits(child_bounds, at, to, child_bounds.size)
  totals.total_is_possible(child_bounds, at, to)
  totals.total_is_possible(child_bounds, to, child_bounds.size)
}

// A child's ends are two points of its parent.
proof fn ends_are_points(layout: Layout, id: Int) {
  require layout.is_valid(), 0 < id < layout.sections.size

  spec start = layout.sections[id].start
  claim layout.is_in_parent(id)
  claim layout.ends(id).start
    == layout.offset_at(start.section, 0, start.children).plus(only(start.items))
  claim layout.ends(id).end
    == layout.offset_at(start.section, 0, start.children + 1).plus(only(start.items))
  claim layout.ends(id).start.is_exact() == layout.is_certain(start.section, start.children)
  claim layout.ends(id).end.is_exact() == layout.is_certain(start.section, start.children + 1)

  offset_is_framed(layout, start.section, start.items, start.children)
  offset_is_framed(layout, start.section, start.items, start.children + 1)
}

pub proof fn place_is_point(layout: Layout, place: Place) {
  require layout.is_valid(), layout.has_place(place)
  claim layout.offset_bounds(place).is_exact() == layout.is_certain(place.section, place.children)

  offset_is_framed(layout, place.section, place.items, place.children)
}

pub proof fn places_are_points(layout: Layout) {
  require layout.is_valid()
  claim every place: Place {
    if layout.has_place(place) {
      layout.offset_bounds(place).is_exact() == layout.is_certain(place.section, place.children)
    }
  } by {
    place_is_point(layout, place)
  }
}
