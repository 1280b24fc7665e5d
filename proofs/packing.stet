// Why both ends of a range can be reached. One ending packs every item as early as it can go, and
// another as late.

part of layout

pub spec type Toward = front | back

// The whole gets `slack` more items than it needs, and the root's gap takes any that are left over.
pub spec data Packing { toward: Toward, slack: Int }

pub spec fn Layout.packed(self, packing: Packing) -> [Int] {
  claim result.size == @sections.size
  claim every id in 0..result.size { result[id] == @packed_length(id, packing) }

  range_list(0, @sections.size).map(id => @packed_length(id, packing))
}

spec fn Layout.packed_length(self, id: Int, packing: Packing) -> Int {
  decreases max(id, 0)

  section = @sections.get(id) else return 0
  if not @has_parent(id) { return section.contents().min + packing.slack }
  Place { section: parent, children, .. } = section.start
  whole = @packed_length(parent, packing)
  @sections[parent].cut(children + 1, whole, packing.toward)
    - @sections[parent].cut(children, whole, packing.toward)
}

// How much of a section's length goes to its first few children.
spec fn Section.cut(self, children: Int, length: Int, toward: Toward) -> Int {
  @sides_at(0, children).cut(length, toward)
}

// How much of a length goes before a point.
spec fn Sides.cut(self, length: Int, toward: Toward) -> Int {
  match toward {
    :front => if @after.max is some(most) { max(@before.min, length - most) } else { @before.min }
    :back => if @before.max is some(most) {
      min(most, length - @after.min)
    } else {
      length - @after.min
    }
  }
}

// One side can be as short as possible while the other is as long, and together they're in `whole`.
spec fn Sides.can_lean(self, whole: Bounds) -> Bool {
  @before.is_possible()
    and @after.is_possible()
    and whole.is_within(@together())
    and can_be_longest(@before, @after, whole)
    and can_be_longest(@after, @before, whole)
}

spec fn can_be_longest(long: Bounds, short: Bounds, whole: Bounds) -> Bool {
  if long.max is some(most) { whole.has(most + short.min) } else { whole.max is none }
}

pub proof fn packed_is_ending(layout: Layout, packing: Packing) {
  require layout.is_valid(), packing.slack >= 0
  claim layout.is_ending(layout.packed(packing))

  lengths = layout.packed(packing)
  prove every id, section in layout.sections { section.can_end(lengths[id], lengths) } by {
    packed_section_ends(layout, packing, id)
  }
}

proof fn packed_section_ends(layout: Layout, packing: Packing, id: Int) {
  require layout.is_valid(), packing.slack >= 0, 0 <= id < layout.sections.size
  claim layout.sections[id].can_end(layout.packed_length(id, packing), layout.packed(packing))

  packed_length_fits(layout, packing, id)
  packed_total_is_cut(layout, packing, id, layout.sections[id].child_ids.size)
}

proof fn packed_length_fits(layout: Layout, packing: Packing, id: Int) {
  require layout.is_valid(), packing.slack >= 0, 0 <= id < layout.sections.size
  claim layout.sections[id].bounds().has(layout.packed_length(id, packing))
  decreases id

  parts_are_possible(layout.sections[id], 0, 0)
  if id != root {
    Place { section: parent, children, .. } = layout.sections[id].start
    packed_length_fits(layout, packing, parent)
    child_is_between(layout.sections[parent], children)
  }
}

proof fn child_is_between(section: Section, at: Int) {
  require section.is_well_formed(), 0 <= at < section.children.size

  spec child = section.children[at]
  claim section.bounds_before(0, at + 1) == section.bounds_before(0, at).plus(child)
  claim section.bounds_after(0, at) == section.bounds_after(0, at + 1).plus(child)

  totals.total_splits(section.children, at, at + 1, section.children.size)
}

proof fn packed_total_is_cut(layout: Layout, packing: Packing, id: Int, count: Int) {
  require layout.is_valid(), packing.slack >= 0, 0 <= id < layout.sections.size

  spec section = layout.sections[id]

  require 0 <= count <= section.child_ids.size

  claim final_total(section.child_ids, count, layout.packed(packing))
    == section.cut(count, layout.packed_length(id, packing), packing.toward)

  decreases count

  if count == 0 {
    packed_length_fits(layout, packing, id)
  } else {
    packed_total_is_cut(layout, packing, id, count - 1)
  }
}

// Packed toward the back, a point gets to the end of its range, unless the slack runs out first.
pub spec fn Packing.puts_at_edge(self, position: Int, range: Bounds) -> Bool {
  match @toward {
    :front => position == range.min
    :back => range.max == position or position >= @slack
  }
}

pub proof fn packed_offset(layout: Layout, packing: Packing, place: Place) {
  require layout.is_valid(), packing.slack >= 0, layout.has_place(place)
  claim packing.puts_at_edge(
    layout.final_position(place, layout.packed(packing)),
    layout.offset_bounds(place),
  )

  Place { section: id, items, children } = place
  section = layout.sections[id]
  parts_are_possible(section, items, children)
  totals.total_splits(section.children, 0, children, section.children.size)
  packed_total_is_cut(layout, packing, id, children)
  packed_climb(layout, packing, id, section.sides_at(place.items, place.children))
}

pub proof fn packed_whole(layout: Layout, packing: Packing) {
  require layout.is_valid(), packing.slack >= 0
  claim packing.puts_at_edge(layout.gap_start(root, layout.packed(packing)), layout.length_bounds())

  packed_offset(layout, packing, layout.end_of(root))
}

proof fn packed_climb(layout: Layout, packing: Packing, id: Int, sides: Sides) {
  require layout.is_valid(), packing.slack >= 0, 0 <= id < layout.sections.size
  require sides.can_lean(layout.sections[id].contents())
  require id != root or sides.after.max is none

  spec inside = sides.cut(layout.packed_length(id, packing), packing.toward)
  claim packing.puts_at_edge(
    layout.final_start(id, layout.packed(packing)) + inside,
    layout.offset_from(id, sides),
  )

  decreases id

  if id != root {
    Place { section: parent, children, .. } = layout.sections[id].start
    packed_length_fits(layout, packing, parent)
    packed_total_is_cut(layout, packing, parent, children)
    cuts_nest(layout, id, sides, layout.packed_length(parent, packing), packing.toward)
    packed_climb(layout, packing, parent, layout.in_parent(id, sides))
  }
}

// Packing a parent, and then the child that a point is in, puts that point as far as it can go.
proof fn cuts_nest(layout: Layout, id: Int, sides: Sides, whole: Int, toward: Toward) {
  require layout.is_valid(), layout.has_parent(id), sides.can_lean(layout.sections[id].contents())

  spec start = layout.sections[id].start
  spec parent = layout.sections[start.section]

  require parent.contents().has(whole)

  spec outer = layout.in_parent(id, sides)
  spec from = parent.cut(start.children, whole, toward)
  spec to = parent.cut(start.children + 1, whole, toward)
  claim outer.can_lean(parent.contents())
  claim outer.cut(whole, toward) == start.items + from + sides.cut(to - from, toward)

  parent_splits(layout, id)
  child_is_between(parent, start.children)
}

// A range holds in every ending, and is no wider than they make it.
pub proof fn offset_is_tight(layout: Layout, place: Place, bounds: Bounds) {
  require layout.is_valid(), layout.has_place(place)
  require every ending: Ending {
    if layout.is_ending(ending.lengths) { bounds.has(layout.final_position(place, ending.lengths)) }
  }

  claim layout.offset_bounds(place).is_within(bounds)
    and layout.offset_bounds(place).reaches(layout.offset_bounds(place).min)

  front = Packing { toward: :front, slack: 0 }
  packed_is_ending(layout, front)
  packed_offset(layout, front, place)
  offset_holds(layout, layout.packed(front), place)

  back = Packing { toward: :back, slack: max(bounds.max else 0, 0) + 1 }
  packed_is_ending(layout, back)  // The same, for the other end.
  packed_offset(layout, back, place)
}
