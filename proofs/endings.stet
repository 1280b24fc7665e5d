// Why every ending agrees with the lengths, rooms and offsets that the layout works out.

part of layout

pub proof fn offset_holds(layout: Layout, lengths: [Int], place: Place) {
  require layout.is_valid(), layout.is_ending(lengths), layout.has_place(place)
  claim layout.offset_bounds(place).has(layout.final_position(place, lengths))

  Place { section: id, items, children } = place
  section = layout.sections[id]
  sides_hold(layout, lengths, id, items, children, children)
  inside = items + final_total(section.child_ids, children, lengths)
  climb_holds(layout, lengths, id, section.sides_at(place.items, place.children), inside)
}

pub proof fn room_holds(layout: Layout, lengths: [Int], gap: SectionId) {
  require layout.is_valid(), layout.is_ending(lengths), layout.is_open(gap)
  claim layout.room_bounds(gap).has(layout.final_gap(gap, lengths))

  section = layout.sections[gap]
  count = section.child_ids.size
  sides_hold(layout, lengths, gap, section.item_count, count, count)
  allowed_holds(layout, lengths, gap)
}

// For a point that ends up with `inside` of its section's items before it.
proof fn climb_holds(layout: Layout, lengths: [Int], id: Int, sides: Sides, inside: Int) {
  require layout.is_valid(), layout.is_ending(lengths), 0 <= id < layout.sections.size
  require sides.before.has(inside),
    sides.after.has(lengths[id] - inside),
    0 <= inside <= lengths[id]
  claim layout.offset_from(id, sides).has(layout.final_start(id, lengths) + inside)
  decreases id

  if id != root {
    parent_splits(layout, id)
    Place { section: parent, items, children } = layout.sections[id].start
    sides_hold(layout, lengths, parent, items, children, children + 1)
    skipped = items + final_total(layout.sections[parent].child_ids, children, lengths)
    climb_holds(layout, lengths, parent, layout.in_parent(id, sides), skipped + inside)
  }
}

proof fn allowed_holds(layout: Layout, lengths: [Int], id: Int) {
  require layout.is_valid(), layout.is_ending(lengths), 0 <= id < layout.sections.size
  claim layout.allowed(id).has(lengths[id])
  decreases id

  if id != root {
    Place { section: parent, items, children } = layout.sections[id].start
    sides_hold(layout, lengths, parent, items, children, children + 1)
    allowed_holds(layout, lengths, parent)
  }
}

// For what's before the child `from`, and what's left from the child `to` on.
proof fn sides_hold(layout: Layout, lengths: [Int], id: Int, items: Int, from: Int, to: Int) {
  require layout.is_valid(), layout.is_ending(lengths), 0 <= id < layout.sections.size

  spec section = layout.sections[id]
  spec ids = section.child_ids

  require 0 <= from <= to <= ids.size

  claim section.bounds_before(items, from).has(items + final_total(ids, from, lengths))
  claim section.bounds_after(items, to).has(lengths[id] - items - final_total(ids, to, lengths))

  total_holds(layout, lengths, id, 0, from)
  total_holds(layout, lengths, id, to, ids.size)  // The same, for the other side.
}

proof fn total_holds(layout: Layout, lengths: [Int], id: Int, from: Int, to: Int) {
  require layout.is_valid(), layout.is_ending(lengths), 0 <= id < layout.sections.size

  spec section = layout.sections[id]
  spec ids = section.child_ids

  require 0 <= from <= to <= ids.size

  spec final = final_total(ids, to, lengths) - final_total(ids, from, lengths)
  claim total(section.children, from, to).has(final)

  decreases (layout.sections.size - id, to)

  if from < to {
    child = ids[to - 1]
    total_holds(layout, lengths, id, from, to - 1)
    total_holds(layout, lengths, child, 0, layout.sections[child].child_ids.size)
  }
}

// The length of the whole is the offset of the root's end.
pub proof fn length_holds(layout: Layout, lengths: [Int]) {
  require layout.is_valid(), layout.is_ending(lengths)
  claim layout.length_bounds().has(layout.gap_start(root, lengths))

  offset_holds(layout, lengths, layout.end_of(root))
}
