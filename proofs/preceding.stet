// Why a gap that precedes a place in the tree also ends up before it.

part of layout

pub proof fn gap_is_in_order(layout: Layout, place: Place) {
  require layout.is_valid(), layout.starts_in_order(), layout.has_gap_at(place)
  claim layout.is_in_order(place)
}

pub proof fn write_keeps_order(layout: Layout, filling: Filling, earlier: Layout) {
  require layout.is_after(filling, earlier), earlier.starts_in_order()
  claim layout.keeps_order(earlier) and layout.starts_in_order()
  claim every place in filling.places { layout.is_in_order(place) }

  written = earlier.written_of(filling)
  written_in_order(layout, filling.gap, written, filling.places, earlier, written.size)
}

// For the items and blanks among the first few shapes that were written.
proof fn written_in_order(
  layout: Layout,
  id: SectionId,
  shapes: [Shape],
  places: [Place],
  earlier: Layout,
  to: Int,
) {
  require earlier.is_tree(), layout.follows(earlier), layout.wrote(id, shapes, places, earlier)
  require 0 <= to <= shapes.size

  spec first = earlier.sections.size
  spec blanks = blanks_in(shapes[..to])
  spec items = earlier.sections[id].item_count + to - blanks
  claim every n in 0..to - blanks { places.get(n) is some(place) and layout.is_in_order(place) }
  claim every child in first..first + blanks {
    layout.sections.get(child) is some(section)
      and layout.is_in_order(section.start)
      and section.start.items <= items
  }

  decreases to

  if to > 0 {
    written_in_order(layout, id, shapes, places, earlier, to - 1)
  }
}

pub proof fn preceding_gap_ends_first(
  layout: Layout,
  gap: SectionId,
  place: Place,
  lengths: [Int],
) {
  require layout.is_valid(), layout.starts_in_order(), layout.is_ending(lengths)
  require layout.is_open(gap),
    layout.is_in_order(place),
    layout.precedes(gap, place.section, place.children)
  claim layout.gap_start(gap, lengths) + layout.final_gap(gap, lengths)
    <= layout.final_position(place, lengths)
  decreases place.section

  section = layout.sections[place.section]
  if layout.branch(gap, place.section) is some(at) and at < place.children {
    branch_is_child(layout, gap, place.section)
    ends_inside(layout, gap, section.child_ids[at], lengths)
    final_total_grows(layout, place.section, at + 1, place.children, lengths)
  } else {
    preceding_gap_ends_first(layout, gap, section.start, lengths)
  }
}

// A section ends no later than one that it's inside.
proof fn ends_inside(layout: Layout, id: Int, outer: Int, lengths: [Int]) {
  require layout.is_valid(), layout.is_ending(lengths)
  require 0 <= outer, 0 <= id < layout.sections.size, layout.is_inside(id, outer)
  claim layout.final_start(id, lengths) + lengths[id]
    <= layout.final_start(outer, lengths) + lengths[outer]
  decreases id

  if id != outer {
    start = layout.sections[id].start
    ends_inside(layout, start.section, outer, lengths)
    final_total_grows(
      layout,
      start.section,
      start.children + 1,
      layout.child_count(start.section),
      lengths,
    )
  }
}

proof fn final_total_grows(layout: Layout, id: Int, from: Int, to: Int, lengths: [Int]) {
  require layout.is_valid(), layout.is_ending(lengths), 0 <= id < layout.sections.size
  require 0 <= from <= to <= layout.child_count(id)

  spec ids = layout.sections[id].child_ids
  claim final_total(ids, from, lengths) <= final_total(ids, to, lengths)
}
