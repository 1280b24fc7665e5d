// What a write means for the blanks that it adds, and for the ways of finishing.

part of layout

// A new blank can take what its own limits allow, of the room that the other parts leave.
pub proof fn new_room(layout: Layout, filling: Filling, earlier: Layout, at: Int) {
  require layout.is_after(filling, earlier), 0 <= at < filling.shapes.size

  spec shapes = filling.shapes
  spec others = bounds_of(shapes[..at]).plus(bounds_of(shapes[at + 1..]))

  require every shape in shapes { shape.is_possible() }

  claim if shapes[at] is :blank(limits) {
    filling.gaps.get(blanks_in(shapes[..at])) is some(gap)
      and layout.room_bounds(gap)
        == limits.bounds().overlap(earlier.room_bounds(filling.gap).minus(others))
  }

  written = earlier.written_of(filling)
  (section, was) = (layout.sections[filling.gap], earlier.sections[filling.gap])
  (child_bounds, count) = (section.children, was.children.size)
  totals.totals_agree(child_bounds, was.children, 0, count)
  parts_are_possible(was, was.item_count, count)
  contents_are_allowed(earlier, filling.gap)
  prove written[..at] == shapes[..at]
  run_adds_up(layout, filling.gap, written, filling.places, earlier, 0, at)
  totals.total_splits(child_bounds, 0, count, count + blanks_in(shapes[..at]))
  if at < written.size and shapes[at] is :blank(limits) {
    run_adds_up(layout, filling.gap, written, filling.places, earlier, at + 1, written.size)
    child = earlier.sections.size + blanks_in(shapes[..at])
    start = layout.sections[child].start
    prove layout.sections[child].limits == limits
      and was.ends_at(start, shapes[..at])
      and start.section == filling.gap
    prove section.bounds_before(start.items, start.children)
      == was.bounds_written().plus(bounds_of(shapes[..at]))
    prove if written.size < shapes.size {
      bounds_of(shapes[at + 1..]) == bounds_of(written[at + 1..]).plus(unlimited())
    }

    prove section.bounds_after(start.items, start.children + 1) == bounds_of(shapes[at + 1..])
    prove layout.allowed(child) == limits.bounds()
      .overlap(earlier.allowed(filling.gap).minus(was.bounds_written().plus(others)))
  }
}

// A run of a section's new shapes comes to just what their own limits do.
proof fn run_adds_up(
  layout: Layout,
  id: SectionId,
  shapes: [Shape],
  places: [Place],
  earlier: Layout,
  from: Int,
  to: Int,
) {
  require layout.is_valid(),
    layout.wrote(id, shapes, places, earlier),
    0 <= from <= to <= shapes.size

  spec count = earlier.sections[id].children.size
  spec first = blanks_in(shapes[..from])
  spec last = blanks_in(shapes[..to])
  claim first <= last <= blanks_in(shapes)
  claim bounds_of(shapes[from..to]) == only(to - last - (from - first))
    .plus(total(layout.sections[id].children, count + first, count + last))

  decreases to

  if from < to {
    run_adds_up(layout, id, shapes, places, earlier, from, to - 1)
    if shapes[to - 1] is :blank(limits) {
      child = earlier.sections.size + last - 1
      prove layout.sections[child].is_new() and layout.sections[child].limits == limits
      prove layout.length_in_parent(child) == limits.bounds()
    }
  }
}

// A way of finishing after a write was one before it too, in which the gap took all the new parts.
pub spec fn Layout.carries_back(self, filling: Filling, earlier: Layout, lengths: [Int]) -> Bool {
  earlier.is_ending(lengths)
    and earlier.final_gap(filling.gap, lengths)
      == filling.places.size + filling.gaps.sum(id => @final_gap(id, lengths))
    and every id: SectionId {
      if earlier.is_open(id) and id != filling.gap {
        @final_gap(id, lengths) == earlier.final_gap(id, lengths)
      }
    }
}

pub proof fn ending_carries_back(
  layout: Layout,
  filling: Filling,
  earlier: Layout,
  lengths: [Int],
) {
  require layout.is_after(filling, earlier), layout.is_ending(lengths)
  claim layout.carries_back(filling, earlier, lengths)

  prove every id, section in earlier.sections {
    id == filling.gap
      or layout.sections[id].final_written(lengths) == section.final_written(lengths)
  } by {
    children_are_kept(layout, earlier, id, section.child_ids.size, lengths)
  }

  count = blanks_in(earlier.written_of(filling))
  children_are_kept(
    layout,
    earlier,
    filling.gap,
    earlier.sections[filling.gap].child_ids.size,
    lengths,
  )
  new_children_add_up(layout, filling, earlier, count, lengths)
}

proof fn children_are_kept(layout: Layout, earlier: Layout, id: Int, count: Int, lengths: [Int]) {
  require layout.is_tree(), earlier.is_tree(), layout.follows(earlier)
  require 0 <= id < earlier.sections.size, 0 <= count <= earlier.sections[id].child_ids.size
  claim final_total(layout.sections[id].child_ids, count, lengths)
    == final_total(earlier.sections[id].child_ids, count, lengths)
  decreases count

  if count > 0 { children_are_kept(layout, earlier, id, count - 1, lengths) }
}

proof fn new_children_add_up(
  layout: Layout,
  filling: Filling,
  earlier: Layout,
  count: Int,
  lengths: [Int],
) {
  require layout.is_after(filling, earlier), layout.is_ending(lengths)
  require 0 <= count <= blanks_in(earlier.written_of(filling))

  spec ids = layout.sections[filling.gap].child_ids
  spec first = earlier.sections[filling.gap].child_ids.size
  spec added = final_total(ids, first + count, lengths) - final_total(ids, first, lengths)
  claim count <= filling.gaps.size
  claim added == filling.gaps[..count].sum(id => layout.final_gap(id, lengths)) and added >= 0

  decreases count

  if count > 0 {
    new_children_add_up(layout, filling, earlier, count - 1, lengths)
    child = earlier.sections.size + count - 1
    prove layout.is_in_parent(child) and filling.gaps[count - 1] == child
  }
}

// A fill of just as many items as an ending gives the gap leaves that ending possible.
pub proof fn ending_carries_on(layout: Layout, filling: Filling, earlier: Layout, lengths: [Int]) {
  require layout.is_after(filling, earlier), earlier.is_ending(lengths)
  require every shape in filling.shapes { shape is :item }
  require filling.shapes.size == earlier.final_gap(filling.gap, lengths)
  claim layout.is_ending(lengths)

  prove earlier.written_of(filling) == filling.shapes and blanks_in(filling.shapes) == 0
  prove every id, section in layout.sections { section.can_end(lengths[id], lengths) } by {
    children_are_kept(layout, earlier, id, earlier.sections[id].child_ids.size, lengths)
  }
}

// A revision leaves each ending that gives the gap a length within its limits.
pub proof fn revision_keeps_endings(layout: Layout, filling: Filling, earlier: Layout) {
  require layout.is_after(filling, earlier), filling.is_revision()
  claim every ending: Ending {
    if earlier.is_ending_with(filling.gap, bounds_of(filling.shapes), ending.lengths) {
      layout.is_ending(ending.lengths)
    }
  } by {
    if earlier.is_ending_with(filling.gap, bounds_of(filling.shapes), ending.lengths) {
      revision_keeps_ending(layout, filling, earlier, ending.lengths)
    }
  }
}

proof fn revision_keeps_ending(layout: Layout, filling: Filling, earlier: Layout, lengths: [Int]) {
  require layout.is_after(filling, earlier), filling.is_revision()
  require earlier.is_ending_with(filling.gap, bounds_of(filling.shapes), lengths)
  claim layout.is_ending(lengths)

  prove blanks_in(filling.shapes) == 1

  total_holds(earlier, lengths, filling.gap, 0, earlier.child_count(filling.gap))
  prove every id, section in layout.sections { section.can_end(lengths[id], lengths) } by {
    if id < earlier.sections.size {
      children_are_kept(layout, earlier, id, earlier.sections[id].child_ids.size, lengths)
    }

    if layout.sections.size > earlier.sections.size {
      prove layout.is_in_parent(earlier.sections.size)
    }
  }
}

// This covers a revision, which is an installment with no items.
pub proof fn installment_goes_on(layout: Layout, filling: Filling, earlier: Layout) {
  require layout.is_after(filling, earlier)
  require filling.shapes.last() is some(:blank(_)), blanks_in(filling.shapes) == 1
  claim filling.gaps.size == 1 and layout.goes_on(filling.gaps[0], earlier, filling.gap)
}

pub proof fn open_gap_is_old_or_given(
  layout: Layout,
  filling: Filling,
  earlier: Layout,
  gap: SectionId,
) {
  require layout.is_after(filling, earlier), layout.is_open(gap)
  claim filling.gaps.has(gap) or (gap != filling.gap and earlier.is_open(gap))

  if gap >= earlier.sections.size { prove filling.gaps.get(gap - earlier.sections.size) == gap }
}
