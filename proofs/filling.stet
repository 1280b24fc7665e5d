// What a fill means for the blanks that it adds.

part of layout

// A new blank can take what its own limits allow, of the room that the other parts leave.
pub proof fn new_room(layout: Layout, filling: Filling, earlier: Layout, at: Int) {
  require layout.is_after(filling, earlier), 0 <= at < filling.shapes.size

  spec shapes = filling.shapes
  spec others = bounds_of(shapes[..at]).plus(bounds_of(shapes[at + 1..]))

  require every shape in shapes { shape.is_possible() }

  claim if shapes[at] is :blank(limits) {
    filling.gaps.get(blanks_in(shapes[..at])) is some(gap)
      and layout.room_bounds(gap)
        == limits.bounds().overlap(earlier.room_bounds(filling.gap).minus(others))
  }

  written = written_of(shapes)
  (section, was) = (layout.sections[filling.gap], earlier.sections[filling.gap])
  (spans, count) = (section.children.spans, was.children.spans.size)
  totals.totals_agree(spans, was.children.spans, 0, count)
  parts_are_possible(was, was.item_count, count)
  contents_are_allowed(earlier, filling.gap)
  prove written[..at] == shapes[..at]
  run_is_recorded(layout, filling.gap, written, filling.places, earlier, 0, at)
  totals.total_splits(spans, 0, count, count + blanks_in(shapes[..at]))
  if at < written.size and shapes[at] is :blank(limits) {
    run_is_recorded(layout, filling.gap, written, filling.places, earlier, at + 1, written.size)
    child = earlier.sections.size + blanks_in(shapes[..at])
    start = layout.sections[child].start
    prove layout.sections[child].limits == limits
      and was.ends_at(start, shapes[..at])
      and start.section == filling.gap
    prove section.bounds_before(start.items, start.children)
      == was.bounds_written().plus(bounds_of(shapes[..at]))
    prove if written.size < shapes.size {
      bounds_of(shapes[at + 1..]) == bounds_of(written[at + 1..]).plus(unlimited())
    }

    prove section.bounds_after(start.items, start.children + 1) == bounds_of(shapes[at + 1..])
    prove layout.allowed(child) == limits.bounds()
      .overlap(earlier.allowed(filling.gap).minus(was.bounds_written().plus(others)))
  }
}

// A section has a run of its new shapes on record at their own limits.
proof fn run_is_recorded(
  layout: Layout,
  id: SectionId,
  shapes: [Shape],
  places: [Place],
  earlier: Layout,
  from: Int,
  to: Int,
) {
  require layout.is_valid(),
    layout.wrote(id, shapes, places, earlier),
    0 <= from <= to <= shapes.size

  spec count = earlier.sections[id].children.spans.size
  spec first = blanks_in(shapes[..from])
  spec last = blanks_in(shapes[..to])
  claim first <= last <= blanks_in(shapes)
  claim bounds_of(shapes[from..to]) == only(to - last - (from - first))
    .plus(total(layout.sections[id].children.spans, count + first, count + last))

  decreases to

  if from < to {
    run_is_recorded(layout, id, shapes, places, earlier, from, to - 1)
    prove shapes[from..to][..to - from - 1] == shapes[from..to - 1]
    if shapes[to - 1] is :blank(limits) {
      child = earlier.sections.size + last - 1
      prove layout.sections[child].is_new() and layout.sections[child].limits == limits
      prove layout.recorded(child) == limits.bounds()
    }
  }
}
