// Why the layout is told just what the caller gave.

part of blanks

spec fn are_shapes_of<T: Owned>(shapes: [Shape], parts: [Part<T>]) -> Bool {
  shapes.size == parts.size and every at, part in parts {
    match shapes[at] {
      :item => part is :item(_)
      :blank(limits) => part is :blank(_) and limits.bounds() == part.bounds()
    }
  }
}

proof fn shapes_keep_length<T: Owned>(parts: [Part<T>], shapes: [Shape]) {
  require are_shapes_of(shapes, parts)
  claim layout.bounds_of(shapes) == given.length_of(parts)

  if parts.size > 0 {
    shapes_keep_length(parts[..parts.size - 1], shapes[..shapes.size - 1])
  }
}

proof fn shapes_keep_count<T: Owned>(parts: [Part<T>], shapes: [Shape], to: Int) {
  require 0 <= to <= parts.size, to <= shapes.size, are_shapes_of(shapes[..to], parts[..to])
  claim layout.blanks_in(shapes[..to]) == count_blanks(parts[..to])

  if to > 0 { shapes_keep_count(parts, shapes, to - 1) }
}

proof fn new_rooms<T: Owned>(now: Layout, parts: [Part<T>], filling: Filling, earlier: Layout) {
  require now.is_after(filling, earlier), are_shapes_of(filling.shapes, parts)
  claim filling.gaps.size == count_blanks(parts)
    and filling.places.size == parts.size - filling.gaps.size

  claim every at, part in parts {
    if part is :blank(_) {
      filling.gaps.get(count_blanks(parts[..at])) is some(gap)
        and now.room_bounds(gap) == given.share_of(earlier.room_bounds(filling.gap), parts, at)
    }
  } by {
    layout.new_room(now, filling, earlier, at)

    // The other parts are those before this one, and those after it.
    shapes_keep_length(parts[..at], filling.shapes[..at])
    shapes_keep_length(parts[at + 1..], filling.shapes[at + 1..])
  }
}

proof fn appended_rooms<T: Owned>(
  now: Layout,
  parts: [Part<T>],
  shapes: [Shape],
  placed: layout.Placed,
  earlier: Layout,
) {
  spec filling = layout.appending(shapes, placed.items, placed.gaps)

  require now.is_after(filling, earlier), are_shapes_of(shapes, parts)

  claim every at, part in parts {
    if part is :blank(_) {
      placed.gaps.get(count_blanks(parts[..at])) is some(gap)
        and now.room_bounds(gap) == part.bounds()
    }
  } by {
    layout.new_room(now, filling, earlier, at)  // The root's gap has room for any length.
    shapes_keep_count(parts, filling.shapes, at)
  }
}

proof fn totals_by_gap(now: Layout, handles: [Blank], gaps: [Size]) {
  require handles.size == gaps.size, every n, blank in handles { blank.gap_in(now) == gaps[n] }
  claim every ending: Ending {
    handles.sum(blank => now.final_gap(blank.gap_in(now), ending.lengths))
      == gaps.sum(gap => now.final_gap(gap, ending.lengths))
  }

  if gaps.size > 0 {
    totals_by_gap(now, handles[..gaps.size - 1], gaps[..gaps.size - 1])
  }
}

// The blank that has an open gap starts in that gap's section, or in its parent.
proof fn gap_has_blank<T: Owned>(sequence: Sequence<T>, gap: Size) {
  spec tree = sequence.layout

  require gap != layout.root, tree.is_open(gap)

  claim any blank: Blank {
    has_blank(sequence.entries(), blank)
      and blank.gap_in(tree) == gap
      and (blank.place.section == gap or blank.place.section == tree.parent_of(gap))
  }

  entries = sequence.entries()
  at = entries.find_where(entry => entry is :blank(blank) and blank.gap_in(tree) == gap) else 0
  prove entries[at] is :blank(blank)
    and has_blank(entries, blank)
    and blank.gap_in(tree) == gap
    and tree.has_gap_at(blank.place)
}
