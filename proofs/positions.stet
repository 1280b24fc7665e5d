// Why a write's parts lie end to end where its gap was, and nothing else moves.

part of layout

// Where one of a write's parts starts in an ending.
pub spec fn Layout.part_start(self, filling: Filling, at: Int, lengths: [Int]) -> Int {
  shape = filling.shapes.get(at) else return 0
  blanks = blanks_in(filling.shapes[..at])
  if shape is :blank(_) {
    return @gap_start(filling.gaps.get(blanks) else root, lengths)
  }

  place = filling.places.get(at - blanks) else return 0
  @final_position(place, lengths)
}

pub spec fn Layout.part_length(self, filling: Filling, at: Int, lengths: [Int]) -> Int {
  if filling.shapes.get(at) is not some(:blank(_)) { return 1 }
  @final_gap(filling.gaps.get(blanks_in(filling.shapes[..at])) else root, lengths)
}

// The part at `at` starts where the one before it ends.
pub proof fn parts_meet(
  layout: Layout,
  filling: Filling,
  earlier: Layout,
  at: Int,
  lengths: [Int],
) {
  require layout.is_after(filling, earlier),
    layout.is_ending(lengths),
    0 <= at <= filling.shapes.size

  spec from = earlier.gap_start(filling.gap, lengths)
  spec to = from + earlier.final_gap(filling.gap, lengths)
  spec before = if at == 0 {
    from
  } else {
    layout.part_start(filling, at - 1, lengths) + layout.part_length(filling, at - 1, lengths)
  }

  claim before
    == if at == filling.shapes.size { to } else { layout.part_start(filling, at, lengths) }

  written = earlier.written_of(filling)
  start_is_kept(layout, earlier, filling.gap, lengths)
  children_are_kept(
    layout,
    earlier,
    filling.gap,
    earlier.sections[filling.gap].child_ids.size,
    lengths,
  )

  if at < written.size { part_is_at_mark(layout, filling, earlier, at, lengths) }
  if 0 < at <= written.size { part_is_at_mark(layout, filling, earlier, at - 1, lengths) }
}

// Where a write's section has got to, after the first few of its parts.
spec fn Layout.mark(self, filling: Filling, earlier: Layout, at: Int, lengths: [Int]) -> Int {
  section = @sections.get(filling.gap) else return 0
  was = earlier.sections.get(filling.gap) else return 0
  if not 0 <= at <= filling.shapes.size { return 0 }
  blanks = blanks_in(filling.shapes[..at])
  @final_start(filling.gap, lengths)
    + was.item_count
    + at
    - blanks
    + final_total(section.child_ids, was.child_ids.size + blanks, lengths)
}

proof fn part_is_at_mark(
  layout: Layout,
  filling: Filling,
  earlier: Layout,
  at: Int,
  lengths: [Int],
) {
  require layout.is_after(filling, earlier),
    layout.is_ending(lengths),
    0 <= at < earlier.written_of(filling).size

  spec start = layout.mark(filling, earlier, at, lengths)
  claim layout.part_start(filling, at, lengths) == start
  claim layout.mark(filling, earlier, at + 1, lengths)
    == start + layout.part_length(filling, at, lengths)

  written = earlier.written_of(filling)
  prove written[..at] == filling.shapes[..at] and written[at] == filling.shapes[at]
  blanks = blanks_in(written[..at])
  if written[at] is :blank(_) {
    child = earlier.sections.size + blanks
    prove blanks < blanks_in(written) and blanks_in(filling.shapes[..at + 1]) == blanks + 1
    prove layout.is_in_parent(child) and filling.gaps[blanks] == child
  }
}

pub proof fn positions_are_kept(layout: Layout, filling: Filling, earlier: Layout, lengths: [Int]) {
  require layout.is_after(filling, earlier)
  claim every place: Place {
    if earlier.has_place(place) {
      layout.has_place(place)
        and layout.final_position(place, lengths) == earlier.final_position(place, lengths)
    }
  } by {
    // Its section starts where it did, and has the same children before it.
    start_is_kept(layout, earlier, place.section, lengths)
    children_are_kept(layout, earlier, place.section, place.children, lengths)
  }

  claim every id: SectionId {
    if earlier.is_open(id) and id != filling.gap {
      layout.gap_start(id, lengths) == earlier.gap_start(id, lengths)
    }
  }
}

proof fn start_is_kept(layout: Layout, earlier: Layout, id: Int, lengths: [Int]) {
  require layout.is_tree(),
    earlier.is_tree(),
    layout.follows(earlier),
    0 <= id < earlier.sections.size
  claim layout.final_start(id, lengths) == earlier.final_start(id, lengths)
  decreases id

  if id != root {
    Place { section: parent, children, .. } = earlier.sections[id].start
    start_is_kept(layout, earlier, parent, lengths)
    children_are_kept(layout, earlier, parent, children, lengths)
  }
}

pub proof fn write_keeps_positions(layout: Layout, filling: Filling, earlier: Layout) {
  require layout.is_after(filling, earlier)
  claim layout.keeps_positions(earlier)

  prove every ending: Ending {
    if layout.is_ending(ending.lengths) {
      earlier.is_ending(ending.lengths) and every place: Place {
        if earlier.has_place(place) {
          layout.final_position(place, ending.lengths)
            == earlier.final_position(place, ending.lengths)
        }
      }
    }
  } by {
    ending_carries_back(layout, filling, earlier, ending.lengths)
    positions_are_kept(layout, filling, earlier, ending.lengths)
  }
}
