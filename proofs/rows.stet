// Why the tree of lengths keeps the rows in their order.

part of blanks

// The handles are those of a filling, which for an append has one more blank than the parts.
spec fn Added.is_from<T: Owned>(self, parts: [Part<T>], filling: Filling, now: Layout) -> Bool {
  parts.size <= filling.shapes.size
    and are_shapes_of(filling.shapes[..parts.size], parts)
    and @blanks.size == count_blanks(parts)
    and @items.size == parts.size - @blanks.size
    and backlog.have_gaps(@blanks, filling.gaps)
    and (every blank in @blanks { now.is_open(blank.place.section) })
    and every n, item in @items { filling.places.get(n) == item.place }
}

proof fn row_is_part<T: Owned>(
  now: Layout,
  parts: [Part<T>],
  added: Added,
  filling: Filling,
  at: Int,
  ending: Ending,
) {
  require added.is_from(parts, filling, now), 0 <= at < parts.size

  spec row = rows_of(parts, added.items, added.blanks)[at]
  claim row.final_start(now, ending) == now.part_start(filling, at, ending.lengths)
  claim row.final_length(now, ending) == now.part_length(filling, at, ending.lengths)

  shapes_keep_count(parts, filling.shapes, at)
}

proof fn new_rows_meet<T: Owned>(
  now: Layout,
  parts: [Part<T>],
  added: Added,
  filling: Filling,
  earlier: Layout,
  ending: Ending,
) {
  require now.is_after(filling, earlier),
    now.is_ending(ending.lengths),
    added.is_from(parts, filling, now)

  spec rows = rows_of(parts, added.items, added.blanks)
  spec from = earlier.gap_start(filling.gap, ending.lengths)
  spec to = if parts.size < filling.shapes.size {
    now.part_start(filling, parts.size, ending.lengths)
  } else {
    from + earlier.final_gap(filling.gap, ending.lengths)
  }

  claim every at in 0..=rows.size { meet_at(rows, at, from, to, now, ending) } by {
    layout.parts_meet(now, filling, earlier, at, ending.lengths)
    if at > 0 { row_is_part(now, parts, added, filling, at - 1, ending) }

    // The same, for the row that starts there.
    if at < parts.size { row_is_part(now, parts, added, filling, at, ending) }
  }
}

proof fn old_rows_stay<T: Owned>(
  now: Layout,
  rows: [Row<T>],
  from: Int,
  to: Int,
  filling: Filling,
  earlier: Layout,
  ending: Ending,
) {
  require now.is_after(filling, earlier), now.is_ending(ending.lengths)
  require every row in rows {
    row.is_in(earlier) and not (row is :blank(blank) and blank.gap_in(earlier) == filling.gap)
  }

  require lie_between(rows, from, to, earlier, ending)
  claim lie_between(rows, from, to, now, ending)

  layout.other_gaps_stay(now, filling, earlier)

  // Each row keeps its length, and its start.
  layout.ending_carries_back(now, filling, earlier, ending.lengths)
  layout.positions_are_kept(now, filling, earlier, ending.lengths)
}

proof fn runs_join<T: Owned>(
  left: [Row<T>],
  right: [Row<T>],
  from: Int,
  middle: Int,
  to: Int,
  tree: Layout,
  ending: Ending,
) {
  require lie_between(left, from, middle, tree, ending),
    lie_between(right, middle, to, tree, ending)
  claim every at in 0..=left.size + right.size { meet_at(left + right, at, from, to, tree, ending) }
}

proof fn run_splits<T: Owned>(
  rows: [Row<T>],
  cut: Int,
  from: Int,
  to: Int,
  tree: Layout,
  ending: Ending,
) {
  require lie_between(rows, from, to, tree, ending), 0 <= cut < rows.size

  spec start = rows[cut].final_start(tree, ending)
  spec end = start + rows[cut].final_length(tree, ending)
  claim every at in 0..=cut { meet_at(rows[..cut], at, from, start, tree, ending) }

  claim every at in 0..rows.size - cut { meet_at(rows[cut + 1..], at, end, to, tree, ending) }
}

proof fn extend_keeps_layout<T: Owned>(
  now: Layout,
  rows: [Row<T>],
  parts: [Part<T>],
  added: Added,
  filling: Filling,
  earlier: Layout,
) {
  require now.is_after(filling, earlier),
    added.is_from(parts, filling, now),
    are_laid_out(rows, earlier)
  require filling.gap == layout.root,
    filling.shapes.get(parts.size) is some(:blank(_)),
    filling.gaps.get(added.blanks.size) == layout.root

  spec new_rows = rows_of(parts, added.items, added.blanks)

  require every item in added.items { now.has_place(item.place) }
  require every blank in added.blanks { now.has_gap_at(blank.place) }

  claim are_laid_out(rows + new_rows, now)

  layout.other_gaps_stay(now, filling, earlier)
  prove every ending: Ending {
    if now.is_ending(ending.lengths) {
      lie_between(rows + new_rows, 0, now.gap_start(layout.root, ending.lengths), now, ending)
    }
  } by {
    middle = earlier.gap_start(layout.root, ending.lengths)
    layout.ending_carries_back(now, filling, earlier, ending.lengths)
    old_rows_stay(now, rows, 0, middle, filling, earlier, ending)
    new_rows_meet(now, parts, added, filling, earlier, ending)
  }
}

proof fn fill_keeps_layout<T: Owned>(
  now: Layout,
  rows: [Row<T>],
  cut: Int,
  parts: [Part<T>],
  added: Added,
  filling: Filling,
  earlier: Layout,
) {
  require now.is_after(filling, earlier),
    added.is_from(parts, filling, now),
    are_laid_out(rows, earlier)
  require 0 <= cut < rows.size, filling.shapes.size == parts.size
  require every at, row in rows {
    (row is :blank(blank) and blank.gap_in(earlier) == filling.gap) == (at == cut)
  }

  require every item in added.items { now.has_place(item.place) }
  require every blank in added.blanks { now.has_gap_at(blank.place) }

  spec new_rows = rows_of(parts, added.items, added.blanks)
  spec spliced = rows[..cut] + new_rows + rows[cut + 1..]
  claim are_laid_out(spliced, now)

  prove every row in rows { row.is_in(earlier) }
  prove filling.gap != layout.root
  layout.other_gaps_stay(now, filling, earlier)
  prove every ending: Ending {
    if now.is_ending(ending.lengths) {
      lie_between(spliced, 0, now.gap_start(layout.root, ending.lengths), now, ending)
    }
  } by {
    from = earlier.gap_start(filling.gap, ending.lengths)
    to = from + earlier.final_gap(filling.gap, ending.lengths)
    end = earlier.gap_start(layout.root, ending.lengths)
    layout.ending_carries_back(now, filling, earlier, ending.lengths)

    // Nothing that was there moves.
    layout.positions_are_kept(now, filling, earlier, ending.lengths)

    // The blank splits the old rows into two runs.
    run_splits(rows, cut, 0, end, earlier, ending)

    // The rows on each side stay where they were, and the new ones cover the gap between.
    old_rows_stay(now, rows[..cut], 0, from, filling, earlier, ending)
    old_rows_stay(now, rows[cut + 1..], to, end, filling, earlier, ending)
    new_rows_meet(now, parts, added, filling, earlier, ending)

    // So the first two runs join up.
    runs_join(rows[..cut], new_rows, 0, from, to, now, ending)

    // And together they join the third.
    runs_join(rows[..cut] + new_rows, rows[cut + 1..], 0, to, end, now, ending)
  }
}

proof fn revision_keeps_layout<T: Owned>(
  now: Layout,
  rows: [Row<T>],
  filling: Filling,
  earlier: Layout,
) {
  require now.is_after(filling, earlier),
    filling.is_revision(),
    filling.gap != layout.root,
    are_laid_out(rows, earlier)
  claim are_laid_out(rows, now)

  layout.other_gaps_stay(now, filling, earlier)
  prove every row in rows { row.is_in(now) } by {
    if row is :blank(blank) and blank.gap_in(earlier) == filling.gap {
      layout.revised_gap_is_found(now, filling, earlier, blank.place)
    }
  }

  prove every ending: Ending {
    if now.is_ending(ending.lengths) {
      lie_between(rows, 0, now.gap_start(layout.root, ending.lengths), now, ending)
    }
  } by {
    layout.ending_carries_back(now, filling, earlier, ending.lengths)
    layout.positions_are_kept(now, filling, earlier, ending.lengths)
    prove every row in rows {
      row.final_start(now, ending) == row.final_start(earlier, ending)
        and row.final_length(now, ending) == row.final_length(earlier, ending)
    } by {
      if row is :blank(blank) and blank.gap_in(earlier) == filling.gap {
        layout.revised_gap_is_found(now, filling, earlier, blank.place)
        layout.gap_starts_at_place(earlier, blank.place, ending.lengths)
        layout.gap_starts_at_place(now, blank.place, ending.lengths)
      }
    }
  }
}

proof fn rows_are_entries<T: Owned>(parts: [Part<T>], items: [Item], handles: [Blank]) {
  require handles.size == count_blanks(parts), items.size == parts.size - handles.size
  claim every at, entry in entries_of(parts, handles) {
    identical(entry, rows_of(parts, items, handles)[at].entry())
  }

  if parts.last() is some(last) {
    used = if last is :blank(_) { 1 } else { 0 }
    rows_are_entries(
      parts[..parts.size - 1],
      items[..items.size - 1 + used],
      handles[..handles.size - used],
    )
  }
}

spec fn row_of<T: Owned>(rows: [Row<T>], blank: Blank) -> Int {
  rows.find_where(row => row.is_for(blank)) else rows.size
}

proof fn fill_keeps_entries<T: Owned>(
  rows: [Row<T>],
  entries: [Entry<T>],
  blank: Blank,
  parts: [Part<T>],
  added: Added,
  tree: Layout,
) {
  require end_with(rows, entries), has_blank(entries, blank)
  require added.blanks.size == count_blanks(parts),
    added.items.size == parts.size - added.blanks.size

  spec after = replaced(entries, blank, entries_of(parts, added.blanks))

  require not has_blank(after, blank)
  require every other: Blank {
    if has_blank(entries, other) and other.gap_in(tree) == blank.gap_in(tree) { other == blank }
  }

  spec new_rows = rows_of(parts, added.items, added.blanks)
  spec cut = row_of(rows, blank)
  claim cut < rows.size
  claim end_with(with_filling(rows, blank, new_rows), after)
  claim with_filling(rows, blank, new_rows).size - after.size == rows.size - entries.size
  claim every at, row in rows {
    (row is :blank(other) and other.gap_in(tree) == blank.gap_in(tree)) == (at == cut)
  }

  rows_are_entries(parts, added.items, added.blanks)
}

// In any ending, a row comes after just what the rows before it come to.
internal proof fn starts_after_total<T: Owned>(
  rows: [Row<T>],
  tree: Layout,
  at: Int,
  ending: Ending,
) {
  require are_laid_out(rows, tree), tree.is_ending(ending.lengths), 0 <= at <= rows.size

  spec end = tree.gap_start(layout.root, ending.lengths)
  claim total_length(rows[..at], tree, ending)
    == if at < rows.size { rows[at].final_start(tree, ending) } else { end }

  decreases at

  if at > 0 { starts_after_total(rows, tree, at - 1, ending) }
}

// An item with no blank before it can only be at its own index.
proof fn prefix_is_certain<T: Owned>(rows: [Row<T>], tree: Layout) {
  require tree.is_valid(), are_laid_out(rows, tree)
  claim every at, row in rows {
    if row is :item(item, _) and every earlier in 0..at { rows[earlier] is :item(_, _) } {
      tree.offset_bounds(item.place) == only(at)
    }
  } by {
    item_is_certain(rows, tree, at)
  }
}

proof fn item_is_certain<T: Owned>(rows: [Row<T>], tree: Layout, at: Int) {
  require tree.is_valid(), are_laid_out(rows, tree), 0 <= at < rows.size
  require every earlier in 0..at { rows[earlier] is :item(_, _) }
  claim if rows[at] is :item(item, _) { tree.offset_bounds(item.place) == only(at) }

  if rows[at] is :item(item, _) {
    prove every ending: Ending {
      if tree.is_ending(ending.lengths) { tree.final_position(item.place, ending.lengths) == at }
    } by {
      starts_after_total(rows, tree, at, ending)
    }

    layout.offset_is_tight(tree, item.place, only(at))
  }
}

internal proof fn released_is_certain<T: Owned>(sequence: Sequence<T>, at: Int) {
  require 0 <= at < sequence.released_count()
  claim sequence.rows[at] is :item(item, _) and sequence.range_of(:item(item)) == only(at)

  item_is_certain(sequence.rows, sequence.layout, at)
}

// An item that hasn't been released can't end up before one that has.
internal proof fn comes_after_released<T: Owned>(sequence: Sequence<T>, at: Int) {
  require sequence.released_count() <= at < sequence.rows.size
  claim if sequence.rows[at] is :item(item, _) {
    sequence.range_of(:item(item)).min >= sequence.released_count()
  }

  (rows, tree, released) = (sequence.rows, sequence.layout, sequence.released_count())
  if rows[at] is :item(item, _) {
    prove every ending: Ending {
      if tree.is_ending(ending.lengths) {
        tree.final_position(item.place, ending.lengths) >= released
      }
    } by {
      starts_after_total(rows, tree, at, ending)
      prove total_length(rows[..released], tree, ending) == released
      prove every row in rows[released..at] { row.final_length(tree, ending) >= 0 }
    }

    layout.offset_is_tight(tree, item.place, Bounds { min: released, max: none })
  }
}

// In any ending, an open blank's position is what the rows before it come to.
internal proof fn open_blank_follows_rows<T: Owned>(sequence: Sequence<T>, blank: Blank, at: Int) {
  require sequence.rows.get(at) is some(:blank(own)) and own == blank
  claim has_blank(sequence.entries(), blank) and sequence.has_handle(:blank(blank))
  claim every ending: Ending {
    if sequence.is_ending(ending) {
      sequence.final_position(:blank(blank), ending)
        == total_length(sequence.rows[..at], sequence.layout, ending)
    }
  } by {
    starts_after_total(sequence.rows, sequence.layout, at, ending)
    layout.gap_starts_at_place(sequence.layout, blank.place, ending.lengths)
  }

  prove sequence.entries()[at - sequence.released_count()].as_blank() == blank
}
