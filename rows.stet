// The order of a sequence as claims see it, with each item beside its handle. None of this is
// compiled.

part of blanks

// An item, released or not, or an open blank.
internal type Row<T: Owned> = item(Item, T) | blank(Blank)

// The rows for some parts. The nth item gets the nth of `items`, and the nth blank that of
// `handles`.
internal spec fn rows_of<T: Owned>(parts: [Part<T>], items: [Item], handles: [Blank]) -> [Row<T>] {
  claim if handles.size == count_blanks(parts) and items.size == parts.size - handles.size {
    result.size == parts.size and every at, part in parts {
      match part {
        :item(value) => items.get(at - count_blanks(parts[..at])) is some(item)
          and identical(result[at], Row<T>.item(item, value))
        :blank(_) => handles.get(count_blanks(parts[..at])) is some(handle)
          and identical(result[at], Row<T>.blank(handle))
      }
    }
  }

  last = parts.last() else return []
  earlier = parts[..parts.size - 1]
  if last is :item(value) {
    item = items.last() else return []
    return rows_of(earlier, items[..items.size - 1], handles) + [Row<T>.item(item, value)]
  }

  handle = handles.last() else return []
  rows_of(earlier, items, handles[..handles.size - 1]) + [Row<T>.blank(handle)]
}

spec fn Row.entry(self) -> Entry<T> {
  match self {
    :item(_, value) => :item(value)
    :blank(blank) => :blank(blank)
  }
}

spec fn Row.is_for(self, blank: Blank) -> Bool { self is :blank(own) and own == blank }

internal spec fn with_filling<T: Owned>(
  rows: [Row<T>],
  blank: Blank,
  filling: [Row<T>],
) -> [Row<T>] {
  at = rows.find_where(row => row.is_for(blank)) else return rows
  rows[..at] + filling + rows[at + 1..]
}

// The rows are some items that have been released, and then just these entries.
spec fn end_with<T: Owned>(rows: [Row<T>], entries: [Entry<T>]) -> Bool {
  released = rows.size - entries.size
  released >= 0
    and (every at in 0..released { rows[at] is :item(_, _) })
    and every at, entry in entries { identical(entry, rows[released + at].entry()) }
}

spec fn Row.is_in(self, tree: Layout) -> Bool {
  match self {
    :item(item, _) => tree.has_place(item.place)
    :blank(blank) => tree.has_gap_at(blank.place)
  }
}

// Where the tree of lengths puts a row in an ending.
spec fn Row.final_start(self, tree: Layout, ending: Ending) -> Int {
  match self {
    :item(item, _) => tree.final_position(item.place, ending.lengths)
    :blank(blank) => tree.gap_start(blank.gap_in(tree), ending.lengths)
  }
}

internal spec fn Row.final_length(self, tree: Layout, ending: Ending) -> Int {
  if self is :blank(blank) { tree.final_gap(blank.gap_in(tree), ending.lengths) } else { 1 }
}

// The rows lie end to end, in their order, and cover just the positions between two points.
spec fn lie_between<T: Owned>(
  rows: [Row<T>],
  from: Int,
  to: Int,
  tree: Layout,
  ending: Ending,
) -> Bool {
  every at in 0..=rows.size { meet_at(rows, at, from, to, tree, ending) }
}

spec fn meet_at<T: Owned>(
  rows: [Row<T>],
  at: Int,
  from: Int,
  to: Int,
  tree: Layout,
  ending: Ending,
) -> Bool {
  end = if rows.get(at - 1) is some(row) {
    row.final_start(tree, ending) + row.final_length(tree, ending)
  } else {
    from
  }

  end == if rows.get(at) is some(next) { next.final_start(tree, ending) } else { to }
}

// The tree of lengths has each row, and every ending keeps them in their order with nothing
// between.
spec fn are_laid_out<T: Owned>(rows: [Row<T>], tree: Layout) -> Bool {
  opaque

  (every row in rows { row.is_in(tree) }) and every ending: Ending {
    if tree.is_ending(ending.lengths) {
      lie_between(rows, 0, tree.gap_start(layout.root, ending.lengths), tree, ending)
    }
  }
}

// How many items some rows come to in an ending.
internal spec fn total_length<T: Owned>(rows: [Row<T>], tree: Layout, ending: Ending) -> Int {
  rows.sum(row => row.final_length(tree, ending))
}
