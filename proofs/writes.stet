// Why every write keeps a sequence's rules, whether it's an append, a fill or a revision.

part of blanks

// The layout and the backlog are those after the write, and `added` has the blanks that it left in
// its gap's place.
proof fn write_keeps_rules<T: Owned>(
  tree: Layout,
  now: Backlog<T>,
  added: [Blank],
  filling: Filling,
  earlier: Sequence<T>,
) {
  require tree.is_after(filling, earlier.layout)
  require every n, blank in added { filling.gaps.get(n) == blank.gap_in(tree) }
  require every n, gap in filling.gaps { n < added.size or gap == layout.root }
  require every blank in added { has_blank(now.entries(), blank) }
  require every blank: Blank {
    if has_blank(earlier.entries(), blank) and blank.gap_in(earlier.layout) != filling.gap {
      has_blank(now.entries(), blank)
    }
  }

  claim tree.narrows(earlier.layout) and tree.keeps_positions(earlier.layout)
  claim tree.keeps_order(earlier.layout) and tree.starts_in_order()
  claim every place in filling.places { tree.is_in_order(place) }
  claim tree.keeps_other_gaps(filling, earlier.layout) and now.covers(tree)
  claim every ending: Ending {
    if tree.is_ending(ending.lengths) { tree.carries_back(filling, earlier.layout, ending.lengths) }
  } by {
    layout.ending_carries_back(tree, filling, earlier.layout, ending.lengths)
  }

  layout.offsets_narrow(tree, earlier.layout)
  layout.write_keeps_positions(tree, filling, earlier.layout)
  layout.write_keeps_order(tree, filling, earlier.layout)
  layout.other_gaps_stay(tree, filling, earlier.layout)
  prove every gap: SectionId {
    if gap != layout.root and tree.is_open(gap) { now.has_gap_in(tree, gap) }
  } by {
    layout.open_gap_is_old_or_given(tree, filling, earlier.layout, gap)
    if filling.gaps.find(gap) is none {
      entries = earlier.entries()
      at = entries.find_where(
        entry => entry is :blank(blank) and blank.gap_in(earlier.layout) == gap
      ) else 0
      prove entries[at] is :blank(blank) and has_blank(entries, blank)
    }
  }
}
