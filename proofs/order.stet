// Why the order of two fills doesn't matter.

part of proved

spec fn Fill.filling(self, added: Added, earlier: layout.Layout) -> Filling {
  blanks.filling_of(@blank.gap_in(earlier), @parts, added)
}

spec fn outline_of(parts: [Part<Int>]) -> [Int?] {
  parts.map(part => if part is :item(value) { some(value) } else { none })
}

spec fn index_of(entries: [Entry<Int>], blank: Blank) -> Int {
  entries.find_where(entry => entry.as_blank() == blank) else entries.size
}

// The outline with two blanks replaced, of which `left`'s comes first.
spec fn with_both(entries: [Entry<Int>], left: Fill, right: Fill) -> [Int?] {
  (i, j) = (index_of(entries, left.blank), index_of(entries, right.blank))
  if not i < j < entries.size { return [] }
  outline(entries[..i])
    + outline_of(left.parts)
    + outline(entries[i + 1..j])
    + outline_of(right.parts)
    + outline(entries[j + 1..])
}

proof fn two_fills(
  entries: [Entry<Int>],
  a: Fill,
  a_handles: [Blank],
  b: Fill,
  b_handles: [Blank],
) {
  require has_blank(entries, a.blank), has_blank(entries, b.blank), a.blank != b.blank
  require a_handles.size == count_blanks(a.parts), b_handles.size == count_blanks(b.parts)
  require not a_handles.has(b.blank)

  spec a_entries = entries_of(a.parts, a_handles)
  spec b_entries = entries_of(b.parts, b_handles)
  spec once = replaced(entries, a.blank, a_entries)
  spec twice = replaced(once, b.blank, b_entries)
  spec i = index_of(entries, a.blank)
  spec j = index_of(entries, b.blank)
  claim i != j
  claim outline(twice) == if i < j { with_both(entries, a, b) } else { with_both(entries, b, a) }

  handles_are_ignored(a.parts, a_handles)
  handles_are_ignored(b.parts, b_handles)
  prove once == entries[..i] + a_entries + entries[i + 1..]
  if i < j {
    prove index_of(once, b.blank) == j + a_entries.size - 1
    prove twice == entries[..i] + a_entries + entries[i + 1..j] + b_entries + entries[j + 1..]
  } else {
    prove index_of(once, b.blank) == j
    prove twice == entries[..j] + b_entries + entries[j + 1..i] + a_entries + entries[i + 1..]
  }
}

proof fn handles_are_ignored(parts: [Part<Int>], handles: [Blank]) {
  require handles.size == count_blanks(parts)
  claim outline(entries_of(parts, handles)) == outline_of(parts)

  if parts.last() is some(last) {
    used = if last is :blank(_) { 1 } else { 0 }
    handles_are_ignored(parts[..parts.size - 1], handles[..handles.size - used])
  }
}

proof fn old_answers_agree(
  one: Sequence<Int>,
  other: Sequence<Int>,
  earlier: Sequence<Int>,
  ab: TwoFills,
  ba: TwoFills,
) {
  require ab.is_swap_of(ba), identical(ab.base, earlier.layout)
  require identical(ab.twice, one.layout), identical(ba.twice, other.layout)
  require every blank: Blank {
    if has_blank(earlier.entries(), blank) and has_blank(one.entries(), blank) {
      blank.gap_in(one.layout) == blank.gap_in(earlier.layout) == blank.gap_in(other.layout)
    }
  }

  claim agree_on_old(one, other, earlier)

  layout.swap_keeps_the_rest(ab, ba)
}

proof fn new_answers_agree(
  one: Sequence<Int>,
  in_one: Added,
  other: Sequence<Int>,
  in_other: Added,
  fill: Fill,
  ab: TwoFills,
  ba: TwoFills,
) {
  require ab.is_swap_of(ba),
    ab.first == fill.filling(in_one, ab.base),
    ba.second == fill.filling(in_other, ab.base)
  require identical(ab.twice, one.layout), identical(ba.twice, other.layout)
  require every blank in in_one.blanks { has_blank(one.entries(), blank) }
  require every blank in in_other.blanks { has_blank(other.entries(), blank) }
  claim agree_on_new(one, in_one, other, in_other)

  layout.swap_keeps_the_new(ab, ba)

  // Each item's handle stands for the place with the same index.
  prove every n, item in in_one.items {
    ab.first.places[n] == item.place and ba.second.places[n] == in_other.items[n].place
  }

  // Likewise for the blanks.
  prove every n, blank in in_one.blanks {
    ab.first.gaps[n] == blank.place.section
      and ba.second.gaps[n] == in_other.blanks[n].place.section
  }

  // Each of those starts where its gap does.
  prove every blank in in_one.blanks { blank.place == one.layout.end_of(blank.place.section) }
  prove every blank in in_other.blanks { blank.place == other.layout.end_of(blank.place.section) }
}
