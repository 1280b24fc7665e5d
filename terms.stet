// The terms that a sequence's claims are written in. None of this is compiled.

part of blanks

// The items that haven't been released, and the open blanks, in order.
internal spec fn Sequence.entries(self) -> [Entry<T>] { @backlog.entries() }

internal spec fn Sequence.released_count(self) -> Int { @rows.size - @entries().size }

// It has released the same items as an earlier sequence.
internal spec fn Sequence.keeps_released(self, earlier: Sequence<T>) -> Bool {
  @released_count() == earlier.released_count()
    and every at in 0..@released_count() { identical(@rows[at], earlier.rows[at]) }
}

internal spec fn Sequence.has_handle(self, handle: Handle) -> Bool {
  handle.sequence_id() == @id and @layout.has_place(handle.place())
}

internal spec fn Handle.sequence_id(self) -> Int? {
  match self {
    :item(item) => item.sequence_id
    :blank(blank) => blank.sequence_id
  }
}

// There's one handle for each part, and the blanks among them are open, new and all different.
spec fn Sequence.has_added(self, added: Added, parts: [Part<T>], earlier: Sequence<T>) -> Bool {
  added.blanks.size == count_blanks(parts)
    and added.items.size == parts.size - added.blanks.size
    and added.items.all(item => @has_handle(:item(item)) and @layout.is_in_order(item.place))
    and every n, blank in added.blanks {
      has_blank(@entries(), blank)
        and not has_blank(earlier.entries(), blank)
        and not added.blanks[..n].has(blank)
    }
}

// The parts are where an earlier sequence had the blank, in the backlog, the rows and the layout.
spec fn Sequence.has_replaced(
  self,
  blank: Blank,
  parts: [Part<T>],
  added: Added,
  earlier: Sequence<T>,
) -> Bool {
  identical(@entries(), replaced(earlier.entries(), blank, entries_of(parts, added.blanks)))
    and identical(
      @rows,
      with_filling(earlier.rows, blank, rows_of(parts, added.items, added.blanks)),
    )
    and @layout.is_after(filling_of(blank.gap_in(earlier.layout), parts, added), earlier.layout)
    and @keeps_gaps(earlier, blank)
}

internal spec fn Sequence.lengths(self) -> Bounds { @layout.length_bounds() }

internal spec fn Sequence.range_of(self, handle: Handle) -> Bounds {
  @layout.offset_bounds(handle.place())
}

// For an open blank.
internal spec fn Sequence.room_of(self, blank: Blank) -> Bounds {
  @layout.room_bounds(blank.gap_in(@layout))
}

internal spec fn Sequence.is_ending(self, ending: Ending) -> Bool {
  @layout.is_ending(ending.lengths)
}

// How many items an open blank gets in an ending.
internal spec fn Sequence.final_length(self, blank: Blank, ending: Ending) -> Int {
  @layout.final_gap(blank.gap_in(@layout), ending.lengths)
}

// How many items come before an item or a blank in an ending.
internal spec fn Sequence.final_position(self, handle: Handle, ending: Ending) -> Int {
  @layout.final_position(handle.place(), ending.lengths)
}

internal spec fn Sequence.final_total(self, handles: [Blank], ending: Ending) -> Int {
  handles.sum(blank => @final_length(blank, ending))
}

// In each of its endings, the added parts come to the length that an earlier sequence's blank gets.
spec fn Sequence.adds_up(self, added: Added, blank: Blank, earlier: Sequence<T>) -> Bool {
  every ending: Ending {
    if @is_ending(ending) {
      earlier.final_length(blank, ending) == added.items.size + @final_total(added.blanks, ending)
    }
  }
}

// Each of its endings is also one of an earlier sequence. The blanks that were open then, apart
// from one that has been filled, are open now and get the same lengths.
internal spec fn Sequence.refines(self, earlier: Sequence<T>, filled: Blank?) -> Bool {
  (every ending: Ending {
    if @is_ending(ending) { earlier.is_ending(ending) }
  })
    and every blank: Blank {
      if has_blank(earlier.entries(), blank) and blank != filled {
        has_blank(@entries(), blank) and every ending: Ending {
          if @is_ending(ending) {
            @final_length(blank, ending) == earlier.final_length(blank, ending)
          }
        }
      }
    }
}

// The blanks that were open in an earlier sequence, apart from one, have the same gaps.
internal spec fn Sequence.keeps_gaps(self, earlier: Sequence<T>, filled: Blank) -> Bool {
  every blank: Blank {
    if has_blank(earlier.entries(), blank) and blank != filled {
      blank.gap_in(@layout) == blank.gap_in(earlier.layout)
    }
  }
}

// The nth handle is for the nth blank in the parts. It has room for just what the limits given for
// that blank allow, of the room that the other parts leave.
internal spec fn Sequence.binds(self, handles: [Blank], parts: [Part<T>], room: Bounds) -> Bool {
  every at, part in parts {
    if part is :blank(_) {
      handles.get(count_blanks(parts[..at])) is some(handle)
        and @room_of(handle) == given.share_of(room, parts, at)
    }
  }
}

internal spec fn shapes_of<T: Owned>(parts: [Part<T>]) -> [Shape] {
  claim are_shapes_of(result, parts)
  claim layout.bounds_of(result) == given.length_of(parts) by { shapes_keep_length(parts, result) }

  parts.map(part => shape_of(part))
}

internal spec fn filling_of<T: Owned>(gap: SectionId, parts: [Part<T>], added: Added) -> Filling {
  Filling {
    gap,
    shapes: shapes_of(parts),
    places: added.items.map(item => item.place),
    gaps: added.blanks.map(handle => handle.place.section),
  }
}

// The blank is one of its open ones, and has room for one of these lengths.
internal spec fn Sequence.can_take(self, blank: Blank, length: Bounds) -> Bool {
  has_blank(@entries(), blank) and length.overlap(@room_of(blank)).is_possible()
}

// It's the true reason why a sequence refuses a call that offers a blank these lengths.
spec fn Refusal.is_true_of<T: Owned>(
  self,
  call: Call,
  blank: Blank,
  length: Bounds,
  sequence: Sequence<T>,
) -> Bool {
  if blank.sequence_id != sequence.id { return self is :other_sequence }
  if not has_blank(sequence.entries(), blank) { return self is :not_open }
  room = sequence.room_of(blank)
  match self {
    :other_sequence | :not_open => false
    :too_short(misfit) => misfit.is_of(call, length, room) and not length.reaches(room.min)
    :too_long(misfit) => misfit.is_of(call, length, room) and not room.reaches(length.min)
  }
}

spec fn Misfit.is_of(self, call: Call, length: Bounds, room: Bounds) -> Bool {
  @call == call and @length.bounds() == length and @room.bounds() == room
}

// It has all of an earlier sequence's items and blanks, and none of their ranges is wider.
internal spec fn Sequence.narrows(self, earlier: Sequence<T>) -> Bool {
  @id == earlier.id and @layout.narrows(earlier.layout)
}

// Each of its endings is one of an earlier sequence, and puts that one's items and blanks where it
// did then. So filling a blank doesn't lose its position.
internal spec fn Sequence.keeps_positions(self, earlier: Sequence<T>) -> Bool {
  @layout.keeps_positions(earlier.layout)
}

// Each handle that's watched, and its turn. A watch that began later has a later turn.
internal spec fn Sequence.turns(self) -> Turns {
  if @watches is some(watched) { watched.turns } else { Turns() }
}

// Nothing differs from an earlier sequence but what's watched.
internal spec fn Sequence.only_watches_differ(self, earlier: Sequence<T>) -> Bool {
  @id == earlier.id
    and identical(@backlog, earlier.backlog)
    and identical(@layout, earlier.layout)
    and identical(@rows, earlier.rows)
}

// For an open blank. It isn't before itself, or before a blank that it's inside.
internal spec fn Sequence.is_before(self, blank: Blank, handle: Handle) -> Bool {
  @layout.precedes(blank.gap_in(@layout), handle.place().section, handle.place().children)
}

// It's open, it's before the handle, and its own position is certain.
internal spec fn Sequence.is_certain_before(self, blank: Blank, handle: Handle) -> Bool {
  has_blank(@entries(), blank) and @is_before(blank, handle) and @range_of(:blank(blank)).is_exact()
}
