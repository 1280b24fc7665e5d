// Laws about several calls. This file is only here for its proofs, and users can't import it.

import ./backlog { has_blank }
import ./blanks { Blank, Item, Part, Sequence }
import ./layout

pub type Change = extend(List<Part<Int>>) | fill(Blank, List<Part<Int>>) | release

// An item's range only narrows, whatever is done to the sequence.
pub fn range_only_narrows(edit sequence: Sequence<Int>, item: Item, changes: [Change]) -> Bool {
  proved require sequence.has(item)
  claim result

  first = sequence.position(item)
  for change in changes {
    invariant sequence.has(item) and sequence.range(item).is_within((old sequence).range(item))

    match change {
      :extend(parts) => _ = sequence.extend(parts)
      :fill(blank, parts) => _ = sequence.fill(blank, parts) catch _ { continue }
      :release => _ = sequence.release()
    }
  }

  last = sequence.position(item)
  if last.earliest < first.earliest { return false }
  promised = first.latest else return true
  last.latest is some(latest) and latest <= promised
}

// The rest are about endings. An ending is a way that the sequence could be finished: a final
// length for each blank, open or filled, that's within its limits and adds up (see meaning.stet).

// However the sequence is finished, an item ends up within its range.
pub proof fn position_holds(sequence: Sequence<Int>, item: Item, ending: [Int]) {
  require sequence.has(item), sequence.layout.is_ending(ending)

  claim sequence.range(item).has(sequence.layout.final_position(item.place, ending))

  layout.offset_holds(sequence.layout, ending, item.place)
}

// No fill is refused needlessly: however the sequence is finished, what a blank gets is in its
// room.
pub proof fn room_holds(sequence: Sequence<Int>, blank: Blank, ending: [Int]) {
  require has_blank(sequence.entries(), blank), sequence.layout.is_ending(ending)

  spec final = sequence.layout.final_gap(blank.gap, ending)
  claim sequence.room(blank) is some(room) and room.bounds().has(final)

  layout.room_holds(sequence.layout, ending, blank.gap)
}
