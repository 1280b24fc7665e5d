// Laws about several calls. This file is only here for its proofs, and users can't import it.

import ./blanks { Blank, Item, Part, Sequence }

pub type Change = extend(List<Part<Int>>) | fill(Blank, List<Part<Int>>) | release

// An item's range only narrows, whatever is done to the sequence.
pub fn range_only_narrows(edit sequence: Sequence<Int>, item: Item, changes: [Change]) -> Bool {
  proved require sequence.has(item)
  claim result

  first = sequence.position(item)
  for change in changes {
    invariant sequence.has(item) and sequence.range(item).is_within((old sequence).range(item))

    match change {
      :extend(parts) => _ = sequence.extend(parts)
      :fill(blank, parts) => _ = sequence.fill(blank, parts) catch _ { continue }
      :release => _ = sequence.release()
    }
  }

  last = sequence.position(item)
  if last.earliest < first.earliest { return false }
  promised = first.latest else return true
  last.latest is some(latest) and latest <= promised
}
