// Why all that goes into a blank stays within its limits.

part of proved

// However the sequence is finished, some open blanks and a count of items come to an allowed
// length.
spec fn is_bound(sequence: Sequence<Int>, inside: [Blank], count: Int, allowed: Bounds) -> Bool {
  opaque

  (every j, blank in inside {
    has_blank(sequence.entries(), blank) and every i in 0..j { inside[i] != blank }
  })
    and every ending: Ending {
      if sequence.is_ending(ending) { allowed.has(count + sequence.final_total(inside, ending)) }
    }
}

proof fn starts_within(sequence: Sequence<Int>, blank: Blank, allowed: Bounds) {
  require has_blank(sequence.entries(), blank), sequence.room_of(blank).is_within(allowed)
  claim is_bound(sequence, [blank], 0, allowed)

  prove every ending: Ending {
    if sequence.is_ending(ending) { allowed.has(sequence.final_total([blank], ending)) }
  } by {
    room_holds(sequence, blank, ending.lengths)
  }
}

proof fn stays_bound(
  now: Sequence<Int>,
  earlier: Sequence<Int>,
  filled: Blank?,
  inside: [Blank],
  count: Int,
  allowed: Bounds,
) {
  require is_bound(earlier, inside, count, allowed), now.refines(earlier, filled)
  require every blank in inside { blank != filled }
  claim is_bound(now, inside, count, allowed)

  prove every ending: Ending {
    if now.is_ending(ending) {
      now.final_total(inside, ending) == earlier.final_total(inside, ending)
    }
  }
}

proof fn splits_bound(
  now: Sequence<Int>,
  earlier: Sequence<Int>,
  inside: [Blank],
  at: Int,
  added: Added,
  count: Int,
  allowed: Bounds,
) {
  require 0 <= at < inside.size
  require is_bound(earlier, inside, count, allowed), now.refines(earlier, inside[at])
  require every j, blank in added.blanks {
    has_blank(now.entries(), blank)
      and not has_blank(earlier.entries(), blank)
      and not added.blanks[..j].has(blank)
  }

  require every ending: Ending {
    if now.is_ending(ending) {
      earlier.final_length(inside[at], ending)
        == added.items.size + now.final_total(added.blanks, ending)
    }
  }

  claim is_bound(now, inside.without(at) + added.blanks, count + added.items.size, allowed)

  rest = inside.without(at)
  prove every blank in rest { has_blank(earlier.entries(), blank) and blank != inside[at] }
  prove every ending: Ending {
    if now.is_ending(ending) {
      allowed.has(count + added.items.size + now.final_total(rest + added.blanks, ending))
    }
  } by {
    prove now.final_total(rest, ending) == earlier.final_total(rest, ending)
    prove earlier.final_total(inside, ending)
      == earlier.final_total(rest, ending) + earlier.final_length(inside[at], ending)
  }
}

proof fn length_of_items(parts: [Part<Int>]) {
  require every part in parts { part is :item(_) }
  claim given.length_of(parts) == only(parts.size)

  if parts.size > 0 { length_of_items(parts[..parts.size - 1]) }
}
