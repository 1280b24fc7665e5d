// What a caller adds to a sequence.

import ./bounds { Bounds, only }

// How many items a blank may hold in the end, counting those in any blanks inside it.
pub data Limits { min: Int = 0, max: Int? = none } where 0 <= min <= (max else min)

pub fn Limits.exactly(length: Int) -> Limits {
  require length >= 0
  claim result.min == length and result.max == length

  Limits { min: length, max: length }
}

pub type Part<T: Owned> = item(T) | blank(Limits)

// The claims are written in terms of these definitions, which are never compiled.

internal spec fn Part.bounds(self) -> Bounds {
  if self is :blank(limits) { Bounds { min: limits.min, max: limits.max } } else { only(1) }
}

// How long some parts can be together, by the limits that the caller gave.
pub spec fn length_of<T: Owned>(parts: [Part<T>]) -> Bounds {
  claim result.is_possible()

  last = parts.last() else return only(0)
  length_of(parts[..parts.size - 1]).plus(last.bounds())
}

// The lengths that one of some parts can have, if they all have to fit in a room.
internal spec fn share_of<T: Owned>(room: Bounds, parts: [Part<T>], at: Int) -> Bounds {
  require 0 <= at < parts.size

  others = length_of(parts[..at]).plus(length_of(parts[at + 1..]))
  parts[at].bounds().overlap(room.minus(others))
}
