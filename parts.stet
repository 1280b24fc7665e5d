// What a caller adds to a sequence.

// How many items a blank may hold in the end, counting those in any blanks inside it.
pub data Limits { min: Int = 0, max: Int? = none } where 0 <= min <= (max else min)

pub fn Limits.exactly(length: Int) -> Limits {
  require length >= 0

  Limits { min: length, max: length }
}

pub type Part<T: Owned> = item(T) | blank(Limits)
