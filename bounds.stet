// A Span as claims see it, with numbers that can't overflow. None of this is compiled.

pub spec data Bounds { min: Int, max: Int? }

pub spec fn only(length: Int) -> Bounds { Bounds { min: length, max: length } }

pub spec fn unlimited() -> Bounds { Bounds { min: 0, max: none } }

pub spec fn Bounds.reaches(self, length: Int) -> Bool {
  if @max is some(most) { length <= most } else { true }
}

pub spec fn Bounds.has(self, length: Int) -> Bool { @min <= length and @reaches(length) }

pub spec fn Bounds.is_exact(self) -> Bool { @max == @min }

// It has some length, and no negative ones.
pub spec fn Bounds.is_possible(self) -> Bool { 0 <= @min and @reaches(@min) }

pub spec fn Bounds.meets(self, other: Bounds) -> Bool {
  @reaches(other.min) and other.reaches(@min)
}

pub spec fn Bounds.is_within(self, outer: Bounds) -> Bool {
  outer.min <= @min and if @max is some(most) { outer.reaches(most) } else { outer.max is none }
}

pub spec fn Bounds.plus(self, other: Bounds) -> Bounds {
  Bounds {
    min: @min + other.min,
    max: if @max is some(a) and other.max is some(b) { a + b } else { none },
  }
}

pub spec fn Bounds.minus(self, rest: Bounds) -> Bounds {
  Bounds {
    min: if rest.max is some(most) { max(@min - most, 0) } else { 0 },
    max: if @max is some(most) { most - rest.min } else { none },
  }
}

pub spec fn Bounds.overlap(self, other: Bounds) -> Bounds {
  Bounds {
    min: max(@min, other.min),
    max: if @max is some(most) and other.reaches(most) { @max } else { other.max },
  }
}
