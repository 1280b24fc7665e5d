// Arithmetic on lengths that aren't known yet.

import ./bounds { Bounds }

// The lengths from min to max, inclusive. A max of none means that there's no upper bound. A limit
// can be any Int, so a sum of limits needs an i128.
pub data Span { min: i128, max: i128? }

Span is Shown {
  fn text(self) -> Text {
    most = @max else return "{@min} or more"
    if most == @min { "{@min}" } else { "{@min} to {most}" }
  }
}

internal spec fn Span.bounds(self) -> Bounds {
  Bounds { min: @min, max: if @max is some(most) { most } else { none } }
}

pub const any_length = Span { min: 0, max: none }

pub fn exactly(length: i128) -> Span { Span { min: length, max: length } }

internal fn Span.is_exact(self) -> Bool { @max == @min }

// The lengths that two parts can have together.
internal fn Span.plus(self, other: Span) -> Span {
  claim result.bounds() == @bounds().plus(other.bounds())

  Span {
    min: @min + other.min,
    max: if @max is some(a) and other.max is some(b) { a + b } else { none },
  }
}

// The lengths that are left for one part of this whole, given what the rest may take.
internal fn Span.minus(self, rest: Span) -> Span {
  claim result.bounds() == @bounds().minus(rest.bounds())

  Span {
    min: if rest.max is some(most) and most < @min { @min - most } else { 0 },
    max: if @max is some(most) { most - rest.min } else { none },
  }
}

// The lengths that are in both. If there are none, the result's min is above its max.
internal fn Span.overlap(self, other: Span) -> Span {
  claim result.bounds() == @bounds().overlap(other.bounds())

  Span {
    min: max(@min, other.min),
    max: if @max is some(a) and other.max is some(b) { min(a, b) } else { @max else other.max },
  }
}
