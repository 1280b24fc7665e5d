// A list of spans that can change one, add up any run of them, or find the first that isn't exact,
// in logarithmic time.

import ./bounds { Bounds, only }
import ./span { Span, exactly }

pub type Totals {
  pub readonly spans: List<Span>,
  // The sums of spans 0 and 1, of 2 and 3, and so on. It's none until there's a pair.
  pairs: Box<Totals>?,
}
  claim if @pairs is some(pairs) {
    are_pairs_of(pairs.bounds(), @bounds())
  } else {
    @spans.size < 2
  }

pub fn Totals.new() -> Totals { Totals { spans: [], pairs: none } }

pub fn Totals.push(edit self, span: Span) {
  claim @bounds() == (old self).bounds() + [span.bounds()]

  @spans.push(span)
  if @spans.size % 2 == 1 { return }

  sum = @spans[@spans.size - 2].plus(span)
  if edit @pairs is some(pairs) {
    pairs.push(sum)
  } else {
    @pairs = Box.of(Totals { spans: [sum], pairs: none })
  }
}

pub fn Totals.set(edit self, at: Size, span: Span) {
  require at < @spans.size
  claim @bounds() == (old self).bounds().with_item_at(at, span.bounds())

  @spans[at] = span
  pair = at / 2
  if edit @pairs is some(pairs) and pair < pairs.spans.size {
    pairs.set(pair, @spans[2 * pair].plus(@spans[2 * pair + 1]))
  }
}

// Adds up spans[from..to].
// allow(deep-input): it makes at most three calls at each level, and each level is half the size.
pub fn Totals.sum(self, from: Size, to: Size) -> Span {
  require from <= to <= @spans.size
  claim result.bounds() == total(@bounds(), from, to)
  decreases to - from

  if from == to { return exactly(0) }
  proof total_splits(@bounds(), from, from + 1, to)
  if from % 2 == 1 { return @spans[from].plus(@sum(from + 1, to)) }
  if to % 2 == 1 { return @sum(from, to - 1).plus(@spans[to - 1]) }
  pairs = @pairs else panic("two spans make a pair")
  proof pairs_add_up(pairs.bounds(), @bounds(), from / 2, to / 2)
  pairs.sum(from / 2, to / 2)
}

// allow(deep-input): it makes one call at each level, and each level is half the size.
pub fn Totals.first_inexact(self) -> Size? {
  proved require every length in @bounds() { length.is_possible() }
  claim result == @bounds().find_where(length => not length.is_exact())
  decreases @spans.size

  // A pair is exact just if both its spans are. The last span may not be in a pair.
  at = if @pairs is some(pairs) { 2 * (pairs.first_inexact() else pairs.spans.size) } else { 0 }
  if at == @spans.size { return none }
  if not @spans[at].is_exact() { at } else if at + 1 < @spans.size { at + 1 } else { none }
}

pub spec fn Totals.bounds(self) -> [Bounds] { @spans.map(span => span.bounds()) }

pub spec fn total(bounds: [Bounds], from: Int, to: Int) -> Bounds {
  if not 0 <= from < to <= bounds.size { return only(0) }
  total(bounds, from, to - 1).plus(bounds[to - 1])
}

spec fn are_pairs_of(pairs: [Bounds], bounds: [Bounds]) -> Bool {
  pairs.size == bounds.size / 2
    and every i, pair in pairs { pair == bounds[2 * i].plus(bounds[2 * i + 1]) }
}

pub proof fn total_splits(bounds: [Bounds], from: Int, middle: Int, to: Int) {
  require 0 <= from <= middle <= to <= bounds.size
  claim total(bounds, from, to) == total(bounds, from, middle).plus(total(bounds, middle, to))

  if middle < to { total_splits(bounds, from, middle, to - 1) }
}

proof fn pairs_add_up(pairs: [Bounds], bounds: [Bounds], from: Int, to: Int) {
  require are_pairs_of(pairs, bounds), 0 <= from <= to <= pairs.size
  claim total(pairs, from, to) == total(bounds, 2 * from, 2 * to)

  if from < to { pairs_add_up(pairs, bounds, from, to - 1) }
}

pub proof fn total_is_possible(bounds: [Bounds], from: Int, to: Int) {
  require every length in bounds { length.is_possible() }
  claim total(bounds, from, to).is_possible()

  if 0 <= from < to { total_is_possible(bounds, from, to - 1) }
}

pub proof fn total_ignores_push(bounds: [Bounds], length: Bounds, to: Int) {
  require 0 <= to <= bounds.size
  claim total(bounds + [length], 0, to) == total(bounds, 0, to)

  if to > 0 { total_ignores_push(bounds, length, to - 1) }
}

pub proof fn total_narrows(bounds: [Bounds], earlier: [Bounds], from: Int, to: Int) {
  require 0 <= from <= to <= earlier.size <= bounds.size
  require every at in 0..earlier.size { bounds[at].is_within(earlier[at]) }
  claim total(bounds, from, to).is_within(total(earlier, from, to))

  if from < to { total_narrows(bounds, earlier, from, to - 1) }
}

pub proof fn totals_agree(bounds: [Bounds], others: [Bounds], from: Int, to: Int) {
  require 0 <= from <= to <= bounds.size, to <= others.size
  require every at in from..to { bounds[at] == others[at] }
  claim total(bounds, from, to) == total(others, from, to)

  if from < to { totals_agree(bounds, others, from, to - 1) }
}

pub proof fn total_is_exact(bounds: [Bounds], from: Int, to: Int) {
  require 0 <= from <= to <= bounds.size, every length in bounds { length.is_possible() }
  claim total(bounds, from, to).is_possible()
  claim total(bounds, from, to).is_exact() == every at in from..to { bounds[at].is_exact() }

  if from < to { total_is_exact(bounds, from, to - 1) }
}
