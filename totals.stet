// A list of spans that can change one, or add up any run of them, in logarithmic time.

import ./span { Span, exactly }

pub type Totals {
  pub readonly spans: List<Span>,
  // The sums of spans 0 and 1, of 2 and 3, and so on. It's none until there's a pair.
  pairs: Box<Totals>?,
}

pub fn Totals.new() -> Totals { Totals { spans: [], pairs: none } }

pub fn Totals.push(edit self, span: Span) {
  @spans.push(span)
  if @spans.size % 2 == 1 { return }

  sum = @spans[@spans.size - 2].plus(span)
  if edit @pairs is some(pairs) {
    pairs.push(sum)
  } else {
    @pairs = Box.of(Totals { spans: [sum], pairs: none })
  }
}

pub fn Totals.set(edit self, at: Size, span: Span) {
  require at < @spans.size

  @spans[at] = span
  pair = at / 2
  if edit @pairs is some(pairs) and pair < pairs.spans.size {
    pairs.set(pair, @spans[2 * pair].plus(@spans[2 * pair + 1]))
  }
}

// Adds up spans[from..to].
pub fn Totals.sum(self, from: Size, to: Size) -> Span {
  require from <= to <= @spans.size

  if from == to { return exactly(0) }
  if from % 2 == 1 { return @spans[from].plus(@sum(from + 1, to)) }
  if to % 2 == 1 { return @sum(from, to - 1).plus(@spans[to - 1]) }
  pairs = @pairs else panic("two spans make a pair")
  pairs.sum(from / 2, to / 2)
}
