// It replaces the span at the position that it picks, or pushes one if it picks none.
data Step { pick: u8?, least: u8, spread: u8? }

test "every sum and search agrees with a plain list" (start_size: u8, steps: List<Step>) {
  var totals = Totals.new(), model = List.filled_by(start_size % 20, n => exactly(1 << n))
  for span in model { totals.push(span) }
  for step in steps {
    span = Span { min: step.least, max: step.spread.map(spread => i128(step.least) + spread) }
    if step.pick is some(pick) and not model.is_empty() {
      at = Int(pick) % model.size
      totals.set(at, span)
      model[at] = span
    } else {
      totals.push(span)
      model.push(span)
    }
  }

  expect totals.first_inexact() == model.find_where(span => span.max != span.min)
  for from in 0..=model.size {
    var sum = exactly(0)
    for to in from..=model.size {
      expect totals.sum(from, to) == sum
      if to < model.size { sum = sum.plus(model[to]) }
    }
  }
}
