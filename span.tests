// Every span whose ends are below 4, or that has no upper end.
fn small_spans() -> List<Span> {
  var spans = List<Span>()
  for least in 0..4 {
    spans.push(Span { min: least, max: none })
    for most in least..4 { spans.push(Span { min: least, max: most }) }
  }

  spans
}

// The lengths in a span that are below the limit.
fn members(span: Span, limit: Size) -> List<Int> {
  List.filled_by(limit, n => Int(n)).filter(n => span.min <= n <= (span.max else n))
}

test "each operation gives just the lengths that its operands allow" {
  for a in small_spans() {
    for b in small_spans() {
      (in_a, in_b) = (members(a, 20), members(b, 20))
      for n in 0..10 {
        expect members(a.plus(b), 10).has(n) == in_b.any(rest => in_a.has(n - rest))
        expect members(a.minus(b), 10).has(n) == in_b.any(rest => in_a.has(n + rest))
        expect members(a.overlap(b), 10).has(n) == (in_a.has(n) and in_b.has(n))
      }
    }
  }
}

expect "{exactly(3)}, {exactly(5).minus(any_length)}, {any_length}" == "3, 0 to 5, 0 or more"
