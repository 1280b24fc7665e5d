// Worked examples, each of which goes through several calls and has its answers written out.
import blanks { Added, Blank, Handle, Limits, Part, Sequence, Span }
import sim
import tasks
import ./helpers { blank_at, item_at, lines, positions, rooms }

fn between(least: Int, most: Int) -> Part<Text> { :blank(Limits { min: least, max: most }) }

fn at_least(least: Int) -> Part<Text> { :blank(Limits { min: least }) }

fn exactly(length: Int) -> Part<Text> { :blank(Limits.exactly(length)) }

test "a sequence goes on after it has been emptied" {
  var sequence = Sequence<Text>.new()
  expect sequence.length() == Span { min: 0, max: 0 }
  expect sequence.extend([]) == Added { items: [], blanks: [] }
  expect sequence.length() == Span { min: 0, max: 0 }
  sequence.extend(lines(2))
  expect sequence.release() == ["line", "line"]

  blank = sequence.append_blank(Limits { max: 2 })
  end = sequence.append("End")
  sequence.watch(:item(end))
  expect positions(sequence, [blank]) == ["2"] and "{sequence.position(end)}" == "2 to 4"
  expect sequence.collect() == []

  sequence.fill(blank, [:item("x")])
  expect sequence.collect() == [item_at(end, 3)] and sequence.release() == ["x", "End"]
}

test "two fills leave their blanks the same positions and rooms, whichever is first" {
  var sequence = Sequence<Text>.new()
  whole = sequence.append_blank(Limits.exactly(8))
  [p, q] = sequence.fill(whole, [at_least(0), at_least(0)]).blanks else never
  p_parts: List<Part<Text>> = [:item("x"), between(1, 2), between(0, 1)]
  q_parts: List<Part<Text>> = [at_least(2), :item("y"), at_least(0)]
  (in_p, in_q) = if each(true, false) {
    first = sequence.fill(p, p_parts)
    (first, sequence.fill(q, q_parts))
  } else {
    first = sequence.fill(q, q_parts)
    (sequence.fill(p, p_parts), first)
  }

  [a, b, c, d] = (in_p.blanks + in_q.blanks) else never
  y = in_q.items[0]
  expect positions(sequence, [a, b, q, c, d]) == ["1", "2 to 3", "2 to 4", "2 to 4", "5 to 8"]
  expect "{sequence.position(y)}" == "4 to 7" and sequence.waiting_on(:item(y)) == a
  expect rooms(sequence, [c, d]) == ["2 to 5", "0 to 3"]
}

test "a copy of a deeply nested sequence goes its own way" {
  var sequence = Sequence<Text>.new()
  whole = sequence.append_blank(Limits { max: 10 })
  end = sequence.append("End")
  [r, a] = sequence.fill(whole, [between(2, 8), between(1, 2)]).blanks else never
  [s, b] = sequence.fill(r, [between(1, 5), between(1, 3)]).blanks else never
  [t, c] = sequence.fill(s, [at_least(0), between(1, 2)]).blanks else never
  for handle in [Handle.item(end), :blank(a), :blank(b), :blank(c)] { sequence.watch(handle) }
  sequence.fill(c, lines(2))
  sequence.fill(b, lines(3))
  expect sequence.collect() == []
  expect "{sequence.position(end)}" == "6 to 10" and rooms(sequence, [t]) == ["0 to 3"]

  var draft = copy sequence
  draft.fill(a, lines(2))
  draft.revise(t, Limits { min: 3 })
  expect draft.collect() == [blank_at(c, 3), blank_at(b, 5), blank_at(a, 8), item_at(end, 10)]

  sequence.fill(t, [])
  expect sequence.collect() == [blank_at(c, 0), blank_at(b, 2), blank_at(a, 5)]
  expect "{sequence.position(end)}" == "6 to 7" and sequence.waiting_on(:item(end)) == a
}

test "each sequence numbers its own blanks, and a refusal or a revision uses up no number" {
  var one = Sequence<Text>.new(1), other = Sequence<Text>.new(2)
  first = one.append_blank(Limits { min: 2, max: 5 })
  second = other.append_blank()
  expect "{first}" == "blank 0" and "{second}" == "blank 0" and first != second
  expect one.fill(first, [at_least(3), at_least(3)]) fails refusal
    and "{refusal}" == "a fill of 6 or more is too long for a blank that takes 2 to 5"

  one.revise(first, Limits.exactly(5))
  expect one.blocker() is some(blocker) and "{blocker}" == "blank 0"
  added = one.fill(first, [at_least(0), at_least(0)])
  expect added.blanks.map(blank => "{blank}") == ["blank 1", "blank 2"]
}

test "revisions to the largest limits give exact positions" {
  var sequence = Sequence<Text>.new()
  [a, b] = sequence.extend([at_least(0), at_least(0)]).blanks else never
  end = sequence.append("End")
  sequence.watch(:item(end))
  most = Int.max_value()
  sequence.revise(a, Limits.exactly(most))
  sequence.revise(b, Limits { min: most - 1, max: most })
  expect sequence.collect() == [] and sequence.waiting_on(:item(end)) == b
  expect "{sequence.position(end)}" == "18446744073709551613 to 18446744073709551614"

  sequence.revise(b, Limits { min: most })
  expect sequence.collect() == [item_at(end, 18_446_744_073_709_551_614)]
  expect sequence.release() == []
}

test "limits that are negative, or allow no length, stop the program" {
  expect between(3, 3) == exactly(3)
  sim.allow_panics(3)
  for (least, most) in [(-1, 4), (3, 2)] {
    expect tasks.isolated(() => between(least, most)) fails tasks.StopReport { .. }
  }

  expect tasks.isolated(() => exactly(-1)) fails tasks.StopReport { .. }
}
