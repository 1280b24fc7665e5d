// Handles that are given to the wrong sequence.
import blanks { Blank, Handle, Item, Limits, Part, Position, Sequence, Span }
import sim
import tasks
import ./helpers { new_book, rooms, stopped_with, watch_in }

// Reports from one outline differ only in their ids, their words and their limits.
data Report { sequence: Sequence<Text>, title: Item, body: Blank, end: Item }

fn report(id: Int?, name: Str, most: Int) -> Report {
  var sequence = Sequence<Text>.new(id)
  title = sequence.append(name)
  body = sequence.append_blank(Limits { min: 1, max: most })
  end = sequence.append("{name} end")
  Report { sequence, title, body, end }
}

fn a_and_b() -> (Report, Report) { (report(1, "A", 3), report(2, "B", 9)) }

const other_sequence = "the blank belongs to another sequence"

test "one report's text doesn't go into another's blank" {
  var (a, b) = a_and_b()
  expect b.sequence.fill(a.body, [:item("x")]) fails refusal and "{refusal}" == other_sequence
  expect b.sequence.room(b.body) == Span { min: 1, max: 9 }
  expect b.sequence.position(b.end) == Position { earliest: 2, latest: 10 }
  expect b.sequence.release() == ["B"]

  a.sequence.fill(a.body, [:item("x")])
  expect a.sequence.release() == ["A", "x", "A end"]
}

test "another sequence's blank is never called too long, too short or not open" {
  var (a, b) = a_and_b()
  expect b.sequence.fill(a.body, List.filled(20, Part<Text>.item("x"))) fails :other_sequence
  expect b.sequence.fill(a.body, []) fails :other_sequence
  b.sequence.fill(b.body, [:item("y")])
  expect b.sequence.fill(a.body, [:item("x")]) fails :other_sequence
}

test "another sequence's blank has no room" {
  (a, b) = a_and_b()
  expect b.sequence.room(a.body) is none
}

test "asking for the position of another sequence's item stops the program, and says why" {
  (a, b) = a_and_b()
  expect a.sequence.position(a.end) == Position { earliest: 2, latest: 4 }

  asked = each(b.sequence, Sequence<Text>.new(3))
  sim.allow_panics(1)
  expect tasks.isolated(() => asked.position(a.end)) fails tasks.StopReport { .. }
  expect stopped_with("the item belongs to another sequence")
}

test "so does asking about what a copy has added, if the original has no such place" {
  a = report(1, "A", 3)
  var draft = copy a.sequence
  draft.append("x")
  last = draft.append("y")
  sim.allow_panics(1)
  expect tasks.isolated(() => a.sequence.position(last)) fails tasks.StopReport { .. }
  expect stopped_with("the item belongs to another sequence")
}

test "asking for the position of another book's blank stops the program, and says why" {
  (first, second) = (new_book(1), new_book(2))
  sim.allow_panics(1)
  expect tasks.isolated(() => second.sequence.blank_position(first.two)) fails tasks.StopReport {
    ..,
  }

  expect stopped_with("the blank belongs to another sequence")
}

test "asking what another book's handle is waiting on stops the program, and says why" {
  (first, second) = (new_book(1), new_book(2))
  (handle, kind) = each((Handle.blank(first.two), "blank"), (Handle.item(first.index), "item"))
  sim.allow_panics(1)
  expect tasks.isolated(() => second.sequence.waiting_on(handle)) fails tasks.StopReport { .. }
  expect stopped_with("the {kind} belongs to another sequence")
}

test "watching another book's handle stops the program, and says why" {
  (first, second) = (new_book(1), new_book(2))
  (handle, kind) = each((Handle.blank(first.two), "blank"), (Handle.item(first.index), "item"))
  sim.allow_panics(1)
  expect tasks.isolated(() => watch_in(second.sequence, handle)) fails tasks.StopReport { .. }
  expect stopped_with("the {kind} belongs to another sequence")
}

test "so does watching what a copy has added, if the original has no such place" {
  book = new_book()
  var draft = copy book.sequence
  afterword = draft.append_blank()
  sim.allow_panics(1)
  expect tasks.isolated(() => watch_in(book.sequence, :blank(afterword))) fails tasks.StopReport {
    ..,
  }

  expect stopped_with("the blank belongs to another sequence")
}

test "another book's blank can't be revised" {
  var (first, second) = (new_book(1), new_book(2))
  limits = each(Limits.exactly(3), Limits.exactly(9))
  expect second.sequence.revise(first.one, limits) fails :other_sequence
  for book in [first, second] { expect rooms(book.sequence, [book.one]) == ["2 to 5"] }
}

test "one Map can hold the handles of two sequences that were built alike" {
  (a, b) = a_and_b()
  expect a.body != b.body and a.title != b.title
  expect Map.of_pairs([(a.body, "Ann"), (b.body, "Bob")]).size == 2
}

test "a handle belongs to its own sequence alone, even once it's released or filled" {
  var (a, b) = a_and_b()
  added = a.sequence.fill(a.body, [:item("x"), :blank(Limits {})])
  b.sequence.fill(b.body, [:item("y"), :blank(Limits {})])
  expect a.sequence.release() == ["A", "x"] and b.sequence.release() == ["B", "y"]

  blocker = try a.sequence.blocker()
  for item in [added.items[0], a.title] {
    expect a.sequence.owns_item(item) and not b.sequence.owns_item(item)
  }

  for blank in [added.blanks[0], blocker, a.body] {
    expect a.sequence.owns_blank(blank) and not b.sequence.owns_blank(blank)
  }

  expect b.sequence.fill(blocker, [:item("x")]) fails :other_sequence
  expect a.sequence.room(blocker) == Span { min: 0, max: 2 }
}

test "a copy takes the handles that were given out before it was made" {
  a = report(1, "A", 3)
  var draft = copy a.sequence
  draft.fill(a.body, [:item("x"), :item("y")])
  expect draft.position(a.end) == Position { earliest: 3, latest: 3 }
  expect a.sequence.room(a.body) == Span { min: 1, max: 3 }
  expect a.sequence.position(a.end) == Position { earliest: 2, latest: 4 }
}

test "having no id differs from every id that can be given" {
  var sequences: List<Sequence<Text>> = [
    Sequence.new(),
    Sequence.new(0),
    Sequence.new(-1),
    Sequence.new(Int.min_value()),
  ]
  var handles = List<Blank>()
  for edit sequence in sequences { handles.push(sequence.append_blank()) }
  for own, edit sequence in sequences {
    for at, blank in handles {
      if at == own { continue }
      expect sequence.fill(blank, [:item("x")]) fails refusal and "{refusal}" == other_sequence
    }

    expect sequence.fill(handles[own], [:item("x")]) succeeds
  }
}
