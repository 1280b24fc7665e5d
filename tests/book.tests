// A book whose table of contents needs to know where each chapter starts.
import blanks { Blank, Collected, Handle, Item, Limits, Misfit, Part, Sequence, Span }
import runtime
import sim
import tasks

data Book {
  sequence: Sequence<Text>,
  title: Item,
  contents: Blank,
  one: Blank,
  two: Blank,
  three: Blank,
  index: Item,
}

fn new_book(id: Int? = none) -> Book {
  var sequence = Sequence<Text>.new(id)
  title = sequence.append("Title")
  contents = sequence.append_blank(Limits.exactly(3))
  one = sequence.append_blank(Limits { min: 2, max: 5 })
  two = sequence.append_blank(Limits.exactly(4))
  three = sequence.append_blank(Limits { min: 1 })
  index = sequence.append("Index")
  Book { sequence, title, contents, one, two, three, index }
}

fn lines(count: Size) -> List<Part<Text>> { List.filled(count, Part<Text>.item("line")) }

fn positions(sequence: Sequence<Text>, asked: [Blank]) -> List<Text> {
  asked.map(blank => "{sequence.blank_position(blank)}")
}

fn item_at(item: Item, position: Int) -> Collected { Collected { handle: :item(item), position } }

fn blank_at(blank: Blank, position: Int) -> Collected {
  Collected { handle: :blank(blank), position }
}

fn stopped_with(message: Str) -> Bool {
  runtime.last_stop() is some(stop) and stop.message.contains(message)
}

test "a blank has a position while it's open, and once it's filled and released" {
  var book = new_book()
  chapters = [book.contents, book.one, book.two, book.three]
  expect positions(book.sequence, chapters) == ["1", "4", "6 to 9", "10 to 13"]
  expect "{book.sequence.position(book.index)}" == "11 or later"

  book.sequence.fill(book.one, lines(3))
  book.sequence.fill(book.contents, lines(3))
  expect book.sequence.release().size == 7
  expect positions(book.sequence, chapters) == ["1", "4", "7", "11"]
}

test "each blank in a run of installments keeps its own position" {
  var sequence = Sequence<Text>.new()
  first = sequence.append_blank(Limits { max: 1 })
  var run: List<Blank> = [sequence.append_blank()]
  limits = each(Limits {}, Limits { min: 1 }, Limits { max: 9 })
  for count in [2, 0, 1] {
    added = sequence.fill(run[run.size - 1], lines(Size(count)) + [Part<Text>.blank(limits)])
    run.push(added.blanks[0])
  }

  expect positions(sequence, run) == ["0 to 1", "2 to 3", "2 to 3", "3 to 4"]
  sequence.fill(first, [])
  expect sequence.release().size == 3
  expect positions(sequence, run) == ["0", "2", "2", "3"]
}

test "asking for the position of another book's blank stops the program, and says why" {
  (first, second) = (new_book(1), new_book(2))
  sim.allow_panics(1)
  expect tasks.isolated(() => second.sequence.blank_position(first.two)) fails tasks.StopReport {
    ..,
  }

  expect stopped_with("the blank belongs to another sequence")
}

test "what's uncertain waits on the chapter that holds it up, and not on the table of contents" {
  book = new_book()
  for handle in [Handle.blank(book.two), :blank(book.three), :item(book.index)] {
    expect book.sequence.waiting_on(handle) == book.one
  }

  for handle in [Handle.item(book.title), :blank(book.contents), :blank(book.one)] {
    expect book.sequence.waiting_on(handle) is none
  }
}

test "what follows a blank of known length doesn't wait on the blanks inside it" {
  var sequence = Sequence<Text>.new()
  a = sequence.append_blank(Limits { max: 3 })
  b = sequence.append_blank(Limits.exactly(5))
  c = sequence.append_blank(Limits { max: 2 })
  end = sequence.append("End")
  inner = sequence.fill(b, [:blank(Limits {}), :blank(Limits {})]).blanks
  (p, q) = (inner[0], inner[1])
  expect sequence.waiting_on(:item(end)) == a

  sequence.fill(a, lines(1))
  expect "{sequence.position(end)}" == "6 to 8" and sequence.waiting_on(:item(end)) == c
  expect "{sequence.blank_position(q)}" == "1 to 6" and sequence.waiting_on(:blank(q)) == p

  sequence.fill(c, [])
  expect "{sequence.position(end)}" == "6" and sequence.waiting_on(:item(end)) is none
  expect sequence.waiting_on(:blank(q)) == p
}

test "asking what another book's handle is waiting on stops the program, and says why" {
  (first, second) = (new_book(1), new_book(2))
  (handle, kind) = each((Handle.blank(first.two), "blank"), (Handle.item(first.index), "item"))
  sim.allow_panics(1)
  expect tasks.isolated(() => second.sequence.waiting_on(handle)) fails tasks.StopReport { .. }
  expect stopped_with("the {kind} belongs to another sequence")
}

test "nothing is collected if nothing is watched" {
  var book = new_book()
  expect book.sequence.collect() == []
}

test "the chapters are collected as their positions become certain, though they're still open" {
  var Book { sequence, contents, one, two, three, index, .. } = new_book()
  for handle in [Handle.item(index), :blank(three), :blank(two), :blank(one)] {
    sequence.watch(handle)
  }

  expect sequence.collect() == [blank_at(one, 4)]
  expect sequence.collect() == []
  sequence.fill(three, lines(2))
  expect sequence.collect() == []
  expect sequence.fill(one, lines(6)) fails :too_long(_)
  expect sequence.collect() == []
  sequence.fill(one, lines(3))
  expect sequence.collect() == [blank_at(two, 7), blank_at(three, 11), item_at(index, 13)]
  expect sequence.room(two) is not none

  sequence.fill(contents, lines(3))
  expect sequence.release().size == 7 and positions(sequence, [contents, one]) == ["1", "4"]
}

test "limits alone can make a position certain, and so can a fill after it" {
  var sequence = Sequence<Text>.new()
  outer = sequence.append_blank(Limits.exactly(10))
  end = sequence.append("End")
  added = sequence.fill(outer, [
    :blank(Limits {}),
    :item("x"),
    :blank(Limits { min: 1, max: 4 }),
    :item("y"),
  ])
  (p, x, q, y) = (added.blanks[0], added.items[0], added.blanks[1], added.items[1])
  for item in [end, y, x] { sequence.watch(:item(item)) }
  expect sequence.collect() == [item_at(y, 9), item_at(end, 10)]
  expect "{sequence.position(x)}" == "4 to 7" and positions(sequence, [q]) == ["5 to 8"]
  expect sequence.waiting_on(:item(x)) == p and sequence.waiting_on(:blank(q)) == p

  sequence.fill(q, lines(3))
  expect sequence.collect() == [item_at(x, 5)] and sequence.room(p) is not none
}

test "a fill that uses up a shared maximum makes the positions before it certain" {
  var sequence = Sequence<Text>.new()
  outer = sequence.append_blank(Limits { max: 6 })
  added = sequence.fill(outer, [
    :blank(Limits { min: 2 }),
    :item("x"),
    :blank(Limits {}),
    :blank(Limits {}),
  ])
  x = added.items[0]
  sequence.watch(:item(x))
  expect "{sequence.position(x)}" == "2 to 5" and sequence.collect() == []

  sequence.fill(added.blanks[2], lines(3))
  expect sequence.collect() == [item_at(x, 2)]
  expect positions(sequence, added.blanks) == ["0", "3", "3"]
}

test "ties come in the order that their watches began, and what's collected can be watched again" {
  var sequence = Sequence<Text>.new()
  a = sequence.append_blank(Limits { max: 2 })
  b = sequence.append_blank()
  in_b = sequence.fill(b, [:item("x"), :blank(Limits {})])
  (x, c) = (in_b.items[0], in_b.blanks[0])
  d = sequence.fill(c, [:item("y"), :blank(Limits {})]).blanks[0]
  for handle in [Handle.item(x), :blank(b), :blank(a), :blank(d), :blank(c), :item(x)] {
    sequence.watch(handle)
  }

  sequence.fill(a, [])
  expect sequence.release() == ["x", "y"]
  expect sequence.collect()
    == [item_at(x, 0), blank_at(b, 0), blank_at(a, 0), blank_at(c, 1), blank_at(d, 2)]

  sequence.watch(:item(x))
  expect sequence.collect() == [item_at(x, 0)]
}

test "a copy starts with the same watches, and keeps its own from then on" {
  var book = new_book()
  book.sequence.watch(:blank(book.two))
  var draft = copy book.sequence
  draft.fill(book.one, lines(2))
  expect draft.collect() == [blank_at(book.two, 6)]
  expect book.sequence.collect() == []

  book.sequence.fill(book.one, lines(5))
  expect book.sequence.collect() == [blank_at(book.two, 9)]
  expect draft.collect() == []
}

fn watch_in(take sequence: Sequence<Text>, handle: Handle) { sequence.watch(handle) }

test "watching another book's handle stops the program, and says why" {
  (first, second) = (new_book(1), new_book(2))
  (handle, kind) = each((Handle.blank(first.two), "blank"), (Handle.item(first.index), "item"))
  sim.allow_panics(1)
  expect tasks.isolated(() => watch_in(second.sequence, handle)) fails tasks.StopReport { .. }
  expect stopped_with("the {kind} belongs to another sequence")
}

test "so does watching what a copy has added, if the original has no such place" {
  book = new_book()
  var draft = copy book.sequence
  afterword = draft.append_blank()
  sim.allow_panics(1)
  expect tasks.isolated(() => watch_in(book.sequence, :blank(afterword))) fails tasks.StopReport {
    ..,
  }

  expect stopped_with("the blank belongs to another sequence")
}

fn rooms(sequence: Sequence<Text>, asked: [Blank]) -> List<Text> {
  asked.map(blank => if sequence.room(blank) is some(room) { "{room}" } else { "none" })
}

test "a revision shows at once, and binds a fill through the handle that the blank always had" {
  var Book { sequence, one, two, .. } = new_book()
  sequence.revise(one, Limits { min: 3, max: 4 })
  expect rooms(sequence, [one]) == ["3 to 4"] and positions(sequence, [two]) == ["7 to 8"]
  expect sequence.waiting_on(:blank(two)) == one and "{sequence.length()}" == "13 or more"
  expect sequence.fill(one, lines(2)) fails :too_short(_)
  expect sequence.fill(one, lines(5)) fails :too_long(_)
  expect sequence.fill(one, lines(4)) succeeds
}

test "what a revision makes certain comes in the next collection, but isn't released" {
  var Book { sequence, contents, one, two, three, index, .. } = new_book()
  for handle in [Handle.blank(two), :blank(three), :item(index)] { sequence.watch(handle) }
  if each(false, true) { expect sequence.collect() == [] }
  sequence.revise(one, Limits.exactly(3))
  expect sequence.collect() == [blank_at(two, 7), blank_at(three, 11)]
  expect sequence.waiting_on(:item(index)) == three
  sequence.revise(three, Limits.exactly(2))
  expect sequence.collect() == [item_at(index, 13)]

  sequence.fill(contents, lines(3))
  expect sequence.release().size == 4 and sequence.blocker() == one
}

test "the limits around a revised blank go on binding it, and those beside it" {
  var sequence = Sequence<Text>.new()
  outer = sequence.append_blank(Limits.exactly(10))
  added = sequence.fill(outer, [:blank(Limits {}), :item("x"), :blank(Limits { min: 1, max: 4 })])
  (p, x, q) = (added.blanks[0], added.items[0], added.blanks[1])
  room = Span { min: 5, max: 8 }
  expect sequence.room(p) == room
  expect sequence.revise(p, Limits { max: 4 }) fails :too_short(Misfit {
    length: Span { min: 0, max: 4 },
    room,
    call: :revise,
  })

  expect sequence.revise(p, Limits { min: 9 }) fails :too_long(Misfit {
    length: Span { min: 9, max: none },
    room,
    call: :revise,
  })

  expect sequence.room(p) == room

  sequence.revise(p, Limits { min: 7, max: 20 })
  expect rooms(sequence, [p, q]) == ["7 to 8", "1 to 2"] and "{sequence.position(x)}" == "7 to 8"
  sequence.revise(q, Limits.exactly(2))
  expect rooms(sequence, [p]) == ["7"] and "{sequence.position(x)}" == "7"
}

test "revising the last of some installments limits just what's still to come" {
  var sequence = Sequence<Text>.new()
  whole = sequence.append_blank(Limits { max: 10 })
  end = sequence.append("End")
  r = sequence.fill(whole, lines(2) + [Part<Text>.blank(Limits {})]).blanks[0]
  sequence.revise(r, Limits { min: 1, max: 3 })
  expect "{sequence.position(end)}" == "3 to 5"

  s = sequence.fill(r, lines(1) + [Part<Text>.blank(Limits {})]).blanks[0]
  expect rooms(sequence, [s]) == ["0 to 2"]
  sequence.revise(s, Limits.exactly(2))
  expect "{sequence.position(end)}" == "5"
}

test "that's so even where the length before it isn't known" {
  var sequence = Sequence<Text>.new()
  whole = sequence.append_blank(Limits { max: 10 })
  end = sequence.append("End")
  inner = sequence.fill(whole, [:blank(Limits { max: 3 }), :item("x"), :blank(Limits {})]).blanks
  (a, r) = (inner[0], inner[1])
  sequence.watch(:blank(r))
  sequence.revise(r, Limits { min: 7, max: 8 })
  expect rooms(sequence, [a, r]) == ["0 to 2", "7 to 8"] and "{sequence.position(end)}" == "8 to 10"
  expect sequence.collect() == []

  sequence.fill(a, lines(1))
  expect rooms(sequence, [r]) == ["7 to 8"] and "{sequence.position(end)}" == "9 to 10"

  // It's still known by the same handle.
  expect sequence.waiting_on(:item(end)) == r and sequence.blocker() == r
  expect sequence.collect() == [blank_at(r, 2)]
  sequence.fill(r, lines(7))
  expect sequence.release().size == 10 and rooms(sequence, [r]) == ["none"]
}

test "a blank that's revised to exactly 0 still has to be filled, and then can't be revised" {
  var sequence = Sequence<Text>.new()
  a = sequence.append_blank(Limits { max: 2 })
  end = sequence.append("End")
  sequence.revise(a, Limits.exactly(0))
  expect "{sequence.position(end)}" == "0" and sequence.release() == [] and sequence.blocker() == a
  sequence.fill(a, [])
  expect sequence.release() == ["End"]
  expect sequence.revise(a, Limits.exactly(0)) fails :not_open
}

test "another book's blank can't be revised" {
  var (first, second) = (new_book(1), new_book(2))
  limits = each(Limits.exactly(3), Limits.exactly(9))
  expect second.sequence.revise(first.one, limits) fails :other_sequence
  for book in [first, second] { expect rooms(book.sequence, [book.one]) == ["2 to 5"] }
}

test "a revision never loosens a blank's limits, so a position that was collected stays true" {
  var Book { sequence, one, two, .. } = new_book()
  sequence.revise(one, Limits { min: 4, max: 9 })
  expect rooms(sequence, [one]) == ["4 to 5"]
  sequence.watch(:blank(two))
  sequence.revise(one, Limits { max: 4 })
  expect sequence.collect() == [blank_at(two, 8)]

  sequence.revise(one)
  sequence.revise(one, Limits { min: 2, max: 5 })
  expect sequence.revise(one, Limits.exactly(5)) fails refusal
    and "{refusal}" == "a revision to 5 is too long for a blank that takes 4"
  expect rooms(sequence, [one]) == ["4"] and positions(sequence, [two]) == ["8"]
}

test "a refused revision isn't called a fill" {
  var sequence = Sequence<Text>.new()
  outer = sequence.append_blank(Limits.exactly(10))
  added = sequence.fill(outer, [:blank(Limits {}), :item("x"), :blank(Limits { min: 1, max: 4 })])
  p = added.blanks[0]
  expect sequence.revise(p, Limits { min: 9 }) fails long
    and "{long}" == "a revision to 9 or more is too long for a blank that takes 5 to 8"
  expect sequence.revise(p, Limits { max: 4 }) fails short
    and "{short}" == "a revision to 0 to 4 is too short for a blank that takes 5 to 8"
  expect sequence.fill(p, [:blank(Limits { min: 9 })]) fails filled
    and "{filled}" == "a fill of 9 or more is too long for a blank that takes 5 to 8"

  sequence.fill(p, lines(5))
  expect sequence.revise(p) fails closed and "{closed}" == "the blank isn't open"
}

test "the limits of finished rounds go on binding, and their blanks keep their positions" {
  var sequence = Sequence<Text>.new()
  whole = sequence.append_blank(Limits { max: 9 })
  end = sequence.append("End")
  chapter = Part<Text>.blank(Limits { min: 1, max: 3 })
  [a, r] = sequence.fill(whole, [chapter, :blank(Limits { min: 4, max: 7 })]).blanks else never
  [b, s] = sequence.fill(r, [chapter, :blank(Limits {})]).blanks else never
  sequence.fill(a, lines(3))
  sequence.fill(b, lines(2))
  expect sequence.release().size == 5
  expect rooms(sequence, [s]) == ["2 to 4"] and "{sequence.position(end)}" == "7 to 9"
  expect positions(sequence, [a, r, b, s]) == ["0", "3", "3", "5"]

  [c, t] = sequence.fill(s, [chapter, :blank(Limits { max: 9 })]).blanks else never
  sequence.fill(c, lines(1))
  expect rooms(sequence, [t]) == ["1 to 3"]
  expect sequence.fill(t, []) fails :too_short(_)
  expect sequence.fill(t, lines(4)) fails :too_long(_)
  sequence.fill(t, lines(3))
  expect "{sequence.position(end)}" == "9"
}
