// What a table of contents needs: where a chapter starts, when that is certain, and whom to chase.
import blanks { Blank, Handle, Limits, Part, Sequence }
import ./helpers { Book, blank_at, item_at, lines, new_book, positions }

test "a blank has a position while it's open, and once it's filled and released" {
  var book = new_book()
  chapters = [book.contents, book.one, book.two, book.three]
  expect positions(book.sequence, chapters) == ["1", "4", "6 to 9", "10 to 13"]
  expect "{book.sequence.position(book.index)}" == "11 or later"

  book.sequence.fill(book.one, lines(3))
  book.sequence.fill(book.contents, lines(3))
  expect book.sequence.release().size == 7
  expect positions(book.sequence, chapters) == ["1", "4", "7", "11"]
}

test "each blank in a run of installments keeps its own position" {
  var sequence = Sequence<Text>.new()
  first = sequence.append_blank(Limits { max: 1 })
  var run: List<Blank> = [sequence.append_blank()]
  limits = each(Limits {}, Limits { min: 1 }, Limits { max: 9 })
  for count in [2, 0, 1] {
    added = sequence.fill(run[run.size - 1], lines(Size(count)) + [Part<Text>.blank(limits)])
    run.push(added.blanks[0])
  }

  expect positions(sequence, run) == ["0 to 1", "2 to 3", "2 to 3", "3 to 4"]
  sequence.fill(first, [])
  expect sequence.release().size == 3
  expect positions(sequence, run) == ["0", "2", "2", "3"]
}

test "what's uncertain waits on the chapter that holds it up, and not on the table of contents" {
  book = new_book()
  for handle in [Handle.blank(book.two), :blank(book.three), :item(book.index)] {
    expect book.sequence.waiting_on(handle) == book.one
  }

  for handle in [Handle.item(book.title), :blank(book.contents), :blank(book.one)] {
    expect book.sequence.waiting_on(handle) is none
  }
}

test "what follows a blank of known length doesn't wait on the blanks inside it" {
  var sequence = Sequence<Text>.new()
  a = sequence.append_blank(Limits { max: 3 })
  b = sequence.append_blank(Limits.exactly(5))
  c = sequence.append_blank(Limits { max: 2 })
  end = sequence.append("End")
  inner = sequence.fill(b, [:blank(Limits {}), :blank(Limits {})]).blanks
  (p, q) = (inner[0], inner[1])
  expect sequence.waiting_on(:item(end)) == a

  sequence.fill(a, lines(1))
  expect "{sequence.position(end)}" == "6 to 8" and sequence.waiting_on(:item(end)) == c
  expect "{sequence.blank_position(q)}" == "1 to 6" and sequence.waiting_on(:blank(q)) == p

  sequence.fill(c, [])
  expect "{sequence.position(end)}" == "6" and sequence.waiting_on(:item(end)) is none
  expect sequence.waiting_on(:blank(q)) == p
}

test "nothing is collected if nothing is watched" {
  var book = new_book()
  expect book.sequence.collect() == []
}

test "the chapters are collected as their positions become certain, though they're still open" {
  var Book { sequence, contents, one, two, three, index, .. } = new_book()
  for handle in [Handle.item(index), :blank(three), :blank(two), :blank(one)] {
    sequence.watch(handle)
  }

  expect sequence.collect() == [blank_at(one, 4)]
  expect sequence.collect() == []
  sequence.fill(three, lines(2))
  expect sequence.collect() == []
  expect sequence.fill(one, lines(6)) fails :too_long(_)
  expect sequence.collect() == []
  sequence.fill(one, lines(3))
  expect sequence.collect() == [blank_at(two, 7), blank_at(three, 11), item_at(index, 13)]
  expect sequence.room(two) is not none

  sequence.fill(contents, lines(3))
  expect sequence.release().size == 7 and positions(sequence, [contents, one]) == ["1", "4"]
}

test "limits alone can make a position certain, and so can a fill after it" {
  var sequence = Sequence<Text>.new()
  outer = sequence.append_blank(Limits.exactly(10))
  end = sequence.append("End")
  added = sequence.fill(outer, [
    :blank(Limits {}),
    :item("x"),
    :blank(Limits { min: 1, max: 4 }),
    :item("y"),
  ])
  (p, x, q, y) = (added.blanks[0], added.items[0], added.blanks[1], added.items[1])
  for item in [end, y, x] { sequence.watch(:item(item)) }
  expect sequence.collect() == [item_at(y, 9), item_at(end, 10)]
  expect "{sequence.position(x)}" == "4 to 7" and positions(sequence, [q]) == ["5 to 8"]
  expect sequence.waiting_on(:item(x)) == p and sequence.waiting_on(:blank(q)) == p

  sequence.fill(q, lines(3))
  expect sequence.collect() == [item_at(x, 5)] and sequence.room(p) is not none
}

test "a fill that uses up a shared maximum makes the positions before it certain" {
  var sequence = Sequence<Text>.new()
  outer = sequence.append_blank(Limits { max: 6 })
  added = sequence.fill(outer, [
    :blank(Limits { min: 2 }),
    :item("x"),
    :blank(Limits {}),
    :blank(Limits {}),
  ])
  x = added.items[0]
  sequence.watch(:item(x))
  expect "{sequence.position(x)}" == "2 to 5" and sequence.collect() == []

  sequence.fill(added.blanks[2], lines(3))
  expect sequence.collect() == [item_at(x, 2)]
  expect positions(sequence, added.blanks) == ["0", "3", "3"]
}

test "ties come in the order that their watches began, and what's collected can be watched again" {
  var sequence = Sequence<Text>.new()
  a = sequence.append_blank(Limits { max: 2 })
  b = sequence.append_blank()
  in_b = sequence.fill(b, [:item("x"), :blank(Limits {})])
  (x, c) = (in_b.items[0], in_b.blanks[0])
  d = sequence.fill(c, [:item("y"), :blank(Limits {})]).blanks[0]
  for handle in [Handle.item(x), :blank(b), :blank(a), :blank(d), :blank(c), :item(x)] {
    sequence.watch(handle)
  }

  sequence.fill(a, [])
  expect sequence.release() == ["x", "y"]
  expect sequence.collect()
    == [item_at(x, 0), blank_at(b, 0), blank_at(a, 0), blank_at(c, 1), blank_at(d, 2)]

  sequence.watch(:item(x))
  expect sequence.collect() == [item_at(x, 0)]
}

test "a copy starts with the same watches, and keeps its own from then on" {
  var book = new_book()
  book.sequence.watch(:blank(book.two))
  var draft = copy book.sequence
  draft.fill(book.one, lines(2))
  expect draft.collect() == [blank_at(book.two, 6)]
  expect book.sequence.collect() == []

  book.sequence.fill(book.one, lines(5))
  expect book.sequence.collect() == [blank_at(book.two, 9)]
  expect draft.collect() == []
}
