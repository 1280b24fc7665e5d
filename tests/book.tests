// A book whose table of contents needs to know where each chapter starts.
import blanks { Blank, Handle, Item, Limits, Part, Sequence }
import runtime
import sim
import tasks

data Book {
  sequence: Sequence<Text>,
  title: Item,
  contents: Blank,
  one: Blank,
  two: Blank,
  three: Blank,
  index: Item,
}

fn new_book(id: Int? = none) -> Book {
  var sequence = Sequence<Text>.new(id)
  title = sequence.append("Title")
  contents = sequence.append_blank(Limits.exactly(3))
  one = sequence.append_blank(Limits { min: 2, max: 5 })
  two = sequence.append_blank(Limits.exactly(4))
  three = sequence.append_blank(Limits { min: 1 })
  index = sequence.append("Index")
  Book { sequence, title, contents, one, two, three, index }
}

fn lines(count: Size) -> List<Part<Text>> { List.filled(count, Part<Text>.item("line")) }

fn positions(sequence: Sequence<Text>, asked: [Blank]) -> List<Text> {
  asked.map(blank => "{sequence.blank_position(blank)}")
}

fn stopped_with(message: Str) -> Bool {
  runtime.last_stop() is some(stop) and stop.message.contains(message)
}

test "a blank has a position while it's open, and once it's filled and released" {
  var book = new_book()
  chapters = [book.contents, book.one, book.two, book.three]
  expect positions(book.sequence, chapters) == ["1", "4", "6 to 9", "10 to 13"]
  expect "{book.sequence.position(book.index)}" == "11 or later"

  book.sequence.fill(book.one, lines(3))
  book.sequence.fill(book.contents, lines(3))
  expect book.sequence.release().size == 7
  expect positions(book.sequence, chapters) == ["1", "4", "7", "11"]
}

test "each blank in a run of installments keeps its own position" {
  var sequence = Sequence<Text>.new()
  first = sequence.append_blank(Limits { max: 1 })
  var run: List<Blank> = [sequence.append_blank()]
  limits = each(Limits {}, Limits { min: 1 }, Limits { max: 9 })
  for count in [2, 0, 1] {
    added = sequence.fill(run[run.size - 1], lines(Size(count)) + [Part<Text>.blank(limits)])
    run.push(added.blanks[0])
  }

  expect positions(sequence, run) == ["0 to 1", "2 to 3", "2 to 3", "3 to 4"]
  sequence.fill(first, [])
  expect sequence.release().size == 3
  expect positions(sequence, run) == ["0", "2", "2", "3"]
}

test "asking for the position of another book's blank stops the program, and says why" {
  (first, second) = (new_book(1), new_book(2))
  sim.allow_panics(1)
  expect tasks.isolated(() => second.sequence.blank_position(first.two)) fails tasks.StopReport {
    ..,
  }

  expect stopped_with("the blank belongs to another sequence")
}

test "what's uncertain waits on the chapter that holds it up, and not on the table of contents" {
  book = new_book()
  for handle in [Handle.blank(book.two), :blank(book.three), :item(book.index)] {
    expect book.sequence.waiting_on(handle) == book.one
  }

  for handle in [Handle.item(book.title), :blank(book.contents), :blank(book.one)] {
    expect book.sequence.waiting_on(handle) is none
  }
}

test "what follows a blank of known length doesn't wait on the blanks inside it" {
  var sequence = Sequence<Text>.new()
  a = sequence.append_blank(Limits { max: 3 })
  b = sequence.append_blank(Limits.exactly(5))
  c = sequence.append_blank(Limits { max: 2 })
  end = sequence.append("End")
  inner = sequence.fill(b, [:blank(Limits {}), :blank(Limits {})]).blanks
  (p, q) = (inner[0], inner[1])
  expect sequence.waiting_on(:item(end)) == a

  sequence.fill(a, lines(1))
  expect "{sequence.position(end)}" == "6 to 8" and sequence.waiting_on(:item(end)) == c
  expect "{sequence.blank_position(q)}" == "1 to 6" and sequence.waiting_on(:blank(q)) == p

  sequence.fill(c, [])
  expect "{sequence.position(end)}" == "6" and sequence.waiting_on(:item(end)) is none
  expect sequence.waiting_on(:blank(q)) == p
}

test "asking what another book's handle is waiting on stops the program, and says why" {
  (first, second) = (new_book(1), new_book(2))
  (handle, kind) = each((Handle.blank(first.two), "blank"), (Handle.item(first.index), "item"))
  sim.allow_panics(1)
  expect tasks.isolated(() => second.sequence.waiting_on(handle)) fails tasks.StopReport { .. }
  expect stopped_with("the {kind} belongs to another sequence")
}
