// What several files of tests share.
import blanks { Blank, Collected, Handle, Item, Limits, Part, Refusal, Sequence }
import runtime
import tasks

// A book whose table of contents needs to know where each chapter starts.
pub data Book {
  sequence: Sequence<Text>,
  title: Item,
  contents: Blank,
  one: Blank,
  two: Blank,
  three: Blank,
  index: Item,
}

pub fn new_book(id: Int? = none) -> Book {
  var sequence = Sequence<Text>.new(id)
  title = sequence.append("Title")
  contents = sequence.append_blank(Limits.exactly(3))
  one = sequence.append_blank(Limits { min: 2, max: 5 })
  two = sequence.append_blank(Limits.exactly(4))
  three = sequence.append_blank(Limits { min: 1 })
  index = sequence.append("Index")
  Book { sequence, title, contents, one, two, three, index }
}

pub fn lines(count: Size) -> List<Part<Text>> { List.filled(count, Part<Text>.item("line")) }

pub fn positions(sequence: Sequence<Text>, asked: [Blank]) -> List<Text> {
  asked.map(blank => "{sequence.blank_position(blank)}")
}

pub fn rooms(sequence: Sequence<Text>, asked: [Blank]) -> List<Text> {
  asked.map(blank => if sequence.room(blank) is some(room) { "{room}" } else { "none" })
}

pub fn item_at(item: Item, position: i128) -> Collected {
  Collected { handle: :item(item), position }
}

pub fn blank_at(blank: Blank, position: i128) -> Collected {
  Collected { handle: :blank(blank), position }
}

// Makes a fill or a revision, and returns its refusal, or none if it's accepted.
pub fn refusal_of(call: fn() fails Refusal) -> Refusal? {
  call() catch refusal { return refusal }
  none
}

// An isolated call can't edit its caller's sequence, so this watches the handle in a copy.
pub fn watch_in<T: Owned>(take sequence: Sequence<T>, handle: Handle) { sequence.watch(handle) }

// Returns whether the latest panic had these words.
pub fn stopped_with(message: Str) -> Bool {
  runtime.last_stop() is some(stop) and stop.message.contains(message)
}
