// A sequence with blanks of unknown length, which are filled later, in any order, and possibly with
// more blanks.

pub module

import ./chain { Chain, Link }

// Names a blank. Use it only with the sequence that it came from, or a later copy of that.
pub type Blank { number: Size }

Blank is Equal

Blank is Shown {
  fn text(self) -> Text { "blank {@number}" }
}

pub type Part<T: Owned> = item(T) | blank

// The handles of the parts that one call added, in order.
pub data Added { blanks: List<Blank> }

pub type Refusal = not_open

Refusal is Shown {
  fn text(self) -> Text {
    match self {
      :not_open => "the blank isn't open"
    }
  }
}

type Entry<T: Owned> = item(T) | blank(Blank)

pub type Sequence<T: Owned> {
  // The items before the first open blank that haven't been released yet.
  ready: List<T>,
  // The first open blank, and all that follows it.
  held: Chain<Entry<T>>,
  open: Map<Blank, Link>,
  blank_count: Size,
}

pub fn Sequence.new() -> Sequence<T> {
  Sequence { ready: [], held: Chain.new(), open: Map(), blank_count: 0 }
}

// Adds items and blanks at the end.
pub fn Sequence.extend(edit self, take parts: List<Part<T>>) -> ignorable Added {
  added = @insert_before(chain.end, parts)
  @advance()
  added
}

// Adds an item at the end.
pub fn Sequence.append(edit self, take value: T) { @extend([:item(value)]) }

// Adds a blank at the end.
pub fn Sequence.append_blank(edit self) -> Blank { @extend([:blank]).blanks[0] }

// Replaces an open blank with items and further blanks. A fill that's refused changes nothing.
pub fn Sequence.fill(edit self, blank: Blank, take parts: List<Part<T>>) -> ignorable Added
    fails Refusal {
  link = @open.swap_remove(blank) else fail :not_open
  added = @insert_before(link, parts)
  _ = @held.remove(link)
  @advance()
  added
}

// Takes out the items before the first open blank. Each item is released once, in its final order.
pub fn Sequence.release(edit self) -> List<T> { replace(edit @ready, []) }

// Returns the first open blank, which holds back all that follows it, or none if no blank is open.
pub fn Sequence.blocker(self) -> Blank? {
  if @held.get(@held.first()) is some(:blank(blank)) { blank } else { none }
}

fn Sequence.insert_before(edit self, next: Link, take parts: List<Part<T>>) -> Added {
  var added = Added { blanks: [] }
  for part in take parts {
    match take part {
      :item(value) => _ = @held.insert_before(next, :item(value))
      :blank => {
        blank = Blank { number: @blank_count }
        @blank_count += 1
        @open[blank] = @held.insert_before(next, :blank(blank))
        added.blanks.push(blank)
      }
    }
  }

  added
}

// Makes ready the items that no blank holds back any longer.
fn Sequence.advance(edit self) {
  while @held.get(@held.first()) is some(:item(_)) {
    :item(value) = @held.remove(@held.first()) else never
    @ready.push(value)
  }
}
