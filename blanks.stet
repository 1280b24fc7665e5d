// A sequence with blanks of unknown length, which are filled later, in any order, and possibly with
// more blanks.

pub module

import ./chain { Chain, Link }
import ./layout { Layout, Place, Placed, SectionId, Shape }
import ./span

// The lengths from min to max, inclusive. A max of none means that there's no upper bound.
pub type Span = span.Span

// How many items a blank may hold in the end, counting those in any blanks inside it.
pub data Limits { min: Int = 0, max: Int? = none } where 0 <= min <= (max else min)

pub fn Limits.exactly(length: Int) -> Limits {
  require length >= 0

  Limits { min: length, max: length }
}

// Names a blank. Use it only with the sequence that it came from, or a later copy of that.
pub type Blank { number: Size }

Blank is Equal

Blank is Shown {
  fn text(self) -> Text { "blank {@number}" }
}

// Names an item, even after it has been released. Like a Blank, it belongs to one sequence.
pub type Item { place: Place }

Item is Equal

// Where an item can end up, counting from 0. A latest of none means that there's no upper bound.
pub data Position { earliest: i128, latest: i128? }

pub fn Position.is_certain(self) -> Bool { @latest == @earliest }

Position is Shown {
  fn text(self) -> Text {
    latest = @latest else return "{@earliest} or later"
    if @is_certain() { "{latest}" } else { "{@earliest} to {latest}" }
  }
}

pub type Part<T: Owned> = item(T) | blank(Limits)

fn Part.shape(self) -> Shape {
  match self {
    :item(_) => :item
    :blank(limits) => :blank(Span { min: limits.min, max: limits.max.map(most => i128(most)) })
  }
}

// The handles of the parts that one call added, in order.
pub data Added { items: List<Item>, blanks: List<Blank> }

// The lengths that a fill could come to, and those that its blank has room for. None is in both.
pub data Misfit { length: Span, room: Span }

pub type Refusal = not_open | too_short(Misfit) | too_long(Misfit)

Refusal is Shown {
  fn text(self) -> Text {
    match self {
      :not_open => "the blank isn't open"
      :too_short(misfit) =>
        "a fill of {misfit.length} is too short for a blank that takes {misfit.room}"
      :too_long(misfit) =>
        "a fill of {misfit.length} is too long for a blank that takes {misfit.room}"
    }
  }
}

fn check_fit(length: Span, room: Span) fails Refusal {
  if length.max is some(most) and most < room.min { fail :too_short(Misfit { length, room }) }
  if room.max is some(most) and length.min > most { fail :too_long(Misfit { length, room }) }
}

// Where an open blank is, in the order and in the layout.
type Opening { link: Link, gap: SectionId }

type Entry<T: Owned> = item(T) | blank(Blank)

pub type Sequence<T: Owned> {
  // The items before the first open blank that haven't been released yet.
  ready: List<T>,
  // The first open blank, and all that follows it.
  held: Chain<Entry<T>>,
  layout: Layout,
  open: Map<Blank, Opening>,
  blank_count: Size,
}

pub fn Sequence.new() -> Sequence<T> {
  Sequence { ready: [], held: Chain.new(), layout: Layout.new(), open: Map(), blank_count: 0 }
}

// Adds items and blanks at the end.
pub fn Sequence.extend(edit self, take parts: List<Part<T>>) -> ignorable Added {
  placed = @layout.append(parts.map(part => part.shape()))
  added = @insert_before(chain.end, parts, placed)
  @advance()
  added
}

// Adds an item at the end.
pub fn Sequence.append(edit self, take value: T) -> ignorable Item {
  @extend([:item(value)]).items[0]
}

// Adds a blank at the end.
pub fn Sequence.append_blank(edit self, limits: Limits = Limits {}) -> Blank {
  @extend([:blank(limits)]).blanks[0]
}

// Replaces an open blank with items and further blanks, which its limits then bind together. It's
// refused, and changes nothing, if there would be no way left to keep every blank's limits.
pub fn Sequence.fill(edit self, blank: Blank, take parts: List<Part<T>>) -> ignorable Added
    fails Refusal {
  Opening { link, gap } = @open.get(blank) else fail :not_open
  shapes = parts.map(part => part.shape())
  check_fit(layout.length_of(shapes), @layout.room(gap))

  _ = @open.swap_remove(blank)
  placed = @layout.fill(gap, shapes)
  added = @insert_before(link, parts, placed)
  _ = @held.remove(link)
  @advance()
  added
}

// Takes out the items before the first open blank. Each item is released once, in its final order.
pub fn Sequence.release(edit self) -> List<T> { replace(edit @ready, []) }

// Returns the first open blank, which holds back all that follows it, or none if no blank is open.
pub fn Sequence.blocker(self) -> Blank? {
  if @held.get(@held.first()) is some(:blank(blank)) { blank } else { none }
}

// Returns the earliest and latest position that an item can end up in. Later calls never widen it.
pub fn Sequence.position(self, item: Item) -> Position {
  offset = @layout.offset(item.place)
  Position { earliest: offset.min, latest: offset.max }
}

// Returns how many items would fill a blank now, or none if it isn't open. That can be narrower
// than its own limits, because of those of the blanks around it.
pub fn Sequence.room(self, blank: Blank) -> Span? { @layout.room((try @open.get(blank)).gap) }

// Returns how long the sequence can end up if nothing more is appended, counting released items.
pub fn Sequence.length(self) -> Span { @layout.length() }

fn Sequence.insert_before(
  edit self,
  next: Link,
  take parts: List<Part<T>>,
  placed: Placed,
) -> Added {
  var added = Added { items: placed.items.map(place => Item { place }), blanks: [] }
  for part in take parts {
    match take part {
      :item(value) => _ = @held.insert_before(next, :item(value))
      :blank(_) => {
        blank = Blank { number: @blank_count }
        @blank_count += 1
        link = @held.insert_before(next, :blank(blank))
        @open[blank] = Opening { link, gap: placed.gaps[added.blanks.size] }
        added.blanks.push(blank)
      }
    }
  }

  added
}

// Makes ready the items that no blank holds back any longer.
fn Sequence.advance(edit self) {
  while @held.get(@held.first()) is some(:item(_)) {
    :item(value) = @held.remove(@held.first()) else never
    @ready.push(value)
  }
}
