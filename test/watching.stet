// Collects after every fill of a large book. If a collection went back over all that's still
// uncertain, each of these would run for hours.
import blanks { Blank, Collected, Handle, Limits, Part, Sequence }
import random
import ./harness { check, count, timed }

type Order = forwards | backwards | at_random

fn in_order(size: Size, order: Order) -> List<Size> {
  var indexes = List.filled_by(size, n => Size(n)), rng = random.new(1)
  match order {
    :forwards => {}
    :backwards => indexes.reverse()
    :at_random => rng.shuffle(edit indexes)
  }

  indexes
}

// What all the chapters are inside. Each is met exactly, once every open blank has two items.
type Cover = none_at_all | exact | maximum

fn Cover.limits(self, length: Int) -> Limits? {
  match self {
    :none_at_all => none
    :exact => Limits.exactly(length)
    :maximum => Limits { max: length }
  }
}

data Book {
  sequence: Sequence<Int>,
  open: List<Blank>,
  // Where each heading that hasn't been collected should end up.
  headings: Map<Handle, Int>,
}

// A heading is just before its chapter, or else inside it between two more blanks.
fn new_book(cover: Cover, has_headings_inside: Bool) -> Book {
  var sequence = Sequence<Int>.new(), open = List<Blank>(), headings = Map<Handle, Int>()
  text = Part<Int>.blank(Limits { min: 1, max: 3 })
  var outline = List<Part<Int>>()
  for n in 0..count {
    if has_headings_inside {
      outline.push(:blank(Limits {}))
    } else {
      outline.extend([:item(n), text])
    }
  }

  added = if cover.limits(count * if has_headings_inside { 5 } else { 3 }) is some(limits) {
    whole = sequence.append_blank(limits)
    sequence.fill(whole, outline)
  } else {
    sequence.extend(outline)
  }

  for n, chapter in added.blanks {
    if has_headings_inside {
      inside = sequence.fill(chapter, [text, :item(n), text])
      open.extend(inside.blanks)
      headings[:item(inside.items[0])] = 5 * n + 2
    } else {
      open.push(chapter)
      headings[:item(added.items[n])] = 3 * n
    }
  }

  for heading, _ in headings { sequence.watch(heading) }
  Book { sequence, open, headings }
}

fn Book.collect(edit self) {
  for Collected { handle, position } in @sequence.collect() {
    check(@headings.swap_remove(handle) is some(expected) and expected == position, "a heading")
  }
}

fn write(cover: Cover, has_headings_inside: Bool, order: Order) {
  var book = new_book(cover, has_headings_inside)
  for done, at in in_order(book.open.size, order) {
    book.sequence.fill(book.open[at], [:item(0), :item(0)])
    book.collect()

    // Whatever hasn't been collected is waiting on a blank.
    if done % 10_000 == 0 and not book.headings.is_empty() {
      check(book.sequence.waiting_on(book.headings.key_at(0)) is not none, "whom to chase")
    }
  }

  check(book.headings.is_empty(), "the headings that are left")
}

// No heading is certain until the innermost blank has been filled.
fn nested(depth: Size) {
  var book = Book { sequence: Sequence.new(), open: [], headings: Map() }
  var middle = book.sequence.append_blank()
  for n in 0..depth {
    added = book.sequence.fill(middle, [:blank(Limits {}), :item(n)])
    middle = added.blanks[0]
    heading = Handle.item(added.items[0])
    book.headings[heading] = depth - 1 - n
    book.sequence.watch(heading)
    book.collect()
    check(book.sequence.waiting_on(heading) == middle, "whom to chase")
  }

  book.sequence.fill(middle, [])
  book.collect()
  check(book.headings.is_empty(), "the headings that are left")
}

fn main() {
  for cover in [Cover.none_at_all, :exact] {
    for order in Order.all {
      name = "{count} chapters, cover {cover.name}, {order.name}"
      timed(name, () => write(cover, false, order))
      timed("the same, with headings inside", () => write(cover, true, order))
    }
  }

  timed("{count} chapters, under a maximum", () => write(:maximum, true, :at_random))
  timed("{count} nested blanks", () => nested(count))
}
