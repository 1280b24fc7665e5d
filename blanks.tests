import random

test "an empty sequence has nothing to release, and nothing holding it back" {
  var sequence = Sequence<Int>.new()
  expect sequence.release() == [] and sequence.blocker() is none
}

test "items wait for every blank before them, and are released once" {
  var sequence = Sequence<Int>.new()
  sequence.append(1)
  first = sequence.append_blank()
  second = sequence.append_blank()
  sequence.append(6)
  expect sequence.blocker() == first and sequence.release() == [1]

  sequence.fill(second, [:item(5)])
  expect sequence.blocker() == first and sequence.release() == []

  inner = sequence.fill(first, [:item(2), :blank(Limits {}), :item(4)]).blanks[0]
  expect sequence.blocker() == inner and sequence.release() == [2]

  sequence.fill(inner, [:item(3)])
  expect sequence.blocker() is none and sequence.release() == [3, 4, 5, 6]
  expect sequence.release() == []
}

test "a blank is filled only once, even after another has taken its memory" {
  var sequence = Sequence<Int>.new()
  first = sequence.append_blank()
  sequence.fill(first, [])
  second = sequence.append_blank()
  expect sequence.fill(first, [:item(1)]) fails :not_open
  expect sequence.blocker() == second and "{second}" == "blank 1"
}

unique type Ticket { seat: Int }

test "items needn't be copyable" {
  var sequence = Sequence<Ticket>.new()
  blank = sequence.append_blank()
  sequence.append(Ticket { seat: 2 })
  sequence.fill(blank, [:item(Ticket { seat: 1 })])
  expect sequence.release().map(ticket => ticket.seat) == [1, 2]
}

fn items(count: Size) -> List<Part<Int>> { List.filled_by(count, n => Part<Int>.item(n)) }

test "a fill has to be within its blank's limits" {
  var sequence = Sequence<Int>.new()
  blank = sequence.append_blank(Limits { min: 2, max: 3 })
  room = Span { min: 2, max: 3 }
  expect sequence.fill(blank, items(1)) fails :too_short(Misfit {
    length: span.exactly(1),
    room,
    call: :fill,
  })

  expect sequence.fill(blank, items(4)) fails :too_long(Misfit {
    length: span.exactly(4),
    room,
    call: :fill,
  })

  expect sequence.fill(blank, [:blank(Limits { max: 1 })]) fails :too_short(_)
  expect sequence.fill(blank, [:item(0), :blank(Limits { min: 3 })]) fails :too_long(_)
  expect sequence.room(blank) == room and sequence.release() == []

  count = each(2, 3)
  sequence.fill(blank, items(count))
  expect sequence.room(blank) is none and sequence.length() == span.exactly(count)
}

test "the blanks in a fill share the limits of the one that they replace" {
  var sequence = Sequence<Int>.new()
  outer = sequence.append_blank(Limits { min: 4, max: 5 })
  inner = sequence.fill(outer, [:blank(Limits {}), :blank(Limits {})]).blanks
  expect sequence.room(inner[0]) == Span { min: 0, max: 5 }

  sequence.fill(inner[1], items(3))
  expect sequence.room(inner[0]) == Span { min: 1, max: 2 }
  expect sequence.fill(inner[0], items(0)) fails :too_short(_)
  expect sequence.fill(inner[0], items(3)) fails :too_long(_)
}

test "a blank that can only be empty still holds back what follows" {
  var sequence = Sequence<Int>.new()
  blank = sequence.append_blank(Limits.exactly(0))
  sequence.append(1)
  expect sequence.release() == [] and sequence.blocker() == blank
}

test "an item's range narrows as the blanks before it are filled" {
  var sequence = Sequence<Int>.new()
  bounded = sequence.append_blank(Limits { min: 1, max: 3 })
  unbounded = sequence.append_blank()
  item = sequence.append(9)
  expect "{sequence.position(item)}" == "1 or later"
  sequence.fill(unbounded, items(2))
  expect "{sequence.position(item)}" == "3 to 5"
  sequence.fill(bounded, items(2))
  expect sequence.release()[4] == 9
  expect "{sequence.position(item)}" == "4"
}

test "a position can be certain while blanks before it are still open" {
  var sequence = Sequence<Int>.new()
  outer = sequence.append_blank(Limits.exactly(10))
  last = sequence.append(0)
  inner = sequence.fill(outer, [:blank(Limits {}), :item(0), :blank(Limits { min: 2, max: 4 })])
  expect sequence.position(last) == Position { earliest: 10, latest: 10 }
  expect sequence.position(inner.items[0]) == Position { earliest: 5, latest: 7 }
  expect not sequence.position(inner.items[0]).is_certain()

  // This blank comes after the item, but it decides how much the one before has to take.
  sequence.fill(inner.blanks[1], items(3))
  expect sequence.position(inner.items[0]) == Position { earliest: 6, latest: 6 }
  expect sequence.position(inner.items[0]).is_certain() and sequence.release() == []
}

test "the largest limits add up exactly" {
  var sequence = Sequence<Int>.new()
  for _ in 0..300 { _ = sequence.append_blank(Limits.exactly(Int.max_value())) }
  item = sequence.append(0)
  total = i128(Int.max_value()) * 300
  expect sequence.position(item) == Position { earliest: total, latest: total }
}

// If each fill visited all the earlier ones, this would run out of steps.
test "a worker can write many installments that each say that more is to come" {
  var sequence = Sequence<Int>.new()
  var rest = sequence.append_blank()
  for n in 0..100_000 {
    rest = sequence.fill(rest, [:item(n), :blank(Limits { min: 1 })]).blanks[0]
    expect sequence.release() == [n]
  }

  expect sequence.fill(rest, []) fails :too_short(_)
}

test "dividing up a room that's shared doesn't protect the blanks that it's divided among" {
  var sequence = Sequence<Int>.new()
  outer = sequence.append_blank(Limits { max: 4 })
  halves = sequence.fill(outer, [:blank(Limits {}), :blank(Limits {})]).blanks
  expect sequence.room(halves[0]) == Span { min: 0, max: 4 }

  inner = sequence.fill(halves[0], [:blank(Limits { max: 2 }), :blank(Limits { max: 2 })]).blanks
  sequence.fill(halves[1], items(2))
  sequence.fill(inner[0], items(2))
  expect sequence.fill(inner[1], items(1)) fails :too_long(_)
}

data Share { blank: Blank, least: Int, most: Int }

test "if every fill divides up its blank's own limits, each blank keeps all its room" (seed: u64) {
  var sequence = Sequence<Int>.new(), rng = random.new(seed)
  whole = sequence.append_blank(Limits { min: 20, max: 40 })
  var open: List<Share> = [Share { blank: whole, least: 20, most: 40 }]
  for _ in 0..16 {
    Share { blank, least, most } = open.swap_remove(rng.below(open.size))
    if not open.is_empty() and rng.below(3) == 0 {
      sequence.fill(blank, items(Size(least + rng.below(most - least + 1))))
      continue
    }

    count = Size(rng.below(min(least, 2) + 1))
    left_least = rng.below(least - count + 1)
    left_most = left_least + rng.below(most - least + 1)
    (right_least, right_most) = (least - count - left_least, most - count - left_most)
    var parts = items(count)
    parts.push(:blank(Limits { min: left_least, max: left_most }))
    parts.push(:blank(Limits { min: right_least, max: right_most }))
    added = sequence.fill(blank, parts).blanks
    open.push(Share { blank: added[0], least: left_least, most: left_most })
    open.push(Share { blank: added[1], least: right_least, most: right_most })
    for share in open {
      expect sequence.room(share.blank) == Span { min: share.least, max: share.most }
    }
  }
}
