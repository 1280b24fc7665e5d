// Giving an open blank new limits.
import blanks { Handle, Limits, Misfit, Part, Sequence, Span }
import ./helpers { Book, blank_at, item_at, lines, new_book, positions, rooms }

test "a revision shows at once, and binds a fill through the handle that the blank always had" {
  var Book { sequence, one, two, .. } = new_book()
  sequence.revise(one, Limits { min: 3, max: 4 })
  expect rooms(sequence, [one]) == ["3 to 4"] and positions(sequence, [two]) == ["7 to 8"]
  expect sequence.waiting_on(:blank(two)) == one and "{sequence.length()}" == "13 or more"
  expect sequence.fill(one, lines(2)) fails :too_short(_)
  expect sequence.fill(one, lines(5)) fails :too_long(_)
  expect sequence.fill(one, lines(4)) succeeds
}

test "what a revision makes certain comes in the next collection, but isn't released" {
  var Book { sequence, contents, one, two, three, index, .. } = new_book()
  for handle in [Handle.blank(two), :blank(three), :item(index)] { sequence.watch(handle) }
  if each(false, true) { expect sequence.collect() == [] }
  sequence.revise(one, Limits.exactly(3))
  expect sequence.collect() == [blank_at(two, 7), blank_at(three, 11)]
  expect sequence.waiting_on(:item(index)) == three
  sequence.revise(three, Limits.exactly(2))
  expect sequence.collect() == [item_at(index, 13)]

  sequence.fill(contents, lines(3))
  expect sequence.release().size == 4 and sequence.blocker() == one
}

test "the limits around a revised blank go on binding it, and those beside it" {
  var sequence = Sequence<Text>.new()
  outer = sequence.append_blank(Limits.exactly(10))
  added = sequence.fill(outer, [:blank(Limits {}), :item("x"), :blank(Limits { min: 1, max: 4 })])
  (p, x, q) = (added.blanks[0], added.items[0], added.blanks[1])
  room = Span { min: 5, max: 8 }
  expect sequence.room(p) == room
  expect sequence.revise(p, Limits { max: 4 }) fails :too_short(Misfit {
    length: Span { min: 0, max: 4 },
    room,
    call: :revise,
  })

  expect sequence.revise(p, Limits { min: 9 }) fails :too_long(Misfit {
    length: Span { min: 9, max: none },
    room,
    call: :revise,
  })

  expect sequence.room(p) == room

  sequence.revise(p, Limits { min: 7, max: 20 })
  expect rooms(sequence, [p, q]) == ["7 to 8", "1 to 2"] and "{sequence.position(x)}" == "7 to 8"
  sequence.revise(q, Limits.exactly(2))
  expect rooms(sequence, [p]) == ["7"] and "{sequence.position(x)}" == "7"
}

test "revising the last of some installments limits just what's still to come" {
  var sequence = Sequence<Text>.new()
  whole = sequence.append_blank(Limits { max: 10 })
  end = sequence.append("End")
  r = sequence.fill(whole, lines(2) + [Part<Text>.blank(Limits {})]).blanks[0]
  sequence.revise(r, Limits { min: 1, max: 3 })
  expect "{sequence.position(end)}" == "3 to 5"

  s = sequence.fill(r, lines(1) + [Part<Text>.blank(Limits {})]).blanks[0]
  expect rooms(sequence, [s]) == ["0 to 2"]
  sequence.revise(s, Limits.exactly(2))
  expect "{sequence.position(end)}" == "5"
}

test "that's so even where the length before it isn't known" {
  var sequence = Sequence<Text>.new()
  whole = sequence.append_blank(Limits { max: 10 })
  end = sequence.append("End")
  inner = sequence.fill(whole, [:blank(Limits { max: 3 }), :item("x"), :blank(Limits {})]).blanks
  (a, r) = (inner[0], inner[1])
  sequence.watch(:blank(r))
  sequence.revise(r, Limits { min: 7, max: 8 })
  expect rooms(sequence, [a, r]) == ["0 to 2", "7 to 8"] and "{sequence.position(end)}" == "8 to 10"
  expect sequence.collect() == []

  sequence.fill(a, lines(1))
  expect rooms(sequence, [r]) == ["7 to 8"] and "{sequence.position(end)}" == "9 to 10"

  // It's still known by the same handle.
  expect sequence.waiting_on(:item(end)) == r and sequence.blocker() == r
  expect sequence.collect() == [blank_at(r, 2)]
  sequence.fill(r, lines(7))
  expect sequence.release().size == 10 and rooms(sequence, [r]) == ["none"]
}

test "a blank that's revised to exactly 0 still has to be filled, and then can't be revised" {
  var sequence = Sequence<Text>.new()
  a = sequence.append_blank(Limits { max: 2 })
  end = sequence.append("End")
  sequence.revise(a, Limits.exactly(0))
  expect "{sequence.position(end)}" == "0" and sequence.release() == [] and sequence.blocker() == a
  sequence.fill(a, [])
  expect sequence.release() == ["End"]
  expect sequence.revise(a, Limits.exactly(0)) fails :not_open
}

test "a revision never loosens a blank's limits, so a position that was collected stays true" {
  var Book { sequence, one, two, .. } = new_book()
  sequence.revise(one, Limits { min: 4, max: 9 })
  expect rooms(sequence, [one]) == ["4 to 5"]
  sequence.watch(:blank(two))
  sequence.revise(one, Limits { max: 4 })
  expect sequence.collect() == [blank_at(two, 8)]

  sequence.revise(one)
  sequence.revise(one, Limits { min: 2, max: 5 })
  expect sequence.revise(one, Limits.exactly(5)) fails refusal
    and "{refusal}" == "a revision to 5 is too long for a blank that takes 4"
  expect rooms(sequence, [one]) == ["4"] and positions(sequence, [two]) == ["8"]
}
