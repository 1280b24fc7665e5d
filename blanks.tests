test "an empty sequence has nothing to release, and nothing holding it back" {
  var sequence = Sequence<Int>.new()
  expect sequence.release() == [] and sequence.blocker() is none
}

test "items wait for every blank before them, and are released once" {
  var sequence = Sequence<Int>.new()
  sequence.append(1)
  first = sequence.append_blank()
  second = sequence.append_blank()
  sequence.append(6)
  expect sequence.blocker() == first and sequence.release() == [1]

  sequence.fill(second, [:item(5)])
  expect sequence.blocker() == first and sequence.release() == []

  inner = sequence.fill(first, [:item(2), :blank, :item(4)]).blanks[0]
  expect sequence.blocker() == inner and sequence.release() == [2]

  sequence.fill(inner, [:item(3)])
  expect sequence.blocker() is none and sequence.release() == [3, 4, 5, 6]
  expect sequence.release() == []
}

test "a blank is filled only once, even after another has taken its memory" {
  var sequence = Sequence<Int>.new()
  first = sequence.append_blank()
  sequence.fill(first, [])
  second = sequence.append_blank()
  expect sequence.fill(first, [:item(1)]) fails :not_open
  expect sequence.blocker() == second and "{second}" == "blank 1"
}

unique type Ticket { seat: Int }

test "items needn't be copyable" {
  var sequence = Sequence<Ticket>.new()
  blank = sequence.append_blank()
  sequence.append(Ticket { seat: 2 })
  sequence.fill(blank, [:item(Ticket { seat: 1 })])
  expect sequence.release().map(ticket => ticket.seat) == [1, 2]
}
