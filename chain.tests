// A step's first number picks a position.
type Step = insert(u8, u8) | remove(u8)

test "a chain behaves like a list, and needs no more cells than it has ever used" (
  steps: List<Step>,
) {
  var chain = Chain<u8>.new(), model = List<(Link, u8)>(), peak = 0
  for step in steps {
    match step {
      :insert(pick, value) => {
        at = Int(pick) % (model.size + 1)
        next = if at < model.size { model[at].0 } else { end }
        model.insert(at, (chain.next_link(), value))
        chain.insert_before(next, value)
      }
      :remove(pick) => if not model.is_empty() {
        (link, value) = model.remove(Int(pick) % model.size)
        expect chain.remove(link) == value
      }
    }

    peak = max(peak, model.size)
  }

  expect chain.cells.size == peak + 1
  for at, (link, value) in model {
    expect chain.after(link) == if at + 1 < model.size { model[at + 1].0 } else { end }
    expect chain.first() == link and chain.get(link) == value
    expect chain.remove(link) == value
  }

  expect chain.first() == end and chain.get(end) is none
}
