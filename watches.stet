// Keeps the items and blanks that are watched, until they're collected.

import ./blanks { Collected, Handle }
import ./bounds { only }
import ./layout { Filling, Frontier, Layout, Point, SectionId }

// Each handle that's watched, and how many watches had begun before its own.
pub type Turns = Map<Handle, Size>

pub type Watches {
  pub readonly turns: Turns,
  turn_count: Size,
  // Each of them is also in one of these two, by whether the frontier has passed its point.
  waiting: Map<Point, List<Handle>>,
  due: List<Handle>,
  frontier: Frontier,
}
  claim every _, turn in @turns { turn < @turn_count }
  claim every one, one_turn in @turns {
    every other, other_turn in @turns { one == other or one_turn != other_turn }
  }

pub fn Watches.new() -> Watches {
  claim result.turns.size == 0 and every tree: Layout {
    if tree.is_valid() { result.tracks(tree) }
  }

  Watches { turns: Map(), turn_count: 0, waiting: Map(), due: [], frontier: Frontier.new() }
}

pub fn Watches.add(edit self, tree: Layout, handle: Handle) {
  proved require tree.is_valid() and @tracks(tree) and tree.has_place(handle.place())
  claim @tracks(tree) and has_begun(@turns, handle, old @turns)

  if @turns.has(handle) { return }
  @turns[handle] = @turn_count
  @turn_count += 1

  point = handle.place().point()
  if @frontier.has_passed(tree, point) {
    @due.push(handle)
  } else {
    @waiting.get_or_insert(point, []).push(handle)
  }
}

// This has to follow each append, fill and revision.
pub fn Watches.note_write(edit self, tree: Layout, gap: SectionId, write: ProofOnly<Write>) {
  proved require tree.is_after(write.filling, write.earlier) and write.filling.gap == gap
  proved require @tracks(write.earlier)
  claim @tracks(tree) and identical(@turns, old @turns)

  @frontier.note_write(tree, gap)
  proof layout.write_is_tracked(@frontier, old @frontier, tree, write.filling, write.earlier)
}

data Found { position: i128, turn: Size, handle: Handle }

pub fn Watches.collect(edit self, tree: Layout) -> List<Collected> {
  proved require tree.is_valid() and @tracks(tree)
  claim @tracks(tree) and has_collected(@turns, result, tree, old @turns)

  passed = @frontier.advance(tree)
  for done, point in passed {
    invariant @is_filed_by_point(tree) and every handle in @due { @is_due(tree, handle) }
    invariant every handle, _ in @turns {
      @due.has(handle)
        or (@is_waiting(handle)
          and (not @is_past(tree, handle) or passed[done..].has(handle.place().point())))
    }

    if @waiting.swap_remove(point) is some(handles) { @due.extend(handles) }
  }

  var found = List<Found>()
  due = replace(edit @due, [])
  for done, handle in due {
    invariant found.size == done and every at, each in found {
      each.handle == due[at]
        and (old @turns).get(each.handle) == each.turn
        and each.position == tree.offset_bounds(each.handle.place()).min
    }

    invariant every other: Handle {
      @turns.get(other) == if due[..done].has(other) { none } else { (old @turns).get(other) }
    }

    invariant every j in 0..done {
      every i in 0..j { due[i] != due[j] }
    }

    turn = @turns.swap_remove(handle) else panic("what's due is watched")
    found.push(Found { position: tree.offset(handle.place()).min, turn, handle })
  }

  proof layout.places_are_points(tree)
  found.sort_by(each => (each.position, each.turn))
  found.map(each => Collected { handle: each.handle, position: each.position })
}

// The claims are written in terms of these definitions, which are never compiled.

// An append, a fill or a revision, and the layout that it was made to.
pub spec data Write { filling: Filling, earlier: Layout }

// Each watch is filed where `collect` will find it, once its position in a layout is certain.
pub spec fn Watches.tracks(self, tree: Layout) -> Bool {
  opaque

  @frontier.tracks(tree)
    and @is_filed_by_point(tree)
    and (every handle in @due { @is_due(tree, handle) })
    and every handle, _ in @turns {
      tree.has_place(handle.place())
        and (@due.has(handle) or (@is_waiting(handle) and not @is_past(tree, handle)))
    }
}

spec fn Watches.is_past(self, tree: Layout, handle: Handle) -> Bool {
  @frontier.is_past(tree, handle.place().section, handle.place().children)
}

spec fn Watches.is_due(self, tree: Layout, handle: Handle) -> Bool {
  tree.has_place(handle.place()) and @is_past(tree, handle)
}

spec fn Watches.is_waiting(self, handle: Handle) -> Bool {
  @waiting.get(handle.place().point()) is some(handles) and handles.has(handle)
}

spec fn Watches.is_filed_by_point(self, tree: Layout) -> Bool {
  every point, handles in @waiting {
    every handle in handles {
      tree.has_place(handle.place()) and handle.place().point() == point
    }
  }
}

// The handle is watched, and no other watch has changed. If it's new, its turn is after theirs.
pub spec fn has_begun(turns: Turns, handle: Handle, earlier: Turns) -> Bool {
  if earlier.has(handle) { return identical(turns, earlier) }
  turn = turns.get(handle) else return false
  (every _, other_turn in earlier { other_turn < turn })
    and every other: Handle { other == handle or turns.get(other) == earlier.get(other) }
}

// Just the watches that have certain positions have ended. The collection has each of them once,
// with that position, in order of position and then of turn.
pub spec fn has_collected(
  turns: Turns,
  collection: [Collected],
  tree: Layout,
  earlier: Turns,
) -> Bool {
  (every handle: Handle {
    turns.get(handle)
      == if tree.offset_bounds(handle.place()).is_exact() { none } else { earlier.get(handle) }
  })
    and (every handle, _ in earlier {
      turns.has(handle) or any each in collection { each.handle == handle }
    })
    and (every each in collection {
      earlier.has(each.handle) and tree.offset_bounds(each.handle.place()) == only(each.position)
    })
    and every j, later in collection {
      every i in 0..j { are_in_order(earlier, collection[i], later) }
    }
}

spec fn are_in_order(turns: Turns, first: Collected, second: Collected) -> Bool {
  if first.position != second.position { return first.position < second.position }
  turns.get(first.handle) is some(one) and turns.get(second.handle) is some(other) and one < other
}
