// Keeps the items and blanks that are watched, until they're collected.

import ./blanks { Collected, Handle }
import ./layout { Frontier, Layout, Point, SectionId }

pub type Watches {
  // Each handle that's watched, and how many watches had begun before its own.
  turns: Map<Handle, Size>,
  turn_count: Size,
  // Each of them is also in one of these two, by whether the frontier has passed its point.
  waiting: Map<Point, List<Handle>>,
  due: List<Handle>,
  frontier: Frontier,
}

pub fn Watches.new() -> Watches {
  Watches { turns: Map(), turn_count: 0, waiting: Map(), due: [], frontier: Frontier.new() }
}

pub fn Watches.add(edit self, tree: Layout, handle: Handle) {
  if @turns.has(handle) { return }
  @turns[handle] = @turn_count
  @turn_count += 1

  point = handle.place().point()
  if @frontier.has_passed(tree, point) {
    @due.push(handle)
  } else {
    @waiting.get_or_insert(point, []).push(handle)
  }
}

// This has to follow each append and each fill.
pub fn Watches.note_write(edit self, tree: Layout, gap: SectionId) {
  @frontier.note_write(tree, gap)
}

data Found { position: i128, turn: Size, handle: Handle }

pub fn Watches.collect(edit self, tree: Layout) -> List<Collected> {
  proved require tree.is_valid()

  for point in @frontier.advance(tree) {
    if @waiting.swap_remove(point) is some(handles) { @due.extend(handles) }
  }

  var found = List<Found>()
  for handle in replace(edit @due, []) {
    turn = @turns.swap_remove(handle) else panic("what's due is watched")
    found.push(Found { position: tree.offset(handle.place()).min, turn, handle })
  }

  found.sort_by(each => (each.position, each.turn))
  found.map(each => Collected { handle: each.handle, position: each.position })
}
