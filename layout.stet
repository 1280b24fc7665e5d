// Works out how long each part of a sequence can still be. It knows nothing of the items' values.
//
// The sequence is a tree of sections. The root is the whole, and each other section began as a
// blank. An open section has a gap at its end, which may yet take any number of items that the
// limits allow. A section's limits go on binding all that's inside it after it has been filled.

import ./span { Span, any_length, exactly }
import ./totals { Totals }

pub type SectionId = Size

// The root has no limits, and is always open.
pub const root: SectionId = 0

// A point in a section, given by how many of its own items and children come first. A section only
// grows at its end, so a place never has to be renumbered.
pub data Place { section: SectionId, items: Size, children: Size }

pub type Shape = item | blank(Span)

// Where each item was put, and which section's gap each blank is.
pub data Placed { items: List<Place>, gaps: List<SectionId> }

type Section {
  // Where it starts in its parent. The root's isn't used.
  start: Place,
  limits: Span,
  item_count: Size = 0,
  // The length of each child. `update_ancestors` keeps these current.
  children: Totals = Totals.new(),
  is_open: Bool = true,
}

// These four go by what's inside the section, and ignore the limits of the sections around it.

fn Section.before(self, items: Size, children: Size) -> Span {
  exactly(items).plus(@children.sum(0, children))
}

fn Section.after(self, items: Size, children: Size) -> Span {
  written = exactly(@item_count - items).plus(@children.sum(children, @children.spans.size))
  if @is_open { written.plus(any_length) } else { written }
}

fn Section.written(self) -> Span { @before(@item_count, @children.spans.size) }

fn Section.length(self) -> Span { @after(0, 0).overlap(@limits) }

// A parent comes before its children. Nesting may be as deep as the caller likes, so every walk up
// the tree is a loop.
pub type Layout { sections: List<Section> }

pub fn Layout.new() -> Layout {
  start = Place { section: root, items: 0, children: 0 }
  Layout { sections: [Section { start, limits: any_length }] }
}

// How long the whole can end up, if nothing more is appended.
pub fn Layout.length(self) -> Span { @sections[root].written() }

// How many items an open section's gap can take, with every limit around it kept.
pub fn Layout.room(self, gap: SectionId) -> Span {
  // rest is all that's in the current section apart from the gap.
  var room = any_length, rest = @sections[gap].written(), id = gap
  while id != root {
    Section { start, limits, .. } = @sections[id]
    room = room.overlap(limits.minus(rest))

    parent = @sections[start.section]
    rest = rest.plus(parent.before(start.items, start.children))
    rest = rest.plus(parent.after(start.items, start.children + 1))
    id = start.section
  }

  room
}

// How many items can end up before a place.
//
// What follows it matters too: under a minimum, what can't go after the place has to go before it,
// and under a maximum, what has to go after it leaves less room before.
pub fn Layout.offset(self, place: Place) -> Span {
  var id = place.section
  var before = @sections[id].before(place.items, place.children)
  var after = @sections[id].after(place.items, place.children)
  while id != root {
    Section { start, limits, .. } = @sections[id]
    (before, after) = (before.overlap(limits.minus(after)), after.overlap(limits.minus(before)))

    parent = @sections[start.section]
    before = before.plus(parent.before(start.items, start.children))
    after = after.plus(parent.after(start.items, start.children + 1))
    id = start.section
  }

  before
}

// How long some new parts can be together, by their own limits.
pub fn length_of(shapes: [Shape]) -> Span {
  var length = exactly(0)
  for shape in shapes {
    length = length.plus(match shape {
      :item => exactly(1)
      :blank(limits) => limits
    })
  }

  length
}

pub fn Layout.append(edit self, shapes: [Shape]) -> Placed { @write(root, shapes) }

// The length of the shapes has to overlap the gap's room.
pub fn Layout.fill(edit self, gap: SectionId, shapes: [Shape]) -> Placed {
  // A worker that writes in installments ends each with a blank for the rest. With no limits of its
  // own, that blank can be this section's gap again, so the tree doesn't get deeper each time.
  continues = shapes.last() == :blank(any_length)
  var placed = @write(gap, if continues { shapes[..shapes.size - 1] } else { shapes })
  if continues { placed.gaps.push(gap) } else { @sections[gap].is_open = false }
  @update_ancestors(gap)
  placed
}

fn Layout.write(edit self, id: SectionId, shapes: [Shape]) -> Placed {
  var placed = Placed { items: [], gaps: [] }
  for shape in shapes {
    match shape {
      :item => placed.items.push(@add_item(id))
      :blank(limits) => placed.gaps.push(@add_child(id, limits))
    }
  }

  placed
}

fn Layout.add_item(edit self, id: SectionId) -> Place {
  place = @end_of(id)
  @sections[id].item_count += 1
  place
}

fn Layout.add_child(edit self, id: SectionId, limits: Span) -> SectionId {
  start = @end_of(id)
  @sections[id].children.push(limits)
  @sections.push(Section { start, limits })
  @sections.size - 1
}

fn Layout.end_of(self, id: SectionId) -> Place {
  section = @sections[id]
  Place { section: id, items: section.item_count, children: section.children.spans.size }
}

fn Layout.update_ancestors(edit self, changed: SectionId) {
  var id = changed
  while id != root {
    start = @sections[id].start
    length = @sections[id].length()
    @sections[start.section].children.set(start.children, length)
    id = start.section
  }
}
