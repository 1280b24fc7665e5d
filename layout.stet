// Works out how long each part of a sequence can still be. It knows nothing of the items' values.
//
// The sequence is a tree of sections. The root is the whole, and each other section began as a
// blank. An open section has a gap at its end, which may yet take any number of items that the
// limits allow. A section's limits go on binding all that's inside it after it has been filled.
//
// A *write* is an append, a fill or a revision. Each changes one open section.
//
// The code keeps a Node for each section, and the lengths that a node *stores* may be out of date
// (see wrappers.stet). The claims speak of Sections, which have the *true* lengths.

part frames, frontier, holdup, meaning, wrappers
part proofs/layout, proofs/narrowing, proofs/endings, proofs/packing
part proofs/filling
part proofs/positions
part proofs/swapping
part proofs/frames
part proofs/holdup
part proofs/wrappers
part proofs/frontier, proofs/preceding, proofs/gaps

import ./bounds { Bounds, only, unlimited }
import ./shortcuts { Shortcut, Shortcuts, Way }
import ./span { Span, any_length, exactly }
import ./totals { Totals, total }

pub type SectionId = Size

// The root has no limits, and is always open.
pub const root: SectionId = 0

// A point in a section, given by how many of its own items and children come first. A section only
// grows at its end, so a place never has to be renumbered.
pub data Place { section: SectionId, items: Size, children: Size }

pub type Shape = item | blank(Span)

// Where each item was put, and which section's gap each blank is.
pub data Placed { items: List<Place>, gaps: List<SectionId> }

// What the code keeps of a section.
type Node {
  // Where it starts in its parent. The root's isn't used.
  start: Place,
  // Those of the blank that it began as, and of any later ones that took over its gap.
  limits: Span,
  item_count: Size = 0,
  // The length of each child. `update_ancestors` keeps these current, except that it may skip a
  // child that this section wraps, whose length here is then wider than the true one.
  children: Totals = Totals.new(),
  is_open: Bool = true,
  child_ids: List<SectionId> = [],
}

// These four go by what's inside the section, and ignore the limits of the sections around it.

fn Node.before(self, items: Size, children: Size) -> Span {
  claim result.bounds() == @section().bounds_before(items, children)

  exactly(items).plus(@children.sum(0, children))
}

fn Node.after(self, items: Size, children: Size) -> Span {
  claim result.bounds() == @section().bounds_after(items, children)

  written = exactly(@item_count - items).plus(@children.sum(children, @children.spans.size))
  if @is_open { written.plus(any_length) } else { written }
}

fn Node.written(self) -> Span { @before(@item_count, @children.spans.size) }

fn Node.length(self) -> Span { @after(0, 0).overlap(@limits) }

// New limits on a gap can *merge* into its section's if the length before the gap is exact, since
// they're then limits on the whole section. That keeps the tree from getting deeper. The next two
// functions each return the merged limits, or none if the new ones need a child of their own.

// A revision merges whenever it can.
fn Node.limits_to_revise(self, limits: Span) -> Span? {
  written = @written()
  if written.is_exact() { @limits.overlap(written.plus(limits)) } else { none }
}

// A fill that ends in a blank for the rest keeps this section's gap for that blank, if it has no
// limits or they merge. This asks for no children, which is more than an exact length. Another fill
// may be what makes a child's length exact, and two fills have to merge alike in either order,
// since proofs/swapping.stet compares their trees section by section.
fn Node.limits_to_continue(self, shapes: [Shape]) -> Span? {
  proved require @section().is_well_formed()
  claim (result is not none) == @section().continues(shapes)
  claim if result is some(limits) {
    limits.bounds() == @limits.bounds().overlap(@section().bound_by(shapes))
  }

  :blank(rest) = shapes.last() else return none
  if rest == any_length { return @limits }

  before = shapes[..shapes.size - 1]
  if @children.spans.size > 0 or before.any(shape => shape is :blank(_)) { return none }
  @limits.overlap(exactly(@item_count + before.size).plus(rest))
}

// A parent comes before its children. Nesting may be as deep as the caller likes, so every walk up
// the tree is a loop.
pub type Layout {
  nodes: List<Node>,
  sections: ProofOnly<List<Section>>,
  shortcuts: Shortcuts = Shortcuts.new(),
}
  claim @nodes.size == @sections.size and every id, node in @nodes { node.is_for(@sections[id]) }

pub fn Layout.new() -> Layout {
  claim result.is_valid() and result.starts_in_order()

  start = Place { section: root, items: 0, children: 0 }
  node = Node { start, limits: any_length }
  Layout { sections: proof_only([node.section()]), nodes: [node] }
}

// How long the whole can end up, if nothing more is appended.
pub fn Layout.length(self) -> Span {
  proved require @is_valid()
  claim result.bounds() == @length_bounds()

  @nodes[root].written()
}

pub fn Layout.contains(self, place: Place) -> Bool {
  claim result == @has_place(place)

  node = @nodes.get(place.section) else return false
  place.items <= node.item_count and place.children <= node.children.spans.size
}

pub fn Layout.is_closed(self, id: SectionId) -> Bool { not @nodes[id].is_open }

// The section that starts at a place.
pub fn Layout.child_at(self, place: Place) -> SectionId {
  @nodes[place.section].child_ids[place.children]
}

pub fn Layout.parent_of(self, id: SectionId) -> SectionId { @nodes[id].start.section }

// What a walk up the tree finds when it goes from a section to one that's around it.
data Surroundings {
  outer: SectionId,
  // The rest of the outer section.
  before: Span,
  after: Span,
  // The inner section's length, by its contents and by the limits that are inside the outer one.
  length: Span,
}

fn Layout.surroundings(self, id: SectionId) -> Surroundings {
  proved require @is_valid() and root < id < @sections.size
  claim @is_surrounded(id, result)
  claim result.outer == @sections[@shortcuts.get(id).top].start.section

  Shortcut { top, before, after, .. } = @shortcuts.get(id)
  proof shortcut_leads_out(self, id)
  Place { section: outer, items, children } = @nodes[top].start
  node = @nodes[outer]
  Surroundings {
    outer,
    before: node.before(items, children).plus(exactly(before)),
    after: node.after(items, children + 1).plus(exactly(after)),
    length: node.children.spans[children].minus(exactly(before + after)),
  }
}

// How many items an open section's gap can take, with every limit around it kept.
pub fn Layout.room(self, gap: SectionId) -> Span {
  proved require @is_valid() and @is_open(gap)
  claim result.bounds() == @room_bounds(gap)

  proof parts_are_possible(@sections[gap], @sections[gap].item_count, @sections[gap].children.size)
  proof open_is_stored(self, gap)

  // rest is all that's in the current section apart from the gap.
  var room = any_length, rest = @nodes[gap].written(), id = gap
  while id != root {
    invariant id < @sections.size and rest.bounds().is_possible() and room.min >= 0
    invariant room.bounds().overlap(@final_bounds(id).minus(rest.bounds())) == @room_bounds(gap)
    decreases id

    around = @surroundings(id)
    room = room.overlap(around.length.minus(rest))
    rest = rest.plus(around.before).plus(around.after)
    id = around.outer
  }

  room
}

// How many items can end up before a place.
//
// What follows it matters too: under a minimum, what can't go after the place has to go before it,
// and under a maximum, what has to go after it leaves less room before.
pub fn Layout.offset(self, place: Place) -> Span {
  proved require @is_valid() and @has_place(place)
  claim result.bounds() == @offset_bounds(place)

  proof stored_offset_is_true(self, place.section, place.items, place.children)
  var id = place.section
  var before = @nodes[id].before(place.items, place.children)
  var after = @nodes[id].after(place.items, place.children)
  while id != root {
    invariant @ends(id).offset(sides_of(before, after)) == @offset_bounds(place)
    decreases id

    around = @surroundings(id)
    proof offset_steps_out(
      @ends(around.outer),
      around.sides(),
      around.length.bounds(),
      sides_of(before, after),
    )

    (before, after) = (
      before.overlap(around.length.minus(after)).plus(around.before),
      after.overlap(around.length.minus(before)).plus(around.after),
    )

    id = around.outer
  }

  before
}

// How long some new parts can be together, by their own limits.
pub fn length_of(shapes: [Shape]) -> Span {
  claim result.bounds() == bounds_of(shapes)

  var length = exactly(0)
  for shape in shapes {
    length = length.plus(match shape {
      :item => exactly(1)
      :blank(limits) => limits
    })
  }

  length
}

pub fn Layout.append(edit self, shapes: [Shape]) -> Placed {
  proved require @is_valid() and every shape in shapes { shape.is_possible() }
  claim @is_valid() and @follows(old self) and result.items.all(place => @has_place(place))
  claim @opened(result.gaps, old self)
  claim every id: SectionId {
    if (old self).is_open(id) { @is_open(id) }
  }

  claim @is_after(appending(shapes, result.items, result.gaps), old self)

  @write(root, shapes)
}

pub fn Layout.fill(edit self, gap: SectionId, shapes: [Shape]) -> Placed {
  proved require @is_valid() and @is_open(gap) and gap != root
  proved require every shape in shapes { shape.is_possible() }
  proved require bounds_of(shapes).overlap(@room_bounds(gap)).is_possible()
  claim @is_valid() and @follows(old self) and result.items.all(place => @has_place(place))
  claim every id in result.gaps { @is_open(id) and (id == gap or not (old self).is_open(id)) }
  claim every j in 0..result.gaps.size {
    every i in 0..j { result.gaps[i] != result.gaps[j] }
  }

  claim every id: SectionId {
    if (old self).is_open(id) and id != gap { @is_open(id) }
  }

  claim @is_after(Filling { gap, shapes, places: result.items, gaps: result.gaps }, old self)

  continued = @nodes[gap].limits_to_continue(shapes)
  var placed = @write(gap, if continued is none { shapes } else { shapes[..shapes.size - 1] })
  if continued is some(limits) {
    @nodes[gap].limits = limits
    placed.gaps.push(gap)
  } else {
    @nodes[gap].is_open = false
  }

  @sections = proof_only(@sections.with_item_at(gap, @nodes[gap].section()))
  spec earlier = (old @sections)[gap]
  prove @wrote(gap, earlier.written_of(shapes), placed.items, old self)
  proof write_can_pass_up(self, old self, gap, bounds_of(shapes), earlier.bound_by(shapes))
  @update_ancestors(gap)
  if continued is none {
    @add_shortcut(gap)
    @add_shortcuts(gap)
  }

  prove @wrote(gap, earlier.written_of(shapes), placed.items, old self)
  placed
}

// Puts limits on all that a gap takes. If they don't merge, the gap moves to a new child, as in a
// fill of one blank (see gaps.stet).
pub fn Layout.revise(edit self, gap: SectionId, limits: Span) {
  proved require @is_valid() and @is_open(gap) and gap != root and limits.bounds().is_possible()
  proved require limits.bounds().overlap(@room_bounds(gap)).is_possible()
  claim @is_valid() and @follows(old self)
  claim @is_after((old self).revising(gap, limits), old self)

  merged = @nodes[gap].limits_to_revise(limits) else {
    _ = @fill(gap, [:blank(limits)])
    return
  }

  @nodes[gap].limits = merged
  @sections = proof_only(@sections.with_item_at(gap, @nodes[gap].section()))
  spec bound = (old @sections)[gap].bounds_written().plus(limits.bounds())
  proof write_can_pass_up(self, old self, gap, limits.bounds(), bound)
  @update_ancestors(gap)
}

fn Layout.write(edit self, id: SectionId, shapes: [Shape]) -> Placed {
  proved require every shape in shapes { shape.is_possible() }
  proved require @is_current_except(id) and @is_stored() and @is_open(id)
  claim @is_current_except(id) and @is_stored() and @only_grew(id, old self)
  claim @sections[id].bounds_written()
    == (old @sections)[id].bounds_written().plus(bounds_of(shapes))
  claim @opened(result.gaps, old self) and result.items.all(place => @has_place(place))
  claim @wrote(id, shapes, result.items, old self)
  claim result.gaps.size == blanks_in(shapes)
    and every n, gap in result.gaps { gap == (old @sections).size + n }

  var placed = Placed { items: [], gaps: [] }
  for at, shape in shapes {
    invariant @sections[id].bounds_written()
      == (old @sections)[id].bounds_written().plus(bounds_of(shapes[..at]))
    invariant @wrote(id, shapes[..at], placed.items, old self)

    match shape {
      :item => placed.items.push(@add_item(id))
      :blank(limits) => placed.gaps.push(@add_child(id, limits))
    }
  }

  placed
}

fn Layout.add_item(edit self, id: SectionId) -> Place {
  proved require @is_current_except(id) and @is_stored() and @is_open(id)
  claim @is_current_except(id) and @is_stored() and @only_grew(id, old self)
  claim @sections[id].bounds_written() == (old @sections)[id].bounds_written().plus(only(1))

  place = @end_of(id)
  @nodes[id].item_count += 1
  @sections = proof_only(@sections.with_item_at(id, @nodes[id].section()))
  place
}

fn Layout.add_child(edit self, id: SectionId, limits: Span) -> SectionId {
  proved require limits.bounds().is_possible()
  proved require @is_current_except(id) and @is_stored() and @is_open(id)
  claim @is_current_except(id) and @is_stored() and @only_grew(id, old self)
  claim @sections[id].bounds_written() == (old @sections)[id].bounds_written().plus(limits.bounds())

  start = @end_of(id)
  proof totals.total_ignores_push(@sections[id].children, limits.bounds(), start.children)
  @nodes[id].children.push(limits)
  child = @nodes.size
  @nodes[id].child_ids.push(child)
  @nodes.push(Node { start, limits })
  @sections =
    proof_only(@sections.with_item_at(id, @nodes[id].section()) + [@nodes[child].section()])
  child
}

// Where a section's gap starts.
pub fn Layout.end_of(self, id: SectionId) -> Place {
  node = @nodes[id]
  Place { section: id, items: node.item_count, children: node.children.spans.size }
}

fn Layout.update_ancestors(edit self, changed: SectionId) {
  proved require @can_pass_up(changed) and @is_stored() and @has_true_shortcuts()
  proved require identical(@nodes[changed].section(), @sections[changed])
  claim @is_valid() and @follows(old self)
  claim identical(@sections[changed], (old @sections)[changed])
  claim @is_as_written(old self) and @allowed(changed) == (old self).allowed(changed)

  var id = changed
  while id != root {
    invariant @has_passed_up(changed, id, old self) and @is_stored() and @has_true_shortcuts()

    // This section's own node has the true lengths.
    invariant identical(@nodes[id].section(), @sections[id])
    decreases id

    // An exact length is stored in each wrapper, which can then wrap its other children too. That
    // only happens once.
    own = @nodes[id].length()
    shortcut = if own.is_exact() { Shortcut { top: id } } else { @shortcuts.get(id) }
    length = shortcut.wrap(own)
    proof wrappers_pass_up(self, id, shortcut.top, changed, old self)
    spec wrapped = @passed_up_to(id, shortcut.top)
    @sections = proof_only(wrapped.sections)
    prove identical(self, wrapped)

    // If nothing has changed, the walk has to stop, since the parent may wrap another child, and
    // have too wide a length for that.
    Place { section: parent, children: at, .. } = @nodes[shortcut.top].start
    if length == @nodes[parent].children.spans[at] {
      proof stored_length_is_current(self, shortcut.top)
      return
    }

    proof parent_is_passed_to(self, shortcut.top, changed, old self)
    @store(shortcut.top, length)
    if length.is_exact() { @add_shortcuts(parent) }
    proof sections_decide(self, wrapped.passed_up(shortcut.top), changed, parent, old self)
    id = parent
  }
}

// Stores a section's new length in its parent.
fn Layout.store(edit self, id: SectionId, length: Span) {
  spec start = (old @sections)[id].start

  proved require id != root and @can_pass_up(id) and @is_stored() and @has_true_shortcuts()
  proved require length.bounds() == @sections[id].bounds()
    and length != @nodes[start.section].children.spans[start.children]
  claim identical(@sections, (old self).passed_up(id).sections)
  claim @is_stored() and @has_true_shortcuts()
  claim identical(@nodes[start.section].section(), @sections[start.section])

  Place { section: parent, children: at, .. } = @nodes[id].start
  proof parent_splits(self, id)
  proof parent_can_pass_up(self, id)
  @sections = proof_only(@passed_up(id).sections)
  @nodes[parent].children.set(at, length)
  proof shortcuts_stay_true(self, old self)
}
