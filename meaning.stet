// The terms that the layout's claims are written in. None of this is compiled.

part of layout

// What a layout means

// A Node as claims see it. Only `children` can differ, since these lengths are always the true
// ones.
spec data Section {
  start: Place,
  limits: Span,
  item_count: Size,
  children: List<Bounds>,
  is_open: Bool,
  child_ids: List<SectionId>,
}

// An ending gives every section a final length, in a way that keeps all the limits. It reads none
// of the bounds that the layout has worked out. It may go on to sections that don't exist yet, so
// that it can be an ending both before a fill and after it.
pub spec fn Layout.is_ending(self, lengths: [Int]) -> Bool {
  lengths.size >= @sections.size
    and every id, section in @sections { section.can_end(lengths[id], lengths) }
}

// An `every` needs this to range over lengths of any size.
pub spec data Ending { lengths: List<Int> }

spec fn Section.can_end(self, length: Int, lengths: [Int]) -> Bool {
  written = @final_written(lengths)
  @limits.bounds().has(length) and if @is_open { written <= length } else { written == length }
}

spec fn Section.final_written(self, lengths: [Int]) -> Int {
  @item_count + final_total(@child_ids, @child_ids.size, lengths)
}

// The final length of the first few of some sections.
spec fn final_total(ids: [SectionId], count: Int, lengths: [Int]) -> Int {
  if not 0 < count <= ids.size { return 0 }
  final_total(ids, count - 1, lengths) + (lengths.get(ids[count - 1]) else 0)
}

// How many items come before a place in an ending.
pub spec fn Layout.final_position(self, place: Place, lengths: [Int]) -> Int {
  section = @sections.get(place.section) else return 0
  inside = place.items + final_total(section.child_ids, place.children, lengths)
  @final_start(place.section, lengths) + inside
}

spec fn Layout.final_start(self, id: Int, lengths: [Int]) -> Int {
  decreases max(id, 0)

  if not @has_parent(id) { return 0 }
  Place { section: parent, items, children } = @sections[id].start
  @final_start(parent, lengths)
    + items
    + final_total(@sections[parent].child_ids, children, lengths)
}

// How many items a section's gap takes in an ending.
pub spec fn Layout.final_gap(self, gap: SectionId, lengths: [Int]) -> Int {
  section = @sections.get(gap) else return 0
  (lengths.get(gap) else 0) - section.final_written(lengths)
}

// It's an ending, and gives a gap one of the allowed lengths. It has the same for the next section
// to be made, which means nothing yet, since a revision may move that gap there.
pub spec fn Layout.is_ending_with(self, gap: SectionId, allowed: Bounds, lengths: [Int]) -> Bool {
  length = @final_gap(gap, lengths)
  @is_ending(lengths) and allowed.has(length) and lengths.get(@sections.size) == length
}

// How many items come before a section's gap in an ending.
pub spec fn Layout.gap_start(self, gap: SectionId, lengths: [Int]) -> Int {
  section = @sections.get(gap) else return 0
  @final_start(gap, lengths) + section.final_written(lengths)
}

// What the code works out

spec fn Section.bounds_before(self, items: Int, children: Int) -> Bounds {
  only(items).plus(total(@children, 0, children))
}

spec fn Section.bounds_after(self, items: Int, children: Int) -> Bounds {
  written = only(@item_count - items).plus(total(@children, children, @children.size))
  if @is_open { written.plus(unlimited()) } else { written }
}

spec fn Section.bounds_written(self) -> Bounds { @bounds_before(@item_count, @children.size) }

spec fn Section.contents(self) -> Bounds { @bounds_after(0, 0) }

spec fn Section.bounds(self) -> Bounds { @contents().overlap(@limits.bounds()) }

// What's before a point or a child and what's after it, within one section.
spec data Sides { before: Bounds, after: Bounds }

spec fn sides_of(before: Span, after: Span) -> Sides {
  Sides { before: before.bounds(), after: after.bounds() }
}

// The sides of the point that follows so many items and children.
spec fn Section.sides_at(self, items: Int, children: Int) -> Sides {
  Sides { before: @bounds_before(items, children), after: @bounds_after(items, children) }
}

// The sides of the child that starts at a place.
spec fn Section.sides_around(self, start: Place) -> Sides {
  Sides {
    before: @bounds_before(start.items, start.children),
    after: @bounds_after(start.items, start.children + 1),
  }
}

spec fn Sides.together(self) -> Bounds { @before.plus(@after) }

// These two take the sides of a child, and give those of the point where it starts, or ends.

spec fn Sides.at_start(self, length: Bounds) -> Sides {
  Sides { before: @before, after: @after.plus(length) }
}

spec fn Sides.at_end(self, length: Bounds) -> Sides {
  Sides { before: @before.plus(length), after: @after }
}

// The sides of the same point, further out than a section that has this length and these sides.
spec fn Sides.step_out(self, length: Bounds, around: Sides) -> Sides {
  Sides {
    before: @before.overlap(length.minus(@after)).plus(around.before),
    after: @after.overlap(length.minus(@before)).plus(around.after),
  }
}

spec fn Layout.has_parent(self, id: Int) -> Bool {
  0 <= id < @sections.size and @sections[id].start.section < id
}

// The lengths that a section's limits and its surroundings allow it, whatever is inside it.
spec fn Layout.allowed(self, id: Int) -> Bounds {
  decreases max(id, 0)

  if not @has_parent(id) { return unlimited() }
  Section { start, limits, .. } = @sections[id]
  siblings = @sections[start.section].sides_around(start).together()
  limits.bounds().overlap(@allowed(start.section).minus(siblings))
}

pub spec fn Layout.section_count(self) -> Int { @sections.size }

pub spec fn Layout.is_leaf(self, id: SectionId) -> Bool {
  @sections.get(id) is some(section) and section.children.size == 0
}

// Since an earlier layout, a worker has gone on from one gap to another. That adds no section to a
// leaf. If it does add one, the worker goes on in that, a new leaf.
pub spec fn Layout.goes_on(self, gap: SectionId, earlier: Layout, earlier_gap: SectionId) -> Bool {
  added = @section_count() - earlier.section_count()
  if earlier.is_leaf(earlier_gap) { return added == 0 and @is_leaf(gap) }
  added == 0 or (added == 1 and @is_leaf(gap))
}

pub spec fn Layout.length_bounds(self) -> Bounds {
  section = @sections.get(root) else return unlimited()
  section.bounds_written()
}

pub spec fn Layout.room_bounds(self, gap: SectionId) -> Bounds {
  section = @sections.get(gap) else return unlimited()
  @allowed(gap).minus(section.bounds_written())
}

// The sides of the same point, one section further out.
spec fn Layout.in_parent(self, id: Int, sides: Sides) -> Sides {
  if not @has_parent(id) { return sides }
  Section { start, limits, .. } = @sections[id]
  sides.step_out(limits.bounds(), @sections[start.section].sides_around(start))
}

spec fn Layout.offset_from(self, id: Int, sides: Sides) -> Bounds {
  decreases max(id, 0)

  if not @has_parent(id) { return sides.before }
  @offset_from(@sections[id].start.section, @in_parent(id, sides))
}

pub spec fn Layout.offset_bounds(self, place: Place) -> Bounds {
  section = @sections.get(place.section) else return unlimited()
  @offset_from(place.section, section.sides_at(place.items, place.children))
}

pub spec fn bounds_of(shapes: [Shape]) -> Bounds {
  claim if every shape in shapes { shape.is_possible() } { result.is_possible() }
  claim if every shape in shapes { shape is :item } { result == only(shapes.size) }

  last = shapes.last() else return only(0)
  bounds_of(shapes[..shapes.size - 1])
    .plus(if last is :blank(limits) { limits.bounds() } else { only(1) })
}

// What stays true of a layout

pub spec fn Shape.is_possible(self) -> Bool {
  if self is :blank(limits) { limits.bounds().is_possible() } else { true }
}

pub spec fn Layout.has_place(self, place: Place) -> Bool {
  place.section < @sections.size
    and place.items <= @sections[place.section].item_count
    and place.children <= @sections[place.section].children.size
}

// Nothing has been written after it in its section.
pub spec fn Layout.is_end(self, place: Place) -> Bool {
  @sections.get(place.section) is some(section) and section.ends_at(place, [])
}

pub spec fn Layout.is_open(self, id: SectionId) -> Bool {
  id < @sections.size and @sections[id].is_open
}

// The gap of the open blank that starts at a place. gaps.stet explains the two cases.
pub spec fn Layout.gap_from(self, place: Place) -> SectionId {
  section = @sections.get(place.section) else return place.section
  if section.is_open { return place.section }
  section.child_ids.get(place.children) else place.section
}

// A blank's gap starts at the place. It's that section's own, or is all that there is of a child.
pub spec fn Layout.has_gap_at(self, place: Place) -> Bool {
  gap = @gap_from(place)
  if place.section == root or gap == root or not (@has_place(place) and @is_open(gap)) {
    return false
  }

  if gap == place.section {
    @is_end(place)
  } else {
    @sections[gap].is_new() and @sections[gap].start == place
  }
}

// Parents and children agree about each other.
spec fn Layout.is_tree(self) -> Bool {
  @is_open(root)
    and @sections[root].limits == any_length
    and (every id in 0..@sections.size { @sections[id].is_well_formed() })
    and (every id in 1..@sections.size { @is_in_parent(id) })
    and every id in 0..@sections.size {
      every at in 0..@sections[id].child_ids.size { @has_child(id, at) }
    }
}

spec fn Section.is_well_formed(self) -> Bool {
  @limits.bounds().is_possible()
    and @child_ids.size == @children.size
    and every length in @children { length.is_possible() }
}

spec fn Layout.is_in_parent(self, id: Int) -> Bool {
  if not @has_parent(id) { return false }
  start = @sections[id].start
  parent = @sections[start.section]
  start.items <= parent.item_count
    and start.children < parent.child_ids.size
    and parent.child_ids[start.children] == id
}

spec fn Layout.has_child(self, id: Int, at: Int) -> Bool {
  if not (0 <= id < @sections.size and 0 <= at < @sections[id].child_ids.size) { return false }
  child = @sections[id].child_ids[at]
  id < child < @sections.size
    and @sections[child].start.section == id
    and @sections[child].start.children == at
}

// The length that a section's parent has for it. That's its true one, except partway through a
// write. What the parent's node stores may be wider (see `is_stored`).
spec fn Layout.length_in_parent(self, id: Int) -> Bounds {
  if not @has_parent(id) { return unlimited() }
  start = @sections[id].start
  child_bounds = @sections[start.section].children
  if start.children < child_bounds.size { child_bounds[start.children] } else { unlimited() }
}

// It's a tree, and each parent has its children's true lengths, apart from one section's.
spec fn Layout.is_current_except(self, changed: Int) -> Bool {
  @is_tree() and every id in 1..@sections.size {
    id == changed or @length_in_parent(id) == @sections[id].bounds()
  }
}

// Three things hold between calls:
// - Each section has its children's true lengths, and so every one can still meet its limits.
// - Each node stores those lengths too, except that a wrapped child's may be wider.
// - Each shortcut leads through wrappers alone, and has their true lengths and limits.
pub spec fn Layout.is_valid(self) -> Bool {
  @is_current_except(root) and @is_stored() and @has_true_shortcuts()
}

spec fn Node.section(self) -> Section {
  Section {
    start: @start,
    limits: @limits,
    item_count: @item_count,
    children: @children.bounds(),
    is_open: @is_open,
    child_ids: @child_ids,
  }
}

// They're the same section, whatever they have for its children's lengths.
spec fn Node.is_for(self, section: Section) -> Bool {
  @start == section.start
    and @limits == section.limits
    and @item_count == section.item_count
    and @children.spans.size == section.children.size
    and @is_open == section.is_open
    and @child_ids == section.child_ids
}

// The layout once a section's parent has its new length, though no node stores that yet.
spec fn Layout.passed_up(self, id: Int) -> Layout {
  if not @has_parent(id) { return self }
  Place { section: parent, children: at, .. } = @sections[id].start
  was = @sections[parent]
  if at >= was.children.size { return self }
  children = was.children.with_item_at(at, @sections[id].bounds())
  Layout { ..self, sections: @sections.with_item_at(parent, Section { ..was, children }) }
}

// The same, for each section on the way to one that's around it.
spec fn Layout.passed_up_to(self, id: Int, top: Int) -> Layout {
  decreases max(id, 0)

  if id == top or not @has_parent(id) { return self }
  @passed_up(id).passed_up_to(@sections[id].start.section, top)
}

// Since an earlier layout, only open sections have grown, and lengths have only narrowed.
pub spec fn Layout.follows(self, earlier: Layout) -> Bool {
  earlier.sections.size <= @sections.size
    and every id in 0..earlier.sections.size { @sections[id].follows(earlier.sections[id]) }
}

// The same, of just the first few sections.
spec fn Layout.follows_below(self, earlier: Layout, count: Int) -> Bool {
  count <= @sections.size
    and count <= earlier.sections.size
    and every id in 0..count { @sections[id].follows(earlier.sections[id]) }
}

spec fn Section.follows(self, earlier: Section) -> Bool {
  (child_bounds, earlier_bounds) = (@children, earlier.children)
  @start == earlier.start
    and @limits.bounds().is_within(earlier.limits.bounds())
    and @item_count >= earlier.item_count
    and child_bounds.size >= earlier_bounds.size
    and (earlier.is_open
      or (not @is_open
        and @item_count == earlier.item_count
        and child_bounds.size == earlier_bounds.size))
    and every at in 0..earlier_bounds.size { child_bounds[at].is_within(earlier_bounds[at]) }
}

// It has each place of an earlier layout, with no wider a range.
pub spec fn Layout.narrows(self, earlier: Layout) -> Bool {
  every place: Place {
    if earlier.has_place(place) {
      @has_place(place) and @offset_bounds(place).is_within(earlier.offset_bounds(place))
    }
  }
}

// Each of its endings is one of an earlier layout, and puts that one's places where it did then.
pub spec fn Layout.keeps_positions(self, earlier: Layout) -> Bool {
  opaque

  every ending: Ending {
    if @is_ending(ending.lengths) {
      earlier.is_ending(ending.lengths) and every place: Place {
        if earlier.has_place(place) {
          @final_position(place, ending.lengths) == earlier.final_position(place, ending.lengths)
        }
      }
    }
  }
}

// One section has been written to and is still open, and no other has changed.
spec fn Layout.only_grew(self, id: SectionId, earlier: Layout) -> Bool {
  @follows(earlier) and @is_open(id) and every other, was in earlier.sections {
    if other == id { @sections[id].limits == was.limits } else { identical(@sections[other], was) }
  }
}

// One section has narrowed to a length that it's allowed, and its parent doesn't know yet.
spec fn Layout.can_pass_up(self, id: SectionId) -> Bool {
  id < @sections.size
    and @is_current_except(id)
    and @sections[id].bounds().is_within(@length_in_parent(id))
    and @sections[id].contents().overlap(@allowed(id)).is_possible()
}

// A change to one section of an earlier layout has been passed up as far as another.
spec fn Layout.has_passed_up(self, changed: SectionId, id: SectionId, earlier: Layout) -> Bool {
  @can_pass_up(id)
    and @follows(earlier)
    and @is_as_written(earlier)
    and changed < @sections.size
    and earlier.is_inside(changed, id)
    and identical(@sections[changed], earlier.sections[changed])
    and @allowed(changed) == earlier.allowed(changed)
}

// These sections are open, new since an earlier layout, and in the order that they were made.
pub spec fn Layout.opened(self, ids: [SectionId], earlier: Layout) -> Bool {
  (every id in ids { @is_open(id) and id >= earlier.sections.size }) and every j in 0..ids.size {
    every i in 0..j { ids[i] < ids[j] }
  }
}

// What a write does

pub spec fn blanks_in(shapes: [Shape]) -> Int { shapes.count(shape => shape is :blank(_)) }

// A place is where this section will end, once some more shapes have been written to it.
spec fn Section.ends_at(self, place: Place, more: [Shape]) -> Bool {
  place.items == @item_count + more.size - blanks_in(more)
    and place.children == @children.size + blanks_in(more)
}

// Nothing has been written to it since an earlier time, though its children may have narrowed.
spec fn Section.is_as_written(self, earlier: Section) -> Bool {
  @item_count == earlier.item_count
    and @children.size == earlier.children.size
    and @is_open == earlier.is_open
    and @limits == earlier.limits
}

spec fn Layout.is_as_written(self, earlier: Layout) -> Bool {
  @sections.size == earlier.sections.size
    and every id in 0..@sections.size { @sections[id].is_as_written(earlier.sections[id]) }
}

spec fn Section.is_new(self) -> Bool { @item_count == 0 and @children.size == 0 and @is_open }

// Since an earlier layout, just these shapes have been written, at the end of one section. Each
// blank has become a new section with that blank's limits, and each item has one of the places.
spec fn Layout.wrote(
  self,
  id: SectionId,
  shapes: [Shape],
  places: [Place],
  earlier: Layout,
) -> Bool {
  first = earlier.sections.size
  if not (id < first and @sections.size == first + blanks_in(shapes)) { return false }
  (section, was) = (@sections[id], earlier.sections[id])
  places.size == shapes.size - blanks_in(shapes)
    and section.item_count == was.item_count + places.size
    and section.children.size == was.children.size + blanks_in(shapes)
    and was.children.is_prefix_of(section.children)
    and (every other in 0..first {
      other == id or @sections[other].is_as_written(earlier.sections[other])
    })
    and (every child in first..@sections.size {
      @sections[child].is_new()
        and @sections[child].start.section == id
        and @sections[child].start.children == was.children.size + child - first
    })
    and every at, shape in shapes {
      match shape {
        :item => places.get(at - blanks_in(shapes[..at])) is some(place)
          and place.section == id
          and was.ends_at(place, shapes[..at])
        :blank(limits) => @sections.get(first + blanks_in(shapes[..at])) is some(child)
          and child.limits == limits
          and was.ends_at(child.start, shapes[..at])
      }
    }
}

// A fill ends in a blank that has limits, and that would be the only one that this section has had.
spec fn Section.absorbs(self, shapes: [Shape]) -> Bool {
  shapes.last() is some(:blank(rest))
    and rest != any_length
    and @children.size + blanks_in(shapes) == 1
}

// A fill's last blank is left as this section's own gap.
spec fn Section.continues(self, shapes: [Shape]) -> Bool {
  shapes.last() == :blank(any_length) or @absorbs(shapes)
}

// The limits that a fill adds to this section's own.
spec fn Section.bound_by(self, shapes: [Shape]) -> Bounds {
  if @absorbs(shapes) { only(@item_count).plus(bounds_of(shapes)) } else { unlimited() }
}

// The shapes that a fill writes.
spec fn Section.written_of(self, shapes: [Shape]) -> [Shape] {
  if @continues(shapes) { shapes[..shapes.size - 1] } else { shapes }
}

spec fn Layout.written_of(self, filling: Filling) -> [Shape] {
  section = @sections.get(filling.gap) else return []
  if filling.is_merged { [] } else { section.written_of(filling.shapes) }
}

spec fn Layout.bound_by(self, filling: Filling) -> Bounds {
  section = @sections.get(filling.gap) else return unlimited()
  if not filling.is_merged { return section.bound_by(filling.shapes) }
  section.bounds_written().plus(bounds_of(filling.shapes))
}

// A write as the layout sees it, with the places of its items and the gaps of its blanks. Appends
// and revisions are described as fills too, by `appending` and `revising`.
pub spec data Filling {
  gap: SectionId,
  shapes: List<Shape>,
  places: List<Place>,
  gaps: List<SectionId>,
  // It's a revision, and its limits are merged with those of its section.
  is_merged: Bool = false,
}

// Appending is filling the root's gap with the shapes, and a last blank that keeps it open.
pub spec fn appending(shapes: [Shape], places: [Place], gaps: [SectionId]) -> Filling {
  Filling { gap: root, shapes: shapes + [Shape.blank(any_length)], places, gaps: gaps + [root] }
}

// A revision is a fill of one blank.
pub spec fn Filling.is_revision(self) -> Bool { @shapes.size == 1 and @shapes[0] is :blank(_) }

// What `revise` does.
pub spec fn Layout.revising(self, gap: SectionId, limits: Span) -> Filling {
  is_merged = @sections.get(gap) is some(section) and section.bounds_written().is_exact()
  next = if is_merged or limits == any_length { gap } else { @sections.size }
  Filling { gap, shapes: [Shape.blank(limits)], places: [], gaps: [next], is_merged }
}

// It's what a write has made of an earlier layout.
pub spec fn Layout.is_after(self, filling: Filling, earlier: Layout) -> Bool {
  opaque

  Filling { gap, shapes, places, gaps, is_merged } = filling
  was = earlier.sections.get(gap) else return false
  written = earlier.written_of(filling)
  bound = earlier.bound_by(filling)
  @is_valid()
    and earlier.is_valid()
    and @follows(earlier)
    and earlier.is_open(gap)
    and (not is_merged or (filling.is_revision() and was.bounds_written().is_exact()))
    and @wrote(gap, written, places, earlier)
    and @is_open(gap) == (written.size < shapes.size)
    and @sections[gap].limits.bounds() == was.limits.bounds().overlap(bound)
    and @allowed(gap) == earlier.allowed(gap).overlap(bound)
    and gaps.size == blanks_in(shapes)
    and every n, id in gaps {
      id == if n < blanks_in(written) { earlier.sections.size + n } else { gap }
    }
}

// A section is another, or is somewhere inside it.
spec fn Layout.is_inside(self, id: Int, outer: Int) -> Bool {
  decreases max(id, 0)
  claim if result { outer <= id }

  id == outer or (@has_parent(id) and @is_inside(@sections[id].start.section, outer))
}

// The place counts all the items that come before the children that it follows.
pub spec fn Layout.is_in_order(self, place: Place) -> Bool {
  @has_place(place) and every id in 1..@sections.size {
    start = @sections[id].start
    start.section != place.section or start.children >= place.children or start.items <= place.items
  }
}

pub spec fn Layout.starts_in_order(self) -> Bool {
  opaque

  every id in 1..@sections.size { @is_in_order(@sections[id].start) }
}

pub spec fn Layout.keeps_order(self, earlier: Layout) -> Bool {
  opaque

  every place: Place {
    if earlier.is_in_order(place) { @is_in_order(place) }
  }
}
