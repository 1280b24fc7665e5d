// Lets a walk through the tree skip the nesting that has nothing left to decide.
//
// A closed section *wraps* a child if its other children all have exact lengths. It's then just
// that child, between two fixed lengths and under its limits, and so is a whole run of wrappers.
// That stays so for good, so a section keeps a shortcut to the top of the run that it's in.
//
// Nearly every step that's left on the way to the root passes a gap, or a child of unknown length,
// which has a gap inside it. So a walk is short if few blanks are open.

part of layout

// The next section that a walk up the tree can't skip.
fn Layout.next_up(self, id: SectionId) -> SectionId { @parent_of(@shortcuts.get(id).top) }

// Gives a shortcut to each child that a section wraps.
fn Layout.add_shortcuts(edit self, outer: SectionId) {
  proved require @is_tree() and @is_stored() and @has_true_shortcuts() and outer < @sections.size
  claim @has_true_shortcuts() and @only_shortcuts_differ(old self)

  if @nodes[outer].is_open { return }

  // If a child's length is unknown, no other is wrapped.
  if @nodes[outer].children.first_inexact() is some(at) {
    @add_shortcut(@nodes[outer].child_ids[at])
  } else {
    for at in 0..@nodes[outer].child_ids.size { @add_shortcut(@nodes[outer].child_ids[at]) }
  }
}

// If a section's parent wraps it, its run joins the parent's.
fn Layout.add_shortcut(edit self, id: SectionId) {
  proved require @is_tree() and @is_stored() and @has_true_shortcuts() and id < @sections.size
  claim @has_true_shortcuts() and @only_shortcuts_differ(old self)

  // A walk meets few sections that are open or have no children, so those don't need one.
  node = @nodes[id]
  if node.is_open or node.child_ids.is_empty() or @shortcuts.get(id).top != id { return }

  Place { section: top, items, children } = node.start
  parent = @nodes[top]
  (before, after) = (parent.before(items, children), parent.after(items, children + 1))
  if not (before.is_exact() and after.is_exact()) { return }
  step = Shortcut { top, before: before.min, after: after.min, limits: parent.limits }
  proof stored_sides_are_true(self, id)
  @shortcuts.add(id, step.then(@shortcuts.get(top)))
  proof shortcut_is_added(self, old self, id)
}

// The claims are written in terms of these definitions, which are never compiled.

spec fn Section.wraps(self, at: Int) -> Bool {
  not @is_open and every other, length in @children { other == at or length.is_exact() }
}

// The way out of a wrapper's child that starts at a place.
spec fn Section.way_from(self, start: Place) -> Way {
  Sides { before, after } = @sides_around(start)
  Way { before: before.min, after: after.min, limits: @limits.bounds() }
}

// The way from a section to one around it, if there are only wrappers on it.
spec fn Layout.way(self, id: Int, top: Int) -> Way? {
  decreases max(id, 0)
  claim if result is not none { top <= id }

  if id == top { return Way { before: 0, after: 0, limits: unlimited() } }
  if not @has_parent(id) { return none }
  start = @sections[id].start
  parent = @sections[start.section]
  if not parent.wraps(start.children) { return none }
  parent.way_from(start).then(try @way(start.section, top))
}

spec fn Layout.has_true_shortcuts(self) -> Bool {
  opaque

  every id: SectionId { @way(id, @shortcuts.get(id).top) == @shortcuts.get(id).way() }
}

// Each length that a node stores is the true one, except that a wrapped child's may be wider.
spec fn Layout.is_stored(self) -> Bool {
  opaque

  every id, node in @nodes { node.section().stands_for(@sections[id]) }
}

spec fn Section.stands_for(self, truth: Section) -> Bool {
  @children.size == truth.children.size and every at, stored in @children {
    stored == truth.children[at]
      or (@wraps(at) and stored.min >= 0 and truth.children[at].is_within(stored))
  }
}

spec fn Layout.only_shortcuts_differ(self, earlier: Layout) -> Bool {
  identical(self, Layout { ..earlier, shortcuts: @shortcuts })
}
