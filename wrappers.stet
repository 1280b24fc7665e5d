// Lets a walk through the tree skip the nesting that has nothing left to decide.
//
// A closed section *wraps* a child if its other children all have exact lengths. It's then just
// that child, between two fixed lengths and under its limits, and so is a whole run of wrappers.
// That stays so for good, so a section keeps a shortcut to the top of the run that it's in.
//
// Nearly every step that's left on the way to the root passes a gap, or a child of unknown length,
// which has a gap inside it. So a walk is short if few blanks are open.

part of layout

// The next section that a walk up the tree can't skip.
fn Layout.next_up(self, id: SectionId) -> SectionId { @parent_of(@shortcuts.get(id).top) }

// Gives a shortcut to each child that a section wraps.
fn Layout.add_shortcuts(edit self, outer: SectionId) {
  if @nodes[outer].is_open { return }

  // If a child's length is unknown, no other is wrapped.
  if @nodes[outer].children.first_inexact() is some(at) {
    @add_shortcut(@nodes[outer].child_ids[at])
  } else {
    for at in 0..@nodes[outer].child_ids.size { @add_shortcut(@nodes[outer].child_ids[at]) }
  }
}

// If a section's parent wraps it, its run joins the parent's.
fn Layout.add_shortcut(edit self, id: SectionId) {
  // A walk meets few sections that are open or have no children, so those don't need one.
  node = @nodes[id]
  if node.is_open or node.child_ids.is_empty() or @shortcuts.get(id).top != id { return }

  Place { section: top, items, children } = node.start
  parent = @nodes[top]
  (before, after) = (parent.before(items, children), parent.after(items, children + 1))
  if not (before.is_exact() and after.is_exact()) { return }
  step = Shortcut { top, before: before.min, after: after.min, limits: parent.limits }
  @shortcuts.add(id, step.then(@shortcuts.get(top)))
}
