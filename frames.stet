// Works out a position in a section from where that section can start and end. holdup.stet and
// frontier.stet use this to work down the tree, where `offset` works up from a place.

part of layout

// Where a section can start and end. That's all that its surroundings mean for the places in it.
data Frame { start: Span, end: Span }

const root_frame = Frame { start: exactly(0), end: any_length }

// Where a point can be, given what's before it and after it in the section.
fn Frame.offset(self, before: Span, after: Span) -> Span {
  claim result.bounds() == @ends().offset(sides_of(before, after))

  @start.plus(before).overlap(@end.minus(after))
}

fn Node.offset_in(self, frame: Frame, items: Size, children: Size) -> Span {
  claim result.bounds() == frame.ends().offset(@section().sides_at(items, children))

  frame.offset(@before(items, children), @after(items, children))
}

// The claims are written in terms of these definitions, which are never compiled.

// A Frame as claims see it.
spec data Ends { start: Bounds, end: Bounds }

spec fn Frame.ends(self) -> Ends { Ends { start: @start.bounds(), end: @end.bounds() } }

spec fn Ends.offset(self, sides: Sides) -> Bounds {
  @start.plus(sides.before).overlap(@end.minus(sides.after))
}

// The frame of a part that has these sides and this length.
spec fn Ends.inside(self, around: Sides, length: Bounds) -> Ends {
  Ends { start: @offset(around.at_start(length)), end: @offset(around.at_end(length)) }
}

spec fn Section.has_point(self, items: Int, children: Int) -> Bool {
  0 <= items <= @item_count and 0 <= children <= @children.size
}

// This is `offset_bounds`, for numbers that needn't fit in a Place.
spec fn Layout.offset_at(self, id: Int, items: Int, children: Int) -> Bounds {
  section = @sections.get(id) else return unlimited()
  @offset_from(id, section.sides_at(items, children))
}

// A section's true frame.
spec fn Layout.ends(self, id: Int) -> Ends {
  if not @has_parent(id) { return Ends { start: only(0), end: unlimited() } }
  Place { section: parent, items, children } = @sections[id].start
  Ends { start: @offset_at(parent, items, children), end: @offset_at(parent, items, children + 1) }
}

// The lengths that a section can end up with. The root's gap takes whatever is left over.
spec fn Layout.final_bounds(self, id: Int) -> Bounds {
  if not @has_parent(id) { return unlimited() }
  @sections[id].contents().overlap(@allowed(id))
}

spec fn Surroundings.sides(self) -> Sides { sides_of(@before, @after) }

spec fn Layout.is_surrounded(self, id: Int, around: Surroundings) -> Bool {
  @lies_in(id, around.outer, around.sides(), around.length.bounds())
}

// With these sides and this length, a section's frame and its final length follow from those of one
// that's around it.
spec fn Layout.lies_in(self, id: Int, outer: Int, sides: Sides, length: Bounds) -> Bool {
  0 <= outer < id
    and sides.before.is_possible()
    and sides.after.is_possible()
    and length.is_possible()
    and @ends(outer).start.min >= 0
    and @ends(id) == @ends(outer).inside(sides, length)
    and @final_bounds(id) == length.overlap(@final_bounds(outer).minus(sides.together()))
}

// The places that follow so many of a section's children are at certain positions.
pub spec fn Layout.is_certain(self, id: Int, children: Int) -> Bool {
  @offset_at(id, 0, children).is_exact()
}

spec fn Layout.child_count(self, id: Int) -> Int {
  section = @sections.get(id) else return 0
  section.children.size
}
