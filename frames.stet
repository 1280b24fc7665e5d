// Works out positions from the top of the tree down, where `offset` works from a place up. One
// walk then gives the position of every section on the way.

part of layout

// Where a section can start and end. That's all that its surroundings mean for the places in it.
data Frame { start: Span, end: Span }

const root_frame = Frame { start: exactly(0), end: any_length }

fn Section.offset_in(self, frame: Frame, items: Size, children: Size) -> Span {
  frame.start.plus(@before(items, children)).overlap(frame.end.minus(@after(items, children)))
}

// Returns the last open gap before a place that starts at a certain position, or none if the
// place's own position is certain.
pub fn Layout.holdup(self, place: Place) -> SectionId? {
  proved require @is_valid() and @has_place(place)

  if @offset(place).is_exact() { return none }

  // Positions are certain from that section's start until its first child of unknown length.
  var id = @last_with_certain_start(place.section)
  while @sections[id].children.spans.find_where(length => not length.is_exact()) is some(at) {
    id = @sections[id].child_ids[at]
  }

  id
}

// Of a section and those around it, returns the innermost whose start is certain.
fn Layout.last_with_certain_start(self, inner: SectionId) -> SectionId {
  var path = List<SectionId>(), outer = inner
  while outer != root {
    path.push(outer)
    outer = @sections[outer].start.section
  }

  var frame = root_frame, found = root
  for id in reverse path {
    Place { section: parent, items, children } = @sections[id].start
    frame = Frame {
      start: @sections[parent].offset_in(frame, items, children),
      end: @sections[parent].offset_in(frame, items, children + 1),
    }

    if frame.start.is_exact() { found = id }
  }

  found
}
