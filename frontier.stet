// Finds the positions that have become certain, without going back over those that haven't.
//
// A position in a section is certain for one of three reasons. The section's start is certain, and
// so is every length up to the position. Or its end is, and every length from the position on. Or
// both are, and its children have to be as short, or as long, as they can to fit between them. So
// what's uncertain in a section is one run, which only shrinks, and just its ends need checking.

part of layout

// The places in a section that follow the same number of its children. Only items lie between
// them, so they all become certain at once.
pub data Point { section: SectionId, children: Size }

pub fn Place.point(self) -> Point { Point { section: @section, children: @children } }

// What has been found out about one section.
type Progress {
  // Each end is `any_length` until it's found to be certain.
  frame: Frame,
  // How many of its first points have been passed as certain, and how many of its last.
  front: Size = 0,
  back: Size = 0,
  is_stale: Bool = false,
}

pub type Frontier {
  // This is empty until the first `advance`, so a frontier that isn't used costs nothing.
  progress: List<Progress>,
  // The sections that may have more points to pass.
  stale: List<SectionId>,
}

pub fn Frontier.new() -> Frontier { Frontier { progress: [], stale: [] } }

// Returns whether an `advance` has found a point to be certain.
pub fn Frontier.has_passed(self, layout: Layout, point: Point) -> Bool {
  progress = @progress.get(point.section) else return false
  last = layout.sections[point.section].child_ids.size
  point.children < progress.front or last - progress.back < point.children <= last
}

// This has to follow each write to a gap, which may change the length of every section around it.
pub fn Frontier.note_write(edit self, layout: Layout, gap: SectionId) {
  if @progress.is_empty() { return }

  var id = gap
  while id != root {
    if id < @progress.size { @mark_stale(id) }
    id = layout.sections[id].start.section
  }

  @mark_stale(root)
}

// Passes each point that has become certain since the last call, and returns those points.
pub fn Frontier.advance(edit self, layout: Layout) -> List<Point> {
  proved require layout.is_valid()

  while @progress.size < layout.sections.size { @add_section(layout) }

  var passed = List<Point>()
  while @stale.last() is some(id) {
    if @next_certain(layout, id) is some(step) {
      @pass(layout, step)
      passed.push(step.point)
    } else {
      _ = @stale.pop()
      @progress[id].is_stale = false
    }
  }

  passed
}

fn Frontier.mark_stale(edit self, id: SectionId) {
  if @progress[id].is_stale { return }
  @progress[id].is_stale = true
  @stale.push(id)
}

// Starts on the next section, which may begin at a point that was passed before it was added.
fn Frontier.add_section(edit self, layout: Layout) {
  proved require layout.is_valid()

  id = @progress.size
  start = layout.sections[id].start
  var frame = if id == root { root_frame } else { Frame { start: any_length, end: any_length } }
  if @has_passed(layout, start.point()) { frame.start = layout.offset(start) }
  @progress.push(Progress { frame })
  @mark_stale(id)
}

// A point that's certain, and its position if none of its section's own items came before it.
data Step { point: Point, offset: Span }

// Tries each end of the run of points that haven't been passed in a section.
fn Frontier.next_certain(self, layout: Layout, id: SectionId) -> Step? {
  section = layout.sections[id]
  Progress { frame, front, back, .. } = @progress[id]
  last = section.child_ids.size - back
  if front > last { return none }

  first_offset = section.offset_in(frame, 0, front)
  if first_offset.is_exact() {
    return Step { point: Point { section: id, children: front }, offset: first_offset }
  }

  // A gap keeps the points before it from being certain by way of the section's end.
  if section.is_open { return none }
  last_offset = section.offset_in(frame, 0, last)
  if not last_offset.is_exact() { return none }
  Step { point: Point { section: id, children: last }, offset: last_offset }
}

// A point is where one child starts, and where the one before it ends.
fn Frontier.pass(edit self, layout: Layout, step: Step) {
  Point { section: id, children } = step.point
  if children == @progress[id].front { @progress[id].front += 1 } else { @progress[id].back += 1 }

  child_ids = layout.sections[id].child_ids
  if child_ids.get(children) is some(next) {
    @progress[next].frame.start = step.offset.plus(exactly(layout.sections[next].start.items))
    @mark_stale(next)
  }

  if child_ids.get(children - 1) is some(previous) {
    @progress[previous].frame.end = step.offset.plus(exactly(layout.sections[previous].start.items))
    @mark_stale(previous)
  }
}
