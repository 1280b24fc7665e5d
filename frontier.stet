// Finds the positions that have become certain, without going back over those that haven't.
//
// A position in a section is certain for one of three reasons. The section's start is certain, and
// so is every length up to the position. Or its end is, and every length from the position on. Or
// both are, and its children have to be as short, or as long, as they can to fit between them. So
// what's uncertain in a section is one run, which only shrinks, and just its ends need checking.

part of layout

// The places in a section that follow the same number of its children. Only items lie between
// them, so they all become certain at once.
pub data Point { section: SectionId, children: Size }

pub fn Place.point(self) -> Point { Point { section: @section, children: @children } }

// What has been found out about one section.
type Progress {
  // Each end is `any_length` until it's found to be certain.
  frame: Frame,
  // How many of its first points have been passed as certain, and how many of its last.
  front: Size = 0,
  back: Size = 0,
  is_stale: Bool = false,
}

pub type Frontier {
  // This is empty until the first `advance`, so a frontier that isn't used costs nothing.
  progress: List<Progress>,
  // The sections that may have more points to pass.
  stale: List<SectionId>,
}

pub fn Frontier.new() -> Frontier {
  claim result.is_unused()

  Frontier { progress: [], stale: [] }
}

// Returns whether an `advance` has found a point to be certain.
pub fn Frontier.has_passed(self, layout: Layout, point: Point) -> Bool {
  proved require layout.is_valid()
  claim result == @is_past(layout, point.section, point.children)

  progress = @progress.get(point.section) else return false
  last = layout.nodes[point.section].child_ids.size
  point.children < progress.front or last - progress.back < point.children <= last
}

// This has to follow each write to a gap, which may change the length of every section around it.
// Wrappers can be skipped, since their points only become certain when one of their ends does.
pub fn Frontier.note_write(edit self, layout: Layout, gap: SectionId) {
  proved require layout.is_valid() and gap < layout.section_count() and @lists_stale()
  claim @has_noted(layout, gap, old self)

  if @progress.is_empty() { return }

  var id = gap
  while id != root {
    invariant every outer, progress in @progress {
      if layout.disturbs(gap, outer) { progress.is_stale or layout.disturbs(id, outer) }
    }

    decreases id

    if id < @progress.size { @mark_stale(id) }
    proof way_disturbs_nothing(layout, id, layout.shortcuts.get(id).top)
    id = layout.next_up(id)
  }

  @mark_stale(root)
}

// Passes each point that has become certain since the last call, and returns those points.
pub fn Frontier.advance(edit self, layout: Layout) -> List<Point> {
  proved require layout.is_valid() and @tracks(layout)
  claim @tracks(layout) and @has_gained(result, layout, old self)
  claim every point: Point {
    if layout.has_point(point) {
      @is_past(layout, point.section, point.children)
        == layout.is_certain(point.section, point.children)
    }
  }

  while @progress.size < layout.nodes.size {
    invariant @tracks(layout) and @has_gained([], layout, old self)

    @add_section(layout)
  }

  var passed = List<Point>()
  while @stale.last() is some(id) {
    invariant @tracks(layout) and @progress.size == layout.sections.size
    invariant @has_gained(passed, layout, old self)  // Each point is recorded as it's passed.

    if @next_certain(layout, id) is some(step) {
      @pass(layout, step)
      passed.push(step.point)
    } else {
      _ = @stale.pop()
      @progress[id].is_stale = false
    }
  }

  proof nothing_is_missed(self, layout)
  passed
}

fn Frontier.mark_stale(edit self, id: SectionId) {
  proved require id < @progress.size and @lists_stale()
  claim @only_marked(old self) and @progress[id].is_stale

  if @progress[id].is_stale { return }
  @progress[id].is_stale = true
  @stale.push(id)
}

// Starts on the next section, which may begin at a point that was passed before it was added.
fn Frontier.add_section(edit self, layout: Layout) {
  proved require layout.is_valid() and @tracks(layout) and @progress.size < layout.sections.size
  claim @tracks(layout) and @has_gained([], layout, old self)

  id = @progress.size
  proof if id != root { ends_are_points(layout, id) }
  proof ends_fit(layout, id)
  start = layout.nodes[id].start
  var frame = if id == root { root_frame } else { Frame { start: any_length, end: any_length } }
  if @has_passed(layout, start.point()) { frame.start = layout.offset(start) }
  @progress.push(Progress { frame })
  @mark_stale(id)
}

// A point that's certain, and its position if none of its section's own items came before it.
data Step { point: Point, offset: Span }

// Tries each end of the run of points that haven't been passed in a section.
fn Frontier.next_certain(self, layout: Layout, id: SectionId) -> Step? {
  proved require layout.is_valid() and id < @progress.size and @tracks(layout)
  claim if result is none { @progress[id].is_at_rest(layout.sections[id]) }
  claim if result is some(step) { step.point.section == id and @can_pass(layout, step) }

  node = layout.nodes[id]
  Progress { frame, front, back, .. } = @progress[id]
  last = node.child_ids.size - back
  if front > last { return none }

  proof frame_is_sound(layout, id, frame, front)
  proof frame_is_sound(layout, id, frame, last)
  proof node_rests(layout, id, @progress[id])
  first_offset = node.offset_in(frame, 0, front)
  if first_offset.is_exact() {
    return Step { point: Point { section: id, children: front }, offset: first_offset }
  }

  // A gap keeps the points before it from being certain by way of the section's end.
  if node.is_open { return none }
  last_offset = node.offset_in(frame, 0, last)
  if not last_offset.is_exact() { return none }
  Step { point: Point { section: id, children: last }, offset: last_offset }
}

// A point is where one child starts, and where the one before it ends.
fn Frontier.pass(edit self, layout: Layout, step: Step) {
  proved require layout.is_valid() and @tracks(layout) and @progress.size == layout.sections.size
  proved require @can_pass(layout, step) and @progress[step.point.section].is_stale
  claim @tracks(layout) and @progress.size == layout.sections.size
  claim @has_gained([step.point], layout, old self)

  Point { section: id, children } = step.point
  if children == @progress[id].front { @progress[id].front += 1 } else { @progress[id].back += 1 }

  child_ids = layout.nodes[id].child_ids
  if child_ids.get(children) is some(next) {
    proof ends_are_points(layout, next)
    @progress[next].frame.start = step.offset.plus(exactly(layout.nodes[next].start.items))
    @mark_stale(next)
  }

  if child_ids.get(children - 1) is some(previous) {
    proof ends_are_points(layout, previous)
    @progress[previous].frame.end = step.offset.plus(exactly(layout.nodes[previous].start.items))
    @mark_stale(previous)
  }
}

// The claims are written in terms of these definitions, which are never compiled.

pub spec fn Layout.has_point(self, point: Point) -> Bool {
  point.section < @sections.size and point.children <= @child_count(point.section)
}

pub spec fn Frontier.is_unused(self) -> Bool { @progress.size == 0 and @stale.size == 0 }

pub spec fn Frontier.is_past(self, layout: Layout, id: Int, children: Int) -> Bool {
  progress = @progress.get(id) else return false
  last = layout.child_count(id)
  children < progress.front or last - progress.back < children <= last
}

// What it has found out is true of a layout, and only its stale sections can have more to find.
pub spec fn Frontier.tracks(self, layout: Layout) -> Bool {
  @progress.size <= layout.sections.size
    and @lists_stale()
    and (every id, progress in @progress { progress.is_true_of(layout, id) })
    and (every id, progress in @progress {
      progress.is_stale or progress.is_at_rest(layout.sections[id])
    })
    and (every id in 0..@progress.size {
      every children in 0..=layout.child_count(id) {
        if @is_past(layout, id, children) { layout.is_certain(id, children) }
      }
    })
    and every id in 1..layout.sections.size { @has_told(layout, id) }
}

// The list has just the sections that are marked, once each.
pub spec fn Frontier.lists_stale(self) -> Bool {
  (every j, id in @stale {
    id < @progress.size and @progress[id].is_stale and every i in 0..j { @stale[i] != id }
  }) and every id, progress in @progress { not progress.is_stale or @stale.has(id) }
}

spec fn Progress.is_true_of(self, layout: Layout, id: Int) -> Bool {
  section = layout.sections.get(id) else return false
  @front + @back <= section.children.size + 1
    and (@back == 0 or not section.is_open)
    and layout.ends(id).is_within(@frame.ends())
    and (id != root or @frame.start.is_exact())
}

spec fn Ends.is_within(self, outer: Ends) -> Bool {
  @start.is_within(outer.start) and @end.is_within(outer.end)
}

spec fn Progress.is_at_rest(self, section: Section) -> Bool {
  @is_stuck(section) or @awaits_an_end(section)
}

// Each point that's left is a fixed distance from an end that it doesn't know, as in a wrapper.
spec fn Progress.awaits_an_end(self, section: Section) -> Bool {
  last = section.children.size - @back
  (has_start, has_end) = (@frame.start.is_exact(), @frame.end.is_exact())
  not section.is_open
    and @front <= last
    and not (has_start and has_end)
    and (not has_start or section.bounds_after(0, @front).is_exact())
    and (not has_end or section.bounds_before(0, last).is_exact())
}

// By its own frame, there's no point for it to pass next.
spec fn Progress.is_stuck(self, section: Section) -> Bool {
  last = section.children.size - @back
  @front > last
    or (not @frame.settles(section, @front)
      and (section.is_open or not @frame.settles(section, last)))
}

spec fn Frame.settles(self, section: Section, children: Int) -> Bool {
  @ends().offset(section.sides_at(0, children)).is_exact()
}

// A section knows of each of its ends that has been passed in its parent.
spec fn Frontier.has_told(self, layout: Layout, id: Int) -> Bool {
  section = layout.sections.get(id) else return false
  Place { section: parent, children, .. } = section.start
  progress = @progress.get(id) else return not @is_past(layout, parent, children + 1)
  (progress.frame.start.is_exact() or not @is_past(layout, parent, children))
    and (progress.frame.end.is_exact() or not @is_past(layout, parent, children + 1))
}

spec fn Frontier.can_pass(self, layout: Layout, step: Step) -> Bool {
  Point { section: id, children } = step.point
  progress = @progress.get(id) else return false
  last = layout.child_count(id) - progress.back
  progress.front <= last
    and (children == progress.front or (children == last and not layout.is_open(id)))
    and step.offset.is_exact()
    and step.offset.bounds() == layout.offset_at(id, 0, children)
}

// It has passed just what an earlier frontier had, and these points.
pub spec fn Frontier.has_gained(self, points: [Point], layout: Layout, earlier: Frontier) -> Bool {
  every point: Point {
    @is_past(layout, point.section, point.children)
      == (earlier.is_past(layout, point.section, point.children) or points.has(point))
  }
}

// It differs from an earlier frontier only in having more stale sections.
spec fn Frontier.only_marked(self, earlier: Frontier) -> Bool {
  @lists_stale() and @progress.size == earlier.progress.size and every id, was in earlier.progress {
    @progress[id] == was or @progress[id] == Progress { ..was, is_stale: true }
  }
}

// A section is another, or is inside one of its children that it doesn't wrap.
spec fn Layout.disturbs(self, id: Int, outer: Int) -> Bool {
  id == outer
    or (@branch(id, outer) is some(at)
      and @sections.get(outer) is some(section)
      and not section.wraps(at))
}

pub spec fn Frontier.has_noted(self, layout: Layout, gap: SectionId, earlier: Frontier) -> Bool {
  @only_marked(earlier)
    and every id, progress in @progress { progress.is_stale or not layout.disturbs(gap, id) }
}
