// Why two fills can be swapped. The two orders number their new sections differently, but agree
// about every section that was there before.

part of layout

// The limits of each blank among some shapes.
spec fn limits_in(shapes: [Shape]) -> [Span] {
  claim result.size == blanks_in(shapes)

  last = shapes.last() else return []
  earlier = limits_in(shapes[..shapes.size - 1])
  if last is :blank(limits) { earlier + [limits] } else { earlier }
}

// Since a base layout, a gap has been filled with these shapes, and their blanks are untouched.
spec fn Layout.holds(self, gap: SectionId, shapes: [Shape], base: Layout) -> Bool {
  if not (gap < base.sections.size and gap < @sections.size) { return false }
  (section, was) = (@sections[gap], base.sections[gap])
  (written, count) = (was.written_of(shapes), was.children.size)
  was.is_open
    and section.is_open == (written.size < shapes.size)
    and section.limits.bounds() == was.limits.bounds().overlap(was.bound_by(shapes))
    and section.item_count == was.item_count + written.size - blanks_in(written)
    and section.children.size == count + blanks_in(written)
    and every at in count..section.children.size {
      limits_in(written).get(at - count) is some(limits) and section.children[at] == limits.bounds()
    }
}

proof fn new_limits(
  layout: Layout,
  id: SectionId,
  shapes: [Shape],
  places: [Place],
  earlier: Layout,
  to: Int,
) {
  require layout.wrote(id, shapes, places, earlier), 0 <= to <= shapes.size
  claim every n, limits in limits_in(shapes[..to]) {
    layout.sections.get(earlier.sections.size + n) is some(child) and child.limits == limits
  }

  decreases to

  if to > 0 { new_limits(layout, id, shapes, places, earlier, to - 1) }
}

// The layout that a fill makes holds that fill, and so does any later one that leaves it alone.
proof fn fill_is_held(
  later: Layout,
  layout: Layout,
  filling: Filling,
  earlier: Layout,
  base: Layout,
) {
  require layout.is_after(filling, earlier), not filling.is_merged
  require later.is_valid(), later.follows(layout)
  require filling.gap < base.sections.size,
    earlier.sections[filling.gap].is_as_written(base.sections[filling.gap])
  require later.sections[filling.gap].is_as_written(layout.sections[filling.gap])
  require every child in earlier.sections.size..layout.sections.size {
    later.sections[child].is_as_written(layout.sections[child])
  }

  claim later.holds(filling.gap, filling.shapes, base)

  written = earlier.written_of(filling)
  child_bounds = later.sections[filling.gap].children
  count = base.sections[filling.gap].children.size
  new_limits(layout, filling.gap, written, filling.places, earlier, written.size)
  prove every at in count..child_bounds.size {
    limits_in(written).get(at - count) is some(limits) and child_bounds[at] == limits.bounds()
  } by {
    child = earlier.sections.size + at - count
    prove later.sections[child].is_new()
      and later.is_in_parent(child)
      and later.sections[child].is_well_formed()
    prove later.length_in_parent(child) == child_bounds[at]
    prove later.sections[child].limits == layout.sections[child].limits
  }
}

// Of the sections in a base layout, one layout has written at least what another has.
spec fn Layout.includes(self, other: Layout, base: Layout) -> Bool {
  @follows(base) and other.follows(base) and every id, was in base.sections {
    @sections[id].includes(other.sections[id], was.children.size)
  }
}

spec fn Section.includes(self, other: Section, old_children: Int) -> Bool {
  (@is_as_written(other) or (other.is_open and other.item_count <= @item_count))
    and @limits.bounds().is_within(other.limits.bounds())
    and 0 <= old_children <= other.children.size <= @children.size
    and every at in old_children..other.children.size { @children[at] == other.children[at] }
}

// Then its sections' lengths are no wider, since they depend only on what has been written.
proof fn included_is_followed(layout: Layout, other: Layout, base: Layout, from: Int) {
  require layout.is_valid(), other.is_valid(), base.is_tree(), layout.includes(other, base)
  require 0 <= from <= base.sections.size
  claim every id in from..base.sections.size { layout.sections[id].follows(other.sections[id]) }
  decreases base.sections.size - from

  if from < base.sections.size {
    included_is_followed(layout, other, base, from + 1)
    (child_bounds, others) = (layout.sections[from].children, other.sections[from].children)
    prove every at in 0..base.sections[from].child_ids.size {
      child_bounds[at].is_within(others[at])
    } by {
      child = base.sections[from].child_ids[at]
      sides_narrow(layout.sections[child], other.sections[child], 0, 0)
    }
  }
}

// Two fills of different gaps in a base layout, one after the other, and the layouts that they
// make.
pub spec data TwoFills {
  base: Layout,
  first: Filling,
  once: Layout,
  second: Filling,
  twice: Layout,
}

pub spec fn TwoFills.is_valid(self) -> Bool {
  @once.is_after(@first, @base)
    and @twice.is_after(@second, @once)
    and @base.is_open(@second.gap)
    and @first.gap != @second.gap
    and not (@first.is_merged or @second.is_merged)
}

proof fn both_are_held(fills: TwoFills) {
  require fills.is_valid()

  spec base = fills.base
  spec twice = fills.twice
  claim base.is_valid() and twice.is_valid() and twice.follows(base)
  claim twice.holds(fills.first.gap, fills.first.shapes, base)
  claim twice.holds(fills.second.gap, fills.second.shapes, base)
  claim every id, was in base.sections {
    id == fills.first.gap or id == fills.second.gap or twice.sections[id].is_as_written(was)
  }

  follows_twice(twice, fills.once, base)

  // The second fill leaves the first in place.
  fill_is_held(twice, fills.once, fills.first, base, base)
  fill_is_held(twice, twice, fills.second, fills.once, base)
}

proof fn follows_twice(last: Layout, middle: Layout, first: Layout) {
  require last.follows(middle), middle.follows(first)
  claim last.follows(first)
}

pub spec fn Layout.fits(self, gap: SectionId, shapes: [Shape]) -> Bool {
  bounds_of(shapes).overlap(@room_bounds(gap)).is_possible()
}

// A fill that fits after another would have fitted before it.
pub proof fn second_fits_first(fills: TwoFills) {
  require fills.is_valid(), fills.once.fits(fills.second.gap, fills.second.shapes)
  require bounds_of(fills.second.shapes).is_possible()
  claim fills.base.fits(fills.second.gap, fills.second.shapes)

  room_narrows(fills.once, fills.base, fills.second.gap)
}

// If the second fill is made alone, the first still fits after it.
pub proof fn first_fits_second(fills: TwoFills, filling: Filling, alone: Layout) {
  require fills.is_valid(), alone.is_after(filling, fills.base), not filling.is_merged
  require filling.gap == fills.second.gap, filling.shapes == fills.second.shapes
  require bounds_of(fills.first.shapes).is_possible()
  claim alone.fits(fills.first.gap, fills.first.shapes)

  (base, twice, gap) = (fills.base, fills.twice, fills.first.gap)
  both_are_held(fills)
  fill_is_held(alone, alone, filling, base, base)
  prove twice.includes(alone, base)
  included_is_followed(twice, alone, base, 0)

  // With both made, the first one's section has a length that it's allowed.
  contents_are_allowed(twice, gap)
  allowed_narrows(twice, alone, gap)

  // That length is what was in the section already, and one that the first fill can have.
  was = alone.sections[gap]
  count = was.children.size
  child_bounds = twice.sections[gap].children
  written = base.written_of(fills.first)
  prove was.is_as_written(base.sections[gap])
  sides_narrow(twice.sections[gap], was, was.item_count, count)
  run_adds_up(fills.once, gap, written, fills.first.places, base, 0, written.size)
  totals.total_narrows(child_bounds, fills.once.sections[gap].children, count, child_bounds.size)
  totals.total_splits(child_bounds, 0, count, child_bounds.size)
  filled = was.bounds_written().plus(bounds_of(fills.first.shapes))
  if base.sections[gap].absorbs(fills.first.shapes) {
    prove twice.sections[gap].limits.bounds().is_within(filled)
    prove twice.allowed(gap).is_within(filled)
  } else {
    prove twice.sections[gap].bounds_after(was.item_count, count)
      .is_within(bounds_of(fills.first.shapes))
    prove twice.sections[gap].contents().is_within(filled)
  }

  parts_are_possible(was, was.item_count, count)
}

// They're the same two fills, in opposite orders.
pub spec fn TwoFills.is_swap_of(self, other: TwoFills) -> Bool {
  @is_valid()
    and other.is_valid()
    and identical(@base, other.base)
    and @first.gap == other.second.gap
    and @first.shapes == other.second.shapes
    and @second.gap == other.first.gap
    and @second.shapes == other.first.shapes
}

// Neither order leaves any wider a range or room than the other, so the two leave the same.
proof fn swap_follows(one: TwoFills, other: TwoFills) {
  require one.is_swap_of(other)
  claim one.twice.is_valid() and other.twice.is_valid()
  claim one.twice.follows_below(other.twice, one.base.sections.size)
  claim every id in 0..one.base.sections.size {
    one.twice.sections[id].is_as_written(other.twice.sections[id])
  }

  both_are_held(one)
  both_are_held(other)
  included_is_followed(one.twice, other.twice, one.base, 0)
}

proof fn swap_keeps_offset(one: TwoFills, other: TwoFills, place: Place) {
  require one.is_swap_of(other), place.section < one.base.sections.size, one.twice.has_place(place)
  claim one.twice.offset_bounds(place) == other.twice.offset_bounds(place)

  swap_follows(one, other)
  swap_follows(other, one)
  offset_narrows(other.twice, one.twice, place)
  offset_narrows(one.twice, other.twice, place)
}

proof fn swap_keeps_room(one: TwoFills, other: TwoFills, gap: SectionId) {
  require one.is_swap_of(other), gap < one.base.sections.size
  claim one.twice.room_bounds(gap) == other.twice.room_bounds(gap)

  swap_follows(one, other)
  swap_follows(other, one)
  room_narrows(one.twice, other.twice, gap)
  room_narrows(other.twice, one.twice, gap)
}

// The two orders agree about all that was there before.
pub proof fn swap_keeps_the_rest(one: TwoFills, other: TwoFills) {
  require one.is_swap_of(other)
  claim every place: Place {
    if one.base.has_place(place) {
      one.twice.offset_bounds(place) == other.twice.offset_bounds(place)
    }
  } by {
    both_are_held(one)
    swap_keeps_offset(one, other, place)  // The place is still there, so this applies.
  }

  claim every gap: SectionId {
    if one.base.is_open(gap) { one.twice.room_bounds(gap) == other.twice.room_bounds(gap) }
  } by {
    swap_keeps_room(one, other, gap)
  }

  claim one.twice.length_bounds() == other.twice.length_bounds() by {
    swap_follows(one, other)
    swap_keeps_offset(one, other, one.twice.end_of(root))
  }
}

// A gap has the same position and room as one in another layout.
pub spec fn Layout.agrees_on_gap(self, gap: SectionId, other: Layout, twin: SectionId) -> Bool {
  @is_open(gap)
    and other.is_open(twin)
    and @offset_bounds(@end_of(gap)) == other.offset_bounds(other.end_of(twin))
    and @room_bounds(gap) == other.room_bounds(twin)
}

// They also agree about what the fill that's first in one of them adds.
pub proof fn swap_keeps_the_new(one: TwoFills, other: TwoFills) {
  require one.is_swap_of(other)
  claim one.first.places == other.second.places by {
    written = one.base.written_of(one.first)
    places_agree(one, other, written.size)
  }

  claim every place in one.first.places {
    one.twice.offset_bounds(place) == other.twice.offset_bounds(place)
  } by {
    swap_keeps_offset(one, other, place)
  }

  claim one.first.gaps.size == other.second.gaps.size
  claim every gap in one.first.gaps { one.twice.is_open(gap) }
  claim every gap in other.second.gaps { other.twice.is_open(gap) }
  claim every n, gap in one.first.gaps {
    one.twice.agrees_on_gap(gap, other.twice, other.second.gaps[n])
  } by {
    if n < blanks_in(one.base.written_of(one.first)) {
      swap_keeps_new_gap(one, other, n)
    } else {
      swap_follows(one, other)
      swap_keeps_offset(one, other, one.twice.end_of(gap))
      swap_keeps_room(one, other, gap)
    }
  }
}

// The first few parts of the fill start at the same places.
proof fn places_agree(one: TwoFills, other: TwoFills, to: Int) {
  spec written = one.base.written_of(one.first)

  require one.is_swap_of(other), 0 <= to <= written.size

  claim every n in 0..to - blanks_in(written[..to]) {
    one.first.places.get(n) is some(place)
      and other.second.places.get(n) == place
      and place.section == one.first.gap
      and one.once.has_place(place)
  }

  claim every n in 0..blanks_in(written[..to]) {
    one.once.sections.get(one.base.sections.size + n) is some(child)
      and other.twice.sections.get(other.once.sections.size + n) is some(twin)
      and child.start == twin.start
  }

  decreases to

  if to > 0 { places_agree(one, other, to - 1) }
}

proof fn swap_keeps_new_gap(one: TwoFills, other: TwoFills, n: Int) {
  spec written = one.base.written_of(one.first)

  require one.is_swap_of(other), 0 <= n < blanks_in(written)

  claim n < one.first.gaps.size and n < other.second.gaps.size
  claim one.twice.agrees_on_gap(one.first.gaps[n], other.twice, other.second.gaps[n])

  gap = one.first.gap
  (left, right) = (one.first.gaps[n], other.second.gaps[n])
  swap_follows(one, other)
  swap_follows(other, one)
  new_limits(one.once, gap, written, one.first.places, one.base, written.size)
  new_limits(other.twice, gap, written, other.second.places, other.once, written.size)
  prove left == one.base.sections.size + n and right == other.once.sections.size + n
  prove one.once.sections[left].limits == limits_in(written)[n]
    and other.twice.sections[right].limits == limits_in(written)[n]
  prove one.twice.sections[left].is_new() and other.twice.sections[right].is_new()
  prove other.once.sections[gap].is_as_written(one.base.sections[gap])
  places_agree(one, other, written.size)
  twin_narrows(one.twice, other.twice, left, right)
  twin_narrows(other.twice, one.twice, right, left)
}

// For two new sections with the same limits, which are the same child of the same parent.
proof fn twin_narrows(layout: Layout, other: Layout, id: SectionId, twin: SectionId) {
  require layout.is_tree(), other.is_tree(), layout.has_parent(id), other.has_parent(twin)

  spec left = layout.sections[id]
  spec right = other.sections[twin]

  require left.is_new(), right.is_new(), left.limits == right.limits
  require left.start == right.start
  require layout.follows_below(other, left.start.section + 1)

  claim layout.room_bounds(id).is_within(other.room_bounds(twin))
  claim layout.offset_bounds(layout.end_of(id)).is_within(other.offset_bounds(other.end_of(twin)))

  Place { section: parent, items, children } = right.start
  allowed_narrows(layout, other, parent)
  sides_narrow(layout.sections[parent], other.sections[parent], items, children)
  sides_narrow(layout.sections[parent], other.sections[parent], items, children + 1)
  sides = left.sides_at(0, 0)
  climb_narrows(layout, other, parent, layout.in_parent(id, sides), other.in_parent(twin, sides))
}
