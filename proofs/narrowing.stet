// Why a place's range of positions only narrows.

part of layout

pub proof fn offsets_narrow(layout: Layout, earlier: Layout) {
  require layout.is_valid(), earlier.is_valid(), layout.follows(earlier)
  claim every place: Place {
    if earlier.has_place(place) {
      layout.has_place(place)
        and layout.offset_bounds(place).is_within(earlier.offset_bounds(place))
    }
  } by {
    offset_narrows(layout, earlier, place)
  }
}

proof fn offset_narrows(layout: Layout, earlier: Layout, place: Place) {
  require layout.is_tree(), earlier.is_tree(), earlier.has_place(place)
  require layout.follows_below(earlier, place.section + 1)
  claim layout.has_place(place)
  claim layout.offset_bounds(place).is_within(earlier.offset_bounds(place))

  Place { section: id, items, children } = place
  (now, then) = (layout.sections[id], earlier.sections[id])
  sides_narrow(now, then, items, children)
  climb_narrows(layout, earlier, id, now.sides_at(items, children), then.sides_at(items, children))
}

proof fn climb_narrows(layout: Layout, earlier: Layout, id: Int, now: Sides, then: Sides) {
  require layout.is_tree(), earlier.is_tree(), 0 <= id, layout.follows_below(earlier, id + 1)
  require now.before.is_within(then.before), now.after.is_within(then.after)
  claim layout.offset_from(id, now).is_within(earlier.offset_from(id, then))
  decreases id

  if id != root {
    Place { section: parent, items, children } = earlier.sections[id].start
    sides_narrow(layout.sections[parent], earlier.sections[parent], items, children)
    sides_narrow(layout.sections[parent], earlier.sections[parent], items, children + 1)
    climb_narrows(layout, earlier, parent, layout.in_parent(id, now), earlier.in_parent(id, then))
  }
}

proof fn sides_narrow(now: Section, then: Section, items: Int, children: Int) {
  require now.is_well_formed(), now.follows(then), 0 <= children <= then.children.size
  claim now.bounds_before(items, children).is_within(then.bounds_before(items, children))
  claim now.bounds_after(items, children).is_within(then.bounds_after(items, children))

  (child_bounds, earlier_bounds) = (now.children, then.children)

  // The old children have narrowed on both sides, and any new ones are where the gap was.
  totals.total_narrows(child_bounds, earlier_bounds, 0, children)
  totals.total_narrows(child_bounds, earlier_bounds, children, earlier_bounds.size)
  totals.total_splits(child_bounds, children, earlier_bounds.size, child_bounds.size)
  totals.total_is_possible(child_bounds, earlier_bounds.size, child_bounds.size)
}

proof fn allowed_narrows(layout: Layout, earlier: Layout, id: Int) {
  require layout.is_tree(), earlier.is_tree(), 0 <= id, layout.follows_below(earlier, id + 1)
  claim layout.allowed(id).is_within(earlier.allowed(id))
  decreases id

  if id != root {
    Place { section: parent, items, children } = earlier.sections[id].start
    sides_narrow(layout.sections[parent], earlier.sections[parent], items, children)
    sides_narrow(layout.sections[parent], earlier.sections[parent], items, children + 1)
    allowed_narrows(layout, earlier, parent)
  }
}

proof fn room_narrows(layout: Layout, earlier: Layout, gap: SectionId) {
  require layout.is_tree(), earlier.is_tree(), layout.follows_below(earlier, gap + 1)
  require layout.sections[gap].is_as_written(earlier.sections[gap])
  claim layout.room_bounds(gap).is_within(earlier.room_bounds(gap))

  was = earlier.sections[gap]
  sides_narrow(layout.sections[gap], was, was.item_count, was.children.size)
  allowed_narrows(layout, earlier, gap)
}
