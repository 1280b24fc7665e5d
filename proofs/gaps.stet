// Why an open blank's gap can always be found from the place where it starts.

part of layout

// A write leaves the gaps of the other blanks where they were.
pub spec fn Layout.keeps_other_gaps(self, filling: Filling, earlier: Layout) -> Bool {
  every place: Place {
    if earlier.has_gap_at(place) and earlier.gap_from(place) != filling.gap {
      @has_gap_at(place)
        and @gap_from(place) == earlier.gap_from(place)
        and not filling.gaps.has(place.section)
        and not filling.gaps.has(@gap_from(place))
    }
  }
}

pub proof fn other_gaps_stay(layout: Layout, filling: Filling, earlier: Layout) {
  require layout.is_after(filling, earlier)
  claim layout.keeps_other_gaps(filling, earlier)
}

// The revised blank's gap stays where it was too, or else is a new child that starts there.
pub proof fn revised_gap_is_found(layout: Layout, filling: Filling, earlier: Layout, place: Place) {
  require layout.is_after(filling, earlier), filling.is_revision()
  require earlier.has_gap_at(place), earlier.gap_from(place) == filling.gap
  claim filling.places.size == 0 and filling.gaps == [layout.gap_from(place)]
  claim layout.has_gap_at(place)

  prove blanks_in(filling.shapes) == 1

  if filling.gap != place.section { prove layout.is_in_parent(filling.gap) }
}

// In any ending, a gap starts at its blank's place.
pub proof fn gap_starts_at_place(layout: Layout, place: Place, lengths: [Int]) {
  require layout.is_valid(), layout.has_gap_at(place)
  claim layout.final_position(place, lengths) == layout.gap_start(layout.gap_from(place), lengths)
}

// So one is certain just when the other is, and the same gaps come before both.
pub proof fn gaps_are_at_places(layout: Layout) {
  require layout.is_valid()
  claim every place: Place {
    if layout.has_gap_at(place) { layout.gap_is_at(place) }
  } by {
    if layout.has_gap_at(place) { gap_is_at_place(layout, place) }
  }
}

pub spec fn Layout.gap_is_at(self, place: Place) -> Bool {
  gap = @gap_from(place)
  @has_certain_gap(gap) == @offset_bounds(place).is_exact() and every other: SectionId {
    @precedes(other, gap, @child_count(gap)) == @precedes(other, place.section, place.children)
  }
}

proof fn gap_is_at_place(layout: Layout, place: Place) {
  require layout.is_valid(), layout.has_gap_at(place)
  claim layout.gap_is_at(place)

  gap = layout.gap_from(place)
  place_is_point(layout, place)
  if gap != place.section {
    ends_fit(layout, gap)
    offset_is_framed(layout, gap, 0, 0)
  }
}
