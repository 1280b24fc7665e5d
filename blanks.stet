// A sequence with blanks of unknown length, which are filled later, in any order, and possibly with
// more blanks.

pub module

part gaps, terms, rows, proofs/parts, proofs/rows, proofs/writes

import ./backlog {
  Backlog, Entry, as_entries, count_blanks, entries_of, first_blank_in, has_blank, replaced,
}
import ./bounds { Bounds, only, unlimited }
import ./layout { Ending, Filling, Layout, Place, SectionId, Shape }
import ./parts as given
import ./span
import ./watches { Turns, Watches, Write }

// The lengths from min to max, inclusive. A max of none means that there's no upper bound.
pub type Span = span.Span

// How many items a blank may hold in the end, counting those in any blanks inside it.
pub type Limits = given.Limits

// An `:item(value)` or a `:blank(limits)`.
pub type Part<T: Owned> = given.Part<T>

// Names a blank. It belongs to the sequences that have the id of the one that gave it out.
pub type Blank = backlog.Blank

// Names an item, even after it has been released. It belongs to sequences just as a Blank does.
pub type Item { internal readonly sequence_id: Int?, internal readonly place: Place }

Item is Equal

// An `:item(item)` or a `:blank(blank)`, for the calls that take either.
pub type Handle = item(Item) | blank(Blank)

internal fn Handle.place(self) -> Place {
  match self {
    :item(item) => item.place
    :blank(blank) => blank.place
  }
}

// Where an item or a blank can end up, counting from 0. A latest of none means that there's no
// upper bound.
pub data Position { earliest: i128, latest: i128? }

pub fn Position.is_certain(self) -> Bool { @latest == @earliest }

Position is Shown {
  fn text(self) -> Text {
    latest = @latest else return "{@earliest} or later"
    if @is_certain() { "{latest}" } else { "{@earliest} to {latest}" }
  }
}

// Something that was watched, and the position that it's certain to end up in.
pub data Collected { handle: Handle, position: i128 }

// The handles of the parts that one call added, in order.
pub data Added { items: List<Item>, blanks: List<Blank> }

// A call that can be refused.
pub type Call = fill | revise

// The lengths that a fill could come to or a revision allows, and those that its blank has room
// for. None is in both.
pub data Misfit { length: Span, room: Span, call: Call = :fill }

fn Misfit.offer(self) -> Text {
  match @call {
    :fill => "a fill of {@length}"
    :revise => "a revision to {@length}"
  }
}

pub type Refusal = other_sequence | not_open | too_short(Misfit) | too_long(Misfit)

Refusal is Shown {
  fn text(self) -> Text {
    match self {
      :other_sequence => "the blank belongs to another sequence"
      :not_open => "the blank isn't open"
      :too_short(misfit) => "{misfit.offer()} is too short for a blank that takes {misfit.room}"
      :too_long(misfit) => "{misfit.offer()} is too long for a blank that takes {misfit.room}"
    }
  }
}

fn span_of(limits: Limits) -> Span {
  Span { min: limits.min, max: limits.max.map(most => i128(most)) }
}

fn shape_of<T: Owned>(part: Part<T>) -> Shape {
  match part {
    :item(_) => :item
    :blank(limits) => :blank(span_of(limits))
  }
}

fn check_fit(call: Call, length: Span, room: Span) fails Refusal {
  misfit = Misfit { length, room, call }
  if length.max is some(most) and most < room.min { fail :too_short(misfit) }
  if room.max is some(most) and length.min > most { fail :too_long(misfit) }
}

// The backlog decides the order, and the layout decides lengths and positions.
pub type Sequence<T: Owned> {
  internal readonly id: Int?,
  backlog: Backlog<T>,
  internal readonly layout: Layout,
  // This is none until something is watched, so that other sequences stay small.
  watches: Box<Watches>? = none,
  // Every item, released or not, and every open blank, in order.
  internal readonly rows: ProofOnly<List<Row<T>>> = proof_only([]),
}
  // The backlog and the layout agree about the order.
  claim end_with(@rows, @backlog.entries()) and are_laid_out(@rows, @layout)
  // Every blank can still meet its limits. proved.stet says what follows from this.
  claim @layout.is_valid()
  // No call widens a range, or reopens a blank, though its gap is used again.
  claim every pub method { @narrows(old self) and @backlog.keeps_filled(old @backlog) }
  // No call moves an item or a blank in any way of finishing that's left.
  claim every pub method { @keeps_positions(old self) }
  // Items and blanks are in the same order in the tree of lengths as they end up in.
  claim @layout.starts_in_order()
  claim every pub method { @layout.keeps_order(old @layout) }
  // No watch can be missed, and only these two calls begin or end one.
  claim if @watches is some(watched) { watched.tracks(@layout) }
  claim every pub method except [watch, collect] { identical(@turns(), (old self).turns()) }
  // It keeps the id that it was made with.
  claim every pub method { @id == old @id }
  // Each open blank belongs to it, has a gap to itself, and starts where that does.
  claim every blank: Blank {
    if has_blank(@backlog.entries(), blank) {
      blank.sequence_id == @id and @layout.has_gap_at(blank.place)
    }
  }
  claim every a: Blank {
    every b: Blank {
      if has_blank(@backlog.entries(), a)
          and has_blank(@backlog.entries(), b)
          and a.gap_in(@layout) == b.gap_in(@layout) {
        a == b
      }
    }
  }
  // Each open gap but the root's has a blank.
  claim @backlog.covers(@layout)

// The id tells its handles from those of other sequences. A copy keeps it. All sequences that are
// made without one count as having the same id, which differs from every Int.
pub fn Sequence.new(id: Int? = none) -> Sequence<T> {
  claim result.id == id and result.entries().size == 0 and result.rows.size == 0
  claim result.turns().size == 0

  Sequence { id, backlog: Backlog.new(), layout: Layout.new() }
}

// Returns whether an item came from a sequence with this one's id, even if it has been released.
pub fn Sequence.owns_item(self, item: Item) -> Bool {
  claim never panics

  item.sequence_id == @id
}

// Returns whether a blank came from a sequence with this one's id, even if it has been filled.
pub fn Sequence.owns_blank(self, blank: Blank) -> Bool {
  claim never panics

  blank.sequence_id == @id
}

// Adds items and blanks at the end.
pub fn Sequence.extend(edit self, take parts: List<Part<T>>) -> ignorable Added {
  claim @has_added(result, old parts, old self)

  // The parts come last, each with its own handle, and nothing else moves.
  claim identical(@entries(), (old self).entries() + entries_of(old parts, result.blanks))
  claim identical(@rows, old @rows + rows_of(old parts, result.items, result.blanks))
  claim @keeps_released(old self)

  // The new blanks are bound by their own limits alone.
  claim @binds(result.blanks, old parts, unlimited()) and @refines(old self, none)

  shapes = parts.map(part => shape_of(part))
  placed = @layout.append(shapes)
  added = Added {
    items: placed.items.map(place => Item { sequence_id: @id, place }),
    blanks: @backlog.append(parts, placed.gaps, @layout, @id),
  }

  spec filling = layout.appending(shapes, placed.items, placed.gaps)
  tell_watches(
    edit @watches,
    @layout,
    layout.root,
    proof_only(Write { filling, earlier: old @layout }),
  )

  proof {
    write_keeps_rules(@layout, @backlog, added.blanks, filling, old self)
    appended_rooms(@layout, old parts, shapes, placed, old @layout)
    shapes_keep_count(old parts, shapes, shapes.size)
    rows_are_entries(old parts, added.items, added.blanks)
    extend_keeps_layout(@layout, @rows, old parts, added, filling, old @layout)
  }

  @rows = proof_only(@rows + rows_of(old parts, added.items, added.blanks))
  added
}

// Adds an item at the end.
pub fn Sequence.append(edit self, take value: T) -> ignorable Item {
  claim identical(@entries(), (old self).entries() + [Entry<T>.item(old value)])
  claim identical(@rows, old @rows + [Row<T>.item(result, old value)])
    and @has_handle(:item(result))
  claim @layout.is_in_order(result.place)
  claim @keeps_released(old self) and @refines(old self, none)

  @extend([:item(value)]).items[0]
}

// Adds a blank at the end.
pub fn Sequence.append_blank(edit self, limits: Limits = Limits {}) -> Blank {
  claim identical(@entries(), (old self).entries() + [Entry<T>.blank(result)])
  claim identical(@rows, old @rows + [Row<T>.blank(result)])
  claim not has_blank((old self).entries(), result)
  claim @room_of(result) == Bounds { min: limits.min, max: limits.max }
  claim @keeps_released(old self) and @refines(old self, none)

  @extend([:blank(limits)]).blanks[0]
}

// Replaces an open blank with items and further blanks, which its limits then bind together. It's
// refused, and changes nothing, if the blank belongs to another sequence, or there would be no way
// left to keep every blank's limits.
pub fn Sequence.fill(edit self, blank: Blank, take parts: List<Part<T>>) -> ignorable Added
    fails Refusal {
  spec length = given.length_of(old parts)
  claim succeeds == (old self).can_take(blank, length)
  claim if fails refusal { refusal.is_true_of(:fill, blank, length, old self) }
  claim if fails { identical(self, old self) }

  // The parts take the blank's place, each with its own handle, and nothing else moves.
  claim if succeeds {
    @has_added(result, old parts, old self) and @backlog.is_filled(blank)
  }

  claim if succeeds { @has_replaced(blank, old parts, result, old self) }
  claim @keeps_released(old self)

  // The new blanks are bound by their own limits, and all the parts by those of the old one.
  claim if succeeds { @binds(result.blanks, old parts, (old self).room_of(blank)) }
  claim if succeeds {
    @refines(old self, blank) and @adds_up(result, blank, old self)
  }

  gap = @open_gap_of(blank)
  shapes = parts.map(part => shape_of(part))
  proof shapes_keep_length(parts, shapes)
  check_fit(:fill, layout.length_of(shapes), @layout.room(gap))

  placed = @layout.fill(gap, shapes)
  added = Added {
    items: placed.items.map(place => Item { sequence_id: @id, place }),
    blanks: @backlog.fill(blank, parts, placed.gaps, @layout),
  }

  spec filling = Filling { gap, shapes, places: placed.items, gaps: placed.gaps }
  tell_watches(edit @watches, @layout, gap, proof_only(Write { filling, earlier: old @layout }))

  proof {
    write_keeps_rules(@layout, @backlog, added.blanks, filling, old self)
    new_rooms(@layout, old parts, filling, old @layout)
    totals_by_gap(@layout, added.blanks, placed.gaps)
    fill_keeps_entries(@rows, (old self).entries(), blank, old parts, added, old @layout)
    cut = row_of(@rows, blank)
    fill_keeps_layout(@layout, @rows, cut, old parts, added, filling, old @layout)
  }

  @rows = proof_only(with_filling(@rows, blank, rows_of(old parts, added.items, added.blanks)))
  added
}

// Gives an open blank new limits, on all that ends up in it. It stays open, and keeps its handle.
// Its earlier limits go on binding it, as do those around it, so its room can only narrow. It's
// refused, and changes nothing, for the same reasons as a fill.
pub fn Sequence.revise(edit self, blank: Blank, limits: Limits = Limits {}) fails Refusal {
  spec allowed = Bounds { min: limits.min, max: limits.max }
  claim succeeds == (old self).can_take(blank, allowed)
  claim if fails refusal { refusal.is_true_of(:revise, blank, allowed, old self) }
  claim if fails { identical(self, old self) }

  // Every blank stays open, with its handle and its place, and nothing is ready to release early.
  claim identical(@backlog, old @backlog) and identical(@rows, old @rows)

  // It's left with just what the limits allow of its room, and there's no new way of finishing.
  claim if succeeds {
    @room_of(blank) == allowed.overlap((old self).room_of(blank))
  }

  claim @refines(old self, none)

  // Each way of finishing that keeps the new limits is left, so no range narrows more than it must.
  claim every ending: Ending {
    if (old @layout).is_ending_with(blank.gap_in(old @layout), allowed, ending.lengths) {
      @is_ending(ending)
    }
  }

  // Revisions don't pile up.
  claim @layout.goes_on(blank.gap_in(@layout), old @layout, blank.gap_in(old @layout))

  gap = @open_gap_of(blank)
  (length, room) = (span_of(limits), @layout.room(gap))
  check_fit(:revise, length, room)

  // A room only narrows, so limits that rule out none of it never will, and needn't be kept.
  if room.overlap(length) == room { return }

  @layout.revise(gap, length)
  spec filling = (old @layout).revising(gap, length)
  tell_watches(edit @watches, @layout, gap, proof_only(Write { filling, earlier: old @layout }))

  proof {
    layout.revised_gap_is_found(@layout, filling, old @layout, blank.place)
    write_keeps_rules(@layout, @backlog, [blank], filling, old self)
    layout.new_room(@layout, filling, old @layout, 0)
    layout.revision_keeps_endings(@layout, filling, old @layout)
    layout.installment_goes_on(@layout, filling, old @layout)
    revision_keeps_layout(@layout, @rows, filling, old @layout)
  }
}

// The gap of a blank that's to be filled or revised.
fn Sequence.open_gap_of(self, blank: Blank) -> SectionId fails Refusal {
  claim succeeds == has_blank(@entries(), blank)
  claim if succeeds {
    result == blank.gap_in(@layout) and @room_of(blank).is_possible()
  }

  if not @owns_blank(blank) { fail :other_sequence }
  if not @backlog.is_open(blank) { fail :not_open }
  proof layout.room_is_possible(@layout, blank.gap_in(@layout))
  @gap_of(blank)
}

// Every write has to call this, and its proof starts from `write_keeps_rules`. It can't be a
// method, since a sequence's claims don't hold partway through a write.
fn tell_watches(
  edit watches: Box<Watches>?,
  tree: Layout,
  gap: SectionId,
  write: ProofOnly<Write>,
) {
  proved require tree.is_after(write.filling, write.earlier) and write.filling.gap == gap
  proved require if watches is some(watched) { watched.tracks(write.earlier) }

  if edit watches is some(watched) { watched.note_write(tree, gap, write) }
}

// Takes out the items before the first open blank. Each item is released once, in its final order.
pub fn Sequence.release(edit self) -> List<T> {
  claim identical((old self).entries(), as_entries(result) + @entries())
  claim @entries().first() is not some(:item(_))
  claim identical(@layout, old @layout) and @refines(old self, none)

  // An item's position is its index among all that have been released.
  spec first = (old self).released_count()
  claim identical(@rows, old @rows) and @released_count() == first + result.size
  claim every n, value in result {
    @rows[first + n] is :item(item, own)
      and identical(own, value)
      and @range_of(:item(item)) == only(first + n)
  }

  proof prefix_is_certain(@rows, @layout)
  @backlog.release()
}

// Returns the first open blank, which holds back all that follows it, or none if no blank is open.
pub fn Sequence.blocker(self) -> Blank? {
  claim result == first_blank_in(@entries())

  @backlog.first_blank()
}

// Returns the earliest and latest position that an item can end up in. Later calls never widen it.
// It panics if the item belongs to another sequence, which `owns_item` can tell you first.
pub fn Sequence.position(self, item: Item) -> Position {
  claim result.earliest == @range_of(:item(item)).min
    and result.latest == @range_of(:item(item)).max
  claim item.sequence_id == @id

  @check_owner(:item(item))
  offset = @layout.offset(item.place)
  Position { earliest: offset.min, latest: offset.max }
}

// The same for a blank, open or filled: where its first item goes, or would go if it had any.
pub fn Sequence.blank_position(self, blank: Blank) -> Position {
  claim result.earliest == @range_of(:blank(blank)).min
  claim result.latest == @range_of(:blank(blank)).max
  claim @has_handle(:blank(blank))

  @check_owner(:blank(blank))
  offset = @layout.offset(blank.place)
  Position { earliest: offset.min, latest: offset.max }
}

// Returns the blank to chase, or none if the position is certain. Of the open blanks before the
// item or blank, it's the last whose own position is certain. It panics as `position` does.
pub fn Sequence.waiting_on(self, handle: Handle) -> Blank? {
  claim @has_handle(handle) and (result is none) == @range_of(handle).is_exact()
  claim if result is some(blank) {
    @is_certain_before(blank, handle) and every other: Blank {
      if @is_certain_before(other, handle) and other != blank { @is_before(other, :blank(blank)) }
    }
  }

  // So there's something that the blank's worker can still decide.
  claim if result is some(blank) { not @room_of(blank).is_exact() }

  @check_owner(handle)
  proof layout.places_are_points(@layout)
  proof layout.gaps_are_at_places(@layout)
  @blank_with(try @layout.holdup(handle.place()))
}

// Has `collect` return an item or a blank once its position is certain, which it may be already.
// It does nothing if that's watched already, and panics as `position` does.
pub fn Sequence.watch(edit self, handle: Handle) {
  claim @has_handle(handle) and @only_watches_differ(old self)
  claim watches.has_begun(@turns(), handle, (old self).turns())

  @check_owner(handle)
  var watched = @watches.take() else Box.of(Watches.new())
  watched.add(@layout, handle)
  @watches = watched
}

// Returns all that's watched and has a certain position, and stops watching it. It's in order of
// position, and then of when each watch began.
pub fn Sequence.collect(edit self) -> List<Collected> {
  claim @only_watches_differ(old self)
  claim watches.has_collected(@turns(), result, @layout, (old self).turns())

  if edit @watches is some(watched) { watched.collect(@layout) } else { [] }
}

// A handle whose place isn't here is from another sequence too, though it has the same id.
fn Sequence.check_owner(self, handle: Handle) {
  claim @has_handle(handle)

  has_place = @layout.contains(handle.place())
  match handle {
    :item(item) => if not (@owns_item(item) and has_place) {
      panic("the item belongs to another sequence")
    }
    :blank(blank) => if not (@owns_blank(blank) and has_place) {
      panic("the blank belongs to another sequence")
    }
  }
}

// Returns how many items would fill a blank now, or none if it isn't open or belongs to another
// sequence. That can be narrower than its own limits, because of those of the blanks around it.
pub fn Sequence.room(self, blank: Blank) -> Span? {
  claim (result is not none) == has_blank(@entries(), blank)
  claim if result is some(room) { room.bounds() == @room_of(blank) }

  if @backlog.is_open(blank) { @layout.room(@gap_of(blank)) } else { none }
}

// Returns how long the sequence can end up if nothing more is appended, counting released items.
pub fn Sequence.length(self) -> Span {
  claim result.bounds() == @lengths()

  @layout.length()
}
