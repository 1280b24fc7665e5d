// Laws about several calls. This file is only here for its proofs, and users can't import it.

part proofs/limits, proofs/order, proofs/output

import ./backlog { Entry, count_blanks, entries_of, has_blank, replaced }
import ./blanks { Added, Blank, Handle, Item, Limits, Part, Position, Row, Sequence, total_length }
import ./bounds { Bounds, only }
import ./layout { Ending, Filling, Packing, TwoFills }
import ./parts as given

pub data Fill { blank: Blank, parts: List<Part<Int>> }

// Two fills that are accepted in one order are accepted in the other.
pub fn fills_fit_either_way(sequence: Sequence<Int>, a: Fill, b: Fill) -> Bool {
  proved require has_blank(sequence.entries(), a.blank) and has_blank(sequence.entries(), b.blank)
  proved require a.blank != b.blank
  claim result

  var one = copy sequence, other = copy sequence
  a_first = one.fill(a.blank, a.parts) catch _ { return true }
  spec once = one.layout
  b_second = one.fill(b.blank, b.parts) catch _ { return true }
  spec fills = TwoFills {
    base: sequence.layout,
    first: a.filling(a_first, sequence.layout),
    once,
    second: b.filling(b_second, sequence.layout),
    twice: one.layout,
  }

  proof layout.second_fits_first(fills)
  b_first = other.fill(b.blank, b.parts) catch _ { return false }
  proof layout.first_fits_second(fills, b.filling(b_first, sequence.layout), other.layout)
  _ = other.fill(a.blank, a.parts) catch _ { return false }
  true
}

// Two fills leave the same items and blanks in the same order, whichever is made first.
pub fn fills_commute(sequence: Sequence<Int>, a: Fill, b: Fill) -> ProofOnly<Bool> {
  proved require has_blank(sequence.entries(), a.blank) and has_blank(sequence.entries(), b.blank)
  proved require a.blank != b.blank
  claim if succeeds { result }

  var one = copy sequence, other = copy sequence
  a_first = one.fill(a.blank, a.parts).blanks
  b_second = one.fill(b.blank, b.parts).blanks
  b_first = other.fill(b.blank, b.parts).blanks
  a_second = other.fill(a.blank, a.parts).blanks
  proof two_fills(sequence.entries(), a, a_first, b, b_second)
  proof two_fills(sequence.entries(), b, b_first, a, a_second)
  proof_only(outline(one.entries()) == outline(other.entries()))
}

// They also leave the same positions, for items and blanks alike, and the same rooms and length.
pub fn fills_leave_the_same_answers(sequence: Sequence<Int>, a: Fill, b: Fill) -> ProofOnly<Bool> {
  proved require has_blank(sequence.entries(), a.blank) and has_blank(sequence.entries(), b.blank)
  proved require a.blank != b.blank
  claim if succeeds { result }

  var one = copy sequence, other = copy sequence
  a_first = one.fill(a.blank, a.parts)
  b_first = other.fill(b.blank, b.parts)
  spec (after_a, after_b) = (one.layout, other.layout)

  // Neither fill has moved the other's gap. These steps make the proof much quicker.
  prove b.blank.gap_in(after_a) == b.blank.gap_in(sequence.layout)
  prove a.blank.gap_in(after_b) == a.blank.gap_in(sequence.layout)  // The same, the other way.
  b_second = one.fill(b.blank, b.parts)
  a_second = other.fill(a.blank, a.parts)
  spec ab = TwoFills {
    base: sequence.layout,
    first: a.filling(a_first, sequence.layout),
    once: after_a,
    second: b.filling(b_second, sequence.layout),
    twice: one.layout,
  }

  spec ba = TwoFills {
    base: sequence.layout,
    first: b.filling(b_first, sequence.layout),
    once: after_b,
    second: a.filling(a_second, sequence.layout),
    twice: other.layout,
  }

  prove ab.is_valid()
  prove ba.is_valid()  // The same, for the other order.
  proof old_answers_agree(one, other, sequence, ab, ba)
  proof new_answers_agree(one, a_first, other, a_second, a, ab, ba)
  proof new_answers_agree(other, b_first, one, b_second, b, ba, ab)
  proof_only(
    agree_on_old(one, other, sequence)
      and agree_on_new(one, a_first, other, a_second)
      and agree_on_new(other, b_first, one, b_second)
  )
}

spec fn agree_on_old(one: Sequence<Int>, other: Sequence<Int>, earlier: Sequence<Int>) -> Bool {
  opaque

  one.lengths() == other.lengths()
    and (every handle: Handle {
      if earlier.has_handle(handle) { one.range_of(handle) == other.range_of(handle) }
    })
    and every blank: Blank {
      if has_blank(earlier.entries(), blank) and has_blank(one.entries(), blank) {
        one.room_of(blank) == other.room_of(blank)
      }
    }
}

// For the handles that one fill returned in each of two sequences.
spec fn agree_on_new(
  one: Sequence<Int>,
  in_one: Added,
  other: Sequence<Int>,
  in_other: Added,
) -> Bool {
  opaque

  in_one.items.size == in_other.items.size
    and in_one.blanks.size == in_other.blanks.size
    and (every n, item in in_one.items {
      one.range_of(:item(item)) == other.range_of(:item(in_other.items[n]))
    })
    and every n, blank in in_one.blanks {
      one.range_of(:blank(blank)) == other.range_of(:blank(in_other.blanks[n]))
        and one.room_of(blank) == other.room_of(in_other.blanks[n])
    }
}

// The entries without their blanks' handles, which do depend on the order of the calls.
spec fn outline(entries: [Entry<Int>]) -> [Int?] {
  entries.map(entry => if entry is :item(value) { some(value) } else { none })
}

pub type Change =
  | extend(List<Part<Int>>)
  | fill(Blank, List<Part<Int>>)
  | revise(Blank, Limits)
  | release
  | watch(Handle)
  | collect

fn apply(edit sequence: Sequence<Int>, change: Change) {
  claim sequence.narrows(old sequence) and sequence.keeps_positions(old sequence)
  claim sequence.layout.keeps_order(old sequence.layout)
  claim if change is not :collect {
    every handle: Handle {
      sequence.turns().has(handle)
        == ((old sequence).turns().has(handle) or change == :watch(handle))
    }
  }

  match change {
    :extend(parts) => _ = sequence.extend(parts)
    :fill(blank, parts) => _ = sequence.fill(blank, parts) catch _ { return }
    :revise(blank, limits) => sequence.revise(blank, limits) catch _ { return }
    :release => _ = sequence.release()
    :watch(handle) => sequence.watch(handle)
    :collect => _ = sequence.collect()
  }
}

fn position_of(sequence: Sequence<Int>, handle: Handle) -> Position {
  claim handle.sequence_id() == sequence.id
  claim result.earliest == sequence.range_of(handle).min
    and result.latest == sequence.range_of(handle).max

  match handle {
    :item(item) => sequence.position(item)
    :blank(blank) => sequence.blank_position(blank)
  }
}

// An item's or a blank's range only narrows, whatever is done to the sequence.
pub fn range_only_narrows(edit sequence: Sequence<Int>, handle: Handle, changes: [Change]) -> Bool {
  proved require sequence.has_handle(handle)
  claim result

  first = position_of(sequence, handle)
  for change in changes {
    invariant sequence.has_handle(handle)
      and sequence.range_of(handle).is_within((old sequence).range_of(handle))

    apply(edit sequence, change)
  }

  last = position_of(sequence, handle)
  if last.earliest < first.earliest { return false }
  promised = first.latest else return true
  last.latest is some(latest) and latest <= promised
}

// Take an open blank, and then fill it or do anything else. However the sequence is then finished,
// the blank's position is what the rows that were before it come to.
pub fn blank_ends_up_after_its_rows(
  edit sequence: Sequence<Int>,
  blank: Blank,
  at: Size,
  changes: [Change],
) {
  proved require sequence.rows.get(at) == Row<Int>.blank(blank)
  claim sequence.has_handle(:blank(blank)) and every ending: Ending {
    if sequence.is_ending(ending) {
      sequence.final_position(:blank(blank), ending)
        == total_length((old sequence).rows[..at], (old sequence).layout, ending)
    }
  }

  proof blanks.open_blank_follows_rows(sequence, blank, at)
  for change in changes { apply(edit sequence, change) }
}

// Whatever is done to the sequence, a watch is collected by the first collection at which its
// position is certain, and by no other unless it's begun again. That position is then final.
pub fn watch_is_collected_once(
  edit sequence: Sequence<Int>,
  handle: Handle,
  changes: [Change],
) -> Bool {
  claim result

  sequence.watch(handle)
  var is_watched = true, promised: i128? = none
  for change in changes {
    invariant sequence.has_handle(handle) and sequence.turns().has(handle) == is_watched
    invariant if promised is some(position) { sequence.range_of(handle).is_within(only(position)) }

    if change is not :collect {
      apply(edit sequence, change)
      if change == :watch(handle) { is_watched = true }
      continue
    }

    is_due = is_watched and position_of(sequence, handle).is_certain()
    collection = sequence.collect()
    first = collection.find_where(each => each.handle == handle)
    if (first is not none) != is_due { return false }
    at = first else continue
    if collection[at + 1..].any(each => each.handle == handle) { return false }
    is_watched = false
    if promised is none { promised = collection[at].position }
  }

  position = promised else return true
  proof earliest_is_reached(sequence, handle)
  proof position_holds(sequence, handle, sequence.layout.packed(Packing {
    toward: :front,
    slack: 0,
  }))

  position_of(sequence, handle) == Position { earliest: position, latest: position }
}

// Fills the target, or appends if there's none. It returns none if the fill is refused.
fn add(edit sequence: Sequence<Int>, target: Blank?, parts: List<Part<Int>>) -> Added? {
  claim if result is some(added) {
    every at, part in parts {
      if part is :blank(_) {
        added.blanks.get(count_blanks(parts[..at])) is some(handle)
          and has_blank(sequence.entries(), handle)
          and sequence.room_of(handle).is_within(part.bounds())
      }
    }
  }

  blank = target else return sequence.extend(parts)
  sequence.fill(blank, parts) catch _ { return none }
}

// A sequence, and all that it has released since it was new.
type Run { sequence: Sequence<Int>, output: List<Int> }
  claim @output.size == @sequence.released_count()
  claim every at, value in @output { is_released_at(@sequence, at, value) }

fn Run.apply(edit self, changes: [Change]) {
  claim keeps_items(@sequence, old @sequence)

  for change in changes { @step(change) }
}

fn Run.step(edit self, change: Change) {
  claim keeps_items(@sequence, old @sequence)

  match change {
    :extend(parts) => _ = @add(none, parts)
    :fill(blank, parts) => _ = @add(blank, parts)
    :revise(blank, limits) => @sequence.revise(blank, limits) catch _ { return }
    :release => @release()
    :watch(handle) => @sequence.watch(handle)
    :collect => _ = @sequence.collect()
  }
}

fn Run.add(edit self, target: Blank?, parts: List<Part<Int>>) -> Added? {
  claim keeps_items(@sequence, old @sequence)
  claim if result is some(added) {
    added.items.size == parts.size - count_blanks(parts)
      and added.blanks.size == count_blanks(parts)
      and every row in blanks.rows_of(parts, added.items, added.blanks) { @sequence.rows.has(row) }
  }

  add(edit @sequence, target, parts)
}

fn Run.release(edit self) {
  claim keeps_items(@sequence, old @sequence)
  claim @sequence.entries().first() is not some(:item(_))

  @output.append(@sequence.release())
}

// From a new sequence on, `release` hands out each item at an index that's within any range that
// was given for its handle. The nth handle in `Added.items` is the one for the nth item in the
// parts.
pub fn item_comes_out_in_range(
  before: [Change],
  target: Blank?,
  parts: List<Part<Int>>,
  at: Size,
  between: [Change],
  after: [Change],
) -> Bool {
  claim result

  var run = Run { sequence: Sequence.new(), output: [] }
  run.apply(before)
  :item(value) = parts.get(at) else return true
  added = run.add(target, parts) else return true
  item = added.items[at - parts[..at].count(part => part is :blank(_))]
  prove blanks.rows_of(parts, added.items, added.blanks)[at] == Row<Int>.item(item, value)
  run.apply(between)
  promised = run.sequence.position(item)
  run.apply(after)
  run.release()

  // It's only still inside if a blank is open, and then it can't come before any that's out.
  last = run.sequence.position(item)
  proof is_out_or_later(run, item, value)
  if last.earliest >= run.output.size { return run.sequence.blocker() is not none }
  index = Int(last.earliest)
  last.is_certain()
    and run.output[index] == value
    and promised.earliest <= index <= (promised.latest else index)
}

// Once a blank and all the blanks inside it have been filled, the number of items that went into
// them is within the limits that the caller gave for it.
pub fn limits_are_kept(
  edit sequence: Sequence<Int>,
  target: Blank?,
  parts: List<Part<Int>>,
  at: Size,
  changes: [Change],
) -> Bool {
  claim result

  :blank(limits) = parts.get(at) else return true
  first = add(edit sequence, target, parts) else return true
  blank = first.blanks[parts[..at].count(part => part is :blank(_))]
  ends_within(edit sequence, blank, limits, changes)
}

// It's also within the limits of each revision that was accepted, and so of the last.
pub fn revision_is_kept(
  edit sequence: Sequence<Int>,
  blank: Blank,
  limits: Limits,
  changes: [Change],
) -> Bool {
  claim result

  sequence.revise(blank, limits) catch _ { return true }
  ends_within(edit sequence, blank, limits, changes)
}

// Makes the changes, and counts the items that go into a blank. It returns false if they finish
// that blank, with a count that's outside the limits.
fn ends_within(
  edit sequence: Sequence<Int>,
  outer: Blank,
  limits: Limits,
  changes: [Change],
) -> Bool {
  spec allowed = Bounds { min: limits.min, max: limits.max }

  proved require has_blank(sequence.entries(), outer) and sequence.room_of(outer).is_within(allowed)
  claim result

  var inside: List<Blank> = [outer], count = 0
  proof starts_within(sequence, outer, allowed)
  for change in changes {
    invariant is_bound(sequence, inside, count, allowed)

    spec earlier = sequence
    match change {
      :extend(more) => {
        _ = sequence.extend(more)
        proof stays_bound(sequence, earlier, none, inside, count, allowed)
      }
      :fill(blank, more) => {
        added = sequence.fill(blank, more) catch _ { continue }
        if inside.find(blank) is some(index) {
          proof splits_bound(sequence, earlier, inside, index, added, count, allowed)
          _ = inside.remove(index)
          inside.extend(added.blanks)
          count += added.items.size
        } else {
          proof stays_bound(sequence, earlier, blank, inside, count, allowed)
        }
      }
      :revise(blank, revised) => {
        sequence.revise(blank, revised) catch _ { continue }
        proof stays_bound(sequence, earlier, none, inside, count, allowed)
      }
      :release => _ = sequence.release()
      :watch(handle) => sequence.watch(handle)
      :collect => _ = sequence.collect()
    }
  }

  proof can_be_finished(sequence)
  prove sequence.is_ending(Ending {
    lengths: sequence.layout.packed(Packing { toward: :front, slack: 0 }),
  })

  not inside.is_empty() or limits.min <= count <= (limits.max else count)
}

// Some items, and the limits of a blank for what's still to come.
pub data Installment { items: List<Int>, rest: Limits }

pub type Update = installment(Installment) | revision(Limits)

// However many installments a worker writes, however often it revises what's still to come, and
// whatever the limits, they add at most one section to the tree of lengths. So they don't pile up
// in memory, or in the way of later calls.
pub fn installments_do_not_nest(edit sequence: Sequence<Int>, blank: Blank, updates: [Update]) {
  claim sequence.layout.section_count() <= (old sequence).layout.section_count() + 1

  var rest = blank
  for update in updates {
    invariant sequence.layout.section_count()
      <= (old sequence).layout.section_count()
        + if sequence.layout.is_leaf(rest.gap_in(sequence.layout)) { 1 } else { 0 }

    installment = match update {
      :installment(installment) => installment
      :revision(limits) => {
        sequence.revise(rest, limits) catch _ {}
        continue
      }
    }

    var parts = installment.items.map(value => Part<Int>.item(value))
    parts.push(:blank(installment.rest))
    spec (earlier, fill) = (sequence.layout, Fill { blank: rest, parts })
    added = sequence.fill(rest, parts) catch _ { continue }
    proof layout.installment_goes_on(sequence.layout, fill.filling(added, earlier), earlier)
    rest = added.blanks[0]
  }
}

// Each call that gives out handles.
pub type Request =
  | append(Int)
  | append_blank(Limits)
  | extend(List<Part<Int>>)
  | fill(Blank, List<Part<Int>>)
  | blocker

fn handles_from(edit sequence: Sequence<Int>, request: Request) -> Added {
  claim if succeeds {
    result.items.all(
      item => sequence.has_handle(:item(item)) and sequence.layout.is_in_order(item.place)
    ) and every blank in result.blanks { has_blank(sequence.entries(), blank) }
  }

  match request {
    :append(value) => Added { items: [sequence.append(value)], blanks: [] }
    :append_blank(limits) => Added { items: [], blanks: [sequence.append_blank(limits)] }
    :extend(parts) => sequence.extend(parts)
    :fill(blank, parts) => sequence.fill(blank, parts)
    :blocker => Added {
      items: [],
      blanks: if sequence.blocker() is some(first) { [first] } else { [] },
    }
  }
}

fn has_given(added: Added, handle: Handle) -> Bool {
  match handle {
    :item(item) => added.items.has(item)
    :blank(blank) => added.blanks.has(blank)
  }
}

// Whichever call gave out a handle, and whatever has been done since, the blank that it's waiting
// on ends before it, however the sequence is finished.
pub fn awaited_blank_comes_first(
  edit sequence: Sequence<Int>,
  request: Request,
  handle: Handle,
  changes: [Change],
  ending: ProofOnly<Ending>,
) -> Blank? {
  claim if succeeds and result is some(blank) and sequence.is_ending(ending) {
    sequence.final_position(:blank(blank), ending) + sequence.final_length(blank, ending)
      <= sequence.final_position(handle, ending)
  }

  added = handles_from(edit sequence, request)
  if not has_given(added, handle) { return none }

  // A new handle counts all the items before it in its section.
  proof if handle is :blank(given_blank) {
    layout.gap_is_in_order(sequence.layout, given_blank.place)
  }

  for change in changes {
    invariant sequence.layout.is_in_order(handle.place())  // No change undoes that.

    apply(edit sequence, change)
  }

  blank = try sequence.waiting_on(handle)
  proof if sequence.is_ending(ending) {
    layout.gap_starts_at_place(sequence.layout, blank.place, ending.lengths)
    layout.preceding_gap_ends_first(
      sequence.layout,
      blank.gap_in(sequence.layout),
      handle.place(),
      ending.lengths,
    )
  }

  blank
}

// Whichever call gave out a handle, it belongs to that sequence, and to a later copy whatever is
// done to that. It belongs to any other sequence just if the two have the same id.
pub fn handles_keep_their_owner(
  edit giver: Sequence<Int>,
  request: Request,
  changes: [Change],
  other: Sequence<Int>,
) -> Bool {
  claim if succeeds { result }

  added = handles_from(edit giver, request)
  var later = copy giver
  for change in changes { apply(edit later, change) }

  is_shared = other.id == giver.id
  added.items.all(
    item => giver.owns_item(item) and later.owns_item(item) and other.owns_item(item) == is_shared
  )
    and added.blanks.all(
      blank => giver.owns_blank(blank)
        and later.owns_blank(blank)
        and other.owns_blank(blank) == is_shared
    )
}

// Whichever call gave out a blank, it has no room in a sequence with another id, and can't be
// filled or revised there, or change anything.
pub fn blank_does_nothing_elsewhere(
  edit giver: Sequence<Int>,
  request: Request,
  at: Size,
  edit other: Sequence<Int>,
  parts: List<Part<Int>>,
  limits: Limits?,
) -> Bool {
  proved require giver.id != other.id
  claim identical(other, old other) and if succeeds { result }

  added = handles_from(edit giver, request)
  blank = added.blanks.get(at) else return true
  if other.room(blank) is not none { return false }
  if limits is some(revised) {
    other.revise(blank, revised) catch _ { return true }
  } else {
    _ = other.fill(blank, parts) catch _ { return true }
  }

  false
}

// Each call that stops the program if its handle belongs to another sequence.
pub type Question = position | waiting_on | watch

// Whichever call gave out a handle, a sequence with another id never returns from one of those.
pub fn handle_has_no_answer_elsewhere(
  edit giver: Sequence<Int>,
  request: Request,
  handle: Handle,
  edit other: Sequence<Int>,
  question: Question,
) -> Bool {
  proved require giver.id != other.id
  claim if succeeds { result }

  added = handles_from(edit giver, request)
  if not has_given(added, handle) { return true }
  prove handle.sequence_id() == giver.id
  match question {
    :position => _ = position_of(other, handle)
    :waiting_on => _ = other.waiting_on(handle)
    :watch => other.watch(handle)
  }

  false
}

// Sequences with different ids never give out equal handles.
pub fn handles_differ(
  edit one: Sequence<Int>,
  one_request: Request,
  edit other: Sequence<Int>,
  other_request: Request,
) -> Bool {
  proved require one.id != other.id
  claim if succeeds { result }

  from_one = handles_from(edit one, one_request)
  from_other = handles_from(edit other, other_request)
  not from_one.items.any(item => from_other.items.has(item))
    and not from_one.blanks.any(blank => from_other.blanks.has(blank))
}

// The rest are about endings. An ending is a way that the sequence could be finished: a final
// length for each blank, open or filled, that's within its limits and adds up (see meaning.stet).
// Sequence's own claim says that an item's position in an ending is what comes before it in order.

// However the sequence is finished, an item or a blank ends up within its range.
pub proof fn position_holds(sequence: Sequence<Int>, handle: Handle, ending: [Int]) {
  require sequence.has_handle(handle), sequence.layout.is_ending(ending)

  claim sequence.range_of(handle).has(sequence.layout.final_position(handle.place(), ending))

  layout.offset_holds(sequence.layout, ending, handle.place())
}

// No fill is refused needlessly: however the sequence is finished, what a blank gets is in its
// room.
pub proof fn room_holds(sequence: Sequence<Int>, blank: Blank, ending: [Int]) {
  require has_blank(sequence.entries(), blank), sequence.layout.is_ending(ending)

  spec final = sequence.layout.final_gap(blank.gap_in(sequence.layout), ending)
  claim sequence.room_of(blank).has(final)

  layout.room_holds(sequence.layout, ending, blank.gap_in(sequence.layout))
}

// No sequence is a dead end: there's always a way to finish it that keeps every limit.
pub proof fn can_be_finished(sequence: Sequence<Int>) {
  spec packing = Packing { toward: :front, slack: 0 }
  claim sequence.layout.is_ending(sequence.layout.packed(packing))

  layout.packed_is_ending(sequence.layout, packing)
}

// Any ending can be carried out. Filling an open blank with as many items as the ending gives it is
// accepted, and leaves the same ending for the other blanks, with each item where it was to be.
pub fn ending_can_be_followed(edit sequence: Sequence<Int>, fill: Fill, ending: ProofOnly<Ending>) {
  proved require has_blank(sequence.entries(), fill.blank) and sequence.is_ending(ending)
  proved require every part in fill.parts { part is :item(_) }
  proved require fill.parts.size == sequence.final_length(fill.blank, ending)
  claim succeeds and not has_blank(sequence.entries(), fill.blank)
  claim sequence.is_ending(ending) and sequence.refines(old sequence, fill.blank)
  claim every item: Item {
    if (old sequence).has_handle(:item(item)) {
      sequence.layout.final_position(item.place, ending.lengths)
        == (old sequence).layout.final_position(item.place, ending.lengths)
    }
  }

  proof room_holds(sequence, fill.blank, ending.lengths)
  proof length_of_items(fill.parts)
  added = sequence.fill(fill.blank, fill.parts)
  proof layout.ending_carries_on(
    sequence.layout,
    fill.filling(added, old sequence.layout),
    old sequence.layout,
    ending.lengths,
  )
}

// Some ending puts an item or a blank at its earliest position.
pub proof fn earliest_is_reached(sequence: Sequence<Int>, handle: Handle) {
  require sequence.has_handle(handle)

  spec packing = Packing { toward: :front, slack: 0 }
  spec ending = sequence.layout.packed(packing)
  claim sequence.layout.is_ending(ending)
  claim sequence.layout.final_position(handle.place(), ending) == sequence.range_of(handle).min

  layout.packed_is_ending(sequence.layout, packing)
  layout.packed_offset(sequence.layout, packing, handle.place())
}

// Some ending puts an item or a blank at its latest position, or if it has none, as far on as you
// like.
pub proof fn latest_is_reached(sequence: Sequence<Int>, handle: Handle, far: Int) {
  require sequence.has_handle(handle)

  spec latest = sequence.range_of(handle).max
  spec packing = Packing { toward: :back, slack: max(latest else far, 0) }
  spec ending = sequence.layout.packed(packing)
  spec final = sequence.layout.final_position(handle.place(), ending)
  claim sequence.layout.is_ending(ending)
  claim if latest is none { final >= far } else { latest == final }

  layout.packed_is_ending(sequence.layout, packing)
  layout.packed_offset(sequence.layout, packing, handle.place())
  layout.offset_holds(sequence.layout, ending, handle.place())
}

// A position is called certain just when every ending puts the item or the blank there.
pub fn certain_means_settled(sequence: Sequence<Int>, handle: Handle) -> Bool {
  proved require sequence.has_handle(handle)
  claim result == every ending: Ending {
    if sequence.is_ending(ending) {
      sequence.layout.final_position(handle.place(), ending.lengths)
        == sequence.range_of(handle).min
    }
  }

  spec range = sequence.range_of(handle)

  // Every ending is within the range, so a range of one position settles it.
  prove every ending: Ending {
    if sequence.is_ending(ending) {
      range.has(sequence.layout.final_position(handle.place(), ending.lengths))
    }
  } by {
    position_holds(sequence, handle, ending.lengths)  // That's this law, for one ending.
  }

  // If the range is wider, some ending puts it later.
  proof latest_is_reached(sequence, handle, range.min + 1)
  position_of(sequence, handle).is_certain()
}

// However the sequence is finished, its items and what its open blanks get come to a length that
// `length` allows.
pub proof fn length_holds(sequence: Sequence<Int>, ending: Ending) {
  require sequence.is_ending(ending)

  claim sequence.lengths().has(total_length(sequence.rows, sequence.layout, ending))

  blanks.starts_after_total(sequence.rows, sequence.layout, sequence.rows.size, ending)
  layout.length_holds(sequence.layout, ending.lengths)
}

// Some ending has the least length.
pub proof fn shortest_is_reached(sequence: Sequence<Int>) {
  spec packing = Packing { toward: :front, slack: 0 }
  spec ending = Ending { lengths: sequence.layout.packed(packing) }
  claim sequence.is_ending(ending)
  claim total_length(sequence.rows, sequence.layout, ending) == sequence.lengths().min

  layout.packed_is_ending(sequence.layout, packing)
  layout.packed_whole(sequence.layout, packing)
  blanks.starts_after_total(sequence.rows, sequence.layout, sequence.rows.size, ending)
}

// Some ending has the greatest length, or if there's none, is as long as you like.
pub proof fn longest_is_reached(sequence: Sequence<Int>, far: Int) {
  spec longest = sequence.lengths().max
  spec packing = Packing { toward: :back, slack: max(longest else far, 0) }
  spec ending = Ending { lengths: sequence.layout.packed(packing) }
  spec final = total_length(sequence.rows, sequence.layout, ending)
  claim sequence.is_ending(ending)
  claim if longest is some(most) { final == most } else { final >= far }

  layout.packed_is_ending(sequence.layout, packing)
  layout.packed_whole(sequence.layout, packing)
  layout.length_holds(sequence.layout, ending.lengths)
  blanks.starts_after_total(sequence.rows, sequence.layout, sequence.rows.size, ending)
}
