// Keeps the items that haven't been released, and the open blanks among them, in order. It knows
// nothing of lengths.

import ./chain { Chain, Link, are_distinct }
import ./layout { Layout, Place, SectionId }
import ./parts { Part }

pub type Blank {
  internal readonly sequence_id: Int?,
  // A section is used again, by each blank in a run of installments, but a number never is.
  number: Size,
  // Where it starts, whether it's open or filled. gaps.stet finds its gap from this.
  internal readonly place: Place,
}

Blank is Equal

Blank is Shown {
  fn text(self) -> Text { "blank {@number}" }
}

pub type Entry<T: Owned> = item(T) | blank(Blank)

pub type Backlog<T: Owned> {
  // The items before the first open blank.
  ready: List<T>,
  // The first open blank, and all that follows it.
  held: Chain<Entry<T>>,
  // For each section, the link of the last blank to start in it.
  links: List<Link>,
  blank_count: Size,
}
  claim are_labeled(@held, @links, @blank_count)
  claim @held.values.first() is not some(:item(_))

pub fn Backlog.new() -> Backlog<T> {
  claim result.entries().size == 0

  Backlog { ready: [], held: Chain.new(), links: [], blank_count: 0 }
}

pub fn Backlog.is_open(self, blank: Blank) -> Bool {
  claim result == has_blank(@entries(), blank)

  @blank_in(blank.place.section) == blank
}

// Returns the open blank that starts in a section, if there is one.
pub fn Backlog.blank_in(self, section: SectionId) -> Blank? {
  claim (result is not none) == @has_blank_in(section)
  claim every blank: Blank {
    (result == blank) == (has_blank(@entries(), blank) and blank.place.section == section)
  }

  blank = try blank_at(@held, try @links.get(section))
  if blank.place.section == section { blank } else { none }
}

pub fn Backlog.first_blank(self) -> Blank? {
  claim result == first_blank_in(@entries())

  blank_at(@held, @held.first())
}

// Here and in `fill`, there's one gap for each blank in the parts, and the tree already has them.
pub fn Backlog.append(
  edit self,
  take new_parts: List<Part<T>>,
  gaps: [SectionId],
  tree: Layout,
  sequence_id: Int?,
) -> List<Blank> {
  proved require are_distinct(gaps) and every open: Blank {
    if has_blank(@entries(), open) { not gaps.has(open.place.section) }
  }

  claim result.size == count_blanks(old new_parts) and have_gaps(result, gaps)
  claim every handle in result { handle.sequence_id == sequence_id and handle.is_at_gap(tree) }
  claim identical(@entries(), (old self).entries() + entries_of(old new_parts, result))
  claim @keeps_filled(old self)
  claim every open: Blank {
    if has_blank(@entries(), open) { has_blank((old self).entries(), open) or result.has(open) }
  }

  added = insert_parts(
    edit @held,
    edit @links,
    chain.end,
    new_parts,
    gaps,
    tree,
    sequence_id,
    @blank_count,
  )
  @blank_count += added.size
  move_finished(edit @held, edit @ready)
  added
}

pub fn Backlog.fill(
  edit self,
  blank: Blank,
  take new_parts: List<Part<T>>,
  gaps: [SectionId],
  tree: Layout,
) -> List<Blank> {
  proved require has_blank(@entries(), blank)
  proved require are_distinct(gaps) and every open: Blank {
    if has_blank(@entries(), open) and open != blank { not gaps.has(open.place.section) }
  }

  claim @keeps_filled(old self) and @is_filled(blank)
  claim every handle in result { not has_blank((old self).entries(), handle) }
  claim every handle in result {
    handle.sequence_id == blank.sequence_id and handle.is_at_gap(tree)
  }

  claim result.size == count_blanks(old new_parts)
    and have_gaps(result, gaps)
    and not has_blank(@entries(), blank)
  claim every open: Blank {
    if has_blank(@entries(), open) { has_blank((old self).entries(), open) or result.has(open) }
  }

  claim identical(
    @entries(),
    replaced((old self).entries(), blank, entries_of(old new_parts, result)),
  )

  link = @links[blank.place.section]
  next = @held.after(link)
  _ = @held.remove(link)
  added = insert_parts(
    edit @held,
    edit @links,
    next,
    new_parts,
    gaps,
    tree,
    blank.sequence_id,
    @blank_count,
  )
  @blank_count += added.size
  move_finished(edit @held, edit @ready)
  added
}

pub fn Backlog.release(edit self) -> List<T> {
  claim identical((old self).entries(), as_entries(result) + @entries())
  claim @entries().first() is not some(:item(_))

  replace(edit @ready, [])
}

fn blank_at<T: Owned>(held: Chain<Entry<T>>, link: Link) -> Blank? {
  if held.get(link) is some(:blank(blank)) { blank } else { none }
}

fn insert_parts<T: Owned>(
  edit held: Chain<Entry<T>>,
  edit links: List<Link>,
  next: Link,
  take new_parts: List<Part<T>>,
  gaps: [SectionId],
  tree: Layout,
  sequence_id: Int?,
  first_number: Size,
) -> List<Blank> {
  proved require (next == chain.end or held.links.has(next))
    and are_labeled(held, links, first_number)
  proved require are_distinct(gaps) and are_free(gaps, held.values)
  spec at = (old held).index_of(next)
  claim result.size == count_blanks(old new_parts)
    and have_gaps(result, gaps)
    and are_labeled(held, links, first_number + result.size)
  claim identical(
    held.values,
    (old held.values)[..at] + entries_of(old new_parts, result) + (old held.values)[at..],
  )

  claim every handle in result {
    handle.sequence_id == sequence_id and handle.number >= first_number and handle.is_at_gap(tree)
  }

  var added = List<Blank>()
  for done, part in take new_parts {
    invariant added.size == count_blanks((old new_parts)[..done])
    invariant added.size <= gaps.size and are_free(gaps[added.size..], held.values)
    invariant held.links.size == (old held.links).size + done
      and (held.links.get(at + done) else chain.end) == next
    invariant identical(
      held.values,
      (old held.values)[..at]
        + entries_of((old new_parts)[..done], added)
        + (old held.values)[at..],
    )

    entry: Entry<T> = match take part {
      :item(value) => :item(value)
      :blank(_) => {
        place = tree.end_of(gaps[added.size])
        blank = Blank { sequence_id, number: first_number + added.size, place }
        links.grow_to(place.section + 1, chain.end)
        links[place.section] = held.next_link()
        added.push(blank)
        :blank(blank)
      }
    }

    held.insert_before(next, entry)
  }

  added
}

// Moves the items that no blank holds back any longer.
fn move_finished<T: Owned>(edit held: Chain<Entry<T>>, edit ready: List<T>) {
  claim identical(as_entries(ready) + held.values, as_entries(old ready) + old held.values)
  claim held.values.first() is not some(:item(_))
  claim held.values.size <= (old held.values).size
    and held.links == (old held.links)[(old held.links).size - held.links.size..]
    and identical(held.values, (old held.values)[(old held.values).size - held.values.size..])

  while held.get(held.first()) is some(:item(_)) {
    spec left = held.values.size

    decreases left

    :item(value) = held.remove(held.first()) else never
    ready.push(value)
  }
}

// The claims are written in terms of these definitions, which are never compiled.

// All that hasn't been released, in order.
pub spec fn Backlog.entries(self) -> [Entry<T>] { as_entries(@ready) + @held.values }

// Some open blank starts in the section.
pub spec fn Backlog.has_blank_in(self, section: SectionId) -> Bool {
  any entry in @entries() { entry is :blank(blank) and blank.place.section == section }
}

// Some open blank has the gap now.
pub spec fn Backlog.has_gap_in(self, tree: Layout, gap: SectionId) -> Bool {
  any entry in @entries() { entry is :blank(blank) and blank.gap_in(tree) == gap }
}

pub spec fn Backlog.covers(self, tree: Layout) -> Bool {
  opaque

  every gap: SectionId {
    if gap != layout.root and tree.is_open(gap) { @has_gap_in(tree, gap) }
  }
}

// Its number has been given out, and it isn't open.
pub spec fn Backlog.is_filled(self, blank: Blank) -> Bool {
  blank.number < @blank_count and not has_blank(@entries(), blank)
}

pub spec fn Backlog.keeps_filled(self, earlier: Backlog<T>) -> Bool {
  every blank: Blank {
    if earlier.is_filled(blank) { @is_filled(blank) }
  }
}

pub spec fn as_entries<T: Owned>(items: [T]) -> [Entry<T>] {
  items.map(item => Entry<T>.item(item))
}

// The entries for some parts, given the handles of their blanks.
pub spec fn entries_of<T: Owned>(new_parts: [Part<T>], handles: [Blank]) -> [Entry<T>] {
  claim every entry in result {
    if entry is :blank(blank) { handles.has(blank) }
  }

  claim if handles.size == count_blanks(new_parts) {
    result.size == new_parts.size and every handle in handles { has_blank(result, handle) }
  }

  last = new_parts.last() else return []
  earlier = new_parts[..new_parts.size - 1]
  if last is :item(value) { return entries_of(earlier, handles) + [Entry<T>.item(value)] }
  handle = handles.last() else return []
  entries_of(earlier, handles[..handles.size - 1]) + [Entry<T>.blank(handle)]
}

pub spec fn count_blanks<T: Owned>(new_parts: [Part<T>]) -> Int {
  new_parts.count(part => part is :blank(_))
}

pub spec fn Entry.as_blank(self) -> Blank? {
  if self is :blank(blank) { blank } else { none }
}

pub spec fn has_blank<T: Owned>(entries: [Entry<T>], blank: Blank) -> Bool {
  any entry in entries { entry.as_blank() == blank }
}

pub spec fn first_blank_in<T: Owned>(entries: [Entry<T>]) -> Blank? {
  entries[try entries.find_where(entry => entry is :blank(_))].as_blank()
}

pub spec fn replaced<T: Owned>(
  entries: [Entry<T>],
  blank: Blank,
  filling: [Entry<T>],
) -> [Entry<T>] {
  at = entries.find_where(entry => entry.as_blank() == blank) else return entries
  entries[..at] + filling + entries[at + 1..]
}

// The gap that an open blank has now.
internal spec fn Blank.gap_in(self, tree: Layout) -> SectionId { tree.gap_from(@place) }

internal spec fn Blank.is_at_gap(self, tree: Layout) -> Bool { tree.is_end(@place) }

pub spec fn have_gaps(handles: [Blank], gaps: [SectionId]) -> Bool {
  handles.size <= gaps.size and every at, handle in handles { handle.place.section == gaps[at] }
}

// Each blank's link is filed by the section that it starts in, and its number has been given out.
spec fn are_labeled<T: Owned>(held: Chain<Entry<T>>, links: [Link], blank_count: Int) -> Bool {
  every at, entry in held.values {
    if entry is :blank(blank) {
      blank.place.section < links.size
        and held.links.get(at) == links[blank.place.section]
        and blank.number < blank_count
    }
  }
}

// No blank among the entries starts in any of these gaps' sections.
spec fn are_free<T: Owned>(gaps: [SectionId], entries: [Entry<T>]) -> Bool {
  every entry in entries {
    if entry is :blank(blank) {
      every gap in gaps { gap != blank.place.section }
    }
  }
}
