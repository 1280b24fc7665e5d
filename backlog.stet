// Keeps the items that haven't been released, and the open blanks among them, in order. It knows
// nothing of lengths.

import ./chain { Chain, Link }
import ./layout { SectionId }
import ./parts { Part }

// Names a blank. Use it only with the sequence that it came from, or a later copy of that.
pub type Blank {
  // Links and gaps are used again, but a number never is.
  number: Size,
  link: Link,
  internal readonly gap: SectionId,
}

Blank is Equal

Blank is Shown {
  fn text(self) -> Text { "blank {@number}" }
}

pub type Entry<T: Owned> = item(T) | blank(Blank)

pub type Backlog<T: Owned> {
  // The items before the first open blank.
  ready: List<T>,
  // The first open blank, and all that follows it.
  held: Chain<Entry<T>>,
  blank_count: Size,
}

pub fn Backlog.new() -> Backlog<T> { Backlog { ready: [], held: Chain.new(), blank_count: 0 } }

pub fn Backlog.is_open(self, blank: Blank) -> Bool { blank_at(@held, blank.link) == blank }

pub fn Backlog.first_blank(self) -> Blank? { blank_at(@held, @held.first()) }

// Here and in `fill`, there's one gap for each blank in the parts.
pub fn Backlog.append(edit self, take new_parts: List<Part<T>>, gaps: [SectionId]) -> List<Blank> {
  added = insert_parts(edit @held, chain.end, new_parts, gaps, @blank_count)
  @blank_count += added.size
  move_finished(edit @held, edit @ready)
  added
}

pub fn Backlog.fill(
  edit self,
  blank: Blank,
  take new_parts: List<Part<T>>,
  gaps: [SectionId],
) -> List<Blank> {
  added = insert_parts(edit @held, blank.link, new_parts, gaps, @blank_count)
  @blank_count += added.size
  _ = @held.remove(blank.link)
  move_finished(edit @held, edit @ready)
  added
}

pub fn Backlog.release(edit self) -> List<T> { replace(edit @ready, []) }

fn blank_at<T: Owned>(held: Chain<Entry<T>>, link: Link) -> Blank? {
  if held.get(link) is some(:blank(blank)) { blank } else { none }
}

fn insert_parts<T: Owned>(
  edit held: Chain<Entry<T>>,
  next: Link,
  take new_parts: List<Part<T>>,
  gaps: [SectionId],
  first_number: Size,
) -> List<Blank> {
  var added = List<Blank>()
  for part in take new_parts {
    entry: Entry<T> = match take part {
      :item(value) => :item(value)
      :blank(_) => {
        blank = Blank {
          number: first_number + added.size,
          link: held.next_link(),
          gap: gaps[added.size],
        }

        added.push(blank)
        :blank(blank)
      }
    }

    held.insert_before(next, entry)
  }

  added
}

// Moves the items that no blank holds back any longer.
fn move_finished<T: Owned>(edit held: Chain<Entry<T>>, edit ready: List<T>) {
  while held.get(held.first()) is some(:item(_)) {
    :item(value) = held.remove(held.first()) else never
    ready.push(value)
  }
}
