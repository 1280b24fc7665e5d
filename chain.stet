// A doubly linked list, so that a blank can be replaced without moving what follows it.

// Refers to a value until that's removed. After that, it may be given to another.
pub type Link = Size

// The cells form a ring. This one has no value, and stands between the last and the first.
pub const end: Link = 0

type Cell<T: Owned> { value: T?, previous: Link, next: Link }

pub type Chain<T: Owned> { cells: List<Cell<T>>, vacant: List<Link> }

pub fn Chain.new() -> Chain<T> {
  Chain { cells: [Cell { value: none, previous: end, next: end }], vacant: [] }
}

// Returns `end` if the chain is empty.
pub fn Chain.first(self) -> Link { @cells[end].next }

pub fn Chain.get(self, link: Link) -> read T? { try (try @cells.get(link)).value }

// The link that the next value to be inserted will get.
pub fn Chain.next_link(self) -> Link { @vacant.last() else @cells.size }

pub fn Chain.insert_before(edit self, next: Link, take value: T) {
  previous = @cells[next].previous
  cell = Cell<T> { value, previous, next }
  link = @vacant.pop() else @cells.size
  if link < @cells.size { @cells[link] = cell } else { @cells.push(cell) }
  @cells[previous].next = link
  @cells[next].previous = link
}

pub fn Chain.remove(edit self, link: Link) -> T {
  previous = @cells[link].previous
  next = @cells[link].next
  @cells[previous].next = next
  @cells[next].previous = previous
  @vacant.push(link)
  @cells[link].value.take() else panic("a link is removed only once")
}
