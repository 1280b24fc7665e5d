// A doubly linked list, so that a blank can be replaced without moving what follows it.

// Refers to a value until that's removed. After that, it may be given to another.
pub type Link = Size

// The cells form a ring. This one has no value, and stands between the last and the first.
pub const end: Link = 0

type Cell<T: Owned> { value: T?, previous: Link, next: Link }

pub type Chain<T: Owned> {
  cells: List<Cell<T>>,
  vacant: List<Link>,
  // The links and their values, from first to last.
  pub readonly links: ProofOnly<List<Link>> = proof_only([]),
  pub readonly values: ProofOnly<List<T>> = proof_only([]),
}
  claim @cells.size > 0 and @cells[end].value is none and @links.size == @values.size
  claim every at, link in @links {
    link < @cells.size and identical(@cells[link].value, @values.get(at))
  }
  claim every link, cell in @cells { cell.value is none or @links.has(link) }
  claim every at in 0..=@links.size {
    are_adjacent(@cells, @links.get(at - 1) else end, @links.get(at) else end)
  }
  claim every link in @vacant { end < link < @cells.size and @cells[link].value is none }
  claim are_distinct(@links) and are_distinct(@vacant)

pub fn Chain.new() -> Chain<T> {
  claim result.values.size == 0

  Chain { cells: [Cell { value: none, previous: end, next: end }], vacant: [] }
}

// Returns `end` if the chain is empty.
pub fn Chain.first(self) -> Link {
  claim result == (@links.first() else end)

  @cells[end].next
}

// Returns `end` if the link is the last.
pub fn Chain.after(self, link: Link) -> Link {
  proved require @links.has(link)
  claim result == (@links.get(@index_of(link) + 1) else end)

  @cells[link].next
}

pub fn Chain.get(self, link: Link) -> read T? {
  claim identical(result, @values.get(@index_of(link)))

  try (try @cells.get(link)).value
}

// The link that the next value to be inserted will get.
pub fn Chain.next_link(self) -> Link { @vacant.last() else @cells.size }

pub fn Chain.insert_before(edit self, next: Link, take value: T) {
  proved require next == end or @links.has(next)
  spec at = (old self).index_of(next)
  claim @links == (old @links)[..at] + [(old self).next_link()] + (old @links)[at..]
  claim identical(@values, (old @values)[..at] + [old value] + (old @values)[at..])

  @values = proof_only(@values[..at] + [value] + @values[at..])
  @links = proof_only(@links[..at] + [@vacant.last() else @cells.size] + @links[at..])

  previous = @cells[next].previous
  cell = Cell<T> { value, previous, next }
  link = @vacant.pop() else @cells.size
  if link < @cells.size { @cells[link] = cell } else { @cells.push(cell) }
  @cells[previous].next = link
  @cells[next].previous = link
}

pub fn Chain.remove(edit self, link: Link) -> T {
  proved require @links.has(link)
  spec at = (old self).index_of(link)
  claim identical(result, (old @values)[at])
  claim @links == (old @links).without(at) and identical(@values, (old @values).without(at))

  @values = proof_only(@values.without(at))
  @links = proof_only(@links.without(at))

  previous = @cells[link].previous
  next = @cells[link].next
  @cells[previous].next = next
  @cells[next].previous = previous
  @vacant.push(link)
  @cells[link].value.take() else panic("a link is removed only once")
}

// For `end`, or a link that isn't in use, this is the number of values.
pub spec fn Chain.index_of(self, link: Link) -> Int { @links.find(link) else @links.size }

spec fn are_adjacent<T: Owned>(cells: [Cell<T>], previous: Link, next: Link) -> Bool {
  previous < cells.size
    and next < cells.size
    and cells[previous].next == next
    and cells[next].previous == previous
}

pub spec fn are_distinct(links: [Link]) -> Bool {
  every j in 0..links.size {
    every i in 0..j { links[i] != links[j] }
  }
}
