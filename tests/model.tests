// A slow model, written from SPEC.md, that shares no code or method with the package.
//
// Each part lies between two points, and each limit says how far apart two points may be. Limits
// are never forgotten. How far apart any two points can then get is a shortest-path problem.
import blanks { Limits, Part, Span }

data Stretch { from: Size, to: Size, limits: Limits }

// Parts are numbered in the order that they were added.
pub type Model {
  id: Int?,
  parts: List<Part<Int>> = [],
  stretches: List<Stretch> = [],
  // Each says that a fill ends where its blank did.
  joins: List<Stretch> = [],
  revisions: List<Stretch> = [],
  // The items and the open blanks, from first to last.
  pub readonly order: List<Size> = [],
  // Every part, with a filled blank just ahead of all that's inside it.
  outline: List<Size> = [],
  // The parts that are watched, in the order that their watches began.
  watched: List<Size> = [],
  point_count: Size = 1,
  last_point: Size = 0,
}

pub fn Model.new(id: Int? = none) -> Model { Model { id } }

pub fn Model.owns_handles_of(self, giver: Model) -> Bool { @id == giver.id }

pub fn Model.part(self, number: Size) -> Part<Int> { @parts[number] }

pub fn Model.extend(edit self, parts: [Part<Int>]) {
  @last_point = @insert(@order.size, @outline.size, @last_point, parts)
}

// The result may be impossible.
pub fn Model.filled(self, blank: Size, parts: [Part<Int>]) -> Model {
  var next = copy self
  at = @order.find(blank) else panic("the blank is open")
  _ = next.order.remove(at)
  end = next.insert(at, @outline_index(blank) + 1, @stretches[blank].from, parts)
  next.joins.push(Stretch { from: end, to: @stretches[blank].to, limits: Limits { max: 0 } })
  next
}

// The result may be impossible here too.
pub fn Model.revised(self, blank: Size, limits: Limits) -> Model {
  var next = copy self
  next.revisions.push(Stretch { ..@stretches[blank], limits })
  next
}

fn Model.outline_index(self, part: Size) -> Size {
  @outline.find(part) else panic("the part has been added")
}

// Returns the point at which the parts end.
fn Model.insert(edit self, at: Size, outline_at: Size, start: Size, parts: [Part<Int>]) -> Size {
  var from = start
  for index, part in parts {
    limits = if part is :blank(given) { given } else { Limits { min: 1, max: 1 } }
    @order.insert(at + index, @parts.size)
    @outline.insert(outline_at + index, @parts.size)
    @parts.push(part)
    @stretches.push(Stretch { from, to: @point_count, limits })
    from = @point_count
    @point_count += 1
  }

  from
}

// How far each point can be beyond the origin, where none is any distance, by Bellman-Ford. It
// returns none if the limits contradict each other.
fn Model.reach(self, origin: Size) -> List<Int?>? {
  var reach = List<Int?>.filled(@point_count, none)
  reach[origin] = 0
  stretches = @stretches + @joins + @revisions
  for _ in 0..=@point_count {
    before = copy reach
    for Stretch { from, to, limits } in stretches {
      if limits.max is some(most) { tighten(edit reach, from, to, most) }
      tighten(edit reach, to, from, -limits.min)
    }

    if reach == before { return reach }
  }

  none
}

fn tighten(edit reach: List<Int?>, from: Size, to: Size, most: Int) {
  start = reach[from] else return
  reach[to] = min(start + most, reach[to] else (start + most))
}

// Every point comes before the last one, so a search from there meets every limit.
pub fn Model.is_possible(self) -> Bool { @reach(@last_point) is not none }

fn Model.distance(self, from: Size, to: Size) -> Span {
  forward = @reach(from) else panic("the model is possible")
  back = @reach(to) else panic("the model is possible")
  least = back[from] else panic("from comes before to")
  Span { min: -least, max: forward[to].map(most => i128(most)) }
}

pub fn Model.length(self) -> Span { @distance(0, @last_point) }

pub fn Model.offset(self, part: Size) -> Span { @distance(0, @stretches[part].from) }

pub fn Model.room(self, part: Size) -> Span {
  @distance(@stretches[part].from, @stretches[part].to)
}

pub fn Model.is_open(self, part: Size) -> Bool { @parts[part] is :blank(_) and @order.has(part) }

pub fn Model.is_certain(self, part: Size) -> Bool {
  offset = @offset(part)
  offset.max == offset.min
}

// For each part, the blank that it's waiting on.
pub fn Model.waits(self) -> List<Size?> {
  var waits = List<Size?>.filled(@parts.size, none), last: Size? = none
  for part in @outline {
    if not @is_certain(part) { waits[part] = last } else if @is_open(part) { last = part }
  }

  waits
}

pub fn Model.watch(edit self, part: Size) { @watched.push_unique(part) }

// Returns each part with its position. The sort is stable.
pub fn Model.collect(edit self) -> List<(Size, i128)> {
  certain = @watched.filter(part => @is_certain(part))
  @watched.retain(part => not certain.has(part))
  certain.map(part => (part, @offset(part).min)).sorted_by(((_, position)) => position)
}
