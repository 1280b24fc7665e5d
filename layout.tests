import random

// Small limits are often met exactly, which is when a fill makes other positions certain.
fn random_shape(edit rng: random.Rng) -> Shape {
  least = rng.below(3)
  match rng.below(8) {
    0 | 1 => :item
    2 | 3 => :blank(any_length)
    4 => :blank(Span { min: least, max: none })
    5 => :blank(exactly(rng.below(7)))
    else => :blank(Span { min: least, max: least + rng.below(4) })
  }
}

fn certain_points(layout: Layout) -> Set<Point> {
  var points = Set<Point>()
  for id, node in layout.nodes {
    for children in 0..=node.child_ids.size {
      place = Place { section: id, items: 0, children }
      if layout.offset(place).is_exact() { points.add(place.point()) }
    }
  }

  points
}

// Writes some random shapes to a random gap, if they fit.
fn write_somewhere(edit layout: Layout, edit frontier: Frontier, edit rng: random.Rng) {
  open = List.filled_by(layout.nodes.size, id => Size(id)).filter(id => layout.nodes[id].is_open)
  gap = open[rng.below(open.size)]
  shapes = List.filled_by(rng.below(5), _ => random_shape(edit rng))
  fit = length_of(shapes).overlap(layout.room(gap))
  if fit.max is some(most) and most < fit.min { return }
  _ = if gap == root { layout.append(shapes) } else { layout.fill(gap, shapes) }
  frontier.note_write(layout, gap)
}

test "a frontier passes each point once, as soon as it's certain" (seed: u64) {
  var rng = random.new(seed), layout = Layout.new(), frontier = Frontier.new()
  var passed = Set<Point>()
  for _ in 0..60 {
    write_somewhere(edit layout, edit frontier, edit rng)
    if rng.below(3) == 0 { continue }
    for point in frontier.advance(layout) {
      expect not passed.has(point) and frontier.has_passed(layout, point)
      passed.add(point)
    }

    expect passed == certain_points(layout)
  }
}

test "installments leave nothing in a frontier, however long it goes without advancing" {
  var layout = Layout.new(), frontier = Frontier.new()
  gap = layout.append([:blank(any_length)]).gaps[0]
  is_used = each(false, true)
  if is_used { _ = frontier.advance(layout) }
  for _ in 0..100 {
    expect layout.fill(gap, [:item, :blank(any_length)]).gaps == [gap]
    frontier.note_write(layout, gap)
  }

  size = if is_used { 2 } else { 0 }
  expect frontier.progress.size == size and frontier.stale.size == size
}
