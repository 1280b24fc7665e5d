// Why the layout is told just what the caller gave.

part of blanks

spec fn are_shapes_of<T: Owned>(shapes: [Shape], parts: [Part<T>]) -> Bool {
  shapes.size == parts.size and every at, part in parts {
    match shapes[at] {
      :item => part is :item(_)
      :blank(limits) => part is :blank(_) and limits.bounds() == part.bounds()
    }
  }
}

proof fn shapes_keep_length<T: Owned>(parts: [Part<T>], shapes: [Shape]) {
  require are_shapes_of(shapes, parts)
  claim layout.bounds_of(shapes) == given.length_of(parts)

  if parts.size > 0 {
    shapes_keep_length(parts[..parts.size - 1], shapes[..shapes.size - 1])
  }
}
