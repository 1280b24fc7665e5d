// Keeps a shortcut from each section in a run of wrappers to the top of that run. wrappers.stet
// says what a wrapper is.

import ./bounds { Bounds, only }
import ./chain { are_distinct }
import ./layout { SectionId }
import ./span { Span, any_length, exactly }

// From a section to one that it's wrapped in. `Shortcut { top: id }` goes nowhere.
pub data Shortcut {
  top: SectionId,
  // The rest of the top section.
  before: i128 = 0,
  after: i128 = 0,
  // All the wrappers' limits, as limits on the top section.
  limits: Span = any_length,
}

// The length that the top has, if the section inside has this one.
pub fn Shortcut.wrap(self, length: Span) -> Span {
  claim result.bounds() == @way().wrap(length.bounds())

  length.plus(exactly(@before + @after)).overlap(@limits)
}

// Goes on from this one's top.
pub fn Shortcut.then(self, onward: Shortcut) -> Shortcut {
  claim result.top == onward.top and result.way() == @way().then(onward.way())

  Shortcut {
    top: onward.top,
    before: @before + onward.before,
    after: @after + onward.after,
    limits: onward.wrap(@limits),
  }
}

pub type Shortcuts {
  // This only grows as far as it needs to, and most sections have no shortcut.
  by_section: List<Box<Shortcut>?>,
  // For each top, the sections that lead to it. A wrapper comes before those inside it.
  runs: Map<SectionId, List<SectionId>>,
}
  claim every top, run in @runs {
    are_distinct(run) and every id in run { top < id and leads_to(@by_section, id, top) }
  }

pub fn Shortcuts.new() -> Shortcuts {
  claim every id: SectionId { result.get(id) == Shortcut { top: id } }

  Shortcuts { by_section: [], runs: Map() }
}

pub fn Shortcuts.get(self, id: SectionId) -> Shortcut {
  if @by_section.get(id) is some(some(found)) { found.value } else { Shortcut { top: id } }
}

// Returns a section in the same run. If the run doesn't branch, it's the innermost.
pub fn Shortcuts.bottom(self, id: SectionId) -> SectionId {
  claim result >= id and @get(result).top == @get(id).top

  run = @runs.get(@get(id).top) else return id
  max(id, run.last() else id)
}

// Gives the top of a run a shortcut, and takes the rest of that run to the new top too. That's one
// step for each section, and the write that made the section had to take the same step.
pub fn Shortcuts.add(edit self, id: SectionId, onward: Shortcut) {
  proved require @get(id).top == id and onward.top < id
  claim @get(id) == onward and every other: SectionId {
    other == id
      or @get(other) == (old self).get(other)
      or @get(other).is_continued((old self).get(other), id, onward)
  }

  @by_section.grow_to(id + 1, none)
  @by_section[id] = Box.of(onward)
  inside = @runs.swap_remove(id) else []
  spec earlier = @by_section
  for done, inner in inside {
    invariant @by_section.size == earlier.size and every other, was in earlier {
      if inside[..done].has(other) {
        was is some(short)
          and @by_section[other] is some(long)
          and long.value.is_continued(short.value, id, onward)
      } else {
        @by_section[other] == was
      }
    }

    edit shortcut = @by_section[inner] else panic("each section in a run has a shortcut")
    shortcut.value = shortcut.value.then(onward)
  }

  edit run = @runs.get_or_insert(onward.top, [])
  run.push(id)
  run.extend(inside)
}

// The claims are written in terms of these definitions, which are never compiled.

// A Shortcut as claims see it.
pub spec data Way { before: Int, after: Int, limits: Bounds }

pub spec fn Shortcut.way(self) -> Way {
  Way { before: @before, after: @after, limits: @limits.bounds() }
}

pub spec fn Way.wrap(self, length: Bounds) -> Bounds {
  length.plus(only(@before + @after)).overlap(@limits)
}

pub spec fn Way.then(self, onward: Way) -> Way {
  Way {
    before: @before + onward.before,
    after: @after + onward.after,
    limits: onward.wrap(@limits),
  }
}

// It's an earlier shortcut to a section, followed by one from there.
pub spec fn Shortcut.is_continued(
  self,
  earlier: Shortcut,
  id: SectionId,
  onward: Shortcut,
) -> Bool {
  earlier.top == id and @top == onward.top and @way() == earlier.way().then(onward.way())
}

spec fn leads_to(by_section: [Box<Shortcut>?], id: SectionId, top: SectionId) -> Bool {
  by_section.get(id) is some(some(shortcut)) and shortcut.top == top
}
