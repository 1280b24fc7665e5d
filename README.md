# blanks
A Stet package for a sequence with blanks of unknown length, such as a report that several workers write. You append items and blanks, and fill the blanks in any order, possibly with more blanks. It says where each item and blank can still end up, tells you when that becomes certain, releases the finished prefix, and names the blank that's holding back the rest.

Add it with `stet add DIR local/blanks`, where DIR is this folder.

```stet
import local/blanks { Limits, Sequence }

fn main() {
  // Give each sequence its own id, such as its job's number, so that mix-ups are caught.
  var report = Sequence<Text>.new(id: 41)
  report.append("Title")
  body = report.append_blank(Limits { min: 1, max: 3 })
  footer = report.append("Footer")
  Console.print("{report.position(footer)}")  // 2 to 4
  Console.print(report.release().join(", "))  // Title

  // The new blank gets what's left of the body's limits.
  rest = report.fill(body, [:item("One"), :item("Two"), :blank(Limits {})]).blanks[0]
  Console.print("{report.position(footer)}")  // 3 to 4
  Console.print("{report.blocker() == rest}")  // true

  _ = report.fill(rest, [:item("Three"), :item("Four")]) catch refusal {
    Console.print("{refusal}")  // a fill of 2 is too long for a blank that takes 0 to 1
  }

  var other = Sequence<Text>.new(id: 42)
  _ = other.fill(rest, []) catch refusal {
    Console.print("{refusal}")  // the blank belongs to another sequence
  }

  report.fill(rest, [])
  Console.print(report.release().join(", "))  // One, Two, Footer
}
```
demo/main.stet is a longer program, which `stet build demo/main.stet -o tmp/demo` builds. tests/workers.tests shows tasks sharing a sequence.

A table of contents can be filled as soon as it's certain where each chapter starts, which may be before they're all written.

```stet
import local/blanks { Blank, Limits, Part, Sequence }

fn main() {
  var book = Sequence<Text>.new(id: 7), names = Map<Blank, Text>()
  book.append("Title")
  contents = book.append_blank(Limits.exactly(2))
  one = book.append_blank(Limits { min: 1 })
  two = book.append_blank(Limits { min: 1 })
  names[one] = "One"
  names[two] = "Two"
  for chapter, _ in names { book.watch(:blank(chapter)) }

  Console.print("{book.blank_position(two)}")  // 4 or later
  if book.waiting_on(:blank(two)) is some(late) {
    Console.print("Chase {names[late]}")  // Chase One
  }

  book.fill(one, [:item("First"), :item("Second")])

  // Collect after each fill. Here the first one already gives both chapters.
  var lines = List<Part<Text>>()
  for found in book.collect() {
    if found.handle is :blank(chapter) { lines.push(:item("{names[chapter]} at {found.position}")) }
  }

  // The last chapter hasn't been written, but it's certain where it starts.
  if lines.size == names.size { book.fill(contents, lines) }
  Console.print(book.release().join(", "))  // Title, One at 3, Two at 5, First, Second
}
```

A worker that knows more about its length can say so before it writes anything, and keep its handle.

```stet
import local/blanks { Limits, Sequence }

fn main() {
  var book = Sequence<Text>.new(id: 8)
  one = book.append_blank(Limits { min: 2, max: 5 })
  two = book.append_blank()

  book.revise(one, Limits { min: 4, max: 9 })
  Console.print("{book.blank_position(two)}")  // 4 to 5, since the earlier limits still bind

  book.revise(one, Limits.exactly(4))
  Console.print("{book.blank_position(two)}")  // 4
  Console.print("{book.blocker() == one}")  // true
}
```

| Call | What it does |
|-|-|
| `Sequence.new(id)` | Makes an empty sequence. The id is any Int that you choose, and can be left out. |
| `append(value)` | Adds an item at the end, and returns its `Item` handle. |
| `append_blank(limits)` | Adds a blank at the end, and returns its `Blank` handle. Either limit, or both, can be left out, and `Limits.exactly(n)` sets both. |
| `extend(parts)` | Adds a list of `:item(value)` and `:blank(limits)`, and returns their handles as `items` and `blanks`. |
| `fill(blank, parts)` | The same, in place of an open blank. It fails with `:other_sequence`, `:not_open`, `:too_short` or `:too_long`, and then changes nothing. |
| `revise(blank, limits)` | Gives an open blank new limits. Either, or both, can be left out. It fails for the same reasons as `fill`, in the same order, and then changes nothing. |
| `position(item)` | Returns the `earliest` and `latest` position of any of its items, even a released one. `is_certain()` says whether they're equal. |
| `blank_position(blank)` | The same for a blank, open or filled: the number of items that end up before it. |
| `watch(handle)` | Begins watching an `:item(item)` or a `:blank(blank)`, unless it's watched already. |
| `collect()` | Returns the `handle` and `position` of all that's watched and certain, and stops watching those. They're in order of position, and then of when each watch began. |
| `waiting_on(handle)` | Returns the blank to chase, or none if the handle's position is certain. Of the open blanks before it, that's the last whose own position is certain. A blank isn't before itself, and nor is anything inside it. |
| `release()` | Takes out the items before the first open blank. |
| `blocker()` | Returns the first open blank, or none. A `Blank` can be a Map's key, to find its name or its worker. |
| `room(blank)` | Returns the `min` and `max` items that would fill a blank now, or none if it isn't open or belongs to another sequence. |
| `length()` | Returns the `min` and `max` final length of all that's been appended. |
| `owns_item(item)`, `owns_blank(blank)` | Returns whether a handle belongs to this sequence. It never fails, and releasing the item or filling the blank doesn't change the answer. |

- **Positions** count from 0, and include released items. They're i128s, so that the largest limits can be added up. A `latest` or a `max` of none means that there's no upper bound.
- **A watch lasts until it's collected,** whatever is filled or released. If its position is already certain, it comes in the next collection. A copy of a sequence starts with the same watches, and keeps its own from then on.
- **A blank's limits bind all that ends up inside it.** Blanks in one fill share them, so filling one can leave another less room, or more to make up. If two fills can't both fit, the later one is refused. To prevent that, divide up the limits in every fill: its items and its blanks' limits have to add up to within the limits that were given for the blank that it fills, and those of any revisions. Going by `room` isn't enough, since a room that's shared can shrink. Dividing up is quick for any number of rounds, unless you keep thousands of handed-out blanks of unknown length unfinished at once (see [Cost](#cost)).
- **A revision can only narrow a blank's room.** Its earlier limits go on binding it, and so do those of the blanks around it, so its new room is what the new limits allow of the old one. They may reach outside that room, and are too short or too long only if they miss it altogether. A revision can't be taken back, so give only limits that you're sure of. Like a fill, it can leave the blanks beside it less room. Revise as often as you like, unless it's the rest after each of thousands of blanks that are all still of unknown length (see [Cost](#cost)).
- **A revised blank stays open,** and keeps its handle, its place and any watch. It holds back what follows until it's filled, even if its limits are exactly 0. The new limits count all that ends up in that blank, which for the last of some installments is just what's still to come. Rooms, positions, the length and `waiting_on` reflect them at once, and what they make certain comes in the next collection, if it's watched.
- **A handle belongs to the sequences that have the id of the one that gave it out.** A copy keeps its id. Sequences made without an id all share one, which differs from every id that you can give. In any other sequence, `fill` and `revise` fail with `:other_sequence` before they look for another reason, `room` returns none, and `position`, `blank_position`, `watch` and `waiting_on` panic with "the item belongs to another sequence" or "the blank belongs to another sequence". Handles with different ids are never equal, so one Map can hold the blanks of many sequences.
- **Sequences that share an id can't be told apart.** That includes all those made without one, and copies that have gone separate ways. Their handles can be equal, so a mix-up among them can fill or revise the wrong blank or give a wrong position without warning, and those four calls may panic.
- **A refusal for length holds a `Misfit`,** with the `length` that was offered, the blank's `room`, and the `call`, which is `:fill` or `:revise`. A fill's prints as "a fill of 9 is too long for a blank that takes 5 to 8", and a revision's as "a revision to 9 is too long for a blank that takes 5 to 8".
- **A refused fill doesn't give its parts back.** If your items can't be copied, check `room` first.

## Cost
While only a few blanks are open, a late round of a long job takes about as long as an early one, whatever limits and revisions the finished rounds had. A worker that hands out 200,000 chapters, a few at a time, and limits or revises the rest after each, takes under half a second.

Appending and releasing take constant time for each part, amortized. `fill`, `revise`, `position`, `blank_position` and `room` take time logarithmic in the number of blanks, and that again for each unfinished level of nesting around the blank or the item (see below). Filling 200,000 blanks in random order takes about half a second. `waiting_on` costs about as much as `position` of the handle, and of the blank that it names.

`collect` visits the blanks that are new since the last collection, the unfinished levels around each fill or revision, and what has become certain, but not what's still uncertain. Writing 200,000 chapters with watched headings, in any order and with a collection after each fill, takes under a second, or up to two if each heading is between two more blanks.

A revision costs about what a fill does, and revisions of a blank don't pile up: 200,000 of them, with a collection after each, take under 0.1 s. A worker can write in any number of installments, each of them some items and then a blank for the rest, with any limits and any revisions.

**What's still slow is deep nesting that's unfinished.** Each blank in a fill is a level of nesting, except one with no limits at the very end. A level is unfinished while another blank from the same fill is still open or has open blanks inside it, and its own limits or contents don't fix its length. These two patterns pile up such levels, and take quadratic time: 2,000 rounds take 30 ms, 10,000 take 1 s, and 40,000 take 15 s.
- **Handing out thousands of blanks of unknown length that are all unfinished at once, and limiting the rest after each,** whether in the fill or by a revision. To avoid that, give those blanks exact lengths, or give the rest no limits and keep count of what's left by yourself.
- **Nesting thousands deep in any other way, with an unfinished blank left beside each level,** as when the blank for the rest comes before those that are handed out. A blank with no limits at the end of such a fill counts for as long as it's open.

Calls are quick again once those blanks are finished, in any order.

A released item's memory is reused. A blank keeps a few hundred bytes until the sequence is dropped, so that old items still have positions. A run of installments and revisions keeps no more than two blanks do. A watch keeps a few hundred bytes, which are reused once it's collected.

## What's proved
A *way of finishing* gives each open blank a number of items, so that every limit is kept. It appends nothing.

**Order**
- `append`, `append_blank` and `extend` add their parts at the end, and a fill puts its parts where its blank was. Nothing else moves. The nth handle in `items` is for the nth item that you gave, and likewise for `blanks`.
- `release` returns just the items before the first open blank, in order, and takes them out. `blocker` is that blank.
- If two blanks are open, and fills of them are accepted in one order, they're accepted in the other. Both orders leave the same items and blanks in the same order, with the same positions, rooms and length.

**Positions**
- An item's or a blank's range never widens, whatever is done to the sequence.
- An item's index, among all that `release` has handed out, is within every range that was given for its handle. Once it's out, its position is certain, and is that index.
- However the sequence is finished, a blank's position is the number of items before it, and is within its range. That stays so once the blank has been filled.
- Some way of finishing puts an item or a blank at its earliest position, and some at its latest, or as far on as you like if it has none.
- `is_certain()` is true just when every way of finishing puts the item or the blank at its earliest position.
- However the sequence is finished, its length is within `length()`. Both ends of that can be reached in the same sense.

**Watching**
- Whatever else is done, a watch is collected exactly once, by the first collection at which its position is certain. It comes with that position, which never changes afterwards.
- A collection holds nothing else. It's in order of position, and then of when each watch began.
- Watching what's already watched changes no watch. Watching and collecting change nothing but the watches, and no other call begins or ends one.

**Whom to chase**
- `waiting_on` is none just when the position is certain.
- Otherwise it's an open blank whose own position is certain, and which has room for more than one length. However the sequence is finished, that blank ends at or before the position that you asked about.
- Of the open blanks before the handle whose own positions are certain, it's the last. "Before" goes by their order in the sequence, even where two could end up at the same position.

**Limits**
- A new blank has room for just the lengths that keep its own limits and fit beside the other parts of its fill. Once it and all the blanks inside it are filled, the number of items that went into them is within its limits.
- There's always a way to finish that keeps every blank's limits, including those of filled blanks. Any such way can be carried out: filling an open blank with as many items as it gives that blank is accepted, and leaves the rest of it possible.
- A fill is refused just when its blank belongs to another sequence, or isn't open, or none of its possible lengths is in the blank's room. No way of finishing gives a blank a length outside its room. A blank that has been filled is never open again.
- A refusal gives the true reason, with the call that was made, the fill's lengths and the blank's room, and changes nothing.

**Revisions**
- A revision leaves every item and open blank in its place, with its handle, and makes nothing ready to release.
- The blank's new room is just the lengths that are in both its old room and the new limits. The ways of finishing that are left are just the earlier ones that keep those limits.
- Once the blank and all the blanks inside it are filled, the number of items that went into them is within the limits of every revision of it that was accepted.
- A revision is refused just when its blank belongs to another sequence, or isn't open, or none of the lengths that it allows is in the blank's room. The refusal gives the true reason, with the call that was made, those lengths and that room, and changes nothing.
- The other rules here still hold after any revisions. So ranges never widen, there's always a way to finish, and watches are collected on time.

**Handles**
- A sequence keeps the id that it was made with.
- Whichever call gave out a handle, it belongs to that sequence and its later copies, whatever is done to them. `owns_item` and `owns_blank` are true of just the sequences with that id, and never panic.
- A handle does nothing in a sequence with another id. A fill or a revision is refused as `:other_sequence` and changes nothing, `room` is none, and `position`, `blank_position`, `watch` and `waiting_on` don't return.
- Sequences with different ids never give out equal handles.

**Cost**
- An unbroken run of installments and revisions adds at most one level of nesting, however long it is. Each installment has to be just items and then one blank for the rest. A worker that also hands out blanks can add a level with every revision. That later calls skip the finished levels is only tested, but the rules above hold whatever they skip.

The claims are in blanks.stet and proved.stet. terms.stet, rows.stet, frames.stet and watches.stet define their words, and meaning.stet defines a way of finishing.

**Where the proofs stop:** They're checked for sequences of Int, and cover calls that return. They say nothing useful about a handle from another sequence with the same id, and all sequences made without an id count as having the same one. Appending can take the length past an earlier `length()`.

**Only tested:**
- That more than two fills can be made in any order. tests/any_order.tests writes whole reports in random orders.
- That no call runs forever, or panics when it's given the sequence's own handles. Sums and indexes that aren't proved safe are checked as they run, so they can't give a wrong answer.
- That blanks never crowd each other if every fill divides up its limits.
- How a position, a span, a refusal or a panic is printed.
- That no call slows down with the finished rounds, and that large sequences don't take quadratic time, apart from the two patterns under Cost. tests/steady.tests counts each call's steps in jobs that it draws, and the scripts in test/ run at full size.

The tests also compare every answer and every refusal with an independent model.

**Checked at run time:** Making `Limits` with a negative minimum, or a maximum below the minimum, panics. So does watching a handle that belongs to another sequence, or asking for its position or what it's waiting on.
