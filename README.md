# blanks
This is a Stet package for a sequence whose order is known before its parts are, such as a report that several workers write. You append items and blanks, and fill the blanks in any order, possibly with more blanks. The sequence says where each item can still end up, releases the items that are finished, and names the blank that's holding back the rest.

Add it with `stet add DIR local/blanks`, where DIR is this folder.

## Writing a report
```stet
import local/blanks { Limits, Sequence }

fn main() {
  // Give each sequence its own id, such as its job's number.
  var report = Sequence<Text>.new(id: 41)
  report.append("Title")
  news = report.append_blank(Limits { min: 1, max: 3 })
  sales = report.append_blank(Limits.exactly(1))
  footer = report.append("Footer")
  Console.print("{report.position(footer)}")  // 3 to 5

  // The sales come in first, and have to wait for the news.
  report.fill(sales, [:item("Sales are up")])
  Console.print(report.release().join(", "))  // Title
  Console.print("{report.blocker() == news}")  // true

  report.fill(news, [:item("We moved"), :item("We hired")])
  Console.print("{report.position(footer)}")  // 4
  Console.print(report.release().join(", "))  // We moved, We hired, Sales are up, Footer
}
```
demo/main.stet is a longer program, which `stet run demo/main.stet` runs. tests/workers.tests shows tasks sharing a sequence.

## Learning a position early
A table of contents needs to know where a chapter starts, which can be certain before anything is written.

```stet
import local/blanks { Limits, Sequence }

fn main() {
  var book = Sequence<Text>.new(id: 7)
  one = book.append_blank(Limits { min: 2, max: 5 })
  two = book.append_blank()
  book.watch(:blank(two))
  Console.print("{book.waiting_on(:blank(two)) == one}")  // true

  // The first chapter's writer now knows how long it will be.
  book.revise(one, Limits.exactly(4))
  for found in book.collect() { Console.print("It starts at {found.position}") }  // It starts at 4
}
```

## The calls
| Call | What it does |
|-|-|
| `Sequence.new(id)` | Makes an empty sequence. The id is any Int. It can be left out, which differs from giving any Int. |
| `append(value)` | Adds an item at the end, and returns its `Item` handle. |
| `append_blank(limits)` | Adds a blank at the end, and returns its `Blank` handle, which can be a Map's key. Either limit, or both, can be left out. |
| `extend(parts)` | Adds a list of `:item(value)` and `:blank(limits)` at the end, and returns their handles as `items` and `blanks`. |
| `fill(blank, parts)` | Does the same in place of an open blank. |
| `revise(blank, limits)` | Gives an open blank further limits, on all that ends up in it. |
| `release()` | Takes out the items before the first open blank. |
| `blocker()` | Returns the first open blank, or none. |
| `position(item)` | Returns an item's `earliest` and `latest` position, even once it's released. `is_certain()` says whether they're equal. |
| `blank_position(blank)` | Does the same for the start of a blank, open or filled. |
| `room(blank)` | Returns the `min` and `max` items that would fill a blank now, or none if it isn't open. |
| `length()` | Returns the `min` and `max` final length of all that's been appended so far. |
| `watch(handle)` | Begins watching an `:item(item)` or a `:blank(blank)`, unless it's watched already. |
| `collect()` | Returns the `handle` and `position` of all that's watched and certain, and stops watching those. They're in order of position, and then of when each watch began. |
| `waiting_on(handle)` | Returns the blank to chase, or none if the position is certain. Of the open blanks before the handle, that's the last whose own position is certain. A blank isn't before itself, or before a blank that it's inside. |
| `owns_item(item)`, `owns_blank(blank)` | Returns whether a handle belongs to this sequence. |

## Finer rules
**Positions** count from 0, and include released items. They're i128s, so that the largest limits can be added up. A `latest` or a `max` of none means that there's no upper bound.

**A blank's limits bind all that ends up inside it.** The blanks in one fill share them, so filling or revising one can leave another less room, or more to make up. To prevent that, divide up the limits in every fill: its items and its blanks' limits have to add up to within the limits that its blank was given, and those of any revisions. Going by `room` isn't enough, since a shared room can shrink. Making `Limits` with a negative minimum, or a maximum below the minimum, panics.

**A revision only narrows a blank's room,** to what the new limits allow of the old room. Revising a blank of 2 to 5 as 4 to 9 leaves it 4 to 5. That can't be taken back, so give only limits that you're sure of. The blank keeps its handle, and holds back what follows until it's filled, even if it can only be empty.

**A fill or a revision can be refused,** and then changes nothing. It fails with the first of `:other_sequence`, `:not_open`, `:too_short` and `:too_long` that applies. The last two hold a `Misfit`, with the `length` that was offered, the blank's `room`, and the `call`, which is `:fill` or `:revise`. A refusal prints as, for example, "a fill of 9 is too long for a blank that takes 5 to 8". A refused fill doesn't give its parts back, so check `room` first if your items can't be copied.

**A watch lasts until it's collected,** whatever is filled, revised or released. A copy of a sequence starts with the same watches, and keeps its own from then on.

**A handle belongs to the sequences that have the id of the one that gave it out,** and a copy keeps its id. In any other sequence, `fill` and `revise` are refused, `room` is none, and `position`, `blank_position`, `watch` and `waiting_on` panic. Handles with different ids are never equal, so one Map can hold the blanks of many sequences.

**Beware of sequences that share an id.** That includes all those made without one, copies that have gone separate ways, and a saved copy that you go back to. Their handles can be equal, so a mix-up among them can fill or revise the wrong blank or give a wrong position without warning, or may panic.

## Cost
While only a few blanks are open, a late round of a long job takes about as long as an early one. A worker can revise as often as it likes, and write in any number of *installments*, each of them some items and then a blank for the rest.

Appending and releasing take constant time for each part, amortized. Filling, revising and asking about a handle take time logarithmic in the number of blanks, for each unfinished level of nesting around it. `collect` doesn't go back over what's still uncertain. Filling 200,000 blanks in random order takes about half a second.

A blank keeps a few hundred bytes until the sequence is dropped, and a whole run of installments and revisions keeps no more than two blanks do. The memory of released items and collected watches is reused.

**Beware of deep nesting that's unfinished.** Each blank in a fill is a level of nesting, except one with no limits at the very end. A level is unfinished while another blank from the same fill is open or has open blanks inside it, and has no fixed length. Two patterns pile up such levels and take quadratic time, so that 10,000 rounds take 1 s, and 40,000 take 15 s:
- A worker hands out thousands of blanks of unknown length that are all unfinished at once, and limits the rest after each, in the fill or by a revision. Dividing up the limits can lead to this. To avoid it, give those blanks exact lengths, or give the rest no limits and keep count by yourself.
- Blanks nest thousands deep in any other way, with an unfinished blank beside each level, as when the blank for the rest comes before those that are handed out. A blank with no limits at the end of such a fill counts for as long as it's open.

Calls are quick again once those blanks are finished, in any order.

## What's proved
The proofs are checked for sequences of Int, and cover calls that return. They say nothing useful about a handle from another sequence with the same id. A *way of finishing* gives each open blank a number of items, so that every limit is kept, and appends nothing.

- **Order.** Appended parts go at the end, a fill's go where its blank was, and nothing else moves. Their handles come in the same order. `release` and `blocker` do as the table says, and a blank that has been filled is never open again.
- **Two fills.** If fills of two open blanks are accepted in one order, they're accepted in the other. Both orders leave the same items and blanks in the same order, with the same positions, rooms and length.
- **Positions.** An item's or a blank's range never widens. Every way of finishing puts it within that range, and some way reaches each end, or goes as far as you like if there's no upper bound. A position is called certain just when every way agrees on it. A released item comes out at an index within every range that it was given. `length()` likewise holds for every way of finishing, and both its ends can be reached.
- **Limits.** There's always a way to finish, and any such way can be carried out. A new blank has room for just the lengths that keep its limits and fit beside the other parts of its fill. Once a blank and all those inside it are filled, its items are within its limits, and those of every accepted revision.
- **Revisions.** A revision moves nothing, and leaves just the ways of finishing that keep its limits. An unbroken run of installments and revisions adds at most one level of nesting.
- **Refusals.** A fill or a revision is refused just when its blank isn't one of the sequence's open blanks, or has no room for any length that was offered. No way of finishing gives a blank a length outside its room. The refusal has the true reason, call, lengths and room, and changes nothing.
- **Watches.** A watch is collected exactly once, by the first collection at which its position is certain, and that position never changes. A collection holds nothing else, and is in the order that the table gives. Watching and collecting change nothing but the watches.
- **Whom to chase.** `waiting_on` answers as the table says. The blank that it names has room for more than one length, and ends at or before the handle in every way of finishing.
- **Handles.** The rules above for a handle in a sequence with another id all hold. A handle always belongs to the sequence that gave it out, and to its later copies. `owns_item` and `owns_blank` never panic.

## What's only tested
- More than two fills can be made in any order.
- No call runs forever, or panics when it's given the sequence's own handles. Sums and indexes that aren't proved safe are checked as they run, and so are new `Limits`.
- Blanks never crowd each other if every fill divides up its limits.
- Positions, lengths, refusals and panics are printed in the right words.
- Calls don't slow down with the finished rounds, and large jobs don't take quadratic time, apart from the two patterns above.

The tests also compare every answer and every refusal with an independent model.

## Where things are
- blanks.stet has the public calls and their claims, and proved.stet has the laws about several calls. terms.stet, rows.stet and meaning.stet define most of their words, and proofs/ has the lemmas.
- backlog.stet keeps the order. layout.stet keeps a tree of lengths, which gives positions and rooms, and gaps.stet links the two.
- watches.stet and frontier.stet serve `collect`, and holdup.stet serves `waiting_on`. wrappers.stet and shortcuts.stet skip finished nesting.
- tests/ has the tests that span modules, and the model. The scripts in test/ run at full size, and fail if a job is slow. `stet test --scripts` runs both, and `stet prove` checks the claims.
