# Notes

## Open questions
- **Should a revision ever loosen a blank's limits?** The ticket doesn't say whether the earlier limits still bind. Dropping them could widen a range, or move a position that has been collected, against rules 4 and 9. So they go on binding, just as they do when a blank is filled with one new blank: revising 2 to 5 as 4 to 9 is accepted, and leaves a room of 4 to 5. The other safe choice is to refuse such a revision, with a reason of its own.
- **Does a worker need to hand out thousands of blanks, and revise the rest after each?** The ticket says that revisions don't slow later calls, and this is the one pattern in which they do. While the blanks that were handed out are of unknown length, each revision is a separate limit that has to be kept, and adds a level of nesting, as the same limits in a fill do. README.md gives the cost. Removing it means making deep nesting fast, which is a redesign of the layout.

## Rules that always hold
1. The final order never depends on the order in which blanks were filled, and nor does whether all the fills are accepted.
2. Nothing is released while an open blank precedes it. Everything before the first open blank is released, once, and that blank is the one named as holding back the rest.
3. An item or a blank ends up within the range of positions that it was given, and could end up at either end of it.
4. An item's or a blank's range of positions only narrows, even when a blank is revised.
5. No blank ends up outside its limits, or those of any accepted revision, and there's always a way to finish. A fill or a revision is refused just when it would make that impossible, or its blank isn't one of the sequence's open blanks. A blank is filled only once.
6. A refused fill or revision gives the true reason, never speaks of a call that wasn't made, and changes nothing.
7. A handle from a sequence with another id never changes a sequence, is never watched by it, and never gets a position, a room or a blank to wait on from it, whichever call gave the handle out.
8. A handle that a sequence gave out always belongs to it and to its later copies, and gets all its answers from them.
9. What's watched is collected exactly once, by the first collection at which its position is certain, and that's the position that it ends up in.
10. Watching and collecting change no other answer.
11. Whatever is uncertain is waiting on an open blank before it, which has room for more than one length.
12. A revised blank stays open, and keeps its handle, its place and any watch.

## Other rules
- A blank prints as its number alone, such as "blank 0", so blanks with different ids can print alike.
