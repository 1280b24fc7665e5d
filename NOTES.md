# Notes

## Rules that always hold
1. The final order never depends on the order in which blanks were filled, and nor does whether all the fills are accepted.
2. Nothing is released while an open blank precedes it. Everything before the first open blank is released, once, and that blank is the one named as holding back the rest.
3. An item or a blank ends up within the range of positions that it was given, and could end up at either end of it.
4. An item's or a blank's range of positions only narrows, even when a blank is revised.
5. No blank ends up outside its limits, or those of any accepted revision, and there's always a way to finish. A fill or a revision is refused just when it would make that impossible, or its blank isn't one of the sequence's open blanks. A blank is filled only once.
6. A refused fill or revision gives the true reason, never speaks of a call that wasn't made, and changes nothing.
7. A handle from a sequence with another id never changes a sequence, is never watched by it, and never gets a position, a room or a blank to wait on from it, whichever call gave the handle out.
8. A handle that a sequence gave out always belongs to it and to its later copies, and gets all its answers from them.
9. What's watched is collected exactly once, by the first collection at which its position is certain, and that's the position that it ends up in.
10. Watching and collecting change no other answer.
11. Whatever is uncertain is waiting on an open blank before it, which has room for more than one length.
12. A revised blank stays open, and keeps its handle, its place and any watch. A revision never loosens its limits.
13. While only a few blanks are open, a late round takes about as long as an early one, whatever limits and revisions the finished rounds had.
14. The limits of finished rounds go on binding what's still to come, and their items and blanks keep their positions.

## Other rules
- A blank prints as its number alone, such as "blank 0", so blanks with different ids can print alike.
