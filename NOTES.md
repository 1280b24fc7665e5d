# Notes

## Open questions
None.

## Rules that always hold
1. The final order never depends on the order in which blanks were filled, and nor does whether all the fills are accepted.
2. Nothing is released while an open blank precedes it. Everything before the first open blank is released, once, and that blank is the one named as holding back the rest.
3. An item or a blank ends up within the range of positions that it was given, and could end up at either end of it.
4. An item's or a blank's range of positions only narrows.
5. No blank ends up outside its limits, and there's always a way to finish. A fill is refused just when it would make that impossible, or its blank isn't one of the sequence's open blanks. A blank is filled only once.
6. A refused fill gives the true reason, and changes nothing.
7. A handle from a sequence with another id never changes a sequence, is never watched by it, and never gets a position, a room or a blank to wait on from it, whichever call gave the handle out.
8. A handle that a sequence gave out always belongs to it and to its later copies, and gets all its answers from them.
9. What's watched is collected exactly once, by the first collection at which its position is certain, and that's the position that it ends up in.
10. Watching and collecting change no other answer.
11. Whatever is uncertain is waiting on an open blank before it, which has room for more than one length.

## Other rules
- A blank prints as its number alone, such as "blank 0", so blanks with different ids can print alike.
