# Notes

## Rules that always hold
1. The final order never depends on the order in which blanks were filled, and nor does whether all the fills are accepted.
2. Nothing is released while an open blank precedes it. Everything before the first open blank is released, once, and that blank is the one named as holding back the rest.
3. An item's or a blank's range of positions only narrows. It ends up within that range, and could end up at either end of it.
4. Every limit that was accepted goes on binding, even once its blank is revised or filled. No blank ends up outside any of them, and there's always a way to finish.
5. A fill or a revision is refused just when it would leave no way to finish, or its blank isn't one of the sequence's open blanks. The refusal gives the true reason, names no call but the one that was made, and changes nothing.
6. A blank is open until it's filled, and is filled only once. Revising it keeps its handle, its place and any watch.
7. A handle always gets all its answers from the sequence that gave it out, and from that one's later copies. In a sequence with another id, it changes nothing, is never watched, and gets no position, room or blank to wait on.
8. What's watched is collected exactly once, by the first collection at which its position is certain, and ends up in that position. Watching and collecting affect only what's collected.
9. Whatever is uncertain is waiting on an open blank before it, which has room for more than one length.
10. While only a few blanks are open, a late round takes about as long as an early one, whatever limits and revisions the finished rounds had.

## Other rules
- A sequence numbers its blanks from 0, in the order that they're added. A blank prints as its number alone, such as "blank 0", so blanks with different ids can print alike.
