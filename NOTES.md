# Notes

## Open questions
- **Should a handle from another sequence be refused?** Today it isn't noticed, so with two reports built alike, one's figures can go into the other. Refusing it would need each sequence to have an identity: either an id that the caller passes to `new`, or a random one, for which every importer would have to grant Random.

## Rules that always hold
1. The final order never depends on the order in which blanks were filled, and nor does whether all the fills are accepted.
2. Nothing is released while an open blank precedes it. Everything before the first open blank is released, once, and that blank is the one named as holding back the rest.
3. An item ends up within the range of positions that it was given, and could end up at either end of it.
4. An item's range of positions only narrows.
5. No blank ends up outside its limits, and there's always a way to finish. A fill is refused just when it would make that impossible, or its blank isn't open. A blank is filled only once.
6. A refused fill gives the true reason, and changes nothing.
