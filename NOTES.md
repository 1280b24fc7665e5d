# Notes

## Open questions
- **When does a fill that has blanks of its own break a limit?** SPEC.md doesn't say. Here it's refused only if no way of filling the new blanks could keep the limits. So a blank of at most 5 may be filled with two blanks that have no maximum, which then share the 5. The other reading would refuse that fill, and make workers divide their room in advance.
- **Should a handle from another sequence be refused?** Today it isn't noticed, so with two reports built alike, one's figures can go into the other. Refusing it would need each sequence to have an identity: either an id that the caller passes to `new`, or a random one, for which every importer would have to grant Random.
- **Does deep nesting have to be fast?** Today a call takes time in proportion to the number of blanks around it. A worker that hands out 20,000 blanks, and limits the one for the rest each time, takes 8 s, and one that puts 20,000 items each in front of the last takes 2 s. The alternative is a self-balancing tree of lengths, which would replace layout.stet and most of the proofs.
- **Does a sequence have to run without end?** Today each blank keeps its memory, so 2 million take about 380 MB even if all has been released. Freeing it would mean that a released item's handle may no longer have a position.
- **Should a refusal give the parts back?** Today they're dropped, which loses items that can't be copied. Returning them would make `Refusal` generic in the item's type.

## Rules that always hold
1. The final order never depends on the order in which blanks were filled, and nor does whether all the fills are accepted.
2. Nothing is released while an open blank precedes it. Everything before the first open blank is released, once, and that blank is the one named as holding back the rest.
3. An item ends up within the range of positions that it was given, and could end up at either end of it.
4. An item's range of positions only narrows.
5. No blank ends up outside its limits, and there's always a way to finish. A fill is refused just when it would make that impossible, or its blank isn't open. A blank is filled only once.
6. A refused fill gives the true reason, and changes nothing.
