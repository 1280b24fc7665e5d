# Reviews

## 2027-01-08, at 6cdac0e
I found no wrong answer, lost item or panic, and one bug of speed.

**Tried,** from a program outside the package:
- 6,000 random runs of appends, fills, revisions, watches, collections, releases and copies, with every answer and refusal compared with a model of my own. A third were checked by listing every way of finishing, a third had unbounded blanks too, and a third had limits up to the largest Int.
- A report of 200,000 items with a known answer, split and revised in random order. 200,000 watches tied at one position. 3 million revised, watched and released installments, which stayed under 14 MB.
- README.md's three examples, an empty sequence, items that are optional or can't be copied, and 200,000 blanks of the largest length.

### Bug: revisions slow later calls, so a job of 53 ms takes 3 minutes
**Input.** Append a blank `rest` with no limits, and a watched item. Then for i from 1 to n:
1. Fill `rest` with a blank of 1 to 3 and a blank with no limits, which becomes `rest`.
2. Fill the blank of 1 to 3 from the round before, if there is one, with one item.
3. Revise `rest` to `Limits { min: n - i, max: 3 * (n - i) }`.
4. Collect, and release.

**Right answer.** About twice the time that it takes without step 3. The ticket says that a worker can revise as often as it likes, that each revision costs about what a fill does, and that revisions don't slow later calls. No more than three blanks are ever open here.

**What it did.** The time is quadratic:

| n | Step 3 | Time | Without step 3 |
|-|-|-|-|
| 10,000 | every round | 9.5 s | about 15 ms |
| 40,000 | every round | 178 s | 53 ms |
| 200,000 | every 100th round | 56 s | 260 ms |

Later calls stay slow. After the 40,000 rounds, with every blank but `rest` filled, `room(rest)` takes 0.7 ms, and without the revisions 0.2 µs.

NOTES.md's second open question and README.md admit this pattern, but the ticket rules it out. It also goes further than they suggest: one unfinished blank at a time is enough, and README.md's advice to revise "only now and then" still leaves the last row.

### For the owner to decide
These are documented, and I saw each of them.
- **A revision that loosens is accepted, and the looser part is ignored without a word.** Revise a blank of 2 to 5 as 4 to 9, and a fill of 7 is then refused, perhaps after the worker has written it. This is NOTES.md's first open question.
- **Chasing one blank after another is quadratic.** With 200,000 blanks of 1 to 3 and then an item, filling whichever blank `waiting_on` names until it names none takes 38 s. Going by `blocker` takes 0.2 s. The ticket on watching allowed each call that cost.
- **Sequences made without an id take each other's handles.** Make two by `Sequence.new()`, and append a blank to each. The second accepts a fill through the first one's handle, and releases its text.

These were settled earlier, and are as they were: a refused fill drops items that can't be copied, 20,000 nested blanks take 4.6 s, and 2 million filled and released blanks peak at 450 MB.

## 2027-01-08, at c3cffaa
I found no new bug. The code hasn't changed since the review above, so its bug and its questions stand.

**Tried,** from a program that adds the package by `stet add`:
- The rules that are only tested, with revisions mixed in. 1,000 nested plans, some of which break their limits, were each written in five random orders and checked against their known answers. In 2,000 runs that divide up their limits, no blank lost any room.
- 3,000 runs in which copies go separate ways, and fill and revise through each other's handles. Nothing panicked, and each copy's collections and `waiting_on` agreed with its positions.
- Items that are sequences, blanks, parts or NaN, ids just above 2^53, and positions above 2^64. These and the runs above pass natively, optimized, as JavaScript and as Wasm, and the caller's `stet release` passes.
- Misuse. Bad `Limits` are stopped, even if they're edited or read from JSON, and a handle's id can't be changed. Items with a cleanup are cleaned up once each.
- Fifteen patterns of use at two sizes, in optimized and development builds, such as a rolling window of open blanks, a stuck first blank, many refusals and 40,000 sequences at once. Only deep nesting and `waiting_on` were quadratic.
- One fill of 5 million items. 20 million items held back in batches, and 5 million watched installments, each stayed under 14 MB.

### For the owner to decide
README.md or an earlier ticket allows each of these, and I saw each of them.
- **Following README.md's advice to "divide up the limits in every fill" can take minutes, with no revisions.** Append a blank `rest` of exactly 2n. In each of n rounds, fill `rest` with a blank of exactly 2 and a new `rest` of exactly what's left, then fill the blank of 2, and release. 10,000 rounds take 1.9 s, and 100,000 take 312 s, though every length is known and at most two blanks are open. Making the new `rest` with no limits, and at once revising it to those same limits, takes 0.12 s. The section on cost advises giving the rest no limits, but the advice on dividing doesn't point to it, and neither mentions that revision.
- **`waiting_on` slows down with blanks that were filled and released long ago.** In each round, append a blank of 1 to 3 and an item, fill the blank from eight rounds before, and ask what the new item is waiting on. At most nine blanks are open, but 200,000 rounds take 10 s, and 500,000 take 71 s. With watches and collections in place of the question, 500,000 take 0.6 s. So a long-running stream pays the cost that the review above saw with 200,000 open blanks.
- **Going back to a saved copy lets an abandoned worker write into someone else's blank, even if every sequence is made with its own id.** Append a blank, and save a copy. Fill the blank with "Salaries" and a blank for Ann. Restore the copy, and fill it with "Public notice" and a blank for Bob. Ann's late fill is accepted, "Public notice, Ann's salary" is released, and Bob is told that his blank isn't open. No call gives a copy a new id.
