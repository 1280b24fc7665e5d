# Reviews

## 2027-01-08, at 6cdac0e
I found no wrong answer, lost item or panic, and one bug of speed.

**Tried,** from a program outside the package:
- 6,000 random runs of appends, fills, revisions, watches, collections, releases and copies, with every answer and refusal compared with a model of my own. A third were checked by listing every way of finishing, a third had unbounded blanks too, and a third had limits up to the largest Int.
- A report of 200,000 items with a known answer, split and revised in random order. 200,000 watches tied at one position. 3 million revised, watched and released installments, which stayed under 14 MB.
- README.md's three examples, an empty sequence, items that are optional or can't be copied, and 200,000 blanks of the largest length.

### Bug: revisions slow later calls, so a job of 53 ms takes 3 minutes
**Input.** Append a blank `rest` with no limits, and a watched item. Then for i from 1 to n:
1. Fill `rest` with a blank of 1 to 3 and a blank with no limits, which becomes `rest`.
2. Fill the blank of 1 to 3 from the round before, if there is one, with one item.
3. Revise `rest` to `Limits { min: n - i, max: 3 * (n - i) }`.
4. Collect, and release.

**Right answer.** About twice the time that it takes without step 3. The ticket says that a worker can revise as often as it likes, that each revision costs about what a fill does, and that revisions don't slow later calls. No more than three blanks are ever open here.

**What it did.** The time is quadratic:

| n | Step 3 | Time | Without step 3 |
|-|-|-|-|
| 10,000 | every round | 9.5 s | about 15 ms |
| 40,000 | every round | 178 s | 53 ms |
| 200,000 | every 100th round | 56 s | 260 ms |

Later calls stay slow. After the 40,000 rounds, with every blank but `rest` filled, `room(rest)` takes 0.7 ms, and without the revisions 0.2 µs.

NOTES.md's second open question and README.md admit this pattern, but the ticket rules it out. It also goes further than they suggest: one unfinished blank at a time is enough, and README.md's advice to revise "only now and then" still leaves the last row.

### For the owner to decide
These are documented, and I saw each of them.
- **A revision that loosens is accepted, and the looser part is ignored without a word.** Revise a blank of 2 to 5 as 4 to 9, and a fill of 7 is then refused, perhaps after the worker has written it. This is NOTES.md's first open question.
- **Chasing one blank after another is quadratic.** With 200,000 blanks of 1 to 3 and then an item, filling whichever blank `waiting_on` names until it names none takes 38 s. Going by `blocker` takes 0.2 s. The ticket on watching allowed each call that cost.
- **Sequences made without an id take each other's handles.** Make two by `Sequence.new()`, and append a blank to each. The second accepts a fill through the first one's handle, and releases its text.

These were settled earlier, and are as they were: a refused fill drops items that can't be copied, 20,000 nested blanks take 4.6 s, and 2 million filled and released blanks peak at 450 MB.
