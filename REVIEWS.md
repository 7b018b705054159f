# Reviews

## 2027-01-08, at e467bb2
**No bug was found.**

### What was tried, on the built server
- 45,000 random lots, with late results, notices, repeats and 114 stops or kills just after a request was sent. Every reply matched a separate model of the rules in README.md and NOTES.md, and every lot's picks were whole and distinct.
- 32 scanners that disagreed about the same lots at once, and sent the same notices. Each lot got one plan and one verdict, and the totals added up.
- Empty, oversized and non-UTF-8 datagrams, the edges of numbers and names, names that look like verbs, and notices that could run together (`AB C` and `A BC`).
- Tables with repeated or misspelled keys or bad numbers, and a file that was cut short or doubled. Each was refused, and so was an item in lower case.
- 2,000 lots of 1,000,000 cartons and 10,000 picks from 200 scanners (13 s, 59 MB), and 400,000 notices through a kill. In 10,000 draws, every carton was picked about equally often.
- 40,000 lots saved by each of three earlier versions. The replies were the same after the upgrade.
- Failing writes, two servers on one folder, a linked folder, one replaced while in use, and damaged files. Nothing was lost without a warning, but see 9.

### For the owner to decide
Each of these was seen, and could hurt. None counts as a bug, since README.md or NOTES.md allows 1 to 8, and 9 is the store library's way of starting.

1. **Lots from before a notice can earn reduced inspection after it.** Plan ten lots of `A BOTTLE 400`, send `NOTICE A CN1`, and pass the ten. The next lot gets `inspection=reduced sample=20`, though nothing from the new process has been inspected. The ticket's case 2 asks that waiting lots count.
2. **A mistyped supplier is taken for a new one.** With B tightened, `PLAN T B. BOTTLE 400` gets a normal plan, for good. With C reduced, `NOTICE C. CN1` gets `OK` and `inspection=normal`, and C stays reduced.
3. **A wrong count or size can't be corrected, even to a stricter one.** After `RESULT C1 0`, a report of `critical=1` gets `different_result`. `LOT C1` still says `accepted`, and its supplier stays reduced. `PLAN SP F BOTTLE 1 200`, mistyped for 1200, fixes the sample at one carton.
4. **Tiny lots of one item ease the inspection of all.** After a critical defect in bottles, fifteen accepted lots of `LABEL 1` put that supplier's bottles on reduced.
5. **A notice doesn't always start a supplier over on normal,** as the ticket asks. A tightened one stays tightened and loses its run, and a rejection on each side of a notice tightens inspection. Both are open questions in NOTES.md.
6. **A small lot can pass with a defect in every carton.** `VIAL 2` is accepted with `critical=0 major=0 minor=2`.
7. **The same count can fail on reduced and pass on normal.** Five major defects do, in `BOTTLE 10000`.
8. **In data from before spells were saved, lots that waited through a tightening still count.** Ten of them earned reduced inspection after the upgrade.
9. **If the journal is cut short after a crash, the server starts with what's left.** After twelve results and a kill, cutting `state.1` to half of its records left `accepted=1`, even with `DATA_THERE=1`. The log only speaks of removing an incomplete line. After a clean stop, the same damage is refused.

### What's called proved
Each of these slips, made in a scratch copy, left all 82 claims proved. The program has neither.
- `PLAN` also enters a notice for a new supplier, under the lot's code.
- `NOTICE` is answered from a copy of the data, and is never saved. The compiler does warn of this one.
