# Reviews

## 2027-01-08, at e467bb2
**No bug was found.**

### What was tried, on the built server
- 45,000 random lots, with late results, notices, repeats and 114 stops or kills just after a request was sent. Every reply matched a separate model of the rules in README.md and NOTES.md, and every lot's picks were whole and distinct.
- 32 scanners that disagreed about the same lots at once, and sent the same notices. Each lot got one plan and one verdict, and the totals added up.
- Empty, oversized and non-UTF-8 datagrams, the edges of numbers and names, names that look like verbs, and notices that could run together (`AB C` and `A BC`).
- Tables with repeated or misspelled keys or bad numbers, and a file that was cut short or doubled. Each was refused, and so was an item in lower case.
- 2,000 lots of 1,000,000 cartons and 10,000 picks from 200 scanners (13 s, 59 MB), and 400,000 notices through a kill. In 10,000 draws, every carton was picked about equally often.
- 40,000 lots saved by each of three earlier versions. The replies were the same after the upgrade.
- Failing writes, two servers on one folder, a linked folder, one replaced while in use, and damaged files. Nothing was lost without a warning, but see 9.

### For the owner to decide
Each of these was seen, and could hurt. None counts as a bug, since README.md or NOTES.md allows 1 to 8, and 9 is the store library's way of starting.

1. **Lots from before a notice can earn reduced inspection after it.** Plan ten lots of `A BOTTLE 400`, send `NOTICE A CN1`, and pass the ten. The next lot gets `inspection=reduced sample=20`, though nothing from the new process has been inspected. The ticket's case 2 asks that waiting lots count.
2. **A mistyped supplier is taken for a new one.** With B tightened, `PLAN T B. BOTTLE 400` gets a normal plan, for good. With C reduced, `NOTICE C. CN1` gets `OK` and `inspection=normal`, and C stays reduced.
3. **A wrong count or size can't be corrected, even to a stricter one.** After `RESULT C1 0`, a report of `critical=1` gets `different_result`. `LOT C1` still says `accepted`, and its supplier stays reduced. `PLAN SP F BOTTLE 1 200`, mistyped for 1200, fixes the sample at one carton.
4. **Tiny lots of one item ease the inspection of all.** After a critical defect in bottles, fifteen accepted lots of `LABEL 1` put that supplier's bottles on reduced.
5. **A notice doesn't always start a supplier over on normal,** as the ticket asks. A tightened one stays tightened and loses its run, and a rejection on each side of a notice tightens inspection. Both are open questions in NOTES.md.
6. **A small lot can pass with a defect in every carton.** `VIAL 2` is accepted with `critical=0 major=0 minor=2`.
7. **The same count can fail on reduced and pass on normal.** Five major defects do, in `BOTTLE 10000`.
8. **In data from before spells were saved, lots that waited through a tightening still count.** Ten of them earned reduced inspection after the upgrade.
9. **If the journal is cut short after a crash, the server starts with what's left.** After twelve results and a kill, cutting `state.1` to half of its records left `accepted=1`, even with `DATA_THERE=1`. The log only speaks of removing an incomplete line. After a clean stop, the same damage is refused.

### What's called proved
Each of these slips, made in a scratch copy, left all 82 claims proved. The program has neither.
- `PLAN` also enters a notice for a new supplier, under the lot's code.
- `NOTICE` is answered from a copy of the data, and is never saved. The compiler does warn of this one.

## 2027-01-08, a second review, at 2a6c334
**One bug was found.** It needs a failing disk or a damaged file, and it gives no wrong plan or verdict.

### Bug: `PLAN`, `RESULT` and `NOTICE` get no reply if a saved lot or notice can't be read
**Input.** With the example's tables, plan lots `L0` to `L21999` as `ACME BOTTLE 10000`, which is enough for a `.table` file to appear in the data's `store` folder. Stop the server, flip one bit in the middle of that file, and start it again. Ask `LOT` for each lot, to find one that gets `try_again`. Here that was L19942. Then send `RESULT L19942 0`, or repeat its `PLAN`.

**The right answer** is `ERR RESULT L19942 try_again`, or the same for `PLAN`. README.md gives that for "The disk or the store failed", and `LOT` and `PICKS` do give it for this lot.

**What it did.** It sent nothing, on a repeat, after a restart, or in a wait of 60 s. Each try logged `task stopped: Panic … "the task gave up", with code damaged_row`. A scanner that hears nothing sends again, so it would do so forever, and the dock can't tell the fault from a lost datagram. Other lots were still served, and this one was too once the good file was put back.

A repeated `NOTICE` whose saved row was damaged got no reply either. Nor did `PLAN` and `RESULT` when the file was whole, but reading it failed with `EIO` (injected into `preadv2` by `strace`).

### What else was tried, on the built server
Nothing else went wrong.
- 1,000 random tables, loaded in turn over one data folder. Just the 380 that pass a separate check of README.md's rules were taken. Plans were right at each row's edges at each level, and older lots kept their plans and picks after their item was changed or removed.
- One folder taken through five versions, each adding 12,000 lots and judging older ones, with 40 kills during the start of each upgrade. All 165,200 replies stayed the same. Going back a version was refused or allowed as README.md says.
- 25 copies of a folder that 16 scanners were writing to, each opened as a backup. `DATA_THERE=1` with a missing or empty folder, with files missing or emptied one at a time, and with 40 damaged `.table` files. None gave a wrong answer.
- A sync that failed, one that took 12 s, a pause of 40 s while busy, and 100,000 lots under a memory limit of 32 MB.
- IPv6, five signals, 2,000 scanners that left before their replies, a flood of 200,000 datagrams, replies sent back as requests, and requests with CR LF, tabs, NUL or a byte order mark.
- The ticket's odds. In 3,000 draws each, its 5% bad lot passed 74% of the time on reduced, and 26% on normal.

### More for the owner to decide
Each of these was seen, and could hurt. None counts as a bug, since each follows from a rule in SPEC.md, README.md or NOTES.md.

10. **A few wholly bad pallets can be sure to pass.** With one major defect in every carton of its first six pallets, `BOTTLE 10000` on normal would have passed all of 3,000 draws, since those pallets never get more than the five picks that it accepts. A plain random sample would reject it 35% of the time. One bad pallet of `BOTTLE 3200` always passes even on tightened, where a random sample would reject it 20% of the time. Spreading helps with a larger fault: with eight bad pallets, the first lot always failed.
11. **A mistyped or reused lot code goes unnoticed.** After R1001 is rejected, `PLAN R1001. A BOTTLE 400` draws a new sample, which can pass. If an accepted lot's code is used again for a delivery with the same details, `PLAN` doesn't say that it's already judged. The new count then gets `different_result`, and `LOT` says `accepted`.
12. **Anyone who can reach the port can pass a lot for good.** After `RESULT K1 0` from another address, the inspector's `critical=1` was refused.
13. **A waiting lot keeps its reduced plan after a critical defect.** Plan two lots on reduced, and report `critical=1` for one. The other is still accepted with one defect in 20 cartons, and its replies give no hint that its supplier is now tightened.
14. **Old lots can win back reduced inspection after a rejection.** Plan twenty lots on normal, and pass ten. Reject a new lot with 20 defects in 20 cartons, and pass the other ten. The next plan is reduced, though no lot since the bad one has been inspected.
15. **Holding back a result avoids tightening.** Of six lots whose first two are bad, reporting them in order tightens the supplier. Reporting the second one last leaves it on normal.
