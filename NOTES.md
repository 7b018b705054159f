# Notes

## Open questions
- **Should a change notice end tightened inspection?** The ticket says that a notice puts its supplier on normal, but rules 6 and 10 say that only accepted lots ease inspection, and it doesn't lift them. Otherwise a failing supplier could get off tightened by sending a notice. So a tightened supplier stays tightened, with a run of 0, and the reply says so.
- **Should a notice wipe out a recent rejection?** The ticket says that it starts the supplier over, but by rule 6 a run of rejected lots always tightens inspection. So two rejections within five lots still tighten it, even with notices between them.

## Rules that must always hold
1. A lot is judged by the plan that it was first given.
2. Asking again never draws an easier sample, or a different one.
3. A repeated result counts once, in either form, and a lot's three counts and its verdict never change.
4. The picks add up exactly to the sample size. Each is a carton of the lot, and none is chosen twice.
5. Every pallet gives its share of the sample, and the picks are spread from the first pallet to the last, in no fixed pattern.
6. Inspection is only eased by a run of accepted lots, and a run of rejected ones always tightens it.
7. A plan or a verdict that a scanner was told is never forgotten, even if the power fails.
8. A new lot's plan comes from its item's table, in the row for its size, at its supplier's level. A stricter level never opens fewer cartons, or takes more defects per carton to fail it, whether they're major or in total.
9. A supplier's totals count its lots' verdicts. Each first result moves its standing by the switching rule, each new notice starts it over as far as rules 6 and 10 allow, and nothing else moves it.
10. Once a supplier is tightened, or a critical defect is first reported in one of its lots, only lots planned since then can ease its inspection. This doesn't cover a spell that began before spells were saved.
11. Data that an earlier server saved still opens, and each lot in it is judged by its first plan, even one that the tables could no longer give.
12. For any item and lot size, tightened inspection opens at least as many cartons as normal, and rejects every three counts that normal rejects.
13. Every plan in the tables has an `accept` that's at most its `accept_total`, and both are less than its `sample`, as they're listed.
14. A lot with a critical defect is never accepted, whatever its plan.
15. Counting one more defect, or grading one as more serious, never turns a rejection into an acceptance.
16. A notice counts once for its supplier, and one that was answered with `OK` is never forgotten.
17. A notice changes no lot, no totals and no other supplier.
18. After a new notice, its supplier gets no new reduced plan until ten more of its lots have been accepted in a row.

## Other rules
- A lot is known by the dock's receiving code, which has to be unique across all suppliers and items. The server can't tell if the same goods are scanned under a new code.
- A supplier's record covers all of its items, so bad caps tighten the inspection of its bottles, and good bottles can ease that of its caps.
- The run lengths are those under Switching in README.md, and a tiny lot counts like any other.
- `accept` and `accept_total` never shrink, even for a lot that has no more cartons than that.
- An `accept_total` of `null` in the tables is taken as not listed.
- There's no sign-in or quota, as the port is on a trusted network.
- A mistyped lot size or defect count stands.
- Runs follow the order in which results arrive, and not the order of deliveries.
- A spell of tightened inspection begins when a supplier moves onto it. A rejection while it's tightened only begins another if it's for a critical defect.
- An accepted lot adds only to the totals if it was first planned before its supplier's latest spell began, or at an easier level than the supplier is now on. It isn't in any run, or among the five within which two rejections tighten inspection. A rejected lot always counts.
- A lot that was planned before spells were saved counts as planned since its supplier's latest, until the next one begins.
- The rejection that ends reduced inspection counts as the first of the two that tighten it.
- The five lots that end tightened inspection don't count toward the ten for reduced.
- A notice doesn't begin a spell. So a lot that was planned on normal before it can count toward the ten after it, though it was made on the old process.
- A mistyped notice stands, and a notice can't be withdrawn.
- Suppliers aren't listed anywhere, so a misspelled name is a new supplier on normal inspection.
- A plan never expires, and a lot is never removed. New tables apply only to lots that have no plan yet.
- On SIGTERM, a request that's under way may get no reply. The scanner sends it again.
