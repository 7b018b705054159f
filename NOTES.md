# Notes

## Open questions
None.

## Rules that must always hold
1. A lot is judged by the plan that it was first given.
2. Asking again never draws an easier sample, or a different one.
3. A repeated result counts once, in either form, and a lot's three counts and its verdict never change.
4. The picks add up exactly to the sample size. Each is a carton of the lot, and none is chosen twice.
5. Every pallet gives its share of the sample, and the picks are spread from the first pallet to the last, in no fixed pattern.
6. Inspection is only eased by a run of accepted lots, and a run of rejected ones always tightens it.
7. A plan or a verdict that a scanner was told is never forgotten, even if the power fails.
8. A new lot's plan comes from its item's table, in the row for its size, at its supplier's level. A stricter level never opens fewer cartons, or takes more defects per carton to fail it, whether they're major or in total.
9. A supplier's totals count its lots' verdicts. Each first result moves its standing by the switching rule, each new notice starts it over as far as rule 19 allows, and nothing else moves it.
10. After a supplier's setback, only lots planned since then can ease its inspection. A setback is a move onto tightened inspection, the first report of a critical defect in a lot, a new notice, or the loss of reduced inspection. This doesn't cover one that an earlier server didn't count.
11. Data that an earlier server saved still opens, and each lot in it is judged by its first plan, even one that the tables could no longer give.
12. For any item and lot size, tightened inspection opens at least as many cartons as normal, and rejects every three counts that normal rejects.
13. Every plan in the tables has an `accept` that's at most its `accept_total`, and both are less than its `sample`, as they're listed.
14. A lot with a critical defect is never accepted, whatever its plan.
15. Counting one more defect, or grading one as more serious, never turns a rejection into an acceptance.
16. A notice counts once for its supplier, and one that was answered with `OK` is never forgotten.
17. A notice changes no lot, no totals and no other supplier.
18. After a new notice, its supplier gets no new reduced plan until ten lots planned since then have been accepted in a row.
19. A notice doesn't end tightened inspection, whose five lots begin again, and it doesn't wipe out a recent rejection.
20. A request whose saved lot or notice can't be read gets `try_again` and changes nothing. It's never treated as new.
21. Only `NOTICE` enters a notice.

## Other rules
- A lot is known by the dock's receiving code, which has to be unique across all suppliers and items. The server can't tell if the same goods are scanned under a new code.
- A supplier's record covers all of its items, so bad caps tighten the inspection of its bottles, and good bottles can ease that of its caps.
- The run lengths are those under Switching in README.md, and a tiny lot counts like any other.
- `accept` and `accept_total` never shrink, even for a lot that has no more cartons than that.
- An `accept_total` of `null` in the tables is taken as not listed.
- There's no sign-in or quota, as the port is on a trusted network.
- A mistyped lot size or defect count stands.
- Runs follow the order in which results arrive, and not the order of deliveries.
- A spell of tightened inspection begins when a supplier moves onto it. A rejection while it's tightened only begins another if it's for a critical defect.
- Repeating a lot's `PLAN` after a setback doesn't make it a newer lot.
- The rejection that ends reduced inspection counts as the first of the two that tighten it.
- The five lots that end tightened inspection don't count toward the ten for reduced.
- A mistyped notice stands, and a notice can't be withdrawn.
- Suppliers aren't listed anywhere, so a misspelled name is a new supplier on normal inspection.
- A plan never expires, and a lot is never removed. New tables apply only to lots that have no plan yet.
- A request that's stopped partway for any other reason, such as a panic, gets `try_again` too.
- On SIGTERM, a request that's under way may get no reply. The scanner sends it again.
