# Notes

## Open questions
None.

## Rules that must always hold
1. A lot is judged by the plan that it was first given, even one that the tables could no longer give. Asking again never draws an easier sample, or a different one.
2. A repeated result counts once, in either form, and a lot's three counts and its verdict never change.
3. The picks add up exactly to the sample size. Each is a carton of the lot, and none is chosen twice. Every pallet gives its share, and the picks are spread from the first pallet to the last, in no fixed pattern.
4. A new lot's plan comes from its item's table, in the row for its size, at its supplier's level.
5. For any item and lot size, a stricter level never opens fewer cartons, or takes more defects per carton to fail the lot, whether they're major or in total. Tightened inspection also rejects every result that normal rejects.
6. Every plan in the tables has an `accept` that's at most its `accept_total`, and both are less than its `sample`, as they're listed.
7. A lot with a critical defect is never accepted, whatever its plan. Counting one more defect, or grading one as more serious, never turns a rejection into an acceptance.
8. A supplier's totals count its lots' verdicts. Each of its first results and new notices moves its standing by the switching rules, and nothing else does.
9. Inspection is only eased by accepted lots in a row: five to end tightened inspection, and ten to earn reduced. They must all have been planned since the supplier's latest setback, which is a move onto tightened inspection, the first report of a critical defect in a lot, a new notice, or the loss of reduced inspection. This doesn't cover a setback that an earlier version didn't count.
10. Two rejections within five lots always tighten inspection, even with a notice between them.
11. Only `NOTICE` enters a notice. A notice counts once for its supplier, and changes no lot, no totals and no other supplier.
12. A plan, a verdict or a notice that was answered with `OK` is never forgotten, even if the power fails. Data that an earlier version saved still opens.
13. A request whose saved lot or notice can't be read gets `try_again` and changes nothing. It's never treated as new.

## Other rules
- A lot's code has to be unique across all suppliers and items. The server can't tell if the same goods are scanned under a new code.
- Suppliers aren't listed anywhere, so a misspelled name is a new supplier on normal inspection.
- A mistyped lot size, defect count or notice can't be corrected or withdrawn.
- A plan never expires, and a lot is never removed.
- A supplier's record covers all of its items, and a tiny lot counts like any other. So bad caps tighten the inspection of its bottles, and good bottles can ease that of its caps.
- Runs follow the order in which results arrive, and not the order of deliveries.
- The rejection that ends reduced inspection counts as the first of the two that tighten it.
- The five lots that end tightened inspection don't count toward the ten for reduced.
- A request that's stopped partway for any reason, such as a panic, gets `try_again`.
- On SIGTERM, a request that's under way may get no reply. The scanner sends it again.
