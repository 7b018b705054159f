# How Many to Inspect

A drug maker's quality department can't open every carton of bottles, caps and labels that arrives, so it inspects a sample. This UDP server tells the scanners at the receiving dock how many cartons to open, and which. It then accepts or rejects the delivery by the defects that were found.

A delivery of one item from one supplier is a *lot*. Its *plan* comes from the department's tables, and says how many cartons to sample and how many defects to accept. The cartons to open are its *picks*. Each supplier is on one of three *levels* of inspection, which are reduced, normal and tightened. Bad lots move it to a stricter level, and runs of good ones move it to an easier one. A supplier that sends a *change notice*, to say that it has changed how its goods are made, has to earn reduced inspection afresh.

## From plan to verdict
Build the server, and start it with the example's tables and no saved data:

    stet build
    tmp/main --listen 127.0.0.1:7400 --tables tables.json --data data

Then play a scanner in a second terminal, in bash:

    $ exec 3<>/dev/udp/127.0.0.1/7400
    $ ask() { echo "$*" >&3; head -n 1 <&3; }

ACME has delivered six cartons of vials, stacked four to a pallet, and the dock calls this lot R1001. Ask for its plan, and then for the first page of its picks:

    $ ask PLAN R1001 ACME VIAL 6 4
    OK PLAN R1001 inspection=normal sample=6 accept=0 accept_total=2 pallets=2 per_pallet=4 pages=1
    $ ask PICKS R1001 1
    OK PICKS R1001 page=1/1 1:1 1:2 1:3 1:4 2:1 2:2

The pick `2:1` is the first carton on the second pallet. A lot this small is opened in full. Defects are graded as critical, major or minor, and a critical one always rejects a lot. This plan accepts no major defects (`accept`), and up to two major and minor ones together (`accept_total`). The inspector finds one minor defect, so the lot passes:

    $ ask RESULT R1001 critical=0 major=0 minor=1
    OK RESULT R1001 critical=0 major=0 minor=1 verdict=accepted

The next lot has 400 cartons, so 50 are picked at random, spread over its pallets. They hold one defect too many in total:

    $ ask PLAN R1002 ACME VIAL 400
    OK PLAN R1002 inspection=normal sample=50 accept=1 accept_total=5 pallets=8 per_pallet=50 pages=1
    $ ask RESULT R1002 critical=0 major=1 minor=5
    OK RESULT R1002 critical=0 major=1 minor=5 verdict=rejected cause=total

You can look up a lot or a supplier's record at any time, or enter a change notice:

    $ ask LOT R1002
    OK LOT R1002 supplier=ACME item=VIAL cartons=400 inspection=normal critical=0 major=1 minor=5 verdict=rejected cause=total
    $ ask SUPPLIER ACME
    OK SUPPLIER ACME inspection=normal run=0 accepted=1 rejected=1
    $ ask NOTICE ACME CN-17
    OK NOTICE ACME notice=CN-17 inspection=normal run=0 accepted=1 rejected=1

## The protocol
A request is one datagram of words, at most 1,200 bytes, and so is its reply. **Any request is safe to repeat,** so a scanner that hears nothing just sends it again. A reply repeats its request's first two words, so that a late one can be recognized.

| Request | What it does |
|-|-|
| `PLAN lot supplier item cartons [per-pallet]` | Gives the lot its plan. `lot` is the dock's own receiving code, which is never reused. Send `per-pallet` if the lot isn't stacked as the tables say. The reply has `accept_total` only if that's larger than `accept`. |
| `PICKS lot page` | Lists the cartons to open as `pallet:carton`, 100 to a page. All three count from 1, and only the last pallet may be partly filled. |
| `RESULT lot critical=N major=N minor=N` | Gives the verdict, and the cause of a rejection. All three counts are needed, once each, in any order. |
| `RESULT lot defects` | Reports that many major defects and no others. Its reply has no cause. |
| `LOT lot` | Shows the lot's details and its own level, and then `verdict=open` or the result that stands. |
| `SUPPLIER supplier` | Shows its level, its current run of accepted lots, and its totals. |
| `NOTICE supplier notice` | Enters a change notice, which starts the supplier over (see Switching), and shows its record as `SUPPLIER` does. The notice's number is a name, and each supplier has its own. One that was already entered changes nothing. |

A lot is accepted unless one of these causes applies, and the first that does is given:

| Cause | The lot has |
|-|-|
| `critical` | any critical defect, whatever its plan |
| `major` | more major defects than `accept` |
| `total` | more major and minor defects together than `accept_total` |

Names are 1 to 40 ASCII letters, digits or `-_./`, and case is ignored. A lot has 1 to 1,000,000 cartons. A datagram that's too long, or doesn't begin with one of these verbs and a name, gets no reply. Other errors look like `ERR PLAN R1001 unknown_item`:

| Reason | Meaning |
|-|-|
| `bad_request` | An argument is missing, extra, malformed or out of range. |
| `unknown_item`, `lot_too_large` | The tables have no plan for this lot. |
| `unknown_lot`, `no_such_page` | The lot hasn't been given a plan, or hasn't that page. |
| `different_delivery`, `different_result` | The lot was first sent with other details, or other counts, and those stand. The same three counts in either form are a repeat. |
| `try_again` | The disk or the store failed, or a saved lot or notice can't be read, and the log says why. This is the only error after which the request may have been saved. |

## The picks
Every carton is equally likely to be picked, and each pallet gives its proportional share of the sample, rounded up or down.

**Evenly spread picks can be sure to pass a few wholly bad pallets.** `BOTTLE 10000` on normal inspection always passes with one major defect in every carton of its first six pallets, since those pallets never get more than five picks, and its plan accepts five defects. A plain random sample would reject that lot 35% of the time.

## Switching
A new supplier starts on normal inspection. Its *run* is how many of its lots have been accepted in a row, since its last rejection, new notice or change of level.

| From | To | After |
|-|-|-|
| normal | tightened | 2 rejected lots within 5 |
| tightened | normal | 5 accepted in a row |
| normal | reduced | 10 accepted in a row |
| reduced | normal | 1 rejected, with no critical defect |
| any | tightened | 1 lot with a critical defect |
| reduced | normal | a new change notice |

A new notice sets the supplier's run to 0 at any level, and leaves its totals and its lots alone. **It doesn't end tightened inspection,** whose five lots begin again, and two rejections within five lots tighten inspection even with a notice between them.

A *spell* is a stretch of tightened inspection. One begins when a supplier moves onto that level, and at each lot with a critical defect, even if the supplier is already tightened. A supplier has a *setback* when a spell begins, when it has a new notice, and when it loses reduced inspection. A repeated notice isn't one, and nor is a rejection that leaves the level as it was, unless it's for a critical defect.

After a setback, a supplier has to earn its way back with new lots. **An accepted lot adds only to the totals if it was first planned before its supplier's latest setback,** or at an easier level than the supplier is now on. It isn't in any run, or among the five within which two rejections tighten inspection. Repeating its `PLAN` doesn't make it newer. A rejected lot always counts, and every lot keeps its plan and verdict.

A supplier's *standing* is all that these rules remember of it: its level, its run, its setbacks and how far back its last rejection lies. Its *record* is that standing, with its totals of accepted and rejected lots.

## The tables
[tables.json](tables.json) is an example, for the department to replace with its own. It gives each item a table and its usual cartons per pallet. A lot uses the first row whose `up_to` is at least its size, and the row has a `sample` (at most 10,000) and an `accept` for each level. A plan may also list an `accept_total`, which equals its `accept` if it's left out or `null`. A lot that's smaller than its sample is inspected in full, with the same `accept` and `accept_total`.

The file is read at startup, and new tables apply only to lots that have no plan yet. The file is refused unless every row keeps these rules:
- Each plan's `accept` is less than its `sample`, as they're listed.
- A stricter level never has an easier plan, which is one with a smaller sample, or that takes more defects per carton to fail. That goes for every lot size in the row, including those that are inspected in full. The first row starts at one carton, so there a stricter level can't have a larger `accept`.
- The tightened `accept` is no larger than the normal one.
- No `accept_total` is less than its `accept`, and the rules above still hold with each `accept_total` in place of its `accept`.

On a refused file, the server exits with 2. If it's for a row's plans, the message says why, and gives the row's table and `up_to`, or one of its lines.

**A lot can fail on reduced inspection that would always pass on normal,** since after the first row, reduced may have the smaller `accept`. The example's largest containers have reduced at 80/4 (`sample`/`accept`) and normal at 200/5, so a lot whose only defects are five major ones can be rejected on reduced, and never on normal. The same goes for tightened, where its `accept` is larger than reduced's.

## What's proved, and what's tested
The proofs cover a request from when its words have been read to the text of its reply. They assume that it finishes, and that the library that saves the data works as it says. They show what it does with the lots, records and notices that it's given. **It's only tested that it's given the saved ones, and that its changes are then saved.**

**Plans**
- A new lot gets a plan exactly when its item's table has a row for its size. Its `sample`, `accept` and `accept_total` are that row's, at the level in its supplier's saved record, with the sample cut down to the lot's size.
- With any tables that pass the checks at startup, a stricter level never opens fewer of a lot's cartons, or takes more defects per carton to exceed `accept` or `accept_total`. Tightened also rejects any result that normal rejects. Normal may accept one that reduced rejects (see The tables).
- In those tables, every plan as it's listed fails a lot that has a defect, of any grade, in each carton of its sample. A lot that's smaller than the sample may still pass with one in every carton, since it keeps the listed `accept` and `accept_total`.
- Asking again with the same details gives the first plan and picks. Other details are refused, except that a repeat may leave out `per-pallet`.

**Picks**
- A lot's picks add up exactly to its sample size, each is a carton of the lot, and none is there twice. Each pallet gives its proportional share, rounded up or down, and so do the pallets from the first to any other, taken together. Drawing them never panics.
- The pages from 1 to the plan's `pages` together spell out each pick exactly once, as `pallet:carton`. Any other page is refused.

**Results**
- A planned lot's first result is always taken, and its verdict and cause follow the table of causes, by that lot's own plan. A repeat gets the same verdict, a different result is refused, and neither changes anything.
- A lot with a critical defect is never accepted. Counting more defects, or grading any as more serious, never turns a rejection into an acceptance.
- A single count is taken as major defects, and is accepted exactly when it's at most `accept`.
- A first result adds one to the right total of the lot's supplier, and moves that supplier's saved standing by the switching rule. No other supplier is affected.
- A lot is only planned or judged by a request that names it, with that request's details. Every other lot is left alone. `LOT`, `PICKS` and `SUPPLIER` change nothing.

**Notices**
- A new notice is saved, and leaves its supplier with a run of 0, on normal inspection unless it was tightened. It never eases inspection, and changes no lot, no totals and no other supplier.
- A notice that its supplier already has changes nothing.
- After a new notice, its supplier only reaches reduced inspection once ten more of its lots have been accepted in a row.
- `NOTICE` enters only the notice that it names, for the supplier that it names. No other request enters one.

**Replies**
- Every well-formed request is run as it was sent. It only gets an error if a rule above refuses it, its lot is unknown, or the data can't be read or saved.
- An `OK` reply is made from that request's own lot, verdict or record. It spells out that lot's level, `sample`, `accept`, any larger `accept_total` and `pages`, or its verdict, with the counts and any cause if the result was sent by grade.
- The reply to `LOT` spells out the saved lot's details and level, and then that it's open, or else its counts, verdict and any cause.

**Switching**
- Through any sequence of results and notices, a supplier's level moves exactly as the Switching section above says.
- The first report of a critical defect leaves the lot's supplier on tightened inspection, with a run of 0.
- Once a supplier has a setback, none of its lots that were already planned can ever ease inspection or lengthen a run, and passing one leaves its standing just as it was. This doesn't cover a setback that an earlier version didn't count.

**Every save** is proved to keep these rules, and is also checked against them as the server runs:
- A saved lot's plan, picks and count of setbacks never change, nor does its result once it has one.
- A new lot has no result, and is marked with its supplier's level and setbacks so far.
- A saved notice is never removed.
- A supplier's totals change only with its lots' results, and its standing only with those and its new notices, as they dictate. The rules look at what a save changes, and don't recount older records.

**The rest is only tested:**
- The tables' file and the requests are read correctly, and each reply is sent to its scanner.
- Sound tables aren't refused, a refusal leads to its row, and a missing `accept_total` equals `accept`.
- An earlier version's data opens, and counts as it should.
- The rest of a reply is worded correctly. It has the right stacking, notice number and supplier's record, gives the right reason for a refusal, and fits in a datagram.
- Every carton is equally likely to be picked, and each lot gets a fresh draw.
- However the bad cartons lie, the picks find at least one of them as often as if each carton were picked independently, or more often. This is tried on lots of up to eight cartons. It isn't a promise about verdicts, since finding one bad carton needn't reject the lot (see The picks).
- Scanners may act at once. Nothing is told to one before it's saved, and it then outlasts a crash, a power cut or a full disk.
- A request whose saved lot or notice can't be read gets `try_again`, and isn't treated as new.
- No request makes the server panic while its data can be read, and it copes with the largest lots.

To check all of this, run `stet prove --thorough`, and then `stet test --thorough --scripts`. [AGENTS.md](AGENTS.md) says where the code and the tests are, and [NOTES.md](NOTES.md) has the rules that must always hold.

## Running it at the dock
**Keep the port on a trusted network.** There's no sign-in or quota, and a reply can be much larger than its request.

**After the first start, set `DATA_THERE=1`** in the server's environment, so that it exits with 2 if its data is missing. Otherwise a wrong or unmounted `--data` starts it with no lots, and with every supplier on normal inspection.

### Upgrading
**Take a backup before you upgrade.** A version that didn't take notices refuses the data once this one has saved a notice, and one that didn't grade defects does once this one has saved a plan or a result.

An earlier version's data opens as it is. If that version didn't grade defects, its counts are read as major defects, and each lot's `accept_total` is its `accept`. **Its waiting lots count as they did before, until their supplier's next setback.** So a lot that had already waited through a setback that the earlier version didn't count may still ease inspection.

### If something goes wrong with the data
**A request whose saved lot or notice can't be read gets `try_again`, and changes nothing.** Other requests are still served. The log has the code `damaged_row`, which the store also reports as a panic, and it names the file and says whether that's damaged or the disk failed. For damage, stop the server and copy that file from a backup. Don't leave it, since the store warns that it will in time stop saving lots and notices. The server doesn't start if it meets the damage as it opens the data, and a disk that hangs without failing can hold up every reply.

**After a crash, the server can't tell records that were cut short from an interrupted save.** A crash or a power cut alone loses nothing that a scanner was told. But if the journal (`state.1` or the like, in the data's folder) then loses its end, as through a failing disk or an incomplete copy, the server starts with what's left, even with `DATA_THERE=1`. The latest plans, results and notices are then gone. After a clean stop, it refuses the same damage.

So after a crash, before the dock goes on:
1. Ask `LOT` for the last lots that were planned and the last that were judged, and compare the replies with the dock's own records. A lost plan gives `unknown_lot`, and a lost result gives `verdict=open`.
2. Ask `SUPPLIER` for each supplier with a recent lot or notice, and check its level, run and totals. Don't go by the log, which at most speaks of removing incomplete lines, as it may after any crash.
3. If anything is missing, stop the server and restore a whole copy of the folder, if there's a newer one. Then send the missing plans and results again, with the notices that came among them, all in their first order. A lost lot gets new picks, so keep the dock's record of the cartons that were opened.
4. Send any recent notices again even if nothing seems to be missing, since they can't be looked up. One that was kept changes nothing.
