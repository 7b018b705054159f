// Data that earlier versions saved. Each folder in test/data has the number of its layout in
// saved/, and is as the server of that time wrote it, less its padding. So don't make one again
// with a later server.
import server/scenarios
import ../example
import ../main { restart_with, with_data }
import ../tables_draft { DraftItem }
import ./scanner { ask, grade, numbered, pass, pass_new, reject_new, tighten_and_recover }

with scenarios

// ## Before spells of tightened inspection were counted

// The first version wrote this, and left these lots waiting:
// - ACME's A1 and A2, planned on normal. ACME was then tightened, and is back on normal.
// - BEST's B1, planned on normal, and B2 and B3, planned on tightened. BEST is still tightened.
// - CORE's LAX, whose plan is 20/20. B2's is 30/21, from the same row.
const before_spells = embed "../../test/data/0001-before-spells/"

test "data from before spells opens, and each lot in it is judged by its first plan" {
  with_data(before_spells, () => {
    expect ask("PLAN LAX CORE BOTTLE 200").contains("normal sample=20 accept=20")
    expect ask("PICKS LAX 1").starts_with("OK PICKS LAX page=1/1 1:1 1:10 1:32 1:33 2:23 ")
    expect ask("RESULT LAX 20").ends_with("verdict=accepted")
    expect ask("RESULT B2 22").ends_with("verdict=rejected")
  })
}

test "lots waiting in data from before spells count, unless they were planned at an easier level" {
  with_data(before_spells, () => {
    for lot in ["A1", "B1", "B3"] { expect ask("RESULT {lot} 0").starts_with("OK") }
    expect ask("SUPPLIER ACME").ends_with("normal run=1 accepted=6 rejected=2")
    expect ask("SUPPLIER BEST").ends_with("tightened run=1 accepted=2 rejected=2")
  })
}

test "lots waiting in data from before spells stop counting at their supplier's next spell" {
  with_data(before_spells, () => {
    tighten_and_recover("ACME BOTTLE 400")
    pass(["A1", "A2"])
    expect ask("SUPPLIER ACME").ends_with("normal run=0 accepted=12 rejected=4")

    // BEST's spell began before the upgrade, so this rejection doesn't begin one.
    expect ask("RESULT B1 1").ends_with("verdict=rejected")
    pass(["B3"])
    expect ask("SUPPLIER BEST").ends_with("tightened run=1 accepted=1 rejected=3")
  })
}

test "a critical defect counts in data from before spells, whatever its lot's plan or level" {
  with_data(before_spells, () => {
    expect grade("LAX", 1, 0, 0).ends_with("verdict=rejected cause=critical")
    expect ask("SUPPLIER CORE").contains("tightened run=0 ")

    _ = grade("B1", 1, 0, 0)
    pass(["B3"])
    expect ask("SUPPLIER BEST").ends_with("tightened run=0 accepted=1 rejected=3")
  })
}

// ## Before defects were graded

// The last version that took just one count of defects wrote this.
// - ACME's O1 and O2 are 400 bottles each. O1 had one defect, and O2 is waiting.
// - BEST was tightened by B1 and B2, which had the largest count. B3 has passed since, and B4 to B6
//   are waiting.
const before_grades = embed "../../test/data/0002-before-grades/"

test "data from before defects were graded opens, and its results stand" {
  with_data(before_grades, () => {
    expect ask("PLAN O2 ACME BOTTLE 400")
      == "OK PLAN O2 inspection=normal sample=50 accept=1 pallets=10 per_pallet=40 pages=1"
    expect ask("PICKS O1 1").starts_with("OK PICKS O1 page=1/1 1:2 1:4 1:5 1:29 1:35 2:9 ")
    expect ask("RESULT O1 1") == "OK RESULT O1 defects=1 verdict=accepted"
    expect ask("RESULT O1 0") == "ERR RESULT O1 different_result"
    expect ask("RESULT B2 {Int.max_value()}").ends_with("verdict=rejected")
    expect ask("RESULT B3 1") == "ERR RESULT B3 different_result"
    pass(["B3", "B4"])
    expect ask("SUPPLIER BEST").ends_with("tightened run=2 accepted=2 rejected=2")
  })
}

test "a count in ungraded data is that many major defects, and 0 isn't taken for no result" {
  with_data(before_grades, () => {
    expect ask("LOT B2").ends_with("major={Int.max_value()} minor=0 verdict=rejected cause=major")
    expect ask("LOT B3").ends_with("tightened critical=0 major=0 minor=0 verdict=accepted")
    expect ask("LOT B4").ends_with("tightened verdict=open")
    expect grade("O1", 0, 1, 0).ends_with("verdict=accepted")
    expect grade("O1", 0, 0, 1) == "ERR RESULT O1 different_result"
  })
}

test "a lot keeps its first accept_total, which in ungraded data is its accept" {
  with_data(before_grades, () => {
    var draft = example.draft()
    draft.items["BOTTLE"] = DraftItem { table: "vials", cartons_per_pallet: 40 }
    restart_with(draft.file())
    expect ask("LOT O1")
      == "OK LOT O1 supplier=ACME item=BOTTLE cartons=400 inspection=normal"
        + " critical=0 major=1 minor=0 verdict=accepted"
    expect grade("O2", 0, 0, 2).ends_with("verdict=rejected cause=total")
    first = ask("PLAN N1 ACME BOTTLE 400")
    expect first.contains(" accept_total=5 ")

    restart_with(example.file)
    expect ask("PLAN N1 ACME BOTTLE 400") == first
    expect grade("N1", 0, 0, 5).ends_with("verdict=accepted")
    expect ask("LOT O2").ends_with("critical=0 major=0 minor=2 verdict=rejected cause=total")
  })
}

// ## Before change notices

// The last version that took no notices wrote this.
// - ACME's A1 to A11 all passed.
// - BEST's B1 was rejected, and then B2 and B3 passed.
const before_notices = embed "../../test/data/0003-before-notices/"

test "data from before notices opens, with each supplier's run and latest rejection" {
  with_data(before_notices, () => {
    expect ask("SUPPLIER ACME").ends_with("reduced run=1 accepted=11 rejected=0")
    expect ask("NOTICE ACME CN-17").ends_with("normal run=0 accepted=11 rejected=0")

    if each(false, true) { expect ask("NOTICE BEST CN-17").starts_with("OK") }
    pass_new(["B4"], "BEST BOTTLE 400")
    reject_new(["B5"], "BEST BOTTLE 400")
    expect ask("SUPPLIER BEST").ends_with("tightened run=0 accepted=3 rejected=2")
  })
}

// ## Before a notice or the loss of reduced inspection was a setback

// The last version whose only setback was a spell wrote this.
// - ACME's W1 and W2 were planned before its notice CN-17, and are waiting.
// - BEST earned reduced inspection with ten lots, and lost it with the next. N1 and N2 are waiting
//   from before that on normal, and R1 on reduced.
const before_setbacks = embed "../../test/data/0004-before-setbacks/"

test "lots that waited through an uncounted setback still count, unless their plan is reduced" {
  with_data(before_setbacks, () => {
    expect ask("NOTICE ACME CN-17").starts_with("OK")
    pass(["W1", "N1", "R1"])
    expect ask("SUPPLIER ACME").ends_with("normal run=1 accepted=1 rejected=0")
    expect ask("SUPPLIER BEST").ends_with("normal run=1 accepted=12 rejected=1")
  })
}

test "lots that waited through an uncounted setback stop counting at their supplier's next one" {
  with_data(before_setbacks, () => {
    pass(["W1", "N1"])
    _ = ask("NOTICE ACME CN-18")
    pass(["W2"])
    expect ask("SUPPLIER ACME").ends_with("normal run=0 accepted=2 rejected=0")

    pass_new(numbered("C", 9), "BEST BOTTLE 400")
    expect ask("SUPPLIER BEST").ends_with("reduced run=0 accepted=20 rejected=1")
    reject_new(["BAD"], "BEST BOTTLE 400")
    pass(["N2"])
    expect ask("SUPPLIER BEST").ends_with("normal run=0 accepted=21 rejected=2")
  })
}

// ## Since every setback has been counted

// ACME and BEST each had a lot rejected, passed two, sent the notice CN-17, and passed one more.
const since_setbacks = embed "../../test/data/0005-since-setbacks/"

test "saved data remembers how far back a rejection lies, on both sides of a notice" {
  with_data(since_setbacks, () => {
    reject_new(["A5"], "ACME BOTTLE 400")
    expect ask("SUPPLIER ACME").ends_with("tightened run=0 accepted=3 rejected=2")

    pass_new(["B5"], "BEST BOTTLE 400")
    reject_new(["B6"], "BEST BOTTLE 400")
    expect ask("SUPPLIER BEST").ends_with("normal run=0 accepted=4 rejected=2")
  })
}
