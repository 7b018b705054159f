// Change notices, which start a supplier over. waiting_lots.tests has the lots that wait through
// one.
import server/scenarios { power_loss, start }
import ../example
import ../main { restart_with, with_server }
import ./scanner { ask, numbered, pass, pass_new, plan, reject_new }

with scenarios

// ## What a new notice does

test "a notice takes a supplier off reduced inspection, even after a restart" {
  with_server(() => {
    pass_new(numbered("A", 12), "ACME BOTTLE 400")
    expect ask("SUPPLIER ACME").ends_with("reduced run=2 accepted=12 rejected=0")
    expect ask("NOTICE ACME CN-17")
      == "OK NOTICE ACME notice=CN-17 inspection=normal run=0 accepted=12 rejected=0"
    restart_with(example.file)
    expect ask("PLAN B1 ACME BOTTLE 400")
      == "OK PLAN B1 inspection=normal sample=50 accept=1 pallets=10 per_pallet=40 pages=1"
  })
}

test "a notice doesn't end tightened inspection, or let lots from before the spell count" {
  with_server(() => {
    plan(["OLD"], "ACME BOTTLE 400")
    reject_new(numbered("BAD", 2), "ACME BOTTLE 400")
    pass_new(numbered("A", 4), "ACME BOTTLE 400")
    expect ask("NOTICE ACME CN-17")
      == "OK NOTICE ACME notice=CN-17 inspection=tightened run=0 accepted=4 rejected=2"
    pass_new(numbered("B", 4), "ACME BOTTLE 400")
    expect ask("SUPPLIER ACME").ends_with("tightened run=4 accepted=8 rejected=2")
    pass_new(["LAST"], "ACME BOTTLE 400")

    _ = ask("NOTICE ACME CN-18")
    pass(["OLD"])
    expect ask("SUPPLIER ACME").ends_with("normal run=0 accepted=10 rejected=2")
  })
}

test "a notice doesn't bring an old rejection within five lots of the next" {
  with_server(() => {
    reject_new(["BAD1"], "ACME BOTTLE 400")
    pass_new(numbered("A", 6), "ACME BOTTLE 400")
    expect ask("NOTICE ACME CN-17").ends_with("normal run=0 accepted=6 rejected=1")
    reject_new(["BAD2"], "ACME BOTTLE 400")
    expect ask("SUPPLIER ACME").ends_with("normal run=0 accepted=6 rejected=2")
    reject_new(["BAD3"], "ACME BOTTLE 400")
    expect ask("SUPPLIER ACME").ends_with("tightened run=0 accepted=6 rejected=3")
  })
}

test "a notice doesn't hide a recent rejection, even after a power failure" {
  (passed, level) = each((0, "tightened"), (3, "tightened"), (4, "normal"))
  with_server(() => {
    reject_new(["BAD1"], "ACME BOTTLE 400")
    pass_new(numbered("A", passed), "ACME BOTTLE 400")
    _ = ask("NOTICE ACME CN-17")
    power_loss()
    start([])
    reject_new(["BAD2"], "ACME BOTTLE 400")
    expect ask("SUPPLIER ACME").ends_with("{level} run=0 accepted={passed} rejected=2")
  })
}

// ## Which notices are new

test "a notice counts once, however it's spelled and however long ago it was entered" {
  with_server(() => {
    pass_new(numbered("A", 10), "ACME BOTTLE 400")
    _ = ask("NOTICE ACME CN-17")
    pass_new(numbered("B", 3), "ACME BOTTLE 400")
    restart_with(example.file)
    expect ask("notice acme cn-17")
      == "OK NOTICE ACME notice=CN-17 inspection=normal run=3 accepted=13 rejected=0"
    expect ask("NOTICE ACME CN-18").ends_with("normal run=0 accepted=13 rejected=0")
    pass_new(numbered("C", 10), "ACME BOTTLE 400")
    expect ask("NOTICE ACME CN-17")
      == "OK NOTICE ACME notice=CN-17 inspection=reduced run=0 accepted=23 rejected=0"
  })
}

test "each supplier numbers its own notices, even one that has no lots" {
  with_server(() => {
    for supplier in ["ACME", "BEST"] { pass_new(numbered(supplier, 10), "{supplier} BOTTLE 400") }
    _ = ask("NOTICE ACME CN-17")
    expect ask("SUPPLIER BEST").ends_with("reduced run=0 accepted=10 rejected=0")
    expect ask("NOTICE BEST CN-17").ends_with("normal run=0 accepted=10 rejected=0")

    expect ask("NOTICE NEWCO 1")
      == "OK NOTICE NEWCO notice=1 inspection=normal run=0 accepted=0 rejected=0"
    pass_new(numbered("N", 2), "NEWCO BOTTLE 400")
    expect ask("NOTICE NEWCO 1").ends_with("normal run=2 accepted=2 rejected=0")
  })
}

test "a lot's code is still new as a notice's number" {
  with_server(() => {
    pass_new(["1001"] + numbered("A", 9), "ACME BOTTLE 400")
    expect ask("NOTICE ACME 1001")
      == "OK NOTICE ACME notice=1001 inspection=normal run=0 accepted=10 rejected=0"
  })
}

test "two notices are both new even if supplier and number would read alike when joined" {
  with_server(() => {
    pass_new(["R1"], "A BOTTLE 400")
    pass_new(["R2"], "A/B BOTTLE 400")
    expect ask("NOTICE A B/C")
      == "OK NOTICE A notice=B/C inspection=normal run=0 accepted=1 rejected=0"
    expect ask("NOTICE A/B C")
      == "OK NOTICE A/B notice=C inspection=normal run=0 accepted=1 rejected=0"
  })
}
