// Lots whose supplier's standing changes between their plan and their result. A spell is a stretch
// of tightened inspection, as README.md explains under Switching.
import server/scenarios { power_loss, start }
import ../example
import ../main { restart_with, with_server }
import ./scanner {
  ask, grade, numbered, pass, pass_new, plan, reject, reject_new, tighten_and_recover,
}

with scenarios

// ## Waiting through a spell

test "holding a lot back until inspection eases gains nothing" {
  with_server(() => {
    reject_new(numbered("BAD", 2), "ACME BOTTLE 400")
    held = ask("PLAN HELD ACME BOTTLE 1000")
    expect held.contains("tightened sample=80 accept=1")

    pass_new(numbered("GOOD", 5), "ACME BOTTLE 400")
    expect ask("PLAN NEW ACME BOTTLE 1000").contains("normal sample=80 accept=2")
    expect ask("PLAN HELD ACME BOTTLE 1000") == held
    expect ask("RESULT HELD 2").ends_with("rejected")
  })
}

test "lots that were planned before inspection tightened don't end it" {
  with_server(() => {
    plan(numbered("EARLY", 5), "ACME BOTTLE 400")
    reject_new(numbered("BAD", 2), "ACME BOTTLE 400")
    pass(numbered("EARLY", 5))
    expect ask("SUPPLIER ACME").ends_with("tightened run=0 accepted=5 rejected=2")
  })
}

test "lots from before a spell don't earn reduced inspection, even if they're asked for again" {
  with_server(() => {
    plan(numbered("O", 10), "ACME BOTTLE 400")
    tighten_and_recover("ACME BOTTLE 400")
    power_loss()
    start([])
    plan(["O1"], "ACME BOTTLE 400")
    pass(numbered("O", 10))
    expect ask("SUPPLIER ACME").ends_with("normal run=0 accepted=15 rejected=2")

    pass_new(numbered("GOOD", 10), "ACME BOTTLE 400")
    expect ask("SUPPLIER ACME").ends_with("reduced run=0 accepted=25 rejected=2")
  })
}

test "lots from before a spell count if they're rejected, but don't keep two rejections apart" {
  with_server(() => {
    plan(numbered("O", 10), "ACME BOTTLE 400")
    tighten_and_recover("ACME BOTTLE 400")
    reject(["O1"])
    pass(numbered("O", 9)[1..])
    reject(["O10"])
    expect ask("SUPPLIER ACME").ends_with("tightened run=0 accepted=13 rejected=4")
  })
}

test "a critical defect tightens inspection even in a lot from before the latest spell" {
  with_server(() => {
    plan(["OLD"], "ACME VIAL 400")
    tighten_and_recover("ACME BOTTLE 400")
    _ = grade("OLD", 1, 0, 0)
    expect ask("SUPPLIER ACME").ends_with("tightened run=0 accepted=5 rejected=3")
  })
}

test "a reduced lot keeps its plan through a critical defect, and passing adds only to the totals" {
  with_server(() => {
    pass_new(numbered("A", 10), "ACME BOTTLE 400")
    plan(["W1", "W2"], "ACME BOTTLE 400")
    expect grade("W1", 1, 0, 0).ends_with("verdict=rejected cause=critical")
    expect ask("PLAN W2 ACME BOTTLE 400")
      == "OK PLAN W2 inspection=reduced sample=20 accept=1 pallets=10 per_pallet=40 pages=1"
    expect ask("RESULT W2 1").ends_with("verdict=accepted")
    expect ask("SUPPLIER ACME").ends_with("tightened run=0 accepted=11 rejected=1")
  })
}

// ## Which rejections begin a spell

test "lots that wait through a single rejection still count" {
  with_server(() => {
    plan(numbered("O", 10), "ACME BOTTLE 400")
    reject_new(["BAD"], "ACME BOTTLE 400")
    pass(numbered("O", 10))
    expect ask("SUPPLIER ACME").ends_with("reduced run=0 accepted=10 rejected=1")
  })
}

test "each move onto tightened inspection begins a spell, and a rejection during one doesn't" {
  with_server(() => {
    reject_new(numbered("BAD", 2), "ACME BOTTLE 400")
    plan(["W1", "W2"], "ACME BOTTLE 400")
    reject_new(["WORSE"], "ACME BOTTLE 400")
    pass_new(numbered("BETTER", 5), "ACME BOTTLE 400")
    pass(["W1"])
    expect ask("SUPPLIER ACME").ends_with("normal run=1 accepted=6 rejected=3")

    reject_new(numbered("AGAIN", 2), "ACME BOTTLE 400")
    pass(["W2"])
    expect ask("SUPPLIER ACME").ends_with("tightened run=0 accepted=7 rejected=5")
  })
}

test "a critical defect begins a new spell during another, and its repeat doesn't" {
  with_server(() => {
    plan(["BAD"], "ACME VIAL 400")
    _ = grade("BAD", 1, 0, 0)
    plan(["W1", "W2"], "ACME VIAL 400")
    pass_new(numbered("GOOD", 3), "ACME VIAL 400")
    _ = grade("W1", 1, 0, 0)
    _ = grade("W2", 0, 0, 0)
    expect ask("SUPPLIER ACME").ends_with("tightened run=0 accepted=4 rejected=2")

    plan(numbered("BETTER", 4), "ACME VIAL 400")
    for lot in numbered("BETTER", 4) { expect grade(lot, 0, 0, 0).ends_with("verdict=accepted") }
    expect grade("W1", 1, 0, 0).ends_with("cause=critical")
    plan(["LAST"], "ACME VIAL 400")
    expect grade("LAST", 0, 0, 0).ends_with("verdict=accepted")
    expect ask("SUPPLIER ACME").ends_with("normal run=0 accepted=9 rejected=2")
  })
}

test "a rejection for major defects doesn't begin a new spell during another" {
  with_server(() => {
    plan(["BAD"], "ACME VIAL 400")
    _ = grade("BAD", 1, 0, 0)
    plan(["W1", "W2"], "ACME VIAL 400")
    pass_new(numbered("GOOD", 3), "ACME VIAL 400")
    _ = grade("W1", 0, 2, 0)
    _ = grade("W2", 0, 0, 0)
    expect ask("SUPPLIER ACME").ends_with("tightened run=1 accepted=4 rejected=2")
  })
}

// ## Waiting through a notice

test "a reduced lot keeps its plan through a notice, and passing it adds only to the totals" {
  with_server(() => {
    pass_new(numbered("A", 10), "ACME BOTTLE 400")
    first = ask("PLAN R1 ACME BOTTLE 400")
    picks = ask("PICKS R1 1")
    expect first.contains("inspection=reduced sample=20 accept=1 ")
    _ = ask("NOTICE ACME CN-17")
    expect ask("PLAN R1 ACME BOTTLE 400") == first and ask("PICKS R1 1") == picks
    pass(["R1"])
    expect ask("SUPPLIER ACME").ends_with("normal run=0 accepted=11 rejected=0")
  })
}

test "lots from before a notice don't earn reduced inspection, even if they're asked for again" {
  with_server(() => {
    plan(numbered("W", 10), "ACME BOTTLE 400")
    _ = ask("NOTICE ACME CN-17")
    restart_with(example.file)
    plan(["W1"], "ACME BOTTLE 400")
    pass(numbered("W", 10))
    expect ask("SUPPLIER ACME").ends_with("normal run=0 accepted=10 rejected=0")
    expect ask("PLAN B1 ACME BOTTLE 400")
      == "OK PLAN B1 inspection=normal sample=50 accept=1 pallets=10 per_pallet=40 pages=1"

    pass_new(numbered("N", 9), "ACME BOTTLE 400")
    expect ask("SUPPLIER ACME").ends_with("normal run=9 accepted=19 rejected=0")
    pass_new(["LAST"], "ACME BOTTLE 400")
    expect ask("SUPPLIER ACME").ends_with("reduced run=0 accepted=20 rejected=0")
  })
}

test "tightened lots from before a notice don't end tightened inspection" {
  with_server(() => {
    reject_new(numbered("BAD", 2), "ACME BOTTLE 400")
    plan(numbered("W", 5), "ACME BOTTLE 400")
    _ = ask("NOTICE ACME CN-17")
    pass(numbered("W", 5))
    expect ask("SUPPLIER ACME").ends_with("tightened run=0 accepted=5 rejected=2")
    pass_new(numbered("N", 5), "ACME BOTTLE 400")
    expect ask("SUPPLIER ACME").ends_with("normal run=0 accepted=10 rejected=2")
  })
}

test "lots from before a notice count if they're rejected, but don't keep two rejections apart" {
  with_server(() => {
    plan(numbered("W", 5), "ACME BOTTLE 400")
    reject_new(["BAD"], "ACME BOTTLE 400")
    _ = ask("NOTICE ACME CN-17")
    pass(numbered("W", 4))
    reject(["W5"])
    expect ask("SUPPLIER ACME").ends_with("tightened run=0 accepted=4 rejected=2")
  })
}

test "a lot still counts after a repeated notice, or another supplier's" {
  with_server(() => {
    pass_new(numbered("A", 7), "ACME BOTTLE 400")
    plan(["W1"], "ACME BOTTLE 400")
    expect ask("NOTICE ACME CN-17").ends_with("normal run=0 accepted=7 rejected=0")
    plan(["W2"], "ACME BOTTLE 400")
    for notice in ["ACME CN-17", "BEST CN-18"] { expect ask("NOTICE {notice}").starts_with("OK") }
    pass(["W1", "W2"])
    expect ask("SUPPLIER ACME").ends_with("normal run=1 accepted=9 rejected=0")
  })
}

// ## Waiting through the loss of reduced inspection

test "old lots don't win back reduced inspection, but do count after a rejection on normal" {
  lots = numbered("W", 30)
  with_server(() => {
    plan(lots[..20], "ACME BOTTLE 400")
    pass(lots[..10])
    reject_new(["BAD1"], "ACME BOTTLE 400")
    pass(lots[10..20])
    expect ask("SUPPLIER ACME").ends_with("normal run=0 accepted=20 rejected=1")

    plan(lots[20..], "ACME BOTTLE 400")
    pass_new(numbered("N", 4), "ACME BOTTLE 400")
    reject_new(["BAD2"], "ACME BOTTLE 400")
    pass(lots[20..])
    expect ask("SUPPLIER ACME").ends_with("reduced run=0 accepted=34 rejected=2")
  })
}
