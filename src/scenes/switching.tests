// How results move a supplier between the levels of inspection.
import server/scenarios { power_loss, start }
import ../main { with_server }
import ./scanner { ask, grade, numbered, pass, plan, reject }

with scenarios

test "runs of bad and good lots move a supplier, and no other, through the levels" {
  with_server(() => {
    for lot in numbered("BAD", 2) {
      expect ask("PLAN {lot} ACME BOTTLE 200").contains("normal sample=50")
      reject([lot])
    }

    expect ask("PLAN CAPS ACME CAP 200").contains("tightened")
    expect ask("PLAN OTHER BEST BOTTLE 200").contains("normal")

    for lot in numbered("BETTER", 5) {
      expect ask("PLAN {lot} ACME BOTTLE 200").contains("tightened sample=80")
      expect ask("RESULT {lot} 1").ends_with("verdict=accepted")
    }

    for lot in numbered("GOOD", 10) {
      expect ask("PLAN {lot} ACME BOTTLE 200").contains("normal sample=50")
      pass([lot])
    }

    expect ask("PLAN SLIP ACME BOTTLE 200").contains("reduced sample=20")
    reject(["SLIP"])
    expect ask("SUPPLIER ACME") == "OK SUPPLIER ACME inspection=normal run=0 accepted=15 rejected=3"
    expect ask("SUPPLIER BEST") == "OK SUPPLIER BEST inspection=normal run=0 accepted=0 rejected=0"
  })
}

test "a power failure after each lot doesn't interrupt a run, or hide an earlier rejection" {
  with_server(() => {
    for i, (defects, standing) in [
      (2, "normal run=0"),
      (0, "normal run=1"),
      (2, "tightened run=0"),
      (0, "tightened run=1"),
      (0, "tightened run=2"),
    ] {
      plan(["R{i}"], "ACME BOTTLE 200")
      expect ask("RESULT R{i} {defects}").starts_with("OK")
      power_loss()
      start([])
      expect ask("SUPPLIER ACME").contains("inspection={standing} ")
    }
  })
}

test "a critical defect takes a supplier from reduced inspection straight to tightened" {
  with_server(() => {
    plan(numbered("GOOD", 10), "ACME VIAL 400")
    for lot in numbered("GOOD", 10) { expect grade(lot, 0, 0, 0).ends_with("verdict=accepted") }
    expect ask("PLAN V1 ACME VIAL 400").contains("reduced sample=20 accept=1 accept_total=3 ")
    _ = grade("V1", 1, 0, 0)
    power_loss()
    start([])
    expect ask("SUPPLIER ACME").ends_with("tightened run=0 accepted=10 rejected=1")
    expect ask("LOT V1")
      == "OK LOT V1 supplier=ACME item=VIAL cartons=400 inspection=reduced"
        + " critical=1 major=0 minor=0 verdict=rejected cause=critical"
  })
}

test "runs follow the order in which results arrive, and not the order of the plans" {
  with_server(() => {
    plan(numbered("A", 6), "ACME BOTTLE 400")
    plan(numbered("B", 6), "BEST BOTTLE 400")

    reject(["A1", "A2"])
    pass(["A3", "A4", "A5", "A6"])

    reject(["B1"])
    pass(["B3", "B4", "B5", "B6"])
    reject(["B2"])

    expect ask("SUPPLIER ACME").ends_with("tightened run=0 accepted=4 rejected=2")
    expect ask("SUPPLIER BEST").ends_with("normal run=0 accepted=4 rejected=2")
  })
}
