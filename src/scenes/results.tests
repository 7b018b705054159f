// The verdict that a lot's result gets, and what stands once it has one.
import server/scenarios
import ../example
import ../main { with_server, with_tables }
import ./scanner { ask, grade, numbered, pass_new, plan, reject_new }

with scenarios

// ## Verdicts

test "an accept of 0 passes a lot with no defects and rejects it for one, at every level" {
  (defects, verdict) = each((0, "accepted"), (1, "rejected"))
  with_server(() => {
    pass_new(numbered("GOOD", 10), "BEST BOTTLE 400")
    reject_new(numbered("BAD", 2), "CORE BOTTLE 400")
    for i, (supplier, level) in [("ACME", "normal"), ("BEST", "reduced"), ("CORE", "tightened")] {
      reply = ask("PLAN R{i} {supplier} BOTTLE 100")
      expect reply.contains(" inspection={level} ") and reply.contains(" accept=0 ")
      expect ask("RESULT R{i} {defects}").ends_with("verdict={verdict}")
    }
  })
}

test "a graded result is judged by grade, and a rejection gives its first cause" {
  with_server(() => {
    for i, (critical, major, minor, verdict) in [
      (0, 0, 5, "accepted"),
      (0, 1, 5, "rejected cause=total"),
      (0, 0, 6, "rejected cause=total"),
      (0, 1, Int.max_value(), "rejected cause=total"),
      (0, 2, 0, "rejected cause=major"),
      (0, 2, 9, "rejected cause=major"),
      (1, 2, 9, "rejected cause=critical"),
    ] {
      plan(["V{i}"], "ACME VIAL 400")
      expect grade("V{i}", critical, major, minor)
        == "OK RESULT V{i} critical={critical} major={major} minor={minor} verdict={verdict}"
    }
  })
}

test "a plan with no accept_total holds major and minor defects together to its accept" {
  with_server(() => {
    plan(numbered("L", 3), "ACME LABEL 5000")
    expect grade("L1", 0, 0, 1).ends_with("verdict=accepted")
    expect grade("L2", 0, 1, 1).ends_with("verdict=rejected cause=total")
    expect grade("L3", 1, 0, 0).ends_with("verdict=rejected cause=critical")
  })
}

test "the same count can be rejected on reduced inspection, and accepted on normal" {
  with_server(() => {
    pass_new(numbered("A", 10), "ACME BOTTLE 400")
    expect ask("PLAN R1 ACME BOTTLE 10000").contains("inspection=reduced sample=80 accept=4 ")
    expect ask("PLAN N1 BEST BOTTLE 10000").contains("inspection=normal sample=200 accept=5 ")
    expect ask("RESULT R1 5").ends_with("verdict=rejected")
    expect ask("RESULT N1 5").ends_with("verdict=accepted")
  })
}

test "an accept_total of null is taken as not listed, and only in its own row" {
  with_tables(example.file_with("vials", 500, "20/1/null 50/1/null 80/1/null"), () => {
    expect ask("PLAN V1 ACME VIAL 400")
      == "OK PLAN V1 inspection=normal sample=50 accept=1 pallets=8 per_pallet=50 pages=1"
    expect grade("V1", 0, 0, 2).ends_with("verdict=rejected cause=total")
    plan(["V2"], "ACME VIAL 2")
    expect grade("V2", 0, 0, 2).ends_with("verdict=accepted")
  })
}

// ## Asking again

test "a result gets a verdict, which a recount can't change" {
  (defects, verdict) = each((1, "accepted"), (2, "rejected"), (Int.max_value(), "rejected"))
  with_server(() => {
    expect ask("RESULT R1 0") == "ERR RESULT R1 unknown_lot"
    first = ask("PLAN R1 ACME BOTTLE 200")
    expect ask("RESULT R1 -1") == "ERR RESULT R1 bad_request"

    for _ in 0..2 {
      expect ask("RESULT R1 {defects}") == "OK RESULT R1 defects={defects} verdict={verdict}"
      expect ask("RESULT R1 0") == "ERR RESULT R1 different_result"
      expect ask("PLAN R1 ACME BOTTLE 200") == first
    }
  })
}

test "the same three counts in either form are a repeat, and any others are refused" {
  with_server(() => {
    plan(["V1", "V2"], "ACME VIAL 400")
    for _ in 0..2 {
      expect ask("RESULT V1 2") == "OK RESULT V1 defects=2 verdict=rejected"
      expect grade("V1", 0, 2, 0)
        == "OK RESULT V1 critical=0 major=2 minor=0 verdict=rejected cause=major"
    }

    for (critical, major, minor) in [(0, 0, 2), (0, 2, 1), (1, 2, 0)] {
      expect grade("V1", critical, major, minor) == "ERR RESULT V1 different_result"
    }

    expect ask("SUPPLIER ACME").ends_with("normal run=0 accepted=0 rejected=1")
    expect grade("V2", 0, 1, 1).ends_with("verdict=accepted")
    for count in [1, 2] {
      expect ask("RESULT V2 {count}") == "ERR RESULT V2 different_result"
    }
  })
}

test "a lot can be looked up before and after its result" {
  heading = "OK LOT V1 supplier=ACME item=VIAL cartons=400 inspection=normal"
  with_server(() => {
    plan(["V1"], "ACME VIAL 400")
    expect ask("LOT V1") == "{heading} verdict=open"
    expect ask("LOT V2") == "ERR LOT V2 unknown_lot"
    expect ask("LOT V1 1") == "ERR LOT V1 bad_request"

    _ = grade("V1", 0, 1, 4)
    expect grade("V1", 1, 0, 0) == "ERR RESULT V1 different_result"
    expect ask("lot v1") == "{heading} critical=0 major=1 minor=4 verdict=accepted"
    expect ask("SUPPLIER ACME").ends_with("normal run=1 accepted=1 rejected=0")
  })
}
