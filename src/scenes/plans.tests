// The plan and the picks that a lot is given, and that it then keeps.
import server/scenarios { power_loss, start }
import ../example
import ../main { restart_with, with_server, with_tables }
import ../tables_draft { DraftItem }
import ./scanner { ask, grade, plan }

with scenarios

// ## A new lot

test "a plan gives its accept_total if that's larger, and it doesn't shrink for a small lot" {
  with_server(() => {
    expect ask("PLAN V1 ACME VIAL 400")
      == "OK PLAN V1 inspection=normal sample=50 accept=1"
        + " accept_total=5 pallets=8 per_pallet=50 pages=1"
    expect ask("PLAN L1 ACME LABEL 5000")
      == "OK PLAN L1 inspection=normal sample=200 accept=1 pallets=50 per_pallet=100 pages=2"
    expect ask("PLAN S1 OTHER VIAL 2")
      == "OK PLAN S1 inspection=normal sample=2 accept=0"
        + " accept_total=2 pallets=1 per_pallet=50 pages=1"
  })
}

test "a lot that's inspected in full keeps the listed accept, however small it is" {
  with_tables(example.file_with("containers", 150, "13/1 13/1 13/1"), () => {
    expect ask("PLAN S1 ACME BOTTLE 1")
      == "OK PLAN S1 inspection=normal sample=1 accept=1 pallets=1 per_pallet=40 pages=1"
  })
}

fn picks_on_page(lot: Str, page: Int) -> List<Text> {
  ask("PICKS {lot} {page}").words().list()[4..].map(word => "{word}")
}

test "the pages hold the whole sample, spread over the pallets as they're stacked" {
  with_server(() => {
    expect ask("PLAN R1 ACME CAP 2500 1000")
      == "OK PLAN R1 inspection=normal sample=125 accept=3 pallets=3 per_pallet=1000 pages=2"
    picks = picks_on_page("R1", 1) + picks_on_page("R1", 2)
    expect picks.size == 125 and Set.of(picks).size == 125
    expect [1, 2, 3].map(pallet => picks.count(pick => pick.starts_with("{pallet}:")))
      == [50, 50, 25]

    for page in [0, 3, Int.max_value()] {
      expect ask("PICKS R1 {page}") == "ERR PICKS R1 no_such_page"
    }

    expect ask("PICKS R2 1") == "ERR PICKS R2 unknown_lot"
  })
}

test "two lots of the same size get different picks" {
  with_server(() => {
    plan(["R1", "R2"], "ACME CAP 200")
    expect picks_on_page("R1", 1) != picks_on_page("R2", 1)
  })
}

// ## Asking again

test "a lot keeps its plan and picks, however its code is spelled and even after a power failure" {
  with_server(() => {
    first = ask("PLAN R1 ACME BOTTLE 200")
    expect first
      == "OK PLAN R1 inspection=normal sample=50 accept=1 pallets=5 per_pallet=40 pages=1"
    picks = ask("PICKS R1 1")
    expect picks.starts_with("OK PICKS R1 page=1/1 1:")
    expect ask("plan r1 Acme bottle 0200\r\n") == first

    power_loss()
    start([])
    for details in ["ACME BOTTLE 20", "ACME CAP 200", "BEST BOTTLE 200", "ACME BOTTLE 200 50"] {
      expect ask("PLAN R1 {details}") == "ERR PLAN R1 different_delivery"
    }

    expect ask("PLAN R1 ACME BOTTLE 200") == first
    expect ask("PLAN R1 ACME BOTTLE 200 40") == first
    expect ask("PICKS R1 1") == picks
  })
}

test "a repeat that leaves out the stacking is told the one that was first sent" {
  with_server(() => {
    first = ask("PLAN R1 ACME BOTTLE 200 50")
    expect first.contains(" per_pallet=50 ") and ask("PLAN R1 ACME BOTTLE 200") == first
    expect ask("PLAN R1 ACME BOTTLE 200 40") == "ERR PLAN R1 different_delivery"
  })
}

test "new tables apply only to new lots" {
  with_server(() => {
    first = ask("PLAN R1 ACME BOTTLE 200")
    restart_with(example.file_with("containers", 500, "20/1 40/2 80/1"))
    expect ask("PLAN R1 ACME BOTTLE 200") == first
    expect ask("PLAN R2 ACME BOTTLE 200").contains("sample=40 accept=2")
    expect ask("RESULT R1 2").ends_with("rejected")
    expect ask("RESULT R2 2").ends_with("accepted")
  })
}

test "a lot keeps its plan and picks if its item is dropped from the tables, or stacked otherwise" {
  requests = ["PLAN V1 ACME VIAL 400", "PLAN B1 ACME BOTTLE 400", "PICKS V1 1"]
  with_server(() => {
    first = requests.map(request => ask(request))
    expect first.all(reply => reply.starts_with("OK"))
    expect first[1].contains(" pallets=10 per_pallet=40 ")

    var draft = example.draft()
    draft.items.swap_remove("VIAL")
    draft.items["BOTTLE"] = DraftItem { table: "containers", cartons_per_pallet: 100 }
    restart_with(draft.file())

    expect requests.map(request => ask(request)) == first
    expect ask("PLAN V2 ACME VIAL 400") == "ERR PLAN V2 unknown_item"
    expect ask("PLAN B2 ACME BOTTLE 400")
      == "OK PLAN B2 inspection=normal sample=50 accept=1 pallets=4 per_pallet=100 pages=1"
    expect grade("V1", 0, 1, 4).ends_with("verdict=accepted")
  })
}
