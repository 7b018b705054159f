// Scanners that act at the same time.
import tasks
import server/scenarios
import ../main { with_server }
import ./scanner { ask, numbered, pass, pass_new, plan, reject, reject_new }

with scenarios

// ## Requests about the same lot or supplier

test "a result that several scanners send at once counts once" {
  with_server(() => {
    plan(["R1"], "ACME BOTTLE 200")
    replies = simulate(only: [], () => tasks.map_index(3, i => ask("RESULT R1 2", "scanner-{i}")))
    expect replies.all(reply => reply == "OK RESULT R1 defects=2 verdict=rejected")
    expect ask("SUPPLIER ACME").ends_with("normal run=0 accepted=0 rejected=1")
  })
}

test "two of a supplier's lots that are rejected at the same moment both count" {
  with_server(() => {
    lots = numbered("R", 2)
    plan(lots, "ACME BOTTLE 200")
    replies =
      simulate(only: [], () => tasks.map(lots, lot => ask("RESULT {lot} 2", "scanner-{lot}")))
    expect replies == lots.map(lot => "OK RESULT {lot} defects=2 verdict=rejected")
    expect ask("SUPPLIER ACME").ends_with("tightened run=0 accepted=0 rejected=2")
  })
}

test "when scanners disagree about a lot at the same moment, only one is heard" {
  with_server(() => {
    simulate(only: [], () => {
      plans = tasks.map([100, 200], size => ask("PLAN R1 ACME BOTTLE {size}", "scanner-{size}"))
      expect plans.count(reply => reply.starts_with("OK")) == 1
      expect plans.has("ERR PLAN R1 different_delivery")

      verdicts = tasks.map([0, 9], defects => ask("RESULT R1 {defects}", "scanner-{defects}"))
      expect verdicts.count(reply => reply.starts_with("OK")) == 1
      expect verdicts.has("ERR RESULT R1 different_result")
    })
  })
}

// ## Requests that race with a setback

// Each list holds one scanner's requests, which it sends in order. The scanners act at once, and
// either of the first two may set off first. Returns all the replies, which are expected to be OK.
fn race(scanners: [List<Text>]) -> List<Text> {
  var order = List.filled_by(scanners.size, i => i)
  if each(false, true) { order.swap(0, 1) }
  heard = simulate(only: [], () => {
    tasks.map(order, i => scanners[i].map(request => ask(request, "scanner-{i}")))
  })

  replies = heard.flat_map(by_one => by_one)
  expect replies.all(reply => reply.starts_with("OK"))
  replies
}

test "a lot that's planned just as a spell begins counts exactly if its plan is tightened" {
  with_server(() => {
    plan(["BAD1", "BAD2"], "ACME BOTTLE 400")
    reject(["BAD1"])
    replies = race([["RESULT BAD2 2"], ["PLAN R1 ACME BOTTLE 400"]])

    pass_new(numbered("BETTER", 5), "ACME BOTTLE 400")
    pass(["R1"])
    run = replies.count(reply => reply.contains("inspection=tightened"))
    expect ask("SUPPLIER ACME").ends_with("normal run={run} accepted=6 rejected=2")
  })
}

test "a lot planned just as reduced inspection is lost counts exactly if its plan is normal" {
  setback = each("RESULT BAD 2", "NOTICE ACME CN-17")
  with_server(() => {
    pass_new(numbered("A", 10), "ACME BOTTLE 400")
    plan(["BAD"], "ACME BOTTLE 400")
    replies = race([[setback], ["PLAN R1 ACME BOTTLE 400"]])

    // Back on reduced, R1's own level no longer keeps it out of the run.
    pass_new(numbered("B", 10), "ACME BOTTLE 400")
    pass(["R1"])
    run = replies.count(reply => reply.starts_with("OK PLAN R1 inspection=normal "))
    expect ask("SUPPLIER ACME").contains("reduced run={run} accepted=21 ")
  })
}

test "a lot that passes just as a critical defect is reported can't end tightened inspection" {
  with_server(() => {
    reject_new(numbered("BAD", 2), "ACME BOTTLE 400")
    pass_new(numbered("GOOD", 4), "ACME VIAL 400")
    plan(["V0", "V1"], "ACME VIAL 400")
    _ = race([["RESULT V0 critical=0 major=0 minor=0"], ["RESULT V1 critical=1 major=0 minor=0"]])
    expect ask("SUPPLIER ACME").ends_with("tightened run=0 accepted=5 rejected=3")
  })
}

test "a notice that two scanners send as a lot passes counts once, and loses no result" {
  with_server(() => {
    pass_new(["A1"], "ACME BOTTLE 400")
    plan(["R1"], "ACME BOTTLE 400")
    _ = race([
      ["NOTICE ACME CN-17", "PLAN N0 ACME BOTTLE 400"],
      ["RESULT R1 0"],
      ["NOTICE ACME CN-17", "PLAN N2 ACME BOTTLE 400"],
    ])

    // R1 is in no run, whenever it passed. Each of these was planned after the notice's first
    // entry.
    pass(["N0", "N2"])
    expect ask("SUPPLIER ACME").ends_with("normal run=2 accepted=4 rejected=0")
  })
}
