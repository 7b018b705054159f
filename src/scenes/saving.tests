// Saves that are slow or that fail. A scanner is told nothing until it's saved, and then it stands.
import server/scenarios { power_loss, set_disk_fault, start, udp_connect_to, write_bytes }
import ../main { with_server }
import ./scanner { ask, numbered, pass_new, plan }

with scenarios

// ## A full or slow disk

test "no verdict is given until it can be saved" {
  with_server(() => {
    first = ask("PLAN R1 ACME BOTTLE 200")
    set_disk_fault(:full)
    expect ask("RESULT R1 0") == "ERR RESULT R1 try_again"
    expect ask("SUPPLIER ACME").ends_with("accepted=0 rejected=0")
    expect ask("PLAN R1 ACME BOTTLE 200") == first

    set_disk_fault(:ok)
    expect ask("RESULT R1 0").ends_with("accepted")
    expect ask("SUPPLIER ACME").ends_with("accepted=1 rejected=0")
  })
}

test "no notice is acknowledged until it can be saved" {
  with_server(() => {
    pass_new(["A1"], "ACME BOTTLE 400")
    set_disk_fault(:full)
    expect ask("NOTICE ACME CN-17") == "ERR NOTICE ACME try_again"
    expect ask("SUPPLIER ACME").ends_with("normal run=1 accepted=1 rejected=0")

    set_disk_fault(:slow(2s))
    for _ in 0..2 {
      expect write_bytes("scanner", "NOTICE ACME CN-17", 500ms).bytes().is_empty()
    }

    for _ in 0..2 {
      expect ask("").ends_with("normal run=0 accepted=1 rejected=0")
    }
  })
}

test "a repeat isn't answered while the first request is still being saved" {
  with_server(() => {
    plan(["R1"], "ACME BOTTLE 200")
    set_disk_fault(:slow(2s))
    for _ in 0..2 {
      expect write_bytes("scanner", "RESULT R1 0", 500ms).bytes().is_empty()
    }

    for _ in 0..2 { expect ask("") == "OK RESULT R1 defects=0 verdict=accepted" }
  })
}

// Otherwise a power failure could take back a sample that a scanner had already seen.
test "no picks are shown while their plan is still being saved" {
  with_server(() => {
    udp_connect_to("scanner", scenarios.port)
    set_disk_fault(:slow(2s))
    expect write_bytes("scanner", "PLAN R1 ACME BOTTLE 200", 500ms).bytes().is_empty()
    expect ask("PICKS R1 1", "other") == "ERR PICKS R1 unknown_lot"

    expect ask("").starts_with("OK PLAN R1")
    expect ask("PICKS R1 1", "other").starts_with("OK PICKS R1")
  })
}

test "a lot is shown as open while its result is still being saved" {
  with_server(() => {
    plan(["V1"], "ACME VIAL 400")
    set_disk_fault(:slow(2s))
    expect write_bytes("scanner", "RESULT V1 0", 500ms).bytes().is_empty()
    expect ask("LOT V1", "other").ends_with("verdict=open")

    expect ask("").starts_with("OK RESULT V1")
    expect ask("LOT V1", "other").ends_with("verdict=accepted")
  })
}

// Otherwise a scanner could be told that details stand which a power failure then takes back.
test "a request isn't refused for differing from one that's still being saved" {
  (first, second, refusal) = each(
    ("PLAN R2 ACME CAP 5", "PLAN R2 ACME CAP 6", "ERR PLAN R2 different_delivery"),
    ("RESULT R1 0", "RESULT R1 5", "ERR RESULT R1 different_result"),
  )
  with_server(() => {
    plan(["R1"], "ACME BOTTLE 200")
    udp_connect_to("other", scenarios.port)
    set_disk_fault(:slow(2s))
    expect write_bytes("scanner", first, 500ms).bytes().is_empty()
    expect write_bytes("other", second, 500ms).bytes().is_empty()
    expect ask("", "other") == refusal
  })
}

test "a lot that's planned while a notice is being saved isn't given a reduced plan" {
  with_server(() => {
    pass_new(numbered("A", 10), "ACME BOTTLE 400")
    set_disk_fault(:slow(2s))
    expect write_bytes("scanner", "NOTICE ACME CN-17", 500ms).bytes().is_empty()
    expect ask("PLAN R1 ACME BOTTLE 400", "other").contains("inspection=normal ")
  })
}

// ## Crashes, power failures and lost datagrams

const inspection: List<Text> = ["PLAN R1 ACME BOTTLE 200", "PICKS R1 1", "RESULT R1 2"]

// Each request has its own socket, so that a late or repeated reply isn't taken for another's.
fn send_inspection() -> List<Text> {
  inspection.map(request => ask(request, "sender of {request}"))
}

fn check_replies_stand(replies: [Text]) {
  power_loss()
  start([])

  if replies[0].starts_with("OK") { expect ask("PICKS R1 1").starts_with("OK") }
  if replies[2].starts_with("OK") { expect ask("SUPPLIER ACME").ends_with("rejected=1") }
  for i, request in inspection {
    retried = ask(request)
    expect retried.starts_with("OK")
    if replies[i].starts_with("OK") { expect retried == replies[i] }
  }

  expect ask("SUPPLIER ACME").ends_with("normal run=0 accepted=0 rejected=1")
}

// This runs many times, with a crash, a power loss, a full disk or a failed sync at each write.
test "whatever fails, what a scanner was told stands, and its retry counts once" {
  with_server(() => check_replies_stand(simulate(send_inspection)))
}

test "what a scanner was told stands if the network repeats a request, and its reply comes late" {
  with_server(() => {
    replies = simulate(
      replay: "repeated(datagram, 1), error(Disk.close, 1, failed(other))",
      send_inspection,
    )
    check_replies_stand(replies)
  })
}

test "whatever fails, a critical defect and its supplier's tightening are saved together" {
  request = "RESULT V1 critical=1 major=2 minor=3"
  outcome = "critical=1 major=2 minor=3 verdict=rejected cause=critical"
  with_server(() => {
    plan(["V1"], "ACME VIAL 400")
    reply = simulate(() => ask(request, "first sender"))
    power_loss()
    start([])

    is_saved = ask("LOT V1").ends_with(outcome)
    if reply.starts_with("OK") { expect is_saved }
    expect ask("SUPPLIER ACME").contains("tightened") == is_saved
    expect ask(request) == "OK RESULT V1 {outcome}"
    expect ask("SUPPLIER ACME").ends_with("tightened run=0 accepted=0 rejected=1")
  })
}

test "whatever fails, a notice and its supplier's fresh start are saved together" {
  with_server(() => {
    pass_new(["A1"], "ACME BOTTLE 400")
    reply = simulate(() => ask("NOTICE ACME CN-17", "first sender"))
    power_loss()
    start([])

    is_saved = ask("SUPPLIER ACME").contains(" run=0 ")
    if reply.starts_with("OK") { expect is_saved }
    pass_new(["A2"], "ACME BOTTLE 400")
    run = if is_saved { 1 } else { 0 }
    expect ask("NOTICE ACME CN-17").ends_with("normal run={run} accepted=2 rejected=0")
  })
}
