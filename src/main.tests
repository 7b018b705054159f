// These tests run the real main on a simulated network, disk and clock.
import server/scenarios { checkpoint, run_command, send_sigterm, start, write_file }
import ./example
import ./tables_draft { DraftItem }
import ./scenes/scanner {
  ask, grade, numbered, pass, pass_new, plan, reject_new, tighten_and_recover,
}

with scenarios

const command_line: List<Text> = ["--listen", "127.0.0.1:8090", "--tables", "tables.json"]

// Runs the scenario on a machine that has these tables, and where the server hasn't been started.
fn with_machine(tables: Str, scenario: fn()) {
  scenarios.run(main, autostart: false, files: [("tables.json", tables)], scenario)
}

pub fn with_server(scenario: fn()) { with_tables(example.file, scenario) }

pub fn with_tables(tables: Str, scenario: fn()) {
  with_machine(tables, () => {
    start(command_line)
    scenario()
  })
}

// Starts the server on a data folder that holds these files.
pub fn with_data(files: [(Str, [u8])], scenario: fn()) {
  with_machine(example.file, () => {
    for (name, bytes) in files { write_file("data/{name}", bytes) }
    start(["DATA_THERE=1"] + command_line)
    scenario()
  })
}

pub fn restart_with(tables: Str) {
  send_sigterm()
  write_file("tables.json", tables)
  start([])
}

// Expects the server to exit with 2 on these tables, and returns its message.
pub fn refusal_of(tables: Str) -> Text {
  var message = ""
  with_machine(tables, () => {
    outcome = run_command(command_line.join(" "))
    expect outcome.exit_code == 2
    message = outcome.stderr
  })

  message
}

test "SIGTERM stops the server promptly" {
  with_server(() => {
    plan(["R1"], "ACME BOTTLE 200")
    since = checkpoint()
    send_sigterm()
    expect since.exit_codes() == [0] and checkpoint().at - since.at < 1000
  })
}

// A data folder in the first saved layout (saved/0001), less its padding. The server of that time
// wrote it, so don't make it again with a later one. These lots are waiting in it:
// - ACME's A1 and A2, planned on normal. ACME was then tightened, and is back on normal.
// - BEST's B1, planned on normal, and B2 and B3, planned on tightened. BEST is still tightened.
// - CORE's LAX, whose plan is 20/20. B2's is 30/21, from the same row.
const old_data = embed "../test/old-data/"

fn with_old_data(scenario: fn()) { with_data(old_data, scenario) }

test "old data opens, and each lot in it is judged by its first plan" {
  with_old_data(() => {
    expect ask("PLAN LAX CORE BOTTLE 200").contains("normal sample=20 accept=20")
    expect ask("PICKS LAX 1").starts_with("OK PICKS LAX page=1/1 1:1 1:10 1:32 1:33 2:23 ")
    expect ask("RESULT LAX 20").ends_with("verdict=accepted")
    expect ask("RESULT B2 22").ends_with("verdict=rejected")
  })
}

test "lots that are waiting in old data count, unless they were planned at an easier level" {
  with_old_data(() => {
    for lot in ["A1", "B1", "B3"] { expect ask("RESULT {lot} 0").starts_with("OK") }
    expect ask("SUPPLIER ACME").ends_with("normal run=1 accepted=6 rejected=2")
    expect ask("SUPPLIER BEST").ends_with("tightened run=1 accepted=2 rejected=2")
  })
}

test "they stop counting when their supplier's next spell begins" {
  with_old_data(() => {
    tighten_and_recover("ACME BOTTLE 400")
    pass(["A1", "A2"])
    expect ask("SUPPLIER ACME").ends_with("normal run=0 accepted=12 rejected=4")

    // BEST's spell began before the upgrade, so this rejection doesn't begin one.
    expect ask("RESULT B1 1").ends_with("verdict=rejected")
    pass(["B3"])
    expect ask("SUPPLIER BEST").ends_with("tightened run=1 accepted=1 rejected=3")
  })
}

// The same for the second layout (saved/0002), from the last server that took just one count.
// - ACME's O1 and O2 are 400 bottles each. O1 had one defect, and O2 is waiting.
// - BEST was tightened by B1 and B2, which had the largest count. B3 has passed since, and B4 to B6
//   are waiting.
const ungraded_data = embed "../test/ungraded-data/"

test "data from before defects were graded opens, and its results stand" {
  with_data(ungraded_data, () => {
    expect ask("PLAN O2 ACME BOTTLE 400")
      == "OK PLAN O2 inspection=normal sample=50 accept=1 pallets=10 per_pallet=40 pages=1"
    expect ask("PICKS O1 1").starts_with("OK PICKS O1 page=1/1 1:2 1:4 1:5 1:29 1:35 2:9 ")
    expect ask("RESULT O1 1") == "OK RESULT O1 defects=1 verdict=accepted"
    expect ask("RESULT O1 0") == "ERR RESULT O1 different_result"
    expect ask("RESULT B2 {Int.max_value()}").ends_with("verdict=rejected")
    expect ask("RESULT B3 1") == "ERR RESULT B3 different_result"
    pass(["B3", "B4"])
    expect ask("SUPPLIER BEST").ends_with("tightened run=2 accepted=2 rejected=2")
  })
}

test "a critical defect counts in the oldest data too, whatever its lot's plan or level" {
  with_old_data(() => {
    expect grade("LAX", 1, 0, 0).ends_with("verdict=rejected cause=critical")
    expect ask("SUPPLIER CORE").contains("tightened run=0 ")

    _ = grade("B1", 1, 0, 0)
    pass(["B3"])
    expect ask("SUPPLIER BEST").ends_with("tightened run=0 accepted=1 rejected=3")
  })
}

test "a lot keeps its first accept_total, which in ungraded data is its accept" {
  with_data(ungraded_data, () => {
    var draft = example.draft()
    draft.items["BOTTLE"] = DraftItem { table: "vials", cartons_per_pallet: 40 }
    restart_with(draft.file())
    expect ask("LOT O1")
      == "OK LOT O1 supplier=ACME item=BOTTLE cartons=400 inspection=normal"
        + " critical=0 major=1 minor=0 verdict=accepted"
    expect grade("O2", 0, 0, 2).ends_with("verdict=rejected cause=total")
    first = ask("PLAN N1 ACME BOTTLE 400")
    expect first.contains(" accept_total=5 ")

    restart_with(example.file)
    expect ask("PLAN N1 ACME BOTTLE 400") == first
    expect grade("N1", 0, 0, 5).ends_with("verdict=accepted")
    expect ask("LOT O2").ends_with("critical=0 major=0 minor=2 verdict=rejected cause=total")
  })
}

test "a count in ungraded data is that many major defects, and 0 isn't taken for no result" {
  with_data(ungraded_data, () => {
    expect ask("LOT B2").ends_with("major={Int.max_value()} minor=0 verdict=rejected cause=major")
    expect ask("LOT B3").ends_with("tightened critical=0 major=0 minor=0 verdict=accepted")
    expect ask("LOT B4").ends_with("tightened verdict=open")
    expect grade("O1", 0, 1, 0).ends_with("verdict=accepted")
    expect grade("O1", 0, 0, 1) == "ERR RESULT O1 different_result"
  })
}

// A data folder in the third layout (saved/0003), from the last server that took no notices.
// - ACME's A1 to A11 all passed.
// - BEST's B1 was rejected, and then B2 and B3 passed.
const pre_notice_data = embed "../test/pre-notice-data/"

test "data from before notices opens, with each supplier's run and latest rejection" {
  with_data(pre_notice_data, () => {
    expect ask("SUPPLIER ACME").ends_with("reduced run=1 accepted=11 rejected=0")
    expect ask("NOTICE ACME CN-17").ends_with("normal run=0 accepted=11 rejected=0")

    if each(false, true) { expect ask("NOTICE BEST CN-17").starts_with("OK") }
    pass_new(["B4"], "BEST BOTTLE 400")
    reject_new(["B5"], "BEST BOTTLE 400")
    expect ask("SUPPLIER BEST").ends_with("tightened run=0 accepted=3 rejected=2")
  })
}

// A data folder in the fourth layout (saved/0004), from the last server that let such lots count.
// - ACME's W1 and W2 were planned before its notice CN-17, and are waiting.
// - BEST earned reduced inspection with ten lots, and lost it with the next. N1 and N2 are waiting
//   from before that on normal, and R1 on reduced.
const pre_setback_data = embed "../test/pre-setback-data/"

test "lots that had waited through either before the upgrade still count, unless they're reduced" {
  with_data(pre_setback_data, () => {
    expect ask("NOTICE ACME CN-17").starts_with("OK")
    pass(["W1", "N1", "R1"])
    expect ask("SUPPLIER ACME").ends_with("normal run=1 accepted=1 rejected=0")
    expect ask("SUPPLIER BEST").ends_with("normal run=1 accepted=12 rejected=1")
  })
}

test "they stop counting at their supplier's next notice, or when it next loses reduced inspection" {
  with_data(pre_setback_data, () => {
    pass(["W1", "N1"])
    _ = ask("NOTICE ACME CN-18")
    pass(["W2"])
    expect ask("SUPPLIER ACME").ends_with("normal run=0 accepted=2 rejected=0")

    pass_new(numbered("C", 9), "BEST BOTTLE 400")
    expect ask("SUPPLIER BEST").ends_with("reduced run=0 accepted=20 rejected=1")
    reject_new(["BAD"], "BEST BOTTLE 400")
    pass(["N2"])
    expect ask("SUPPLIER BEST").ends_with("normal run=0 accepted=21 rejected=2")
  })
}
