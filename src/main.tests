// These tests run the real main on a simulated network, disk and clock.
import sim
import tasks
import server/scenarios {
  checkpoint, day, main_host, read_file_bytes, run_command, send_sigterm, start, wait, write_file,
}
import ./example
import ./protocol
import ./tables_draft { DraftItem }
import ./scenes/scanner {
  ask, grade, numbered, pass, pass_new, plan, reject_new, tighten_and_recover,
}

with scenarios

const command_line: List<Text> = ["--listen", "127.0.0.1:8090", "--tables", "tables.json"]

// Runs the scenario on a machine that has these tables, and where the server hasn't been started.
fn with_machine(tables: Str, scenario: fn()) {
  scenarios.run(main, autostart: false, files: [("tables.json", tables)], scenario)
}

pub fn with_server(scenario: fn()) { with_tables(example.file, scenario) }

pub fn with_tables(tables: Str, scenario: fn()) {
  with_machine(tables, () => {
    start(command_line)
    scenario()
  })
}

// Starts the server on a data folder that holds these files.
pub fn with_data(files: [(Str, [u8])], scenario: fn()) {
  with_machine(example.file, () => {
    for (name, bytes) in files { write_file("data/{name}", bytes) }
    start(["DATA_THERE=1"] + command_line)
    scenario()
  })
}

pub fn restart_with(tables: Str) {
  send_sigterm()
  write_file("tables.json", tables)
  start([])
}

// Expects the server to exit with 2 on these tables, and returns its message.
pub fn refusal_of(tables: Str) -> Text {
  var message = ""
  with_machine(tables, () => {
    outcome = run_command(command_line.join(" "))
    expect outcome.exit_code == 2
    message = outcome.stderr
  })

  message
}

test "SIGTERM stops the server promptly" {
  with_server(() => {
    plan(["R1"], "ACME BOTTLE 200")
    since = checkpoint()
    send_sigterm()
    expect since.exit_codes() == [0] and checkpoint().at - since.at < 1000
  })
}

// A data folder in the first saved layout (saved/0001), less its padding. The server of that time
// wrote it, so don't make it again with a later one. These lots are waiting in it:
// - ACME's A1 and A2, planned on normal. ACME was then tightened, and is back on normal.
// - BEST's B1, planned on normal, and B2 and B3, planned on tightened. BEST is still tightened.
// - CORE's LAX, whose plan is 20/20. B2's is 30/21, from the same row.
const old_data = embed "../test/old-data/"

fn with_old_data(scenario: fn()) { with_data(old_data, scenario) }

test "old data opens, and each lot in it is judged by its first plan" {
  with_old_data(() => {
    expect ask("PLAN LAX CORE BOTTLE 200").contains("normal sample=20 accept=20")
    expect ask("PICKS LAX 1").starts_with("OK PICKS LAX page=1/1 1:1 1:10 1:32 1:33 2:23 ")
    expect ask("RESULT LAX 20").ends_with("verdict=accepted")
    expect ask("RESULT B2 22").ends_with("verdict=rejected")
  })
}

test "lots that are waiting in old data count, unless they were planned at an easier level" {
  with_old_data(() => {
    for lot in ["A1", "B1", "B3"] { expect ask("RESULT {lot} 0").starts_with("OK") }
    expect ask("SUPPLIER ACME").ends_with("normal run=1 accepted=6 rejected=2")
    expect ask("SUPPLIER BEST").ends_with("tightened run=1 accepted=2 rejected=2")
  })
}

test "they stop counting when their supplier's next spell begins" {
  with_old_data(() => {
    tighten_and_recover("ACME BOTTLE 400")
    pass(["A1", "A2"])
    expect ask("SUPPLIER ACME").ends_with("normal run=0 accepted=12 rejected=4")

    // BEST's spell began before the upgrade, so this rejection doesn't begin one.
    expect ask("RESULT B1 1").ends_with("verdict=rejected")
    pass(["B3"])
    expect ask("SUPPLIER BEST").ends_with("tightened run=1 accepted=1 rejected=3")
  })
}

// The same for the second layout (saved/0002), from the last server that took just one count.
// - ACME's O1 and O2 are 400 bottles each. O1 had one defect, and O2 is waiting.
// - BEST was tightened by B1 and B2, which had the largest count. B3 has passed since, and B4 to B6
//   are waiting.
const ungraded_data = embed "../test/ungraded-data/"

test "data from before defects were graded opens, and its results stand" {
  with_data(ungraded_data, () => {
    expect ask("PLAN O2 ACME BOTTLE 400")
      == "OK PLAN O2 inspection=normal sample=50 accept=1 pallets=10 per_pallet=40 pages=1"
    expect ask("PICKS O1 1").starts_with("OK PICKS O1 page=1/1 1:2 1:4 1:5 1:29 1:35 2:9 ")
    expect ask("RESULT O1 1") == "OK RESULT O1 defects=1 verdict=accepted"
    expect ask("RESULT O1 0") == "ERR RESULT O1 different_result"
    expect ask("RESULT B2 {Int.max_value()}").ends_with("verdict=rejected")
    expect ask("RESULT B3 1") == "ERR RESULT B3 different_result"
    pass(["B3", "B4"])
    expect ask("SUPPLIER BEST").ends_with("tightened run=2 accepted=2 rejected=2")
  })
}

// ## Critical, major and minor defects

test "a critical defect counts in the oldest data too, whatever its lot's plan or level" {
  with_old_data(() => {
    expect grade("LAX", 1, 0, 0).ends_with("verdict=rejected cause=critical")
    expect ask("SUPPLIER CORE").contains("tightened run=0 ")

    _ = grade("B1", 1, 0, 0)
    pass(["B3"])
    expect ask("SUPPLIER BEST").ends_with("tightened run=0 accepted=1 rejected=3")
  })
}

test "a lot keeps its first accept_total, which in ungraded data is its accept" {
  with_data(ungraded_data, () => {
    var draft = example.draft()
    draft.items["BOTTLE"] = DraftItem { table: "vials", cartons_per_pallet: 40 }
    restart_with(draft.file())
    expect ask("LOT O1")
      == "OK LOT O1 supplier=ACME item=BOTTLE cartons=400 inspection=normal"
        + " critical=0 major=1 minor=0 verdict=accepted"
    expect grade("O2", 0, 0, 2).ends_with("verdict=rejected cause=total")
    first = ask("PLAN N1 ACME BOTTLE 400")
    expect first.contains(" accept_total=5 ")

    restart_with(example.file)
    expect ask("PLAN N1 ACME BOTTLE 400") == first
    expect grade("N1", 0, 0, 5).ends_with("verdict=accepted")
    expect ask("LOT O2").ends_with("critical=0 major=0 minor=2 verdict=rejected cause=total")
  })
}

test "a count in ungraded data is that many major defects, and 0 isn't taken for no result" {
  with_data(ungraded_data, () => {
    expect ask("LOT B2").ends_with("major={Int.max_value()} minor=0 verdict=rejected cause=major")
    expect ask("LOT B3").ends_with("tightened critical=0 major=0 minor=0 verdict=accepted")
    expect ask("LOT B4").ends_with("tightened verdict=open")
    expect grade("O1", 0, 1, 0).ends_with("verdict=accepted")
    expect grade("O1", 0, 0, 1) == "ERR RESULT O1 different_result"
  })
}

// ## Change notices

// A data folder in the third layout (saved/0003), from the last server that took no notices.
// - ACME's A1 to A11 all passed.
// - BEST's B1 was rejected, and then B2 and B3 passed.
const pre_notice_data = embed "../test/pre-notice-data/"

test "data from before notices opens, with each supplier's run and latest rejection" {
  with_data(pre_notice_data, () => {
    expect ask("SUPPLIER ACME").ends_with("reduced run=1 accepted=11 rejected=0")
    expect ask("NOTICE ACME CN-17").ends_with("normal run=0 accepted=11 rejected=0")

    if each(false, true) { expect ask("NOTICE BEST CN-17").starts_with("OK") }
    pass_new(["B4"], "BEST BOTTLE 400")
    reject_new(["B5"], "BEST BOTTLE 400")
    expect ask("SUPPLIER BEST").ends_with("tightened run=0 accepted=3 rejected=2")
  })
}

// ## Lots that wait through a notice, or the loss of reduced inspection

// A data folder in the fourth layout (saved/0004), from the last server that let such lots count.
// - ACME's W1 and W2 were planned before its notice CN-17, and are waiting.
// - BEST earned reduced inspection with ten lots, and lost it with the next. N1 and N2 are waiting
//   from before that on normal, and R1 on reduced.
const pre_setback_data = embed "../test/pre-setback-data/"

test "lots that had waited through either before the upgrade still count, unless they're reduced" {
  with_data(pre_setback_data, () => {
    expect ask("NOTICE ACME CN-17").starts_with("OK")
    pass(["W1", "N1", "R1"])
    expect ask("SUPPLIER ACME").ends_with("normal run=1 accepted=1 rejected=0")
    expect ask("SUPPLIER BEST").ends_with("normal run=1 accepted=12 rejected=1")
  })
}

test "they stop counting at their supplier's next notice, or when it next loses reduced inspection" {
  with_data(pre_setback_data, () => {
    pass(["W1", "N1"])
    _ = ask("NOTICE ACME CN-18")
    pass(["W2"])
    expect ask("SUPPLIER ACME").ends_with("normal run=0 accepted=2 rejected=0")

    pass_new(numbered("C", 9), "BEST BOTTLE 400")
    expect ask("SUPPLIER BEST").ends_with("reduced run=0 accepted=20 rejected=1")
    reject_new(["BAD"], "BEST BOTTLE 400")
    pass(["N2"])
    expect ask("SUPPLIER BEST").ends_with("normal run=0 accepted=21 rejected=2")
  })
}

// ## Saved lots and notices that can't be read

// The server reads both ends of a file as it starts, so these keep ACME's rows away from them.
fn save_other_rows() {
  for supplier in ["ABLE", "ZINC"] {
    plan(numbered(supplier, 4), "{supplier} BOTTLE 10000")
    for number in numbered("", 40) { _ = ask("NOTICE {supplier} {number.pad_end(40, 'X')}") }
  }
}

// The scenario is given the name of a file that holds ACME's notice CN-17, and its later lots OPEN
// and PASSED. The server has just started, so it hasn't read them yet.
fn with_filed_rows(scenario: fn(Str)) {
  sim.allow_panics(1000)  // That's how the store ends a task whose row it can't read.
  with_server(() => {
    save_other_rows()
    _ = ask("NOTICE ACME CN-17")
    plan(["OPEN"], "ACME BOTTLE 10000")
    pass_new(["PASSED"], "ACME BOTTLE 400")

    wait(day)  // In this time, the store moves its rows from the journal to a file.
    restart_with(example.file)
    files = main_host().edit_disk(disk => disk.files.keys())
    scenario(files.first_where(name => name.ends_with(".table")) else panic("there's no file"))
  })
}

fn contents_of(file: Str) -> List<u8> { read_file_bytes(file) else panic("there's no such file") }

fn flip_bit(file: Str, at: Size) {
  var bytes = contents_of(file)
  bytes[at] ^= 1
  write_file(file, bytes)
}

// Damages the row that holds the text while `scenario` runs, and then mends it.
fn while_damaged(file: Str, text: Str, scenario: fn()) {
  at = contents_of(file).find_bytes(text) else panic("the text isn't in the file")
  flip_bit(file, at)
  restart_with(example.file)
  scenario()
  flip_bit(file, at)
  restart_with(example.file)
}

test "a damaged lot gets try_again and is left as it was, while other lots are served" {
  with_filed_rows(file => {
    while_damaged(file, "OPEN", () => {
      for details in ["0", "critical=1 major=0 minor=0"] {
        expect ask("RESULT OPEN {details}") == "ERR RESULT OPEN try_again"
      }

      for details in ["ACME BOTTLE 10000", "BEST CAP 5"] {
        expect ask("PLAN OPEN {details}") == "ERR PLAN OPEN try_again"
      }

      expect ask("LOT OPEN") == "ERR LOT OPEN try_again"
      expect ask("RESULT ABLE1 0").ends_with("verdict=accepted")
      pass_new(["NEW"], "ACME BOTTLE 400")
    })

    expect ask("LOT OPEN")
      == "OK LOT OPEN supplier=ACME item=BOTTLE cartons=10000 inspection=normal verdict=open"
    pass(["OPEN", "OPEN"])
    expect ask("SUPPLIER ACME").ends_with("normal run=3 accepted=3 rejected=0")
  })
}

test "a damaged notice gets try_again and isn't taken for a new one, and the log says why" {
  with_filed_rows(file => {
    while_damaged(file, "CN-17", () => {
      since = checkpoint()
      expect ask("NOTICE ACME CN-17") == "ERR NOTICE ACME try_again"
      expect since.log_lines().any(line => line.contains("ACME") and line.contains("damaged"))
      expect ask("SUPPLIER ACME").ends_with("normal run=1 accepted=1 rejected=0")
    })

    pass(["OPEN"])
    expect ask("NOTICE ACME CN-17").ends_with("normal run=2 accepted=2 rejected=0")
  })
}

// Requests that change nothing, unless a filed lot or notice is taken for a new one.
fn requests_for(verb: protocol.Verb) -> List<Text> {
  match verb {
    :plan => ["PLAN OPEN ACME BOTTLE 10000", "PLAN PASSED BEST CAP 5"]
    :picks => ["PICKS OPEN 2"]
    :result => ["RESULT PASSED 0", "RESULT PASSED critical=1 major=0 minor=0"]
    :lot => ["LOT OPEN", "LOT PASSED"]
    :supplier => ["SUPPLIER ACME"]
    :notice => ["NOTICE ACME CN-17"]
  }
}

fn send_every_verb() -> List<Text> {
  tasks.map(
    protocol.Verb.all.flat_map(requests_for),
    request => ask(request, "sender of {request}"),
  )
}

// Expects each reply to be the usual one or try_again, and returns the verbs that got try_again.
fn verbs_put_off(replies: [Text], usual: [Text]) -> List<Text> {
  var verbs = List<Text>()
  for i, reply in replies {
    if reply == usual[i] { continue }
    words = usual[i].words().list()
    expect reply == "ERR {words[1]} {words[2]} try_again"
    verbs.push(words[1])
  }

  verbs
}

test "wherever a file is damaged, each request gets its usual reply or try_again, and no more" {
  with_filed_rows(file => {
    usual = send_every_verb()
    var put_off = Set<Text>()
    send_sigterm()
    for at in 0..contents_of(file).size by 250 {
      flip_bit(file, at)
      since = checkpoint()
      start([])

      // If the server meets the damage as it starts, it refuses the data.
      if since.exit_codes() != [4] {
        put_off.extend(verbs_put_off(send_every_verb(), usual))
        send_sigterm()
      }

      flip_bit(file, at)
    }

    expect put_off == Set.of(["PLAN", "PICKS", "RESULT", "LOT", "NOTICE"])
    start([])
    expect send_every_verb() == usual
  })
}

test "so it does if the disk fails at any call, or the request is stopped" {
  with_filed_rows(_ => {
    usual = send_every_verb()
    restart_with(example.file)
    _ = verbs_put_off(simulate(only: [:error, :task_panic], send_every_verb), usual)
    expect send_every_verb() == usual
  })
}
