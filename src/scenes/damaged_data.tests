// Saved lots and notices that can't be read.
import sim
import tasks
import server/scenarios {
  checkpoint, day, main_host, read_file_bytes, send_sigterm, start, wait, write_file,
}
import ../example
import ../main { restart_with, with_server }
import ../protocol
import ./scanner { ask, numbered, pass, pass_new, plan }

with scenarios

// The server reads both ends of a file as it starts, so these keep ACME's rows away from them.
fn save_other_rows() {
  for supplier in ["ABLE", "ZINC"] {
    plan(numbered(supplier, 4), "{supplier} BOTTLE 10000")
    for number in numbered("", 40) { _ = ask("NOTICE {supplier} {number.pad_end(40, 'X')}") }
  }
}

// The scenario is given the name of a file that holds ACME's notice CN-17, and its later lots OPEN
// and PASSED. The server has just started, so it hasn't read them yet.
fn with_filed_rows(scenario: fn(Str)) {
  sim.allow_panics(1000)  // That's how the store ends a task whose row it can't read.
  with_server(() => {
    save_other_rows()
    _ = ask("NOTICE ACME CN-17")
    plan(["OPEN"], "ACME BOTTLE 10000")
    pass_new(["PASSED"], "ACME BOTTLE 400")

    wait(day)  // In this time, the store moves its rows from the journal to a file.
    restart_with(example.file)
    files = main_host().edit_disk(disk => disk.files.keys())
    scenario(files.first_where(name => name.ends_with(".table")) else panic("there's no file"))
  })
}

fn contents_of(file: Str) -> List<u8> { read_file_bytes(file) else panic("there's no such file") }

fn flip_bit(file: Str, at: Size) {
  var bytes = contents_of(file)
  bytes[at] ^= 1
  write_file(file, bytes)
}

// ## One damaged row

// Damages the row that holds the text while `scenario` runs, and then mends it.
fn while_damaged(file: Str, text: Str, scenario: fn()) {
  at = contents_of(file).find_bytes(text) else panic("the text isn't in the file")
  flip_bit(file, at)
  restart_with(example.file)
  scenario()
  flip_bit(file, at)
  restart_with(example.file)
}

test "a damaged lot gets try_again and is left as it was, while other lots are served" {
  with_filed_rows(file => {
    while_damaged(file, "OPEN", () => {
      for details in ["0", "critical=1 major=0 minor=0"] {
        expect ask("RESULT OPEN {details}") == "ERR RESULT OPEN try_again"
      }

      for details in ["ACME BOTTLE 10000", "BEST CAP 5"] {
        expect ask("PLAN OPEN {details}") == "ERR PLAN OPEN try_again"
      }

      expect ask("LOT OPEN") == "ERR LOT OPEN try_again"
      expect ask("RESULT ABLE1 0").ends_with("verdict=accepted")
      pass_new(["NEW"], "ACME BOTTLE 400")
    })

    expect ask("LOT OPEN")
      == "OK LOT OPEN supplier=ACME item=BOTTLE cartons=10000 inspection=normal verdict=open"
    pass(["OPEN", "OPEN"])
    expect ask("SUPPLIER ACME").ends_with("normal run=3 accepted=3 rejected=0")
  })
}

test "a damaged notice gets try_again and isn't taken for a new one, and the log says why" {
  with_filed_rows(file => {
    while_damaged(file, "CN-17", () => {
      since = checkpoint()
      expect ask("NOTICE ACME CN-17") == "ERR NOTICE ACME try_again"
      expect since.log_lines().any(line => line.contains("ACME") and line.contains("damaged"))
      expect ask("SUPPLIER ACME").ends_with("normal run=1 accepted=1 rejected=0")
    })

    pass(["OPEN"])
    expect ask("NOTICE ACME CN-17").ends_with("normal run=2 accepted=2 rejected=0")
  })
}

// ## Every verb, with a fault anywhere

// Requests that change nothing, unless a filed lot or notice is taken for a new one.
fn requests_for(verb: protocol.Verb) -> List<Text> {
  match verb {
    :plan => ["PLAN OPEN ACME BOTTLE 10000", "PLAN PASSED BEST CAP 5"]
    :picks => ["PICKS OPEN 2"]
    :result => ["RESULT PASSED 0", "RESULT PASSED critical=1 major=0 minor=0"]
    :lot => ["LOT OPEN", "LOT PASSED"]
    :supplier => ["SUPPLIER ACME"]
    :notice => ["NOTICE ACME CN-17"]
  }
}

fn send_every_verb() -> List<Text> {
  tasks.map(
    protocol.Verb.all.flat_map(requests_for),
    request => ask(request, "sender of {request}"),
  )
}

// Expects each reply to be the usual one or try_again, and returns the verbs that got try_again.
fn verbs_put_off(replies: [Text], usual: [Text]) -> List<Text> {
  var verbs = List<Text>()
  for i, reply in replies {
    if reply == usual[i] { continue }
    words = usual[i].words().list()
    expect reply == "ERR {words[1]} {words[2]} try_again"
    verbs.push(words[1])
  }

  verbs
}

test "wherever a file is damaged, each request gets its usual reply or try_again, and no more" {
  with_filed_rows(file => {
    usual = send_every_verb()
    var put_off = Set<Text>()
    send_sigterm()
    for at in 0..contents_of(file).size by 250 {
      flip_bit(file, at)
      since = checkpoint()
      start([])

      // If the server meets the damage as it starts, it refuses the data.
      if since.exit_codes() != [4] {
        put_off.extend(verbs_put_off(send_every_verb(), usual))
        send_sigterm()
      }

      flip_bit(file, at)
    }

    expect put_off == Set.of(["PLAN", "PICKS", "RESULT", "LOT", "NOTICE"])
    start([])
    expect send_every_verb() == usual
  })
}

test "a request gets its usual reply or try_again if it's stopped, or the disk fails at any call" {
  with_filed_rows(_ => {
    usual = send_every_verb()
    restart_with(example.file)
    _ = verbs_put_off(simulate(only: [:error, :task_panic], send_every_verb), usual)
    expect send_every_verb() == usual
  })
}
