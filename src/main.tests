// Starts and stops the real main, on a simulated network, disk and clock. The tests in scenes/ use
// these helpers to try the running server, with a file for each subject.
import server/scenarios { checkpoint, main_host, run_command, send_sigterm, start, write_file }
import ./example
import ./scenes/scanner { plan }

with scenarios

const command_line: List<Text> = ["--listen", "127.0.0.1:8090", "--tables", "tables.json"]

// Runs the scenario on a machine that has these tables, and where the server hasn't been started.
fn with_machine(tables: Str, scenario: fn()) {
  scenarios.run(main, autostart: false, files: [("tables.json", tables)], scenario)
}

pub fn with_server(scenario: fn()) { with_tables(example.file, scenario) }

pub fn with_tables(tables: Str, scenario: fn()) {
  with_machine(tables, () => {
    start(command_line)
    scenario()
  })
}

// Starts the server on a data folder that holds these files.
pub fn with_data(files: [(Str, [u8])], scenario: fn()) {
  with_machine(example.file, () => {
    for (name, bytes) in files { write_file("data/{name}", bytes) }
    start(["DATA_THERE=1"] + command_line)
    scenario()
  })
}

pub fn restart_with(tables: Str) {
  send_sigterm()
  write_file("tables.json", tables)
  start([])
}

// Expects the server to exit with 2 on these tables, and returns its message.
pub fn refusal_of(tables: Str) -> Text {
  var message = ""
  with_machine(tables, () => {
    outcome = run_command(command_line.join(" "))
    expect outcome.exit_code == 2
    message = outcome.stderr
  })

  message
}

test "SIGTERM stops the server promptly" {
  with_server(() => {
    plan(["R1"], "ACME BOTTLE 200")
    since = checkpoint()
    send_sigterm()
    expect since.exit_codes() == [0] and checkpoint().at - since.at < 1000
  })
}

fn has_folder(name: Str) -> Bool { main_host().edit_disk(disk => disk.folders.has(name)) }

test "with DATA_THERE=1, the server refuses a data folder that's missing, and doesn't make it" {
  with_machine(example.file, () => {
    outcome = run_command("DATA_THERE=1 {command_line.join(" ")} --data missing")
    expect outcome.exit_code == 2 and outcome.stderr.contains("DATA_THERE")
    expect not has_folder("missing")

    start(command_line + ["--data", "missing"])
    expect has_folder("missing")
  })
}
