// Runs the built server on real sockets and a real disk, with the largest lot, many scanners and a
// damaged file.
import exec
import io
import net
import settings
import tasks

const example_tables: Str = embed "../tables.json"

// Normal inspection takes the largest sample that a table may have.
const tables = """
  \{
    "items": \{"CAP": \{"table": "all", "cartons_per_pallet": 1000}},
    "tables": \{"all": [\{
      "up_to": 1000000,
      "reduced": \{"sample": 1, "accept": 0},
      "normal": \{"sample": 10000, "accept": 0},
      "tightened": \{"sample": 10000, "accept": 0}
    }]}
  }
  """

fn server_port() -> net.Port { settings.port("PORT") else panic("PORT isn't set") }

fn start_server(data: Str) -> exec.Child {
  program = Env.get("PROGRAM") else panic("PROGRAM isn't set")
  command = exec.any_program(program, [
    "--listen",
    "127.0.0.1:{server_port()}",
    "--tables",
    "tables.json",
    "--data",
    data,
  ])
  :started(server) = exec.start(command, exec.Start { output: :pipe, error: :inherit })
    else panic("the server didn't start")
  if Exec.stream(server, :output)?.next() is none { panic("the server didn't listen") }
  server
}

fn stop_server(take server: exec.Child) {
  if exec.stop(server, :term, 10s) is not :exited(0) { panic("the server didn't stop cleanly") }
}

fn ask(request: Str) -> Text {
  :ok(socket) = Udp.connect("127.0.0.1", server_port()) else panic("there's no socket to spare")
  if Udp.write(socket, request) is not :sent { panic("a request wasn't sent") }
  var reply = List<u8>()
  received = tasks.limit_waits(30s, () => Udp.receive(socket, edit reply, 1200))
  if received is not :ok(_, _) { panic("a request got no reply") }
  reply.utf8_lossy().trim()
}

fn check_reply(request: Str, ending: Str) {
  reply = ask(request)
  if not reply.ends_with(ending) { panic("{request} was answered by {reply}") }
}

fn check_largest_sizes() {
  io.save("tables.json", tables)
  first = start_server("data")
  check_reply("PLAN WIDE BIG CAP 1000000 1", "pallets=1000000 per_pallet=1 pages=100")
  check_reply("PLAN TALL BIG CAP 1000000 1000000", "pallets=1 per_pallet=1000000 pages=100")
  last_page = ask("PICKS WIDE 100")
  if last_page.count(":") != 100 { panic("the last page isn't full") }
  check_reply("RESULT WIDE 1", "verdict=rejected")
  most = "critical={Int.max_value()} major={Int.max_value()} minor={Int.max_value()}"
  check_reply("RESULT TALL {most}", "{most} verdict=rejected cause=critical")

  // Each of 500 lots is sent by two scanners at about the same time.
  _ = tasks.map_index(1000, max_tasks: 50, i => {
    check_reply("PLAN R{i / 2} ACME CAP 50", "pages=1")
    check_reply("RESULT R{i / 2} 0", "verdict=accepted")
  })

  // So is each of 500 notices, with the longest names.
  maker = "M".repeat(40)
  _ = tasks.map_index(1000, max_tasks: 50, i => {
    check_reply("NOTICE {maker} {(i / 2).zero_pad(40)}", "normal run=0 accepted=0 rejected=0")
  })

  _ = exec.stop(first, :kill, 10s)
  second = start_server("data")
  check_reply("SUPPLIER ACME", "reduced run=490 accepted=500 rejected=0")
  check_reply("PICKS WIDE 100", last_page)
  check_reply("LOT TALL", "{most} verdict=rejected cause=critical")
  check_reply("PLAN LAST {maker} CAP 50", "pages=1")
  check_reply("RESULT LAST 0", "verdict=accepted")
  for i in 0..500 {
    check_reply("NOTICE {maker} {i.zero_pad(40)}", "normal run=1 accepted=1 rejected=0")
  }

  stop_server(second)
}

// Flips a bit in the middle of the store's largest file of rows. A second call flips it back.
fn flip_bit() {
  names = io.list_names("damaged/store").filter(name => name.ends_with(".table"))
  name = names.max_by(name => io.read("damaged/store/{name}").size) else panic("there's no file")
  var bytes = io.read("damaged/store/{name}")
  bytes[bytes.size / 2] ^= 1
  io.save("damaged/store/{name}", bytes)
}

fn check_damaged_lot() {
  io.save("tables.json", example_tables)
  lots = List.filled_by(22_000, i => "L{i}")
  first = start_server("damaged")
  _ = tasks.map(lots, max_tasks: 50, lot => check_reply("PLAN {lot} ACME BOTTLE 10000", "pages=2"))

  // That's enough for the store to write a file, in the background. A stop doesn't wait for it.
  _ = tasks.sleep(5s)
  stop_server(first)

  flip_bit()
  second = start_server("damaged")
  lot = lots.first_where(lot => ask("LOT {lot}") == "ERR LOT {lot} try_again")
    else panic("no lot was damaged")
  for details in ["0", "critical=1 major=0 minor=0"] {
    check_reply("RESULT {lot} {details}", "ERR RESULT {lot} try_again")
  }

  for details in ["ACME BOTTLE 10000", "BEST CAP 5"] {
    check_reply("PLAN {lot} {details}", "ERR PLAN {lot} try_again")
  }

  check_reply("RESULT L0 0", "verdict=accepted")
  stop_server(second)

  flip_bit()
  third = start_server("damaged")
  check_reply("LOT {lot}", "supplier=ACME item=BOTTLE cartons=10000 inspection=normal verdict=open")
  for _ in 0..2 { check_reply("RESULT {lot} 0", "verdict=accepted") }
  check_reply("SUPPLIER ACME", "inspection=normal run=2 accepted=2 rejected=0")
  stop_server(third)
}

fn main() {
  check_largest_sizes()
  check_damaged_lot()
}
