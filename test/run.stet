// Runs the built server on real sockets and a real disk, with the largest lot and many scanners.
import exec
import io
import net
import settings
import tasks

// Normal inspection takes the largest sample that a table may have.
const tables = """
  \{
    "items": \{"CAP": \{"table": "all", "cartons_per_pallet": 1000}},
    "tables": \{"all": [\{
      "up_to": 1000000,
      "reduced": \{"sample": 1, "accept": 0},
      "normal": \{"sample": 10000, "accept": 0},
      "tightened": \{"sample": 10000, "accept": 0}
    }]}
  }
  """

fn server_port() -> net.Port { settings.port("PORT") else panic("PORT isn't set") }

fn start_server() -> exec.Child {
  program = Env.get("PROGRAM") else panic("PROGRAM isn't set")
  command =
    exec.any_program(program, ["--listen", "127.0.0.1:{server_port()}", "--tables", "tables.json"])
  :started(server) = exec.start(command, exec.Start { output: :pipe, error: :inherit })
    else panic("the server didn't start")
  if Exec.stream(server, :output)?.next() is none { panic("the server didn't listen") }
  server
}

fn ask(request: Str) -> Text {
  :ok(socket) = Udp.connect("127.0.0.1", server_port()) else panic("there's no socket to spare")
  if Udp.write(socket, request) is not :sent { panic("a request wasn't sent") }
  var reply = List<u8>()
  received = tasks.limit_waits(30s, () => Udp.receive(socket, edit reply, 1200))
  if received is not :ok(_, _) { panic("a request got no reply") }
  reply.utf8_lossy().trim()
}

fn check_reply(request: Str, ending: Str) {
  reply = ask(request)
  if not reply.ends_with(ending) { panic("{request} was answered by {reply}") }
}

fn main() {
  io.save("tables.json", tables)
  first = start_server()
  check_reply("PLAN WIDE BIG CAP 1000000 1", "pallets=1000000 per_pallet=1 pages=100")
  check_reply("PLAN TALL BIG CAP 1000000 1000000", "pallets=1 per_pallet=1000000 pages=100")
  last_page = ask("PICKS WIDE 100")
  if last_page.count(":") != 100 { panic("the last page isn't full") }
  check_reply("RESULT WIDE 1", "verdict=rejected")
  most = "critical={Int.max_value()} major={Int.max_value()} minor={Int.max_value()}"
  check_reply("RESULT TALL {most}", "{most} verdict=rejected cause=critical")

  // Each of 500 lots is sent by two scanners at about the same time.
  _ = tasks.map_index(1000, max_tasks: 50, i => {
    check_reply("PLAN R{i / 2} ACME CAP 50", "pages=1")
    check_reply("RESULT R{i / 2} 0", "verdict=accepted")
  })

  // So is each of 500 notices, with the longest names.
  maker = "M".repeat(40)
  _ = tasks.map_index(1000, max_tasks: 50, i => {
    check_reply("NOTICE {maker} {(i / 2).zero_pad(40)}", "normal run=0 accepted=0 rejected=0")
  })

  _ = exec.stop(first, :kill, 10s)
  second = start_server()
  check_reply("SUPPLIER ACME", "reduced run=490 accepted=500 rejected=0")
  check_reply("PICKS WIDE 100", last_page)
  check_reply("LOT TALL", "{most} verdict=rejected cause=critical")
  check_reply("PLAN LAST {maker} CAP 50", "pages=1")
  check_reply("RESULT LAST 0", "verdict=accepted")
  for i in 0..500 {
    check_reply("NOTICE {maker} {i.zero_pad(40)}", "normal run=1 accepted=1 rejected=0")
  }

  if exec.stop(second, :term, 10s) is not :exited(0) { panic("the server didn't stop cleanly") }
}
