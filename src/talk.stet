// Receives datagrams, and answers each from the saved state.
import error
import net
import tasks
import server/rules
import server/saved_state
import server/store
import ./lots { Delivery, Lot }
import ./plans { Counts, Verdict }
import ./protocol { Command, Heading, Report, Request }
import ./refusal { Refusal }
import ./state { State, database }
import ./suppliers { Record }
import ./tables { Tables }
import ./units { Code }

// More requests than this wait in the socket's buffer, or are dropped and sent again.
const max_open_requests = 256

data Datagram { sender: net.Peer, bytes: List<u8> }

// Returns true if it was canceled, and false if the socket failed.
pub fn serve(socket: net.Socket, tables: Tables) -> Bool {
  tasks.workers<Datagram>(
    max_tasks: max_open_requests,
    limits: tasks.request_limits,
    () => next_datagram(socket),
    datagram => handle_datagram(socket, datagram, tables),
  )
  tasks.is_canceled()
}

fn next_datagram(socket: net.Socket) -> tasks.Next<Datagram> {
  var bytes = List<u8>()
  match Udp.receive(socket, edit bytes, protocol.max_datagram_size) {
    :ok(_, sender) => :ok(Datagram { sender, bytes })
    :refused | :timed_out => :not_yet
    :closed | :canceled | :malformed => :done
  }
}

fn handle_datagram(socket: net.Socket, datagram: Datagram, tables: Tables) {
  // Anything but a request is ignored, or a forged sender could set two servers arguing forever.
  request = protocol.parse(datagram.bytes) else return

  // A change that can't read a saved row doesn't fail, but stops its caller's task.
  reply = tasks.isolated(() => reply_to(request, tables)) catch stop {
    code = stop.code else "none"
    heading = request.heading
    try_again(heading, "a request about {heading.subject} was stopped: {stop}, with code {code}")
  }

  // If the reply is lost, the scanner asks again.
  _ = Udp.reply(socket, datagram.sender, reply)
}

fn reply_to(request: Request, tables: Tables) -> Text {
  // Every well-formed request is run as it was sent, and its answer is passed on unchanged.
  claim (run called) == (request.command is not none)
  claim before run(subject, command, used) {
    subject == request.heading.subject and command == request.command and identical(used, tables)
  }

  claim every run(_, _, _) returned body { result.ends_with(" {request.heading.subject} {body}\n") }

  claim result.starts_with("OK ") == (run returned _)

  heading = request.heading
  command = request.command else return heading.error(Refusal.bad_request.name)
  body = run(heading.subject, command, tables) catch e {
    match e {
      Refusal(refusal) => return heading.error(refusal.name)
      error.Error(cause) => return try_again(heading, "the store failed: {cause}")
    }
  }

  heading.ok(body)
}

// The reply to a request that couldn't be finished. Only the log is told why.
fn try_again(heading: Heading, why: LogLine) -> Text {
  Log.line(why)
  heading.error("try_again")
}

// Carries out a command, and returns the body of its reply.
fn run(subject: Code, command: Command, tables: Tables) -> Text {
  // A change is only made by a request that asks for it, to its own subject and with its details.
  claim before State.plan_lot(_, code, delivery, used, _) {
    code == subject and command == :plan(delivery) and identical(used, tables)
  }

  claim before State.report(_, code, counts) { code == subject and reports(command, counts) }
  claim before State.enter_notice(_, code, notice) {
    code == subject and command == :notice(notice)
  }

  // A lookup makes no change, and nothing makes a second, which could go round the first's claims.
  claim if command is :picks(_) | :lot | :supplier { saved_state.Database.change never called }
  claim saved_state.Database.change.calls.size <= 1

  claim if succeeds { shows_answer(result, subject, command) }
  claim if fails { has_cause_to_fail() }

  match command {
    :plan(delivery) => protocol.plan_text(save_plan(subject, delivery, tables))
    :picks(page) => protocol.picks_text(read_lot(subject).picks, page)
    :result(report) => protocol.verdict_text(report, save_result(subject, report.counts()))
    :lot => protocol.lot_text(read_lot(subject))
    :supplier => protocol.record_text(database.state().record(subject))
    :notice(notice) => protocol.notice_text(notice, save_notice(subject, notice))
  }
}

// ## Calls to the store

fn read_lot(code: Code) -> Lot { store.read_state(database.state(), state => state.lot(code)) }

// The store's rules let any change enter a notice, so each of these three says which notices it
// leaves alone. The claim is on the closure so that it covers the whole change, including any call
// that's added to it later.

fn save_plan(code: Code, delivery: Delivery, tables: Tables) -> Lot {
  seed = Random.bytes(8).load_le64(0)
  database.change(rules.no_caller(), (state, _) => {
    claim state.has_same_notices(old state)

    state.plan_lot(code, delivery, tables, seed)
  })
}

fn save_result(code: Code, counts: Counts) -> Verdict {
  database.change(rules.no_caller(), (state, _) => {
    claim state.has_same_notices(old state)

    state.report(code, counts)
  })
}

fn save_notice(supplier: Code, notice: Code) -> Record {
  database.change(rules.no_caller(), (state, _) => {
    claim state.has_same_notices_except(old state, supplier, notice)

    state.enter_notice(supplier, notice)
  })
}

// ## The terms in `run`'s claims

spec fn reports(command: Command, counts: Counts) -> Bool {
  command is :result(report) and match report {
    :single(major) => counts == Counts { critical: 0, major, minor: 0 }
    :graded(sent) => counts == sent
  }
}

// The text is made from what the state answered about the request's own subject.
spec fn shows_answer(text: Text, subject: Code, command: Command) -> Bool {
  match command {
    :plan(_) => any State.plan_lot(_, _, _, _, _) returned lot { text == protocol.plan_text(lot) }
    :picks(page) => any State.lot(_, code) returned lot {
      code == subject and protocol.picks_text(lot.picks, page) returns shown and text == shown
    }
    :result(report) => any State.report(_, _, _) returned verdict {
      text == protocol.verdict_text(report, verdict)
    }
    :lot => any State.lot(_, code) returned lot {
      code == subject and text == protocol.lot_text(lot)
    }
    :supplier => any State.record(_, code) returned record {
      code == subject and text == protocol.record_text(record)
    }
    :notice(notice) => any State.enter_notice(_, _, _) returned record {
      text == protocol.notice_text(notice, record)
    }
  }
}

// A request only fails in its call to the store, or for a page that the lot doesn't have.
spec fn has_cause_to_fail() -> Bool {
  saved_state.Database.change failed _ or store.read_state failed _ or protocol.picks_text failed _
}
