// Receives datagrams, and answers each from the saved state.
import error
import net
import tasks
import server/rules
import server/saved_state
import server/store
import ./lots { Lot }
import ./plans { Counts, Verdict }
import ./protocol { Command, Heading, Report, Request }
import ./refusal { Refusal }
import ./state { State, database }
import ./suppliers { Record }
import ./tables { Tables }
import ./units { Code }

// More requests than this wait in the socket's buffer, or are dropped and sent again.
const max_open_requests = 256

data Datagram { sender: net.Peer, bytes: List<u8> }

// Returns true if it was canceled, and false if the socket failed.
pub fn serve(socket: net.Socket, tables: Tables) -> Bool {
  tasks.workers<Datagram>(
    max_tasks: max_open_requests,
    limits: tasks.request_limits,
    () => next_datagram(socket),
    datagram => handle_datagram(socket, datagram, tables),
  )
  tasks.is_canceled()
}

fn next_datagram(socket: net.Socket) -> tasks.Next<Datagram> {
  var bytes = List<u8>()
  match Udp.receive(socket, edit bytes, protocol.max_datagram_size) {
    :ok(_, sender) => :ok(Datagram { sender, bytes })
    :refused | :timed_out => :not_yet
    :closed | :canceled | :malformed => :done
  }
}

fn handle_datagram(socket: net.Socket, datagram: Datagram, tables: Tables) {
  // Anything but a request is ignored, or a forged sender could set two servers arguing forever.
  request = protocol.parse(datagram.bytes) else return

  // A change that can't read a saved row doesn't fail, but stops its caller's task.
  reply = tasks.isolated(() => reply_to(request, tables)) catch stop {
    code = stop.code else "none"
    heading = request.heading
    try_again(heading, "a request about {heading.subject} was stopped: {stop}, with code {code}")
  }

  // If the reply is lost, the scanner asks again.
  _ = Udp.reply(socket, datagram.sender, reply)
}

fn reply_to(request: Request, tables: Tables) -> Text {
  // Every well-formed request is run as it was sent, and its answer is passed on unchanged.
  claim (run called) == (request.command is not none)
  claim before run(subject, command, used) {
    subject == request.heading.subject and command == request.command and identical(used, tables)
  }

  claim every run(_, _, _) returned body { shows_body(result, request, body) }
  claim result.starts_with("OK ") == (run returned _)

  heading = request.heading
  command = request.command else return heading.error(Refusal.bad_request.name)
  body = run(heading.subject, command, tables) catch e {
    match e {
      Refusal(refusal) => return heading.error(refusal.name)
      error.Error(cause) => return try_again(heading, "the store failed: {cause}")
    }
  }

  heading.ok(body)
}

// The reply to a request that couldn't be finished. Only the log is told why.
fn try_again(heading: Heading, why: LogLine) -> Text {
  Log.line(why)
  heading.error("try_again")
}

fn run(subject: Code, command: Command, tables: Tables) -> Text {
  // A lot is only planned or judged by a request that names it, and with that request's details.
  claim before State.plan_lot(_, code, delivery, used, _) {
    code == subject and command == :plan(delivery) and identical(used, tables)
  }

  claim before State.report(_, code, counts) {
    code == subject and command is :result(report) and match report {
      :single(major) => counts == Counts { critical: 0, major, minor: 0 }
      :graded(sent) => counts == sent
    }
  }

  // So it is with a supplier and its notice.
  claim before State.enter_notice(_, supplier, notice) {
    supplier == subject and command == :notice(notice)
  }

  // The reply is made from what the state answered about the request's own subject.
  claim if succeeds and command is :plan(_) {
    any State.plan_lot(_, _, _, _, _) returned lot { shows_plan(result, lot) }
  }

  claim if succeeds and command is :picks(page) {
    any State.lot(_, code) returned lot { code == subject and shows_picks(result, lot, page) }
  }

  claim if succeeds and command is :result(report) {
    any State.report(_, _, _) returned verdict { shows_verdict(result, report, verdict) }
  }

  claim if succeeds and command is :lot {
    any State.lot(_, code) returned lot { code == subject and shows_lot(result, lot) }
  }

  claim if succeeds and command is :supplier {
    any State.record(_, code) returned record { code == subject and shows_record(result, record) }
  }

  claim if succeeds and command is :notice(notice) {
    any State.enter_notice(_, _, _) returned record { shows_notice(result, notice, record) }
  }

  // Looking something up changes nothing.
  claim if command is :picks(_) | :lot | :supplier { saved_state.Database.change never called }

  // No other request makes a second change, which could go round the claims about its first.
  claim saved_state.Database.change.calls.size <= 1

  // A request only fails in its call to the store, or for a page that the lot doesn't have.
  claim if fails {
    saved_state.Database.change failed _
      or store.read_state failed _
      or protocol.picks_text failed _
  }

  match command {
    :plan(delivery) => {
      seed = Random.bytes(8).load_le64(0)
      lot = database.change(rules.no_caller(), (state, _) => {
        claim state.has_same_notices(old state)

        state.plan_lot(subject, delivery, tables, seed)
      })

      protocol.plan_text(lot)
    }
    :picks(page) => {
      lot = store.read_state(database.state(), state => state.lot(subject))
      protocol.picks_text(lot.picks, page)
    }
    :result(report) => {
      verdict = database.change(rules.no_caller(), (state, _) => {
        claim state.has_same_notices(old state)

        state.report(subject, report.counts())
      })

      protocol.verdict_text(report, verdict)
    }
    :lot => protocol.lot_text(store.read_state(database.state(), state => state.lot(subject)))
    :supplier => protocol.record_text(database.state().record(subject))
    :notice(notice) => {
      record = database.change(rules.no_caller(), (state, _) => {
        claim state.has_same_notices_except(old state, subject, notice)

        state.enter_notice(subject, notice)
      })

      protocol.notice_text(notice, record)
    }
  }
}

spec fn shows_body(text: Text, request: Request, body: Text) -> Bool {
  text.ends_with(" {request.heading.subject} {body}\n")
}

spec fn shows_plan(text: Text, lot: Lot) -> Bool { text == protocol.plan_text(lot) }

spec fn shows_picks(text: Text, lot: Lot, page: Int) -> Bool {
  protocol.picks_text(lot.picks, page) returns shown and text == shown
}

spec fn shows_verdict(text: Text, report: Report, verdict: Verdict) -> Bool {
  text == protocol.verdict_text(report, verdict)
}

spec fn shows_lot(text: Text, lot: Lot) -> Bool { text == protocol.lot_text(lot) }

spec fn shows_record(text: Text, record: Record) -> Bool { text == protocol.record_text(record) }

spec fn shows_notice(text: Text, notice: Code, record: Record) -> Bool {
  text == protocol.notice_text(notice, record)
}
