// The text of requests and replies. Each is one datagram, and README.md describes them.
import ./lots { Delivery, Lot }
import ./picks { Pick }
import ./plans { Verdict }
import ./refusal { Refusal }
import ./suppliers { Record }
import ./units { Cartons, Code, Defects }

// This much fits in one packet on any usual network.
pub const max_datagram_size = 1200

// A pick takes at most 10 bytes with its space, so a page fits in a datagram.
const picks_per_page = 100

pub type Verb = plan | picks | result | supplier

// A request's first two words. Its reply repeats them, because replies can come late or twice.
pub data Heading { verb: Verb, subject: Code }

pub type Command = plan(Delivery) | picks(page: Int) | result(Defects) | supplier

// The command is none if the words after the heading are wrong.
pub data Request { heading: Heading, command: Command? }

// Returns none for a datagram that doesn't begin with a heading.
pub fn parse(datagram: [u8]) -> Request? {
  words = (try datagram.utf8()).words().list()
  [first, second, ..] = words[..] else return none
  verb = try Verb.from_name(first.lower_ascii())
  heading = Heading { verb, subject: try parse_code(second) }
  Request { heading, command: parse_command(verb, words[2..]) }
}

fn parse_command(verb: Verb, arguments: [Str]) -> Command? {
  match (verb, arguments) {
    (:plan, [supplier, item, cartons]) => :plan(try parse_delivery(supplier, item, cartons))
    (:plan, [supplier, item, cartons, per_pallet]) => {
      delivery = try parse_delivery(supplier, item, cartons)
      :plan(Delivery { ..delivery, per_pallet: try parse_cartons(per_pallet) })
    }
    (:picks, [page]) => :picks(try page.parse_digits(10))
    (:result, [defects]) => :result(try Defects.of(try defects.parse_digits(10)))
    (:supplier, []) => :supplier
    else => none
  }
}

fn parse_delivery(supplier: Str, item: Str, cartons: Str) -> Delivery? {
  Delivery {
    supplier: try parse_code(supplier),
    item: try parse_code(item),
    cartons: try parse_cartons(cartons),
  }
}

fn parse_code(word: Str) -> Code? { Code.of(word.upper_ascii()) }

fn parse_cartons(word: Str) -> Cartons? { Cartons.of(try word.parse_digits(10)) }

fn Heading.words(self) -> Text { "{@verb.name.upper_ascii()} {@subject}" }

pub fn Heading.ok(self, body: Str) -> Text { "OK {@words()} {body}\n" }

pub fn Heading.error(self, reason: Str) -> Text { "ERR {@words()} {reason}\n" }

fn page_count(picks: [Pick]) -> Int { picks.size.ceil_div(picks_per_page) }

pub fn plan_text(lot: Lot) -> Text {
  "inspection={lot.level.name} sample={lot.plan.sample} accept={lot.plan.accept}"
    + " pallets={lot.layout.pallets()} per_pallet={lot.layout.per_pallet}"
    + " pages={page_count(lot.picks)}"
}

pub fn picks_text(picks: [Pick], page: Int) -> Text fails Refusal {
  pages = page_count(picks)
  if not (1 <= page <= pages) { fail :no_such_page }
  shown = picks[(page - 1) * picks_per_page..].first_items(picks_per_page)
  "page={page}/{pages} {shown.map(pick => "{pick.pallet}:{pick.carton}").join(" ")}"
}

pub fn verdict_text(defects: Defects, verdict: Verdict) -> Text {
  "defects={defects} verdict={verdict.name}"
}

pub fn record_text(record: Record) -> Text {
  "inspection={record.standing.level.name} run={record.standing.run}"
    + " accepted={record.accepted} rejected={record.rejected}"
}
