// The text of requests and replies. Each is one datagram, and README.md describes them.
import ./lots { Delivery, Lot }
import ./picks { Pick }
import ./plans { Counts, Plan, Verdict }
import ./refusal { Refusal }
import ./suppliers { Record }
import ./units { Cartons, Code, Defects }

// This much fits in one packet on any usual network.
pub const max_datagram_size = 1200

// A pick takes at most 10 bytes with its space, so a page fits in a datagram.
const picks_per_page = 100

pub type Verb = plan | picks | result | lot | supplier | notice

// A request's first two words. Its reply repeats them, because replies can come late or twice.
pub data Heading { verb: Verb, subject: Code }

pub type Command =
  | plan(Delivery)
  | picks(page: Int)
  | result(Report)
  | lot
  | supplier
  | notice(Code)

// A result in the form that it was sent in, which is also the form of its reply.
pub type Report = single(Defects) | graded(Counts)

pub fn Report.counts(self) -> Counts {
  match self {
    :single(defects) => Counts.single(defects)
    :graded(counts) => counts
  }
}

// The command is none if the words after the heading are wrong.
pub data Request { heading: Heading, command: Command? }

// Returns none for a datagram that doesn't begin with a heading.
pub fn parse(datagram: [u8]) -> Request? {
  text = datagram.utf8_lossy()
  words = text.words().list()
  [first, second, ..] = words[..] else return none
  verb = try Verb.from_name(first.lower_ascii())
  heading = Heading { verb, subject: try parse_code(second) }
  Request { heading, command: parse_command(verb, words[2..]) }
}

fn parse_command(verb: Verb, arguments: [Str]) -> Command? {
  match (verb, arguments) {
    (:plan, [supplier, item, cartons]) => :plan(try parse_delivery(supplier, item, cartons))
    (:plan, [supplier, item, cartons, per_pallet]) => {
      delivery = try parse_delivery(supplier, item, cartons)
      :plan(Delivery { ..delivery, per_pallet: try parse_cartons(per_pallet) })
    }
    (:picks, [page]) => :picks(try page.parse_digits(10))
    (:result, [defects]) => :result(:single(try parse_defects(defects)))
    (:result, [_, _, _]) => :result(:graded(try parse_counts(arguments)))
    (:lot, []) => :lot
    (:supplier, []) => :supplier
    (:notice, [notice]) => :notice(try parse_code(notice))
    else => none
  }
}

fn parse_delivery(supplier: Str, item: Str, cartons: Str) -> Delivery? {
  Delivery {
    supplier: try parse_code(supplier),
    item: try parse_code(item),
    cartons: try parse_cartons(cartons),
  }
}

// Three words can only name all three grades by naming each once.
fn parse_counts(words: [Str]) -> Counts? {
  require words.size == 3

  Counts {
    critical: try parse_grade(words, "critical="),
    major: try parse_grade(words, "major="),
    minor: try parse_grade(words, "minor="),
  }
}

fn parse_grade(words: [Str], label: Str) -> Defects? {
  word = try words.first_where(word => word.lower_ascii().starts_with(label))
  parse_defects(word[label.size..])
}

fn parse_defects(word: Str) -> Defects? { Defects.of(try word.parse_digits(10)) }

fn parse_code(word: Str) -> Code? { Code.of(word.upper_ascii()) }

fn parse_cartons(word: Str) -> Cartons? { Cartons.of(try word.parse_digits(10)) }

fn Heading.words(self) -> Text { "{@verb.name.upper_ascii()} {@subject}" }

pub fn Heading.ok(self, body: Str) -> Text { "OK {@words()} {body}\n" }

pub fn Heading.error(self, reason: Str) -> Text { "ERR {@words()} {reason}\n" }

fn page_count(picks: [Pick]) -> Int { picks.size.ceil_div(picks_per_page) }

// The pages as README.md describes them, without the code's constant or its arithmetic.
spec fn last_page(picks: [Pick]) -> Int { (picks.size + 99) / 100 }

spec fn picks_on_page(picks: [Pick], page: Int) -> [Pick] {
  if 1 <= page <= last_page(picks) {
    picks[page * 100 - 100..min(page * 100, picks.size)]
  } else {
    []
  }
}

spec fn word_for(pick: Pick) -> [u8] {
  signed_decimal(pick.pallet) + [':'] + signed_decimal(pick.carton)
}

pub fn plan_text(lot: Lot) -> Text {
  spec opening = "inspection={lot.level.name} sample={lot.plan.sample} accept={lot.plan.accept}"
  claim if lot.plan.accept_total == lot.plan.accept {
    result.starts_with("{opening} pallets=")
  } else {
    result.starts_with("{opening} accept_total={lot.plan.accept_total} pallets=")
  }

  claim result.ends_with(" pages={last_page(lot.picks)}")

  Plan { sample, accept, accept_total } = lot.plan
  total = if accept_total > accept { " accept_total={accept_total}" } else { "" }
  "inspection={lot.level.name} sample={sample} accept={accept}{total}"
    + " pallets={lot.layout.pallets()} per_pallet={lot.layout.per_pallet}"
    + " pages={page_count(lot.picks)}"
}

pub fn picks_text(picks: [Pick], page: Int) -> Text fails Refusal {
  claim succeeds == (1 <= page <= last_page(picks))

  // After its first word, the text has just this page's picks, with a word for each.
  claim if succeeds {
    result.parts(' ')[1..] == picks_on_page(picks, page).map(word_for)
  }

  pages = page_count(picks)
  if not (1 <= page <= pages) { fail :no_such_page }
  shown = picks[(page - 1) * picks_per_page..].first_items(picks_per_page)
  words = shown.map(pick => "{pick.pallet}:{pick.carton}")
  prove shown == picks_on_page(picks, page)
  prove every i in 0..words.size { words[i] == word_for(shown[i]) }
  prove every word in words { not word.has(' ') }
  proof joined_words_split_back(words)
  proof parts_join("page={page}/{pages}", ' ', words.join(" "))
  "page={page}/{pages} {words.join(" ")}"
}

pub fn verdict_text(report: Report, verdict: Verdict) -> Text {
  claim match report {
    :single(_) =>
      result.ends_with(if verdict is :accepted { " verdict=accepted" } else { " verdict=rejected" })
    :graded(counts) => ends_with_grades(result, counts, verdict)
  }

  match (report, verdict) {
    (:single(defects), :accepted) => "defects={defects} verdict=accepted"
    (:single(defects), :rejected(_)) => "defects={defects} verdict=rejected"
    (:graded(counts), _) => graded_text(counts, verdict)
  }
}

pub fn lot_text(lot: Lot) -> Text {
  claim result.starts_with(
    "supplier={lot.supplier} item={lot.item} cartons={lot.layout.cartons}"
      + " inspection={lot.level.name} "
  )
  claim if lot.counts is some(counts) {
    ends_with_grades(result, counts, lot.plan.verdict(counts))
  } else {
    result.ends_with(" verdict=open")
  }

  outcome = if lot.counts is some(counts) {
    graded_text(counts, lot.plan.verdict(counts))
  } else {
    "verdict=open"
  }

  "supplier={lot.supplier} item={lot.item} cartons={lot.layout.cartons}"
    + " inspection={lot.level.name} {outcome}"
}

fn graded_text(counts: Counts, verdict: Verdict) -> Text {
  "critical={counts.critical} major={counts.major} minor={counts.minor} " + match verdict {
    :accepted => "verdict=accepted"
    :rejected(cause) => "verdict=rejected cause={cause.name}"
  }
}

spec fn ends_with_grades(text: Text, counts: Counts, verdict: Verdict) -> Bool {
  grades = "critical={counts.critical} major={counts.major} minor={counts.minor}"
  match verdict {
    :accepted => text.ends_with("{grades} verdict=accepted")
    :rejected(cause) => text.ends_with("{grades} verdict=rejected cause={cause.name}")
  }
}

pub fn record_text(record: Record) -> Text {
  "inspection={record.standing.level.name} run={record.standing.run}"
    + " accepted={record.accepted} rejected={record.rejected}"
}

pub fn notice_text(notice: Code, record: Record) -> Text { "notice={notice} {record_text(record)}" }

// ## Proofs that a scanner sees each pick exactly once

pub proof fn pages_hold_every_pick(picks: [Pick]) {
  claim range_list(1, last_page(picks) + 1).flat_map(page => picks_on_page(picks, page)) == picks

  first_pages_hold_first_picks(picks, last_page(picks))
}

proof fn first_pages_hold_first_picks(picks: [Pick], pages: Int) {
  require 0 <= pages <= last_page(picks)

  claim range_list(1, pages + 1).flat_map(page => picks_on_page(picks, page))
    == picks[..min(pages * 100, picks.size)]

  if pages > 0 { first_pages_hold_first_picks(picks, pages - 1) }
}

pub proof fn different_picks_read_differently(pick: Pick, other: Pick) {
  claim (word_for(pick) == word_for(other)) == (pick == other)
}

proof fn joined_words_split_back(words: [Text]) {
  require words.size > 0 and every word in words { not word.has(' ') }

  claim words.join(" ").parts(' ') == words.map(word => word.bytes)

  last = words.size - 1
  if last > 0 { joined_words_split_back(words[..last]) }
}
