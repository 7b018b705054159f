// The requests that many scenes send, as a scanner would.
import server/scenarios { udp_connect_to, write_bytes }

// Returns the reply without its newline, or an empty text if there's none.
pub fn ask(request: [u8], scanner: Str = "scanner") -> Text {
  udp_connect_to(scanner, scenarios.port)
  write_bytes(scanner, request, 10s).bytes().utf8_lossy().trim_suffix("\n")
}

// The codes from `prefix`1 up, as in O1, O2 and O3.
pub fn numbered(prefix: Str, count: Size) -> List<Text> {
  List.filled_by(count, i => "{prefix}{i + 1}")
}

// `delivery` is the rest of each lot's PLAN, as in "ACME BOTTLE 400".
pub fn plan(lots: [Text], delivery: Str) {
  for lot in lots {
    expect ask("PLAN {lot} {delivery}").starts_with("OK PLAN {lot} ")
  }
}

pub fn pass(lots: [Text]) {
  for lot in lots {
    expect ask("RESULT {lot} 0") == "OK RESULT {lot} defects=0 verdict=accepted"
  }
}

// Two defects are one more than a lot of 400 bottles may have, at every level.
pub fn reject(lots: [Text]) {
  for lot in lots {
    expect ask("RESULT {lot} 2") == "OK RESULT {lot} defects=2 verdict=rejected"
  }
}

pub fn grade(lot: Str, critical: Int, major: Int, minor: Int) -> Text {
  ask("RESULT {lot} critical={critical} major={major} minor={minor}")
}

// A new lot is planned just before its result.
pub fn pass_new(lots: [Text], delivery: Str) {
  for lot in lots {
    plan([lot], delivery)
    pass([lot])
  }
}

pub fn reject_new(lots: [Text], delivery: Str) {
  for lot in lots {
    plan([lot], delivery)
    reject([lot])
  }
}

// Takes the supplier onto tightened inspection with two new lots, and back to normal with five.
pub fn tighten_and_recover(delivery: Str) {
  reject_new(numbered("BAD", 2), delivery)
  pass_new(numbered("BETTER", 5), delivery)
}
