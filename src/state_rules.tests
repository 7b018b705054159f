// Breaks the rules on purpose, which no request does.
import ./example
import ./plans { Level }

fn bottles(level: Level = :normal, seed: u64 = 1, setbacks: Size = 1) -> Lot {
  delivery = Delivery { supplier: "ACME", item: "BOTTLE", cartons: 200 }
  Lot(delivery, Standing { level, setbacks }, example.load(), seed)
}

// Returns the rule that an edit breaks, of a state that has ACME's notice OLD, and then its lots
// OPEN, JUDGED and PASSED.
fn rule_broken_by(make_edit: fn(edit State) fails Refusal) -> Text? {
  var before = State {}
  _ = before.enter_notice("ACME", "OLD")
  for code in ["OPEN", "JUDGED", "PASSED"] { before.lots.insert(code, bottles()) }
  _ = before.report("JUDGED", Counts.single(5))
  _ = before.report("PASSED", Counts.single(0))

  var after = copy before, tx = saved_state.fake_tx("", Moment.epoch())
  make_edit(edit after)
  saved_state.run_rules(before, after, edit tx)
  tx.broken_rule.map(rule => "{rule.text()}")
}

const lot_rule = "a lot keeps its first plan, picks and result"
const level_rule = "a lot starts open, at its supplier's level and setbacks"
const totals_rule = "a supplier's totals count its verdicts"
const standing_rule = "a standing follows the results and notices"
const notice_rule = "a notice is never forgotten"

test "a lot can't be given another plan or other picks, or be removed" {
  expect lot_rule == rule_broken_by(state => state.lots.put("OPEN", bottles(level: :reduced)))
  expect lot_rule == rule_broken_by(
    state => state.lots.put("OPEN", bottles(seed: 2).with_result(Counts.single(0)))
  )
  expect lot_rule == rule_broken_by(state => { _ = state.lots.remove("OPEN") })
}

test "a result can be given, but not changed or withdrawn" {
  expect rule_broken_by(state => { _ = state.report("OPEN", Counts.single(0)) }) is none
  expect lot_rule
    == rule_broken_by(state => state.lots.put("JUDGED", bottles().with_result(Counts.single(0))))
  expect lot_rule == rule_broken_by(state => state.lots.put("JUDGED", bottles()))
}

test "a new lot can't choose its own level, or arrive with a result" {
  expect rule_broken_by(state => state.lots.put("NEW", bottles())) is none
  lot = each(
    bottles(level: :reduced),
    bottles(level: :tightened),
    bottles().with_result(Counts.single(0)),
  )
  expect level_rule == rule_broken_by(state => state.lots.put("NEW", lot))
}

test "a lot can't be made to look newer than it is" {
  newer = bottles(setbacks: 2)
  expect level_rule == rule_broken_by(state => state.lots.put("NEW", newer))
  expect lot_rule == rule_broken_by(state => state.lots.put("OPEN", newer))
}

// Rejects the lot OPEN, which is ACME's, but counts it as it's told to.
fn State.reject_and_count(edit self, supplier: Code, verdicts: [Verdict]) {
  @lots.put("OPEN", bottles().with_result(Counts.single(9)))
  for verdict in verdicts {
    @suppliers.put(supplier, @record(supplier)
      .after(Outcome { level: :normal, setbacks: 1, verdict }))
  }
}

test "a result has to be counted once, as its own verdict and for its own supplier" {
  expect rule_broken_by(state => state.reject_and_count("ACME", [:rejected(:major)])) is none
  expect totals_rule == rule_broken_by(state => state.reject_and_count("ACME", []))
  expect totals_rule == rule_broken_by(state => state.reject_and_count("ACME", [:accepted]))
  expect totals_rule == rule_broken_by(state => state.reject_and_count("BEST", [:rejected(:major)]))
  expect totals_rule == rule_broken_by(state => state.reject_and_count("ACME", [
    :rejected(:major),
    :rejected(:major),
  ]))
}

test "a supplier's record can't be wiped" {
  expect totals_rule == rule_broken_by(state => state.suppliers.put("ACME", Record {}))
  expect totals_rule == rule_broken_by(state => { _ = state.suppliers.remove("ACME") })
}

fn State.set_level(edit self, supplier: Code, level: Level) {
  var record = @record(supplier)
  record.standing.level = level
  @suppliers.put(supplier, record)
}

test "a level can't move without a result, or stay when a result should move it" {
  expect standing_rule == rule_broken_by(state => state.set_level(each("ACME", "BEST"), :reduced))
  expect standing_rule == rule_broken_by(state => {
    _ = state.report("OPEN", Counts.single(9))
    state.set_level("ACME", :normal)
  })
}

test "a notice can be entered or repeated, but not removed" {
  expect rule_broken_by(state => {
    _ = state.enter_notice(each("ACME", "BEST"), each("OLD", "NEW"))
  }) is none

  expect notice_rule == rule_broken_by(state => { _ = state.notices.remove(("ACME", "OLD")) })
}

// Saves a notice from `sender`, but starts over whichever supplier it's told to.
fn State.enter_and_restart(edit self, sender: Code, notice: Code, supplier: Code) {
  @notices.put((sender, notice), Entered {})
  record = @record(supplier)
  @suppliers.put(supplier, Record { ..record, standing: record.standing.after_notice() })
}

test "a notice has to start its own supplier over, just once, and keep its totals" {
  expect rule_broken_by(state => state.enter_and_restart("ACME", "NEW", "ACME")) is none
  (sender, notice, supplier) =
    each(("ACME", "OLD", "ACME"), ("BEST", "NEW", "ACME"), ("ACME", "NEW", "BEST"))
  expect standing_rule == rule_broken_by(state => state.enter_and_restart(sender, notice, supplier))
  expect standing_rule == rule_broken_by(state => state.notices.put(("ACME", "NEW"), Entered {}))
  expect totals_rule == rule_broken_by(state => {
    record = state.enter_notice("ACME", "NEW")
    state.suppliers.put("ACME", Record { standing: record.standing })
  })
}
