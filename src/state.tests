// These tests break the rules in `State.rules` on purpose, which no request does.
import ./example
import ./plans { Level }

fn bottles(level: Level = :normal, seed: u64 = 1) -> Lot {
  Lot(Delivery { supplier: "ACME", item: "BOTTLE", cartons: 200 }, level, example.load(), seed)
}

// Returns whether the rules allow an edit of a state that has the lots OPEN and JUDGED.
fn is_allowed(make_edit: fn(edit State) fails Refusal) -> Bool {
  var before = State {}
  for code in ["OPEN", "JUDGED"] { before.lots.insert(code, bottles()) }
  _ = before.report("JUDGED", 5)

  var after = copy before, tx = saved_state.fake_tx("", Moment.epoch())
  make_edit(edit after)
  saved_state.run_rules(before, after, edit tx)
  tx.broken_rule is none
}

test "a lot can't be given another plan or other picks, or be removed" {
  expect not is_allowed(state => state.lots.put("OPEN", bottles(level: :reduced)))
  expect not is_allowed(state => state.lots.put("OPEN", bottles(seed: 2).with_result(0)))
  expect not is_allowed(state => { _ = state.lots.remove("OPEN") })
}

test "a result can be given, but not changed or withdrawn" {
  expect is_allowed(state => { _ = state.report("OPEN", 0) })
  expect not is_allowed(state => state.lots.put("JUDGED", bottles().with_result(0)))
  expect not is_allowed(state => state.lots.put("JUDGED", bottles()))
}
