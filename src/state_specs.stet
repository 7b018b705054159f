// The terms that the state's claims and rules are written in. They're kept apart from the code that
// they check, even where they look like it, so that one slip can't change both.
part of state

// The rules and claims work this out for themselves, so that a slip in `Plan.verdict` breaks them.
fn verdict_by(plan: Plan, counts: Counts) -> Verdict {
  Counts { critical, major, minor } = counts
  if critical != 0 { return :rejected(:critical) }
  if major > plan.accept { return :rejected(:major) }
  if minor <= plan.accept_total - major { :accepted } else { :rejected(:total) }
}

// A supplier has a blank record, on normal inspection, until its first result or notice.
spec fn State.saved_record(self, supplier: Code) -> Record {
  standing = Standing { level: :normal, run: 0, follows_rejection: false, setbacks: 0 }
  @suppliers.row(supplier) else Record { standing, accepted: 0, rejected: 0 }
}

// ## What a change leaves alone

spec fn State.has_same_lots_except(self, before: State, code: Code) -> Bool {
  every other: Code {
    other == code or identical(@lots.row(other), before.lots.row(other))
  }
}

pub spec fn State.has_same_notices(self, before: State) -> Bool {
  identical(@notices, before.notices)
}

pub spec fn State.has_same_notices_except(
  self,
  before: State,
  supplier: Code,
  notice: Code,
) -> Bool {
  @notices.differs_only_at(before.notices, (supplier, notice))
}

// ## Lots that wait through a setback

// How many setbacks its supplier has had since a lot was planned, or 0 for a code with no lot yet.
spec fn State.setbacks_since_plan(self, code: Code) -> Int {
  lot = @lots.row(code) else return 0
  @saved_record(lot.supplier).standing.setbacks - lot.setbacks
}

// Each setback ages all of its supplier's lots. Nothing else makes a lot older or newer.
spec fn ages_with_its_supplier(code: Code, before: State, after: State) -> Bool {
  sees_setback = before.lots.row(code) is some(lot) and sets_back(lot.supplier, before, after)
  setbacks = if sees_setback { 1 } else { 0 }
  after.setbacks_since_plan(code) == before.setbacks_since_plan(code) + setbacks
}

// A critical defect or a new notice is a setback even if it leaves the level as it was.
spec fn sets_back(supplier: Code, before: State, after: State) -> Bool {
  was = before.saved_record(supplier).standing.level
  now = after.saved_record(supplier).standing.level
  now.strictness > was.strictness
    or finds_critical(supplier, before, after)
    or has_new_notice(supplier, before, after)
}

spec fn finds_critical(supplier: Code, before: State, after: State) -> Bool {
  any code: Code {
    before.lots.row(code)?.counts is none
      and after.lots.row(code) is some(lot)
      and lot.supplier == supplier
      and lot.counts is some(counts)
      and counts.critical > 0
  }
}

spec fn has_new_notice(supplier: Code, before: State, after: State) -> Bool {
  any notice: Code {
    before.notices.row((supplier, notice)) is none
      and after.notices.row((supplier, notice)) is not none
  }
}
