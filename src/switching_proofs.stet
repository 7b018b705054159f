// Two sets of proofs about a supplier's whole history. Each shows that something is true of a new
// standing, and that every result and notice keeps it true.
//
// The second set gives the exact level, but only by comparison with `History`, which restates the
// switching rules and so could share a mistake with them. The first set adds what must hold
// whatever those rules say. It doesn't use `History`, and it looks at every verdict, including the
// accepted lots that `History` leaves out because they didn't count.
//
// Both say `if … returns next` to set aside a count that overflows, after 2^56 lots or notices.
part of suppliers

spec fn ends_in_good_run(verdicts: [Verdict], lots: Int) -> Bool {
  verdicts.size >= lots
    and every i in verdicts.size - lots..verdicts.size { verdicts[i] is :accepted }
}

// ## Proof that only a good run eases inspection, and that two close rejections tighten it

// What a standing remembers of all the verdicts that led to it, oldest first.
pub spec fn Standing.sums_up(self, verdicts: [Verdict]) -> Bool {
  @run <= verdicts.size and every i in 0..verdicts.size {
    lots_since = verdicts.size - 1 - i
    if verdicts[i] is :rejected(_) {
      @before_notice + @run <= lots_since and (@follows_rejection or lots_since >= 5)
    }
  }
}

pub proof fn new_standing_has_no_history() { claim Standing {}.sums_up([]) }

pub proof fn switching_follows_history(standing: Standing, earlier: [Verdict], outcome: Outcome) {
  require standing.sums_up(earlier)

  spec verdicts = earlier + [outcome.verdict]

  claim if standing.after(outcome) returns next { next.sums_up(verdicts) }

  // Inspection only eases after five accepted lots in a row, or ten for reduced.
  claim if standing.after(outcome) returns next {
    if next.level.strictness < standing.level.strictness {
      ends_in_good_run(verdicts, if next.level is :reduced { 10 } else { 5 })
    }
  }

  // A second rejection within five lots always tightens it.
  claim if standing.after(outcome) returns next and outcome.verdict is :rejected(_) {
    every i in max(earlier.size - 4, 0)..earlier.size {
      if earlier[i] is :rejected(_) { next.level is :tightened }
    }
  }
}

pub proof fn notice_keeps_history(standing: Standing, verdicts: [Verdict]) {
  require standing.sums_up(verdicts)

  // The rejections before a notice still count toward tightening.
  claim if standing.after_notice() returns next { next.sums_up(verdicts) }
}

// With this, `switching_follows_history` also holds of just the verdicts since a notice. So the
// ten accepted lots that earn reduced inspection all come after it.
pub proof fn notice_begins_a_history(standing: Standing) {
  claim if standing.after_notice() returns next { next.sums_up([]) }
}

// ## Proof that the level is exactly the one that README.md's table gives

// Every verdict that counted, oldest first. `fresh_start` is how many of them came before the
// latest notice or change of level.
pub spec data History { level: Level, verdicts: List<Verdict>, fresh_start: Int, setbacks: Int }

spec fn History.after(self, outcome: Outcome) -> History {
  was_easier = (outcome.level, @level) is (:reduced, :normal | :tightened) | (:normal, :tightened)
  predates_setback = outcome.setbacks < @setbacks
  if (was_easier or predates_setback) and outcome.verdict is :accepted { return self }

  verdicts = @verdicts + [outcome.verdict]
  fresh_lots = verdicts.size - @fresh_start
  is_critical = outcome.verdict is :rejected(:critical)
  level: Level = match @level {
    _ if is_critical => :tightened
    :normal if outcome.verdict is :rejected(_) and @has_rejection_in_last(4) => :tightened
    :tightened if fresh_lots >= 5 and ends_in_good_run(verdicts, 5) => :normal
    :normal if fresh_lots >= 10 and ends_in_good_run(verdicts, 10) => :reduced
    :reduced if outcome.verdict is :rejected(_) => :normal
    else => @level
  }

  begins_spell = is_critical or (level != @level and level is :tightened)
  loses_reduced = @level is :reduced and level is not :reduced
  History {
    level,
    verdicts,
    fresh_start: if level == @level { @fresh_start } else { verdicts.size },
    setbacks: @setbacks + if begins_spell or loses_reduced { 1 } else { 0 },
  }
}

spec fn History.after_notice(self) -> History {
  History {
    ..self,
    level: if @level is :reduced { :normal } else { @level },
    fresh_start: @verdicts.size,
    setbacks: @setbacks + 1,
  }
}

spec fn History.has_rejection_in_last(self, lots: Int) -> Bool {
  any i in max(@verdicts.size - lots, 0)..@verdicts.size { @verdicts[i] is :rejected(_) }
}

// The run reaches back just to the last rejection or notice, or else to when inspection last eased.
pub spec fn Standing.agrees_with(self, history: History) -> Bool {
  run_began = history.verdicts.size - @run
  last_rejection = run_began - @before_notice - 1
  @level == history.level
    and @setbacks == history.setbacks
    and 0 <= history.fresh_start <= run_began
    and ends_in_good_run(history.verdicts, @before_notice + @run)
    and if @follows_rejection {
      @level is not :reduced
        and last_rejection >= 0
        and history.verdicts[last_rejection] is :rejected(_)
        and (@before_notice == 0 or run_began == history.fresh_start)
    } else {
      run_began == history.fresh_start and not history.has_rejection_in_last(4)
    }
}

pub proof fn new_standing_agrees_with_table() {
  claim Standing {}.agrees_with(History {
    level: :normal,
    verdicts: [],
    fresh_start: 0,
    setbacks: 0,
  })
}

pub proof fn switching_agrees_with_table(standing: Standing, history: History, outcome: Outcome) {
  require standing.agrees_with(history)

  claim if standing.after(outcome) returns next { next.agrees_with(history.after(outcome)) }
}

pub proof fn notice_agrees_with_table(standing: Standing, history: History) {
  require standing.agrees_with(history)

  claim if standing.after_notice() returns next { next.agrees_with(history.after_notice()) }
}
