// A supplier's record, and the switching rules that move it between levels of inspection.
import bytes { Bytes }
import ./plans { Level, Verdict }

// Two rejections within five lots tighten inspection, so at most this many lie between them.
const max_lots_between_rejections = 3

const run_to_normal = 5
const run_to_reduced = 10

// How many setbacks a supplier has had. One comes with each spell of tightened inspection, new
// notice and loss of reduced inspection. Earlier servers counted only spells, or nothing, so the
// lots that they left waiting count until the next setback.
pub type Setbacks = Size

pub data Standing {
  level: Level = :normal,
  run: Size = 0,                    // lots accepted since a rejection, notice or change of level
  follows_rejection: Bool = false,  // whether a lot has been rejected since inspection last eased
  setbacks: Setbacks = 0,           // how many it has had so far
  before_notice: Size = 0,          // lots accepted between the last rejection and a later notice
}

// `setbacks` once counted only spells. It keeps its saved name, so that earlier data opens.
pub Standing is Bytes { setbacks as "spell" }

pub data Record { standing: Standing = Standing {}, accepted: Size = 0, rejected: Size = 0 }

// A lot's verdict, and its supplier's level and setbacks when it was planned.
pub data Outcome { level: Level, setbacks: Setbacks, verdict: Verdict }

// The verdict's own total has risen by one, and the standing has moved by the switching rule.
pub spec fn Record.follows(self, earlier: Record, outcome: Outcome) -> Bool {
  @standing == earlier.standing.after(outcome) and match outcome.verdict {
    :accepted => @accepted == earlier.accepted + 1 and @rejected == earlier.rejected
    :rejected(_) => @rejected == earlier.rejected + 1 and @accepted == earlier.accepted
  }
}

pub fn Record.after(self, outcome: Outcome) -> Record {
  claim result.follows(self, outcome)

  standing = @standing.after(outcome)
  match outcome.verdict {
    :accepted => Record { ..self, standing, accepted: @accepted + 1 }
    :rejected(_) => Record { ..self, standing, rejected: @rejected + 1 }
  }
}

pub fn Standing.after(self, outcome: Outcome) -> Standing {
  claim if outcome.verdict is :accepted { result.level.strictness <= @level.strictness }
  claim if outcome.verdict is :rejected(_) { result.level is not :reduced }
  claim if outcome.verdict is :rejected(:critical) {
    result.level is :tightened and result.run == 0 and result.setbacks == @setbacks + 1
  }

  match outcome.verdict {
    :rejected(:critical) => Standing {
      level: :tightened,
      follows_rejection: true,
      setbacks: @setbacks + 1,
    }
    :rejected(:major | :total) => @after_rejection()

    // The lot was planned before a setback, so passing says too little to count. Its level shows
    // that even if an earlier server didn't count the setback.
    :accepted if outcome.level.strictness < @level.strictness => self
    :accepted if outcome.setbacks < @setbacks => self
    :accepted => @after_acceptance()
  }
}

// How many accepted lots have counted since the last rejection. A notice sets the run to 0, so
// those from before it are kept in `before_notice`. It's none if no lot has been rejected, or if
// inspection has eased since, as that takes enough lots to put the rejection out of reach.
fn Standing.lots_since_rejection(self) -> Int? {
  if @follows_rejection { @before_notice + @run } else { none }
}

fn Standing.after_rejection(self) -> Standing {
  is_second = @lots_since_rejection() is some(lots) and lots <= max_lots_between_rejections
  level: Level = if is_second or @level is :tightened { :tightened } else { :normal }
  is_setback = level.strictness > @level.strictness
  Standing {
    level,
    follows_rejection: true,
    setbacks: if is_setback { @setbacks + 1 } else { @setbacks },
  }
}

fn Standing.after_acceptance(self) -> Standing {
  run = @run + 1
  match @level {
    :tightened if run >= run_to_normal => Standing { level: :normal, setbacks: @setbacks }
    :normal if run >= run_to_reduced => Standing { level: :reduced, setbacks: @setbacks }
    else => Standing { ..self, run }
  }
}

// A notice takes away what a supplier has earned, but not what stands against it. So it doesn't end
// tightened inspection, or move the last rejection any nearer or further.
pub fn Standing.after_notice(self) -> Standing {
  claim result.level is not :reduced and result.level.strictness >= @level.strictness

  Standing {
    ..self,
    level: if @level is :tightened { :tightened } else { :normal },
    run: 0,
    setbacks: @setbacks + 1,
    before_notice: @lots_since_rejection() else 0,
  }
}

// ## Proofs about a supplier's whole history

// What a standing remembers of all the verdicts that led to it, oldest first.
pub spec fn Standing.sums_up(self, verdicts: [Verdict]) -> Bool {
  @run <= verdicts.size and every i in 0..verdicts.size {
    lots_since = verdicts.size - 1 - i
    if verdicts[i] is :rejected(_) {
      @before_notice + @run <= lots_since and (@follows_rejection or lots_since >= 5)
    }
  }
}

spec fn ends_in_good_run(verdicts: [Verdict], lots: Int) -> Bool {
  verdicts.size >= lots
    and every i in verdicts.size - lots..verdicts.size { verdicts[i] is :accepted }
}

pub proof fn new_standing_has_no_history() { claim Standing {}.sums_up([]) }

pub proof fn switching_follows_history(standing: Standing, earlier: [Verdict], outcome: Outcome) {
  require standing.sums_up(earlier)
  require standing.setbacks < (1 << 56)  // or the next one would overflow

  spec next = standing.after(outcome)
  spec verdicts = earlier + [outcome.verdict]

  claim next.sums_up(verdicts)

  // Inspection only eases after five accepted lots in a row, or ten for reduced.
  claim if next.level.strictness < standing.level.strictness {
    ends_in_good_run(verdicts, if next.level is :reduced { 10 } else { 5 })
  }

  // A second rejection within five lots always tightens it.
  claim every i in max(earlier.size - 4, 0)..earlier.size {
    if earlier[i] is :rejected(_) and outcome.verdict is :rejected(_) { next.level is :tightened }
  }
}

pub proof fn notice_keeps_history(standing: Standing, verdicts: [Verdict]) {
  require standing.sums_up(verdicts)

  // The rejections before a notice still count toward tightening. It only fails to return if a
  // count overflows, after 2^56 lots.
  claim if standing.after_notice() returns next { next.sums_up(verdicts) }
}

// With this, `switching_follows_history` also holds of just the verdicts since a notice. So the
// ten accepted lots that earn reduced inspection all come after it.
pub proof fn notice_begins_a_history(standing: Standing) {
  claim if standing.after_notice() returns next { next.sums_up([]) }
}

// ## Proof that the level is exactly the one that README.md's table gives

// Every verdict that counted, oldest first. `fresh_start` is how many of them came before the
// latest notice or change of level.
pub spec data History { level: Level, verdicts: List<Verdict>, fresh_start: Int, setbacks: Int }

spec fn History.after(self, outcome: Outcome) -> History {
  was_easier = (outcome.level, @level) is (:reduced, :normal | :tightened) | (:normal, :tightened)
  predates_setback = outcome.setbacks < @setbacks
  if (was_easier or predates_setback) and outcome.verdict is :accepted { return self }

  verdicts = @verdicts + [outcome.verdict]
  fresh_lots = verdicts.size - @fresh_start
  is_critical = outcome.verdict is :rejected(:critical)
  level: Level = match @level {
    _ if is_critical => :tightened
    :normal if outcome.verdict is :rejected(_) and @has_rejection_in_last(4) => :tightened
    :tightened if fresh_lots >= 5 and ends_in_good_run(verdicts, 5) => :normal
    :normal if fresh_lots >= 10 and ends_in_good_run(verdicts, 10) => :reduced
    :reduced if outcome.verdict is :rejected(_) => :normal
    else => @level
  }

  begins_spell = is_critical or (level != @level and level is :tightened)
  loses_reduced = @level is :reduced and level is not :reduced
  History {
    level,
    verdicts,
    fresh_start: if level == @level { @fresh_start } else { verdicts.size },
    setbacks: @setbacks + if begins_spell or loses_reduced { 1 } else { 0 },
  }
}

spec fn History.after_notice(self) -> History {
  History {
    ..self,
    level: if @level is :reduced { :normal } else { @level },
    fresh_start: @verdicts.size,
    setbacks: @setbacks + 1,
  }
}

spec fn History.has_rejection_in_last(self, lots: Int) -> Bool {
  any i in max(@verdicts.size - lots, 0)..@verdicts.size { @verdicts[i] is :rejected(_) }
}

// The run reaches back just to the last rejection or notice, or else to when inspection last eased.
pub spec fn Standing.agrees_with(self, history: History) -> Bool {
  run_began = history.verdicts.size - @run
  last_rejection = run_began - @before_notice - 1
  @level == history.level
    and @setbacks == history.setbacks
    and 0 <= history.fresh_start <= run_began
    and ends_in_good_run(history.verdicts, @before_notice + @run)
    and if @follows_rejection {
      @level is not :reduced
        and last_rejection >= 0
        and history.verdicts[last_rejection] is :rejected(_)
        and (@before_notice == 0 or run_began == history.fresh_start)
    } else {
      run_began == history.fresh_start and not history.has_rejection_in_last(4)
    }
}

pub proof fn new_standing_agrees_with_table() {
  claim Standing {}.agrees_with(History {
    level: :normal,
    verdicts: [],
    fresh_start: 0,
    setbacks: 0,
  })
}

pub proof fn switching_agrees_with_table(standing: Standing, history: History, outcome: Outcome) {
  require standing.agrees_with(history)

  // It only fails to return if a run overflows, after 2^56 lots.
  claim if standing.after(outcome) returns next { next.agrees_with(history.after(outcome)) }
}

pub proof fn notice_agrees_with_table(standing: Standing, history: History) {
  require standing.agrees_with(history)

  claim if standing.after_notice() returns next { next.agrees_with(history.after_notice()) }
}
