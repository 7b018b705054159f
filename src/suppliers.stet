// A supplier's record, and the switching rules that move it between levels of inspection.
part switching_proofs

import bytes { Bytes }
import ./plans { Level, Verdict }

// Two rejections within five lots tighten inspection, so at most this many lie between them.
const max_lots_between_rejections = 3

const run_to_normal = 5
const run_to_reduced = 10

// How many setbacks a supplier has had. One comes with each spell of tightened inspection, new
// notice and loss of reduced inspection. Earlier servers counted only spells, or nothing, so the
// lots that they left waiting count until the next setback.
pub type Setbacks = Size

pub data Standing {
  level: Level = :normal,
  run: Size = 0,                    // lots accepted since a rejection, notice or change of level
  follows_rejection: Bool = false,  // whether a lot has been rejected since inspection last eased
  setbacks: Setbacks = 0,           // how many it has had so far
  before_notice: Size = 0,          // lots accepted between the last rejection and a later notice
}

// `setbacks` once counted only spells. It keeps its saved name, so that earlier data opens.
pub Standing is Bytes { setbacks as "spell" }

pub data Record { standing: Standing = Standing {}, accepted: Size = 0, rejected: Size = 0 }

// A lot's verdict, and its supplier's level and setbacks when it was planned.
pub data Outcome { level: Level, setbacks: Setbacks, verdict: Verdict }

// The verdict's own total has risen by one, and the standing has moved by the switching rule.
pub spec fn Record.follows(self, earlier: Record, outcome: Outcome) -> Bool {
  @standing == earlier.standing.after(outcome) and match outcome.verdict {
    :accepted => @accepted == earlier.accepted + 1 and @rejected == earlier.rejected
    :rejected(_) => @rejected == earlier.rejected + 1 and @accepted == earlier.accepted
  }
}

pub fn Record.after(self, outcome: Outcome) -> Record {
  claim result.follows(self, outcome)

  standing = @standing.after(outcome)
  match outcome.verdict {
    :accepted => Record { ..self, standing, accepted: @accepted + 1 }
    :rejected(_) => Record { ..self, standing, rejected: @rejected + 1 }
  }
}

pub fn Standing.after(self, outcome: Outcome) -> Standing {
  claim if outcome.verdict is :accepted { result.level.strictness <= @level.strictness }
  claim if outcome.verdict is :rejected(_) { result.level is not :reduced }
  claim if outcome.verdict is :rejected(:critical) {
    result.level is :tightened and result.run == 0 and result.setbacks == @setbacks + 1
  }

  match outcome.verdict {
    :rejected(:critical) => Standing {
      level: :tightened,
      follows_rejection: true,
      setbacks: @setbacks + 1,
    }
    :rejected(:major | :total) => @after_rejection()

    // The lot was planned before a setback, so passing says too little to count. Its level shows
    // that even if an earlier server didn't count the setback.
    :accepted if outcome.level.strictness < @level.strictness => self
    :accepted if outcome.setbacks < @setbacks => self
    :accepted => @after_acceptance()
  }
}

// How many accepted lots have counted since the last rejection. A notice sets the run to 0, so
// those from before it are kept in `before_notice`. It's none if no lot has been rejected, or if
// inspection has eased since, as that takes enough lots to put the rejection out of reach.
fn Standing.lots_since_rejection(self) -> Int? {
  if @follows_rejection { @before_notice + @run } else { none }
}

fn Standing.after_rejection(self) -> Standing {
  is_second = @lots_since_rejection() is some(lots) and lots <= max_lots_between_rejections
  level: Level = if is_second or @level is :tightened { :tightened } else { :normal }
  is_setback = level.strictness > @level.strictness
  Standing {
    level,
    follows_rejection: true,
    setbacks: if is_setback { @setbacks + 1 } else { @setbacks },
  }
}

fn Standing.after_acceptance(self) -> Standing {
  run = @run + 1
  match @level {
    :tightened if run >= run_to_normal => Standing { level: :normal, setbacks: @setbacks }
    :normal if run >= run_to_reduced => Standing { level: :reduced, setbacks: @setbacks }
    else => Standing { ..self, run }
  }
}

// A notice takes away what a supplier has earned, but not what stands against it. So it doesn't end
// tightened inspection, or move the last rejection any nearer or further.
pub fn Standing.after_notice(self) -> Standing {
  claim result.level is not :reduced and result.level.strictness >= @level.strictness

  Standing {
    ..self,
    level: if @level is :tightened { :tightened } else { :normal },
    run: 0,
    setbacks: @setbacks + 1,
    before_notice: @lots_since_rejection() else 0,
  }
}
