// A supplier's record, and the switching rules that move it between levels of inspection.
import ./plans { Level, Verdict }

const rejection_window = 5  // Two rejections within this many lots tighten inspection.
const run_to_normal = 5
const run_to_reduced = 10

pub data Standing {
  level: Level = :normal,
  run: Size = 0,                    // lots accepted since the last rejection or change of level
  follows_rejection: Bool = false,  // whether it was a rejection that began the run
}

pub data Record { standing: Standing = Standing {}, accepted: Size = 0, rejected: Size = 0 }

// A lot's verdict, and the level that its plan came from.
pub data Outcome { level: Level, verdict: Verdict }

pub fn Record.after(self, outcome: Outcome) -> Record {
  standing = @standing.after(outcome)
  match outcome.verdict {
    :accepted => Record { ..self, standing, accepted: @accepted + 1 }
    :rejected => Record { ..self, standing, rejected: @rejected + 1 }
  }
}

pub fn Standing.after(self, outcome: Outcome) -> Standing {
  match outcome.verdict {
    :rejected => @after_rejection()

    // The lot was planned before inspection got stricter, so passing says too little to count.
    :accepted if outcome.level.strictness < @level.strictness => self
    :accepted => @after_acceptance()
  }
}

fn Standing.after_rejection(self) -> Standing {
  is_second = @follows_rejection and @run + 2 <= rejection_window
  level: Level = if is_second or @level is :tightened { :tightened } else { :normal }
  Standing { level, follows_rejection: true }
}

fn Standing.after_acceptance(self) -> Standing {
  run = @run + 1
  match @level {
    :tightened if run >= run_to_normal => Standing { level: :normal }
    :normal if run >= run_to_reduced => Standing { level: :reduced }
    else => Standing { ..self, run }
  }
}
