// What the tests of `suppliers` and of `state` compare the switching rules with.
import ./plans { Level, Verdict }

pub type RunLength = Int where 1 <= it <= 12

// A plain version of the rules, which looks back through every verdict that counted.
// `fresh_start` is how many of them came before the latest notice or change of level.
pub data Model { level: Level = :normal, verdicts: List<Verdict> = [], fresh_start: Int = 0 }

pub fn Model.add(edit self, planned_at: Level, verdict: Verdict) {
  was_easier = (planned_at, @level) is (:reduced, :normal | :tightened) | (:normal, :tightened)
  if was_easier and verdict is :accepted { return }
  @verdicts.push(verdict)

  level: Level = match @level {
    _ if verdict is :rejected(:critical) => :tightened
    _ if @verdicts.last_items(5).count(each => each is :rejected(_)) >= 2 => :tightened
    :reduced if verdict is :rejected(_) => :normal
    :tightened if @has_run_of(5) => :normal
    :normal if @has_run_of(10) => :reduced
    else => @level
  }

  if level != @level { @fresh_start = @verdicts.size }
  @level = level
}

// The supplier starts its level afresh, but only accepted lots can end tightened inspection.
pub fn Model.add_notice(edit self) {
  if @level is :reduced { @level = :normal }
  @fresh_start = @verdicts.size
}

fn Model.has_run_of(self, lots: Size) -> Bool {
  @verdicts[@fresh_start..].last_items(lots).count(verdict => verdict is :accepted) == lots
}

pub fn Model.run(self) -> Int {
  fresh = @verdicts[@fresh_start..]
  fresh.reversed().find_where(verdict => verdict is :rejected(_)) else fresh.size
}
