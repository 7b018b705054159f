// What the tests of `suppliers` and of `state` compare the switching rules with.
import ./plans { Level, Verdict }

pub type RunLength = Int where 1 <= it <= 12

// A plain version of the rules, which looks back through every verdict that counted.
pub data Model { level: Level = :normal, verdicts: List<Verdict> = [], level_began: Int = 0 }

pub fn Model.add(edit self, planned_at: Level, verdict: Verdict) {
  was_easier = (planned_at, @level) is (:reduced, :normal | :tightened) | (:normal, :tightened)
  if was_easier and verdict is :accepted { return }
  @verdicts.push(verdict)

  level: Level = match @level {
    _ if verdict is :rejected(:critical) => :tightened
    _ if @verdicts.last_items(5).count(each => each is :rejected(_)) >= 2 => :tightened
    :reduced if verdict is :rejected(_) => :normal
    :tightened if @has_run_of(5) => :normal
    :normal if @has_run_of(10) => :reduced
    else => @level
  }

  if level != @level { @level_began = @verdicts.size }
  @level = level
}

// The supplier starts its level afresh, but only accepted lots can end tightened inspection.
pub fn Model.add_notice(edit self) {
  if @level is :reduced { @level = :normal }
  @level_began = @verdicts.size
}

fn Model.has_run_of(self, lots: Size) -> Bool {
  @verdicts[@level_began..].last_items(lots).count(verdict => verdict is :accepted) == lots
}

pub fn Model.run(self) -> Int {
  at_this_level = @verdicts[@level_began..]
  at_this_level.reversed().find_where(verdict => verdict is :rejected(_)) else at_this_level.size
}
