// Compares the state with a model, while lots wait for their results.
import ./example
import ./plans { Level }
import ./switching_model { Model, RunLength }

data WaitingLot { code: Code, level: Level, predates_setback: Bool = false }

// Takes one supplier's lots through the real state, and through the model beside it.
data Dock {
  tables: Tables,
  state: State = State {},
  model: Model = Model {},
  waiting: List<WaitingLot> = [],
  lots_planned: Int = 0,
  notices: Set<Int> = Set(),
}

fn Dock.ask_for_plan(edit self, code: Code) {
  _ = @state.plan_lot(code, Delivery { supplier: "ACME", item: "CAP", cartons: 1 }, @tables, 1)
}

fn Dock.plan(edit self) {
  @lots_planned += 1
  code: Code = "R{@lots_planned}"
  @ask_for_plan(code)
  @waiting.push(WaitingLot { code, level: @model.level })
}

// A lot of one cap may have no defects.
table counts_for(verdict: Verdict) -> Counts {
  :accepted            => Counts { critical: 0, major: 0, minor: 0 }
  :rejected(:critical) => Counts { critical: 1, major: 0, minor: 0 }
  :rejected(:major)    => Counts { critical: 0, major: 1, minor: 0 }
  :rejected(:total)    => Counts { critical: 0, major: 0, minor: 1 }
}

fn Dock.report(edit self, at: Int, verdict: Verdict) {
  lot = @waiting.remove(at)
  expect @state.report(lot.code, counts_for(verdict)) == verdict
  if lot.predates_setback and verdict is :accepted { return }

  was = @model.level
  @model.add(lot.level, verdict)
  begins_spell =
    verdict is :rejected(:critical) or (@model.level is :tightened and was is not :tightened)
  loses_reduced = was is :reduced and @model.level is not :reduced
  if begins_spell or loses_reduced { @set_back() }
}

fn Dock.set_back(edit self) {
  for edit lot in @waiting { lot.predates_setback = true }
}

// There are few enough that they're often repeated.
type NoticeNumber = Int where 1 <= it <= 6

fn Dock.enter_notice(edit self, number: NoticeNumber) {
  record = @state.enter_notice("ACME", "CN-{number}")
  expect record == @state.record("ACME")
  if @notices.add(number) {
    @model.add_notice()
    @set_back()
  }
}

type Step =
  | plan
  | ask_again
  | inspect(Verdict)
  | report_oldest(Verdict)
  | report_newest(Verdict)
  | notice(NoticeNumber)

fn Dock.take_step(edit self, step: Step) {
  match step {
    :plan => @plan()
    :notice(number) => @enter_notice(number)
    :inspect(verdict) => {
      @plan()
      @report(@waiting.size - 1, verdict)
    }
    _ if @waiting.is_empty() => {}
    :ask_again => @ask_for_plan(@waiting[0].code)
    :report_oldest(verdict) => @report(0, verdict)
    :report_newest(verdict) => @report(@waiting.size - 1, verdict)
  }
}

test "however long lots wait, only those planned since the latest setback count for a supplier" (
  steps: List<(Step, RunLength)>,
) {
  var dock = Dock { tables: example.load() }
  for (step, times) in steps {
    for _ in 0..times {
      dock.take_step(step)
      record = dock.state.record("ACME")
      expect (record.standing.level, record.standing.run) == (dock.model.level, dock.model.run())
      expect record.accepted + record.rejected == dock.lots_planned - dock.waiting.size
      expect dock.state.notices.size() == dock.notices.size
    }
  }
}
