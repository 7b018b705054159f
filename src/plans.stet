// Sampling plans, and the levels of inspection that they belong to.
import bytes { Bytes }
import ./units { Cartons, Defects, SampleSize }

pub table Level | strictness: Int {
  reduced       | 1
  normal        | 2
  tightened     | 3
}

pub type Verdict = accepted | rejected

// Inspect `sample` cartons, which may hold at most `accept` major defects, and `accept_total` major
// and minor ones together.
pub data Plan { sample: SampleSize, accept: Defects, accept_total: Defects }
  where accept <= accept_total

pub Plan is Bytes {
  version = 2
  fn upgrade(take old: PlanV1) -> Plan {
    Plan { sample: old.sample, accept: old.accept, accept_total: old.accept }
  }
}

// A plan as it was saved before defects were graded.
data PlanV1 { sample: SampleSize, accept: Defects }
pub PlanV1 is Bytes

pub fn Plan.verdict(self, defects: Defects) -> Verdict {
  if defects <= @accept { :accepted } else { :rejected }
}

// A plan is easier if it opens fewer cartons, or if it takes more defects per carton to fail it.
pub fn Plan.is_easier_than(self, other: Plan) -> Bool {
  @sample < other.sample or (i128(@accept) + 1) * other.sample > (i128(other.accept) + 1) * @sample
}

// A lot that's smaller than the sample is inspected in full.
pub fn Plan.for_lot(self, cartons: Cartons) -> Plan {
  Plan { ..self, sample: min(@sample, cartons) }
}

// Puts `accept_total` in place of `accept`, so that a check of the one can be made of the other.
pub fn Plan.by_total(self) -> Plan { Plan { ..self, accept: @accept_total } }
