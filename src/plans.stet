// Sampling plans, and the levels of inspection that they belong to.
import json { Json }
import ./units { Cartons, Defects, SampleSize }

pub table Level | strictness: Int {
  reduced       | 1
  normal        | 2
  tightened     | 3
}

pub type Verdict = accepted | rejected

// Inspect `sample` cartons, and accept the lot if they hold at most `accept` defects.
pub data Plan is Json { sample: SampleSize, accept: Defects }

pub fn Plan.verdict(self, defects: Defects) -> Verdict {
  if defects <= @accept { :accepted } else { :rejected }
}

// A plan is easier if it opens fewer cartons, or if it takes more defects per carton to fail it.
pub fn Plan.is_easier_than(self, other: Plan) -> Bool {
  @sample < other.sample or (i128(@accept) + 1) * other.sample > (i128(other.accept) + 1) * @sample
}

// A lot that's smaller than the sample is inspected in full.
pub fn Plan.for_lot(self, cartons: Cartons) -> Plan {
  Plan { sample: min(@sample, cartons), accept: @accept }
}
