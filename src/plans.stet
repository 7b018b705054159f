// Sampling plans, and the levels of inspection that they belong to.
import bytes { Bytes }
import ./units { Cartons, Defects, SampleSize }

pub table Level | strictness: Int {
  reduced       | 1
  normal        | 2
  tightened     | 3
}

// The defects that were found in a lot's sample, by grade.
pub data Counts { critical: Defects, major: Defects, minor: Defects }

// A single count, whether it's sent or was saved, means that many major defects and no others.
pub fn Counts.single(defects: Defects) -> Counts {
  Counts { critical: 0, major: defects, minor: 0 }
}

pub Counts is Bytes {
  version = 2
  fn upgrade(take old: Defects) -> Counts { Counts.single(old) }
}

pub type Cause = critical | major | total

pub type Verdict = accepted | rejected(Cause)

// Inspect `sample` cartons, which may hold at most `accept` major defects, and `accept_total` major
// and minor ones together.
pub data Plan { sample: SampleSize, accept: Defects, accept_total: Defects }
  where accept <= accept_total

pub Plan is Bytes {
  version = 2
  fn upgrade(take old: PlanV1) -> Plan {
    Plan { sample: old.sample, accept: old.accept, accept_total: old.accept }
  }
}

// A plan as it was saved before defects were graded.
data PlanV1 { sample: SampleSize, accept: Defects }
pub PlanV1 is Bytes

pub fn Plan.verdict(self, counts: Counts) -> Verdict {
  if counts.critical > 0 {
    :rejected(:critical)
  } else if counts.major > @accept {
    :rejected(:major)
  } else if i128(counts.major) + counts.minor > @accept_total {
    :rejected(:total)
  } else {
    :accepted
  }
}

// A plan is easier if it opens fewer cartons, or if it takes more defects per carton to fail it.
pub fn Plan.is_easier_than(self, other: Plan) -> Bool {
  @sample < other.sample or (i128(@accept) + 1) * other.sample > (i128(other.accept) + 1) * @sample
}

// A lot that's smaller than the sample is inspected in full.
pub fn Plan.for_lot(self, cartons: Cartons) -> Plan {
  Plan { ..self, sample: min(@sample, cartons) }
}

// Puts `accept_total` in place of `accept`, so that a check of the one can be made of the other.
pub fn Plan.by_total(self) -> Plan { Plan { ..self, accept: @accept_total } }

// ## Proofs that a lot never gains by a defect

pub proof fn critical_defect_is_never_accepted(plan: Plan, counts: Counts) {
  claim if plan.verdict(counts) is :accepted { counts.critical == 0 }
}

// Whether these counts can be reached from `other` by adding defects and raising their grades.
pub spec fn Counts.are_as_bad_as(self, other: Counts) -> Bool {
  @critical >= other.critical
    and @critical + @major >= other.critical + other.major
    and @critical + @major + @minor >= other.critical + other.major + other.minor
}

pub proof fn worse_counts_are_still_rejected(plan: Plan, counts: Counts, worse: Counts) {
  require worse.are_as_bad_as(counts)

  claim if plan.verdict(counts) is :rejected(_) { plan.verdict(worse) is :rejected(_) }
}

// ## Proof that `accept_total` makes no difference to a dock that sends single counts

pub proof fn single_count_is_judged_by_accept(plan: Plan, defects: Defects) {
  claim (plan.verdict(Counts.single(defects)) is :accepted) == (defects <= plan.accept)
}
