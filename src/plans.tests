test "a lot is rejected for the first cause that applies" {
  most = Int.max_value()
  (critical, major, minor, verdict) = each(
    (0, 1, 4, Verdict.accepted),
    (0, 0, 5, Verdict.accepted),
    (0, 1, 5, Verdict.rejected(:total)),
    (0, 0, 6, Verdict.rejected(:total)),
    (0, 1, most, Verdict.rejected(:total)),
    (0, 2, 0, Verdict.rejected(:major)),
    (0, 2, 9, Verdict.rejected(:major)),
    (1, 0, 0, Verdict.rejected(:critical)),
    (1, 2, 9, Verdict.rejected(:critical)),
    (most, most, most, Verdict.rejected(:critical)),
  )
  plan = Plan { sample: 50, accept: 1, accept_total: 5 }
  expect plan.verdict(Counts { critical, major, minor }) == verdict
}
