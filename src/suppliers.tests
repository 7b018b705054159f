import ./switching_model { Model, RunLength }

// Each character is a lot, planned at the level then in force: '.' is accepted and 'X' rejected.
// An 'N' is a change notice.
fn standing_after(lots: Str) -> Standing {
  var standing = Standing {}
  for mark in lots.bytes {
    if mark == 'N' {
      standing = standing.after_notice()
      continue
    }

    verdict: Verdict = if mark == 'X' { :rejected(:major) } else { :accepted }
    standing =
      standing.after(Outcome { level: standing.level, setbacks: standing.setbacks, verdict })
  }

  standing
}

test "two rejections within five lots tighten inspection" {
  expect standing_after(each("XX", "X...X", "X....X.X", "..........XX")).level == :tightened
  expect standing_after(each("", "X", "X....X")).level == :normal
}

test "five accepted lots in a row end tightened inspection" {
  expect standing_after(each("XX....", "XX....X", "XX....X....")).level == :tightened
  expect standing_after(each("XX.....", "XX.....X")).level == :normal
}

test "ten in a row at normal earn reduced inspection, and one rejection ends it" {
  lead_in = each("", ".........X", "XX.....")
  expect standing_after(lead_in + ".".repeat(9)).level == :normal
  expect standing_after(lead_in + ".".repeat(each(10, 30))).level == :reduced
  expect standing_after(lead_in + ".".repeat(10) + "X").level == :normal
}

test "a lot from an easier level counts against a supplier, but not for it" {
  tightened = standing_after("XX....")
  expect tightened.after(Outcome { level: :normal, setbacks: 1, verdict: :accepted }) == tightened
  expect tightened.after(Outcome { level: :normal, setbacks: 1, verdict: :rejected(:major) }).run
    == 0
}

test "after a notice, reduced inspection takes ten more accepted lots" {
  lead_in = each("", ".........", "............", "X......", "XX.....", "..........N.........")
  expect standing_after(lead_in + "N" + ".".repeat(each(0, 9))).level == :normal
  expect standing_after(lead_in + "N" + ".".repeat(10)).level == :reduced
}

test "a notice doesn't end tightened inspection, but begins its five lots again" {
  expect standing_after(each("XXN", "XX....N", "XX....N....")).level == :tightened
  expect standing_after("XX....N.....").level == :normal
}

test "notices neither part two rejections within five lots, nor bring two others together" {
  expect standing_after(each("XNX", "X...NX", "XN...X", "X.N.N.NX", "X....NXNX")).level
    == :tightened
  expect standing_after(each("NX", "X....NX", "XN....X", "X..N..X", "X.N.N.N.NX")).level == :normal
}

test "the standing agrees with a look back at the whole history" (
  runs: List<(Level, Verdict, RunLength, Bool)>,
) {
  var standing = Standing {}, model = Model {}
  for (level, verdict, length, ends_in_notice) in runs {
    for _ in 0..length {
      standing = standing.after(Outcome { level, setbacks: standing.setbacks, verdict })
      model.add(level, verdict)
      expect standing.level == model.level
    }

    if ends_in_notice {
      standing = standing.after_notice()
      model.add_notice()
    }

    expect (standing.level, standing.run) == (model.level, model.run())
  }
}
