import ./switching_model { Model, RunLength }

// Each character is a lot, planned at the level then in force: '.' is accepted and 'X' rejected.
fn standing_after(lots: Str) -> Standing {
  var standing = Standing {}
  for mark in lots.bytes {
    verdict: Verdict = if mark == 'X' { :rejected(:major) } else { :accepted }
    standing = standing.after(Outcome { level: standing.level, spell: standing.spell, verdict })
  }

  standing
}

test "two rejections within five lots tighten inspection" {
  expect standing_after(each("XX", "X...X", "X....X.X", "..........XX")).level == :tightened
  expect standing_after(each("", "X", "X....X")).level == :normal
}

test "five accepted lots in a row end tightened inspection" {
  expect standing_after(each("XX....", "XX....X", "XX....X....")).level == :tightened
  expect standing_after(each("XX.....", "XX.....X")).level == :normal
}

test "ten in a row at normal earn reduced inspection, and one rejection ends it" {
  lead_in = each("", ".........X", "XX.....")
  expect standing_after(lead_in + ".".repeat(9)).level == :normal
  expect standing_after(lead_in + ".".repeat(each(10, 30))).level == :reduced
  expect standing_after(lead_in + ".".repeat(10) + "X").level == :normal
}

test "a lot from an easier level counts against a supplier, but not for it" {
  tightened = standing_after("XX....")
  expect tightened.after(Outcome { level: :normal, spell: 1, verdict: :accepted }) == tightened
  expect tightened.after(Outcome { level: :normal, spell: 1, verdict: :rejected(:major) }).run == 0
}

test "the standing agrees with a look back at the whole history" (
  runs: List<(Level, Verdict, RunLength)>,
) {
  var standing = Standing {}, model = Model {}
  for (level, verdict, length) in runs {
    for _ in 0..length {
      standing = standing.after(Outcome { level, spell: standing.spell, verdict })
      model.add(level, verdict)
      expect standing.level == model.level
    }
  }
}
