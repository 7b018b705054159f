import json
import ./example
import ./tables_draft { Draft, DraftItem, DraftRow }
import ./tables_file { Listing }
import ./units { Defects, SampleSize }

// A plan that lists no `accept_total`.
fn ungraded(sample: SampleSize, accept: Defects) -> Plan {
  Plan { sample, accept, accept_total: accept }
}

test "the item, the lot size and the level choose the plan" {
  tables = example.load()
  expect tables.plan("BOTTLE", 150, :normal) == ungraded(sample: 13, accept: 0)
  expect tables.plan("BOTTLE", 151, :normal) == ungraded(sample: 50, accept: 1)
  expect tables.plan("BOTTLE", 151, :reduced) == ungraded(sample: 20, accept: 1)
  expect tables.plan("BOTTLE", 151, :tightened) == ungraded(sample: 80, accept: 1)
  expect tables.plan("LABEL", 151, :normal) == ungraded(sample: 50, accept: 0)
}

test "a lot that's smaller than its sample is inspected in full" {
  expect example.load().plan("BOTTLE", 4, each(Level.all)) == ungraded(sample: 4, accept: 0)
}

test "there's no plan for what the tables don't cover" {
  tables = example.load()
  expect tables.plan("CORK", 10, :normal) fails :unknown_item
  expect tables.plan("LABEL", 10_000, :normal).sample == 200
  expect tables.plan("LABEL", 10_001, :normal) fails :lot_too_large
}

fn sound_row(up_to: Int) -> DraftRow { DraftRow(up_to, "8/1 20/1 20/0") }

// Returns what's wrong with a file that has one item and one table, or an empty text.
fn complaint(rows: [DraftRow], item: Str = "CAP", table_name: Str = "caps") -> Text {
  var draft = Draft {}
  draft.items[item] = DraftItem { table: "caps", cartons_per_pallet: 9 }
  draft.tables[table_name] = rows
  _ = json.decode<Listing>(draft.file()).check() catch e { return "{e}" }
  ""
}

test "a mistake in the tables is refused, with the reason" {
  expect complaint([sound_row(10), sound_row(11)]) == ""
  expect complaint([]).contains("must have rows")
  expect complaint([sound_row(10), sound_row(each(9, 10))]).contains("rising order")
  expect complaint([sound_row(10)], item: "cap").contains("A-Z")
  expect complaint([sound_row(10)], table_name: "lids").contains("must name one of the tables")

  for (plans, reason) in [
    ("8/1 20/1 19/0", "easier"),
    ("8/1 20/1 20/2", "easier"),
    ("8/1 20/1 40/4", "easier"),
    ("21/2 20/1 20/0", "easier"),
    ("20/0 20/1 20/0", "easier"),
    ("0/0 20/1 20/0", "reduced.sample"),
    ("8/1 20/1 10001/0", "tightened.sample"),
    ("8/1 20/1 20/-1", "tightened.accept"),
  ] {
    expect complaint([DraftRow(10, plans)]).contains(reason)
  }
}

// A lot of 20 would be opened in full at both levels, and pass with 2 defects only when tightened.
// From 30 cartons up, it takes no more defects per carton to fail, but still more in all.
test "tables are refused if tightening would make a small lot's plan easier" {
  uneven = DraftRow(500, "8/1 20/1 50/2")
  expect complaint([uneven]).contains("smallest lot")
  expect complaint([sound_row(each(19, 28)), uneven]).contains("smallest lot")
  expect complaint([sound_row(29), uneven]).contains("larger accept")
}

test "tables are refused if a small lot's normal plan is easier than its reduced one" {
  uneven = DraftRow(500, "8/0 20/1 20/0")
  expect complaint([sound_row(14), uneven]).contains("smallest lot")
  expect complaint([sound_row(15), uneven]) == ""
}

test "a row that follows the largest lot is refused without a panic" {
  expect complaint([sound_row(1_000_000), sound_row(each(1, 1_000_000))]).contains("rising order")
}

// README.md's rules for a row of `smallest` to 5 cartons, tried on each of those sizes.
fn follows_the_rules(row: Row, smallest: Cartons) -> Bool {
  for (lax, strict) in [(row.reduced, row.normal), (row.normal, row.tightened)] {
    for cartons in smallest..=5 {
      (fewer, more) = (min(lax.sample, cartons), min(strict.sample, cartons))
      if more < fewer or (strict.accept + 1) * fewer > (lax.accept + 1) * more { return false }
      if (strict.accept_total + 1) * fewer > (lax.accept_total + 1) * more { return false }
    }
  }

  row.tightened.accept <= row.normal.accept
    and row.tightened.accept_total <= row.normal.accept_total
    and [row.reduced, row.normal, row.tightened].all(plan => plan.accept < plan.sample)
    and [row.reduced, row.normal, row.tightened].all(plan => plan.accept_total < plan.sample)
}

// The proofs would also hold if every row were refused.
test "a row of small plans is refused only if it breaks a rule" {
  var plans = List<Plan>()
  for sample in 1..=5 {
    for accept in 0..5 {
      for accept_total in accept..5 { plans.push(Plan { sample, accept, accept_total }) }
    }
  }

  first = Row { up_to: each(1..5), reduced: plans[0], normal: plans[0], tightened: plans[0] }
  for reduced in plans {
    for normal in plans {
      for tightened in plans {
        row = Row { up_to: 5, reduced, normal, tightened }
        expect (fault_in_row([first, row], 1) is none) == follows_the_rules(row, first.up_to + 1)
      }
    }
  }
}
