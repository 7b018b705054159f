// Which tables the server starts on, and what it says of the others.
import server/scenarios
import ../example
import ../main { refusal_of, with_tables }
import ../tables_draft { DraftRow }
import ./scanner { ask }

with scenarios

// ## Tables that are refused

test "the server doesn't start if a table's rows are out of order" {
  var draft = example.draft()
  draft.replace_row("containers", 500, DraftRow(50, "20/1 50/1 80/1"))
  expect refusal_of(draft.file()).contains("rising order")
}

// Puts these plans in one of the example's rows. The message has to give the reason, and either the
// row's table and `up_to` or the line that it's on.
fn check_row_is_refused(table: Str, up_to: Int, plans: Str, reason: Str) {
  file = example.file_with(table, up_to, plans)
  row = DraftRow(up_to, plans)
  at = file.lines().find_where(line => line.contains(row.text)) else panic("the row was written")
  message = refusal_of(file)
  expect message.contains(reason)
  expect message.contains("table {table}, up_to {up_to}: ") or message.contains(":{at + 1}: ")
}

test "a row that's refused for its smallest lot is the one that the message leads to" {
  check_row_is_refused("containers", 500, "200/1 400/2 400/2", "smallest lot")
}

test "a row's tightened accept can't be larger than its normal one" {
  check_row_is_refused(
    "containers",
    500,
    "20/1 50/1 80/2",
    "tightened can't have a larger accept than normal",
  )
}

test "a row's tightened accept_total can't be larger than its normal one" {
  check_row_is_refused(
    "vials",
    500,
    "20/1/3 50/1/5 80/1/6",
    "can't have a larger accept_total than normal",
  )
}

test "a plan's accept can't be as large as its sample" {
  check_row_is_refused("containers", 500, "20/20 50/1 80/1", "accept must be less than its sample")
}

const example_rows: List<(Text, Int)> = [
  ("containers", 150),
  ("containers", 500),
  ("containers", 1200),
  ("containers", 3200),
  ("containers", 10_000),
  ("printed", 1200),
  ("printed", 10_000),
  ("vials", 150),
  ("vials", 500),
]

test "whatever is wrong with any row's plans, the message says so and leads to that row" {
  (plans, reason) = each(
    ("20/0 50/0 40/0", "tightened can't be easier than normal"),
    ("60/0 50/0 80/0", "normal easier than reduced"),
    ("4000/1 8000/2 8000/2", "smallest lot"),
    ("20/20 50/0 80/0", "accept must be less than its sample"),
    ("20/0 50/0", "tightened is needed"),
    ("20/0 50/0 0/0", "sample must be"),
    ("20/0 50/0 10001/0", "sample must be"),
    ("20/0 50/0 80/-1", "accept must be at least 0"),
  )
  (table, up_to) = each(example_rows)
  check_row_is_refused(table, up_to, plans, reason)
}

test "whatever is wrong with any row's accept_total, the message names it and leads to that row" {
  (plans, reason) = each(
    ("20/1/3 50/1/5 80/1/0", "accept_total can't be less than its accept"),
    ("20/1/3 50/1/0 80/1/4", "accept_total can't be less than its accept"),
    ("20/1/0 50/1/5 80/1/4", "accept_total can't be less than its accept"),
    ("20/1/20 50/1/5 80/1/4", "accept_total must be less than its sample"),
    ("20/1 50/1/5 80/1/4", "more defects per carton to exceed accept_total"),
    ("4000/0/1 8000/0/2 8000/0/2", "accept_total can't be easier for a row's smallest lot"),
    ("20/0 50/0 80/0/-1", "accept_total must be at least 0"),
  )
  (table, up_to) = each(example_rows)
  check_row_is_refused(table, up_to, plans, reason)
}

// ## Tables that are only just sound

test "the server starts if only reduced has a smaller accept" {
  with_tables(example.file_with("containers", 500, "20/1 50/2 80/2"), () => {
    expect ask("PLAN R1 ACME BOTTLE 151").contains("normal sample=50 accept=2")
  })
}

test "the server starts if a plan's accept is one less than its sample" {
  with_tables(example.file_with("containers", 500, "20/19 50/1 80/1"), () => {
    expect ask("PLAN R1 ACME BOTTLE 151").starts_with("OK")
  })
}

test "an accept_total may be left out, equal its accept or normal's, or be one below its sample" {
  (plans, shown) = each(
    ("20/1/19 50/1/5 80/1/5", " accept=1 accept_total=5 pallets="),
    ("20/1/3 50/1/5 80/1", " accept=1 accept_total=5 pallets="),
    ("20/1/1 50/1/1 80/1/1", " accept=1 pallets="),
  )
  with_tables(example.file_with("vials", 500, plans), () => {
    expect ask("PLAN V1 ACME VIAL 400").contains(shown)
  })
}
