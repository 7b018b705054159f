// How a request's words are read, and what happens if they're malformed.
import server/scenarios
import ../main { with_server }
import ./scanner { ask, grade, numbered, pass_new, plan }

with scenarios

test "a datagram that isn't a request gets no reply" {
  with_server(() => {
    for text in ["\n", "PLAN", "PLAN {"R".repeat(41)}", "ERR PLAN R1 bad_request", "OK PLAN R1"] {
      expect ask(text) == ""
    }

    expect ask("PLAN R1 ACME BOTTLE 5".pad_end(1201)) == ""
    expect ask("PLAN R1 ACME BOTTLE 5".pad_end(1200)).starts_with("OK")
  })
}

test "a name may be a verb, and may hold punctuation" {
  with_server(() => {
    expect ask("PLAN plan a/b_c.d BOTTLE 400").starts_with("OK PLAN PLAN ")
    expect ask("LOT PLAN")
      == "OK LOT PLAN supplier=A/B_C.D item=BOTTLE cartons=400 inspection=normal verdict=open"
  })
}

test "a PLAN with bad arguments is refused, and doesn't use up the lot's code" {
  with_server(() => {
    for size in ["", "0", "-1", "+1", "1.5", "1000001", "99999999999999999999", "1 0", "1 1 1"] {
      expect ask("PLAN R1 ACME BOTTLE {size}") == "ERR PLAN R1 bad_request"
    }

    expect ask("PLAN R1 ACMÉ BOTTLE 5") == "ERR PLAN R1 bad_request"
    expect ask(concat(["PLAN R1 ACM", [0xC9], " BOTTLE 5"])) == "ERR PLAN R1 bad_request"
    expect ask("PLAN R1 ACME CORK 5") == "ERR PLAN R1 unknown_item"
    expect ask("PLAN R1 ACME BOTTLE 10001") == "ERR PLAN R1 lot_too_large"
    expect ask("PLAN R1 ACME BOTTLE 5").starts_with("OK")
  })
}

test "the three grades are needed once each, in any order and any case" {
  words = ["MINOR=4", "critical=0", "Major=1"]
  with_server(() => {
    plan(["V1"], "ACME VIAL 400")
    for i in 0..27 {
      sent = [words[i / 9], words[i / 3 % 3], words[i % 3]]
      expect ask("result v1 {sent.join(" ")}")
        == if words.all(word => sent.has(word)) {
          "OK RESULT V1 critical=0 major=1 minor=4 verdict=accepted"
        } else {
          "ERR RESULT V1 bad_request"
        }
    }
  })
}

test "a malformed graded result is refused, and leaves the lot open" {
  with_server(() => {
    plan(["V1"], "ACME VIAL 400")
    for words in [
      "major=1",
      "major=1 minor=0",
      "0 1 0",
      "critical=0 major=1 major=1",
      "critical=0 major=1 minor",
      "critical=0 major=1 minors=0",
      "critical=0 major=1 total=0",
      "critical=0 major=1 minor=0 minor=0",
    ] {
      expect ask("RESULT V1 {words}") == "ERR RESULT V1 bad_request"
    }

    for count in ["", "-1", "+1", "=1", " 1", "1.0", "é", "9223372036854775808"] {
      expect ask("RESULT V1 critical=0 major={count} minor=0") == "ERR RESULT V1 bad_request"
    }

    expect grade("V1", 0, 0, 3).ends_with("verdict=accepted")
    expect grade("V2", 0, 0, 0) == "ERR RESULT V2 unknown_lot"
  })
}

test "a malformed notice is refused, and changes nothing" {
  with_server(() => {
    pass_new(numbered("A", 10), "ACME BOTTLE 400")
    for words in ["", " CN-17 MOLD", " CN#17", " {"7".repeat(41)}"] {
      expect ask("NOTICE ACME{words}") == "ERR NOTICE ACME bad_request"
    }

    expect ask("NOTICE") == ""
    expect ask("SUPPLIER ACME").ends_with("reduced run=0 accepted=10 rejected=0")
  })
}
