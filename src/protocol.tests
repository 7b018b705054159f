test "the longest page of picks fits in a datagram" {
  (pallet, carton) = each((1, 1_000_000), (1000, 1000), (1_000_000, 1))
  picks = List.filled(1_000_000, Pick { pallet, carton })
  heading = Heading { verb: :picks, subject: "R".repeat(40) }
  expect heading.ok(picks_text(picks, 10_000)).size <= max_datagram_size
}

test "whatever follows a heading, the request can be answered" (verb: Verb, rest: Text) {
  expect parse("{verb.name} r1 {rest}")?.heading == Heading { verb, subject: "R1" }
}

test "no datagram makes the parser panic" (datagram: List<u8>) { _ = parse(datagram) }
