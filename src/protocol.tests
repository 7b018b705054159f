test "the longest page of picks fits in a datagram" {
  (pallet, carton) = each((1, 1_000_000), (1000, 1000), (1_000_000, 1))
  picks = List.filled(1_000_000, Pick { pallet, carton })
  heading = Heading { verb: :picks, subject: "R".repeat(40) }
  expect heading.ok(picks_text(picks, 10_000)).size <= max_datagram_size
}

test "the last page holds the last pick, whether or not it's full" {
  (size, pages) = each((1, 1), (99, 1), (100, 1), (101, 2), (200, 2), (10_000, 100))
  picks = List.filled_by(size, i => Pick { pallet: 7, carton: i + 1 })
  text = picks_text(picks, pages)
  expect text.starts_with("page={pages}/{pages} 7:{pages * 100 - 99}")
    and text.ends_with(" 7:{size}")
  expect picks_text(picks, pages + 1) fails :no_such_page
}

test "whatever follows a heading, the request can be answered" (verb: Verb, rest: List<u8>) {
  expect parse(concat(["{verb.name} r1 ", rest]))?.heading == Heading { verb, subject: "R1" }
}

test "no datagram makes the parser panic" (datagram: List<u8>) { _ = parse(datagram) }
