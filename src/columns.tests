import ./addresses { HouseNumber, Zone }
import ./faults { Reason }

fn read_range(text: Str) -> Range { lines_of(text)[0].parse((edit fields) => fields.range()) }

fn record(street: Str, rest: Str) -> Text { "I {street.pad_end(48)} {rest}" }

test "blank lines, CR LF and a byte-order mark are allowed, and lines keep their numbers" {
  expect lines_of("\u{feff}A\r\n  \r\n\nB").map(line => "{line.number}{line.bytes.utf8_lossy()}")
    == ["1A", "4B"]
}

test "numbers are padded with zeros or blanks, and the street is standardized" {
  expect read_range(record("Elm Street", "     1 000099 O    12"))
    == Range { block: Block { street: "ELM ST", low: 1, high: 99, sides: :odd }, zone: 12 }
}

test "a range reads back as it was written" (
  a: HouseNumber,
  b: HouseNumber,
  sides: Sides,
  zone: Zone,
) {
  range = Range {
    block: Block { street: "X".repeat(48), low: min(a, b), high: max(a, b), sides },
    zone,
  }

  line = range_line(range)
  if a == b and not sides.has(side_of(a)) {
    expect read_range(line) fails Fault { reason: :empty_range, .. }
  } else {
    expect read_range(line) == range
  }
}

test "each kind of damage has its reason" {
  cases: List<(Text, Reason)> = [
    (record("PEÑA BLVD", "000001 000099 O 00012"), :bad_character),
    (record("ELM\tST", "000001 000099 O 00012"), :bad_character),
    (record("ELM ST", " 000001 000099 O 00012"), :misaligned),
    (record("ELM ST", "000001 000099 O 000123"), :misaligned),
    (record("ELM ST", "000001 000099 O 0001"), :bad_number),
    (record("ELM ST", "1      000099 O 00012"), :bad_number),
    (record("ELM ST", "-00001 000099 O 00012"), :bad_number),
    ("I ELM ST", :bad_number),
    ("I", :bad_name),
    (record("HWY " + "X".repeat(44), "000001 000099 O 00012"), :bad_name),
    (record("MTN " + "X".repeat(40), "000001 000099 O 00012"), :bad_name),
    (record("ELM ST", "000001 000099 X 00012"), :bad_sides),
    (record("ELM ST", "000099 000001 O 00012"), :empty_range),
    (record("ELM ST", "000004 000004 O 00012"), :empty_range),
  ]
  for (line, expected) in cases {
    _ = read_range(line) catch fault {
      expect fault.reason == expected
      continue
    }

    panic("a damaged line was accepted")
  }
}
