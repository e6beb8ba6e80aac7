import ./samples { fixed, sample_guide }

fn flaws_of(rows: [Text]) -> List<Text> {
  _ = parse(fixed(rows)) catch bad { return bad.flaws.map(flaw => "{flaw.line}: {flaw.message}") }
  []
}

test "a guide in standard form is written as it was read" {
  expect parse(sample_guide()).file() == sample_guide()
}

test "any other guide is standardized and sorted" {
  given = fixed(["C|Ashby|0", "R|Oak Avenue|0|100|O|1", "R|elm street|1|9|B|1", "Z|1|City"])
  expect parse(given).file()
    == fixed(["Z|1|CITY", "C|ASHBY|0", "R|ELM ST|1|9|B|1", "R|OAK AVE|1|99|O|1"])
}

test "each damaged line is named" {
  expect flaws_of(["R|ELM ST|1|9|B|1", "Z|1|A", "Z|1|B", "C|ASHBY|0", "C|Ashby|1", "H|ASHBY|1"])
    == [
      "1: a range has to follow its town's C record",
      "3: zone 1 is listed twice",
      "5: ASHBY is listed twice",
      "6: a guide's records begin with Z, C or R",
    ]
}

test "a guide can't have an address in two zones, or a zone with no center" {
  expect flaws_of(["Z|1|A", "C|ASHBY|0", "R|ELM ST|1|9|B|1", "R|ELM STREET|5|15|O|2"])
    == ["4: zone 2 has no Z record", "4: line 3 puts ELM ST 5-9 odd in another zone"]
}

test "fields that are full, and towns with no ranges, are written as they were read" {
  given = fixed([
    "Z|99999|{"C".repeat(40)}",
    "Z|0|C",
    "C|EMPTY|0",
    "C|{"T".repeat(28)}|999999",
    "R|A|0|0|E|0",
    "R|A|999999|999999|O|0",
    "R|{"X".repeat(48)}|0|999999|B|99999",
    "C|ALSO EMPTY|1",
  ])
  expect parse(given).file() == given
  expect parse(given.trim_end()).file() == given
}

// The program's own guide for three towns, which have these numbers of ranges.
fn written_guide(sizes: [Int]) -> Text {
  var rows: List<Text> = ["Z|1|CITY", "Z|2|COUNTY"]
  for town, size in sizes {
    rows.push("C|TOWN {town}|{town}")
    for at in 0..size { rows.push("R|ELM ST|{at * 10}|{at * 10 + 9}|B|{at % 2 + 1}") }
  }

  parse(fixed(rows)).file()
}

test "a new guide is refused if it's cut off anywhere before the end of its last range" {
  written = written_guide([each(0..3), each(0..3), each(0..3)])
  last_range = written.find_last('R') else return
  for size in 1..last_range + 72 { expect parse(written[..size]) fails BadGuide { .. } }

  // With nothing left, there's no town that a batch could be for.
  expect parse(written[..0]).towns.is_empty()
}

test "a new guide is refused if it loses or repeats any run of lines that has a range" {
  lines = written_guide([each(0..3), each(0..3), each(0..3)]).lines()
  for start in 1..lines.size {
    for end in start + 1..=lines.size {
      if not lines[start..end].any(line => line.starts_with("R")) { continue }
      for (head, tail) in [(start, end), (end, start)] {
        damaged = lines[..head].join("\n") + "\n" + lines[tail..].join("\n")
        expect parse(damaged) fails BadGuide { .. }
      }
    }
  }
}
