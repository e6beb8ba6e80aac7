import ./samples { fixed, sample_guide }

fn flaws_of(rows: [Text]) -> List<Text> {
  _ = parse(fixed(rows)) catch bad { return bad.flaws.map(flaw => "{flaw.line}: {flaw.message}") }
  []
}

test "a guide in standard form is written as it was read, with any count that it lacked" {
  written = "G 000000004 000000002\n" + sample_guide()
  expect parse(each(sample_guide(), "G 000000004\n" + sample_guide(), written)).file() == written
}

test "a guide that isn't in standard form is standardized and sorted" {
  given = fixed(["C|Ashby|0", "R|Oak Avenue|0|100|O|1", "R|elm street|1|9|B|1", "Z|1|City"])
  expect parse(given).file()
    == fixed(["G|2|1", "Z|1|CITY", "C|ASHBY|0", "R|ELM ST|1|9|B|1", "R|OAK AVE|1|99|O|1"])
}

test "each damaged line of a guide is named" {
  expect flaws_of(["R|ELM ST|1|9|B|1", "Z|1|A", "Z|1|B", "C|ASHBY|0", "C|Ashby|1", "H|ASHBY|1"])
    == [
      "1: a range has to follow its town's C record",
      "3: zone 1 is listed twice",
      "5: ASHBY is listed twice",
      "6: a guide's records begin with G, Z, C or R",
    ]
}

test "a guide can't have an address in two zones, or a zone with no center" {
  expect flaws_of(["Z|1|A", "C|ASHBY|0", "R|ELM ST|1|9|B|1", "R|ELM STREET|5|15|O|2"])
    == ["4: zone 2 has no Z record", "4: line 3 puts ELM ST 5-9 odd in another zone"]
}

test "fields that are full, and towns with no ranges, are written as they were read" {
  given = fixed([
    "G|3|3",
    "Z|99999|{"C".repeat(40)}",
    "Z|0|C",
    "C|EMPTY|0",
    "C|{"T".repeat(28)}|999999",
    "R|A|0|0|E|0",
    "R|A|999999|999999|O|0",
    "R|{"X".repeat(48)}|0|999999|B|99999",
    "C|ALSO EMPTY|1",
  ])
  expect parse(given).file() == given
  expect parse(given.trim_end()).file() == given
}

test "a guide's count is of every town's range lines, even one that repeats another" {
  rows: List<Text> = [
    "Z|1|A", "C|ASHBY|0", "R|ELM ST|1|9|B|1", "R|ELM ST|1|9|B|1", "C|BROOK|0", "R|OAK ST|1|9|B|1",
  ]
  expect flaws_of(["G|3"] + rows).is_empty()
  expect parse(fixed(["G|3"] + rows)).file().starts_with("G 000000002 000000002\n")

  wrong = each(0, 2, 4, 999_999_999)
  expect flaws_of(["G|{wrong}"] + rows) == ["1: the guide should have {wrong} ranges, but has 3"]
  expect flaws_of(["G|1"] + rows) == ["1: the guide should have 1 range, but has 3"]
}

test "a guide's towns are counted, with or without ranges, and each wrong count is reported" {
  rows: List<Text> = ["Z|1|A", "C|ASHBY|0", "R|ELM ST|1|9|B|1", "C|BROOK|0"]
  expect flaws_of(["G|1|2"] + rows).is_empty()
  expect flaws_of(["G|2|1"] + rows) == [
    "1: the guide should have 2 ranges, but has 1",
    "1: the guide should have 1 town, but has 2",
  ]

  wrong = each(0, 3, 999_999_999)
  expect flaws_of(["G|1|{wrong}"] + rows) == ["1: the guide should have {wrong} towns, but has 2"]
}

test "a wrong count is reported along with clashes, but not with a damaged line" {
  rows: List<Text> = ["", "G|3", "Z|1|A", "Z|2|B", "C|ASHBY|0", "R|ELM ST|1|9|B|1"]
  expect flaws_of(rows + ["R|ELM ST|9|9|O|2"]) == [
    "2: the guide should have 3 ranges, but has 2",
    "7: line 6 puts ELM ST 9-9 odd in another zone",
  ]
  expect flaws_of(rows + ["R|ELM ST|9|9|X|2"]) == ["7: the side in column 66 should be O, E or B"]
}

test "the count of ranges is read like any other number" {
  expect flaws_of([each("G         0", "G 000000000  \r", "\u{feff}G 000000000")]).is_empty()
  expect flaws_of([each("G", "G 0", "G 00000000", "G -00000000")])
    == ["1: the number of ranges should be digits that end at column 11"]
  expect flaws_of(["G 0000000000"]) == ["1: the record should end at column 11"]
}

test "the count of towns is read like any other number, unless its columns are blank" {
  expect flaws_of(["G|0|{each("        1", "         ")}", "C|ASHBY|0"]).is_empty()
  expect flaws_of(["G 000000000 {each("0", "00000000", "-00000000", "0        ")}"])
    == ["1: the number of towns should be digits that end at column 21"]
  expect flaws_of(["G 0000000000000000000"])
    == ["1: column 12, before the number of towns, should be blank"]
  expect flaws_of(["G 000000000 0000000000"]) == ["1: the record should end at column 21"]
}

test "a count has to be the first record" {
  expect flaws_of([each("Z|1|A", "C|ASHBY|0", "G|0"), "G|0"])
    == ["2: a G record has to be the guide's first"]
}

test "a town or a center may have a direction that touches another word" {
  expect parse(fixed(["Z|1|N.W.County", "C|S.E.Ashby|0"])).file()
    == fixed(["G|0|1", "Z|1|N W COUNTY", "C|S E ASHBY|0"])
}

// The program's own guide for three towns, which have these numbers of ranges.
fn written_guide(sizes: [Int]) -> Text {
  var rows: List<Text> = ["Z|1|CITY", "Z|2|COUNTY"]
  for town, size in sizes {
    rows.push("C|TOWN {town}|{town}")
    for at in 0..size { rows.push("R|ELM ST|{at * 10}|{at * 10 + 9}|B|{at % 2 + 1}") }
  }

  parse(fixed(rows)).file()
}

test "a new guide is refused if it's cut off anywhere before the end of its last range" {
  written = written_guide([each(0..3), each(0..3), each(0..3)])
  last_range = written.find_last('R') else return
  for size in 1..last_range + 72 { expect parse(written[..size]) fails BadGuide { .. } }

  // With nothing left, there's no town that a batch could be for.
  expect parse(written[..0]).towns.is_empty()
}

test "a new guide whose G record is whole is refused if it's cut off anywhere" {
  written = written_guide([each(0..3), each(0..3), each(0..3)])
  for size in written.lines()[0].size..written.trim_end().size {
    expect parse(written[..size]) fails BadGuide { .. }
  }
}

test "a new guide is refused if it loses any lines that have a town or a range among them" {
  lines = written_guide([each(0..3), each(0..3), each(0..3)]).lines()
  for choice in 0..1 << (lines.size - 1) {
    var kept = "{lines[0]}\n", has_lost = false
    for at, line in lines[1..] {
      if (choice >> at) % 2 == 1 {
        kept.add("{line}\n")
      } else if line[0] is 'C' | 'R' {
        has_lost = true
      }
    }

    if has_lost { expect parse(kept) fails BadGuide { .. } }
  }
}

test "a new guide that has lost its start and a range is refused, unless no range is left" {
  written = written_guide([each(0..3), each(0..3), each(0..3)])
  first_range = written.find('R') else return
  for start in first_range + 1..=written.size {
    left = parse(written[start..]) catch _ { continue }
    expect left.centers.is_empty() and left.towns.all((_, town) => town.routing.ranges.is_empty())
  }
}

test "a new guide is refused if it loses or repeats any run of lines that has a range" {
  lines = written_guide([each(0..3), each(0..3), each(0..3)]).lines()
  for start in 1..lines.size {
    for end in start + 1..=lines.size {
      if not lines[start..end].any(line => line.starts_with("R")) { continue }
      for (head, tail) in [(start, end), (end, start)] {
        damaged = lines[..head].join("\n") + "\n" + lines[tail..].join("\n")
        expect parse(damaged) fails BadGuide { .. }
      }
    }
  }
}
