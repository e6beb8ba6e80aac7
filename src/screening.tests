import ./batch_reader
import ./samples { fixed, next_batch, sample_guide }

fn rejections_of(file: Str) -> List<Text> {
  current = guide.parse(sample_guide())
  changes = batch_reader.parse(file)
  {
    check_turn(current, changes.header)
    check_changes(current, changes)
  } catch rejected {
    return rejected.file().lines().map(line => "{line}")
  }

  []
}

test "each town's batches come in their own order" {
  expect rejections_of(fixed(["H|ASHBY|7", "T|7|0"])) == []
  expect rejections_of(fixed(["H|BOLTON|1", "T|1|0"])) == []
  expect rejections_of(fixed(["H|CAREY|1", "T|1|0"])) == ["E20 0000001 CAREY isn't in the guide"]
  expect rejections_of(fixed(["H|ASHBY|6", "T|6|0"]))
    == ["E21 0000001 the guide is already at batch 6 for ASHBY"]
  expect rejections_of(fixed(["H|ASHBY|8", "T|8|0"]))
    == ["E22 0000001 batch 7 for ASHBY has to come first"]
}

test "every change that doesn't fit the guide is reported, in the batch's order" {
  expect rejections_of(next_batch([
    "N|ASH ST|YEW ST",
    "X|ELM ST|91|110|B|1",
    "D|OAK AVE|1|10|B|1",
    "I|FIR ST|1|9|O|4",
  ]))
    == [
      "E34 0000002 ASH ST isn't in the guide",
      "E31 0000003 ELM ST 101-110 both isn't in the guide",
      "E32 0000004 OAK AVE 2-10 even is in zone 2, not 1",
      "E30 0000005 zone 4 has no answering center",
    ]
}

test "an address can't be both deleted and retired, but its neighbor across the street can" {
  expect rejections_of(next_batch(["D|ELM ST|1|9|O|1", "X|ELM ST|9|20|B|1"]))
    == ["E33 0000003 line 2 also removes ELM ST 9-9 odd"]
  expect rejections_of(next_batch(["D|ELM ST|1|9|O|1", "X|ELM ST|1|9|E|1"])) == []
}

test "of two removals that start together, the later line is blamed, whatever their letters" {
  lines: List<Text> = ["D|ELM ST|1|9|O|1", "X|ELM ST|1|9|O|1", "M|ELM ST|1|9|O|1|FIR ST|1|1|"]
  expect rejections_of(next_batch([each(lines), each(lines)]))
    == ["E33 0000003 line 2 also removes ELM ST 1-9 odd"]
}

test "an insertion can't use a name that the batch does away with" {
  expect rejections_of(next_batch(["I|ELM ST|101|199|O|1", "N|ELM ST|KING RD"]))
    == ["E36 0000002 line 3 renames ELM ST, so insert under KING RD"]
  expect rejections_of(next_batch(["I|ELM ST|101|199|O|1", "N|ELM ST|KING RD", "N|OAK AVE|ELM ST"]))
    == []
}

test "a move has to fit the guide where it leaves, like a deletion" {
  expect rejections_of(next_batch([
    "M|ELM ST|91|110|B|1|FIR ST|1|1|",
    "M|OAK AVE|1|10|B|1|ASH ST|1|1|",
    "D|ELM ST|1|9|O|1",
    "M|ELM ST|9|20|B|1|YEW ST|1|1|",
  ]))
    == [
      "E31 0000002 ELM ST 101-110 both isn't in the guide",
      "E32 0000003 OAK AVE 2-10 even is in zone 2, not 1",
      "E33 0000005 line 4 also removes ELM ST 9-9 odd",
    ]
}

test "each fault in a move's destination is reported" {
  expect rejections_of(next_batch(["M|ELM ST|1|10|B|1|FIR ST|999991|4|Carey"])) == [
    "E30 0000002 zone 4 has no answering center",
    "E37 0000002 ELM ST 1-10 both would end at 1000000, which is over 999999",
    "E38 0000002 CAREY isn't in the guide",
  ]
}

test "the last house may take the last number, wherever its range ends" {
  expect rejections_of(next_batch(["M|ELM ST|90|100|O|1|FIR ST|999991|1|"])) == []
}

test "a move can use a name that the batch does away with only in another town" {
  refusal: List<Text> = ["E36 0000002 line 3 renames ELM ST, so move to KING RD"]
  town = each("", "Ashby", "Bolton")
  expect rejections_of(next_batch(["M|OAK AVE|1|9|O|1|ELM ST|101|1|{town}", "N|ELM ST|KING RD"]))
    == if town == "Bolton" { [] } else { refusal }
}

test "each later line for a zone is reported, with the other changes that don't fit" {
  expect rejections_of(next_batch([
    "Z|7|LAKE",
    "Z|1|CITY POLICE",
    "Z|7|LAKE",
    "I|FIR ST|1|9|O|4",
    "Z|7|TOWER",
    "Z|1|CITY POLICE",
  ]))
    == [
      "E39 0000004 line 2 also lists zone 7",
      "E30 0000005 zone 4 has no answering center",
      "E39 0000006 line 2 also lists zone 7",
      "E39 0000007 line 3 also lists zone 1",
    ]
}

test "a zone of the guide may be repeated, but not with another center" {
  expect rejections_of(next_batch(["Z|1|city  police.", "Z|3|County Sheriff"])) == []
  expect rejections_of(next_batch(["Z|3|City Police", "Z|3|City Police", "I|FIR ST|1|9|O|3"])) == [
    "E39 0000002 zone 3 is already answered by COUNTY SHERIFF, not CITY POLICE",
    "E39 0000003 line 2 also lists zone 3",
  ]
}

test "an insertion or a move may use a zone that the batch lists, before or after it" {
  lines: List<Text> = ["Z|7|LAKE", "I|FIR ST|1|9|O|7", "M|ELM ST|1|9|O|1|ASH ST|1|7|Bolton"]
  expect rejections_of(next_batch(each(lines, lines.reversed()))) == []
  expect rejections_of(next_batch(lines + ["Z|7|LAKE"])) == ["E39 0000005 line 2 also lists zone 7"]
}

test "no address is in a new zone yet, so none can be removed from it" {
  expect rejections_of(next_batch(["Z|7|LAKE", "X|ELM ST|1|9|O|7"]))
    == ["E32 0000003 ELM ST 1-9 odd is in zone 1, not 7"]
}
