import ./batch_reader
import ./samples { next_batch, sample_guide }

fn rejections_of(changes: [Text]) -> List<Text> {
  check(
    guide.parse(sample_guide()),
    batch_reader.parse(next_batch(changes)),
  ) catch faults.Rejected(rejected) {
    return rejected.file().lines().map(line => "{line}")
  }

  []
}

const resident = "would be shared with a house that isn't moved or retired"

test "a moved house can't join one that's untouched, even in its zone or another town" {
  expect rejections_of(["M|OAK AVE|1|9|O|1|ELM ST|99|1|", "M|ELM ST|1|9|B|1|ELM ST|100|3|Bolton"])
    == [
      "E42 0000002 ELM ST 99-99 odd in ASHBY {resident}",
      "E42 0000003 ELM ST 100-100 even in BOLTON {resident}",
    ]
}

test "a moved house can't join one that's deleted or renamed, or both" {
  expect rejections_of(["M|OAK AVE|1|9|O|1|ELM ST|1|1|", "D|ELM ST|1|9|B|1"])
    == ["E42 0000002 ELM ST 1-9 odd in ASHBY {resident}"]
  lines: List<Text> = ["M|OAK AVE|1|9|O|1|KING RD|1|1|", "N|ELM ST|KING RD", "D|ELM ST|1|9|B|1"]
  expect rejections_of(lines[..each(2, 3)]) == [
    "E42 0000002 KING RD 1-9 odd in ASHBY {resident}",
    "E42 0000003 KING RD 1-9 odd in ASHBY would be shared with a house that line 2 moves",
  ]
}

test "an address is free once its house is retired, moved or renamed" {
  move = "M|OAK AVE|1|9|O|1|ELM ST|1|1|"
  expect rejections_of([move, "X|ELM ST|1|9|O|1"]) == []
  expect rejections_of([move, "M|ELM ST|1|9|O|1|OAK AVE|1|1|"]) == []
  expect rejections_of([move, "N|ELM ST|OAK AVE", "N|OAK AVE|ELM ST"]) == []
  expect rejections_of(["M|ELM ST|1|100|B|1|ELM ST|{each(0, 1, 2)}|1|"]) == []
}

test "the sender's own changes free no address in another town" {
  expect rejections_of([
    "M|OAK AVE|1|9|O|1|ELM ST|1|3|Bolton",
    each("X|ELM ST|1|100|B|1", "N|ELM ST|KING RD"),
  ]) == ["E42 0000002 ELM ST 1-9 odd in BOLTON {resident}"]
}

test "every move at fault is named once, however many it meets" {
  expect rejections_of([
    "M|ELM ST|1|3|O|1|KING RD|5|1|",
    "M|ELM ST|11|19|O|1|KING RD|1|1|",
    "M|ELM ST|21|23|O|1|KING RD|7|1|",
    "M|ELM ST|31|39|O|1|KING RD|2|1|",
    "M|ELM ST|41|49|O|1|KING RD|1|1|Bolton",
  ])
    == [
      "E42 0000002 KING RD 5-7 odd in ASHBY would be shared with a house that line 3 moves",
      "E42 0000003 KING RD 5-7 odd in ASHBY would be shared with a house that line 2 moves",
      "E42 0000004 KING RD 7-9 odd in ASHBY would be shared with a house that line 3 moves",
    ]
}

test "a renamed house can't join one that's untouched or deleted, or that keeps its name" {
  others: List<List<Text>> = [
    [],
    ["D|ELM ST|1|100|B|1"],
    ["D|OAK AVE|1|99|O|1"],
    ["N|ELM ST|Elm Street"],
  ]
  expect rejections_of(["N|OAK AVE|ELM ST"] + each(others))
    == ["E42 0000002 ELM ST 1-99 odd in ASHBY {resident}"]
}

test "two renamings that bring houses together are each named once" {
  expect rejections_of(["N|OAK AVE|KING RD", "N|ELM ST|KING RD"]) == [
    "E42 0000002 KING RD 1-99 odd in ASHBY would be shared with a house that line 3 renames",
    "E42 0000003 KING RD 1-99 odd in ASHBY would be shared with a house that line 2 renames",
  ]
}

test "streets merge once the houses that would meet are retired or moved, on either street" {
  lines: List<Text> = ["N|OAK AVE|ELM ST", each("X|ELM ST|1|99|O|1", "X|OAK AVE|1|99|O|1")]
  expect rejections_of(lines) == ["E42 0000002 ELM ST 2-98 even in ASHBY {resident}"]
  expect rejections_of(
    lines + [each("M|OAK AVE|2|98|E|2|ELM ST|102|2|", "M|ELM ST|2|98|E|1|ASH ST|2|1|")]
  ) == []
}

test "a renamed house doesn't meet those that go to another town" {
  expect rejections_of(["N|OAK AVE|KING RD", "M|ELM ST|1|9|B|1|KING RD|1|3|Bolton"]) == []
}

test "a line that meets a moved house and one that stays names the one that stays" {
  expect rejections_of(["M|ELM ST|1|9|O|1|OAK AVE|95|1|", "M|ELM ST|11|19|O|1|OAK AVE|99|1|"]) == [
    "E42 0000002 OAK AVE 95-99 odd in ASHBY {resident}",
    "E42 0000003 OAK AVE 99-99 odd in ASHBY {resident}",
  ]
  expect rejections_of(["N|OAK AVE|ELM ST", "M|ELM ST|1|9|O|1|ELM ST|1|1|"]) == [
    "E42 0000002 ELM ST 11-99 odd in ASHBY {resident}",
    "E42 0000003 ELM ST 1-9 odd in ASHBY {resident}",
  ]
}

test "a renaming that meets only moves names the first in its last range that meets one" {
  expect rejections_of([
    "N|OAK AVE|KING RD",
    "M|ELM ST|1|1|O|1|KING RD|1|1|",
    "M|ELM ST|3|3|O|1|KING RD|20|1|",
    "M|ELM ST|5|5|O|1|KING RD|10|1|",
  ])
    == [
      "E42 0000002 KING RD 10-10 even in ASHBY would be shared with a house that line 5 moves",
      "E42 0000003 KING RD 1-1 odd in ASHBY {resident}",
      "E42 0000004 KING RD 20-20 even in ASHBY {resident}",
      "E42 0000005 KING RD 10-10 even in ASHBY {resident}",
    ]
}
