import ./batch_reader
import ./samples { fixed, next_batch, sample_guide }

// The town's new ranges, or else the rejections.
fn outcome(changes: [Text]) -> List<Text> {
  current = guide.parse(sample_guide())
  updated = apply(current, batch_reader.parse(next_batch(changes))) catch rejected {
    return rejected.file().lines().map(line => "{line}")
  }

  updated.towns["ASHBY"].routing.ranges.map(range => "{range.block} {range.zone}").sorted()
}

test "part of one side moves to another zone, whichever line comes first" {
  lines: List<Text> = ["D|ELM ST|51|99|O|1", "I|Elm Street|51|99|O|2"]
  expect outcome(each(lines, lines.reversed())) == [
    "ELM ST 1-49 odd 1",
    "ELM ST 2-100 even 1",
    "ELM ST 51-99 odd 2",
    "OAK AVE 1-99 odd 1",
    "OAK AVE 2-98 even 2",
  ]
}

test "an insertion can't give an address a second zone" {
  expect outcome(["I|OAK AVE|98|200|B|1"])
    == ["E40 0000002 OAK AVE 98-98 even would be in zone 2 (the guide) and zone 1 (line 2)"]
  expect outcome(["I|ASH ST|5|9|O|1", "I|Ash Street|1|5|B|2"])
    == ["E40 0000003 ASH ST 5-5 odd would be in zone 1 (line 2) and zone 2 (line 3)"]
}

test "a renaming can't give an address a second zone" {
  expect outcome(["N|ELM ST|OAK AVE"]) == [
    "E42 0000002 OAK AVE 1-99 odd in ASHBY would be shared with a house that isn't moved or retired",
  ]
  expect outcome(["N|ELM ST|KING RD", "I|KING RD|2|98|E|2"])
    == ["E40 0000003 KING RD 2-98 even would be in zone 1 (line 2) and zone 2 (line 3)"]
}

test "two zones of one center are still two zones" {
  expect outcome(["I|OAK AVE|2|2|E|3"])
    == ["E40 0000002 OAK AVE 2-2 even would be in zone 2 (the guide) and zone 3 (line 2)"]
}

test "a deletion has to be covered again in full, on each side" {
  expect outcome(["D|ELM ST|1|100|B|1", "I|ELM ST|1|97|O|2", "I|OAK AVE|1|1|O|2"]) == [
    "E41 0000002 ELM ST 2-100 even would have no zone: insert it again, or retire it",
    "E41 0000002 ELM ST 99-99 odd would have no zone: insert it again, or retire it",
    "E40 0000004 OAK AVE 1-1 odd would be in zone 1 (the guide) and zone 2 (line 4)",
  ]
}

test "a retirement needn't be covered again" {
  expect outcome(["X|ELM ST|11|100|B|1", "X|OAK AVE|1|99|O|1"])
    == ["ELM ST 1-10 both 1", "OAK AVE 2-98 even 2"]
}

test "two streets can swap names" {
  expect outcome(["N|ELM ST|OAK AVE", "N|OAK AVE|ELM ST"])
    == ["ELM ST 1-99 odd 1", "ELM ST 2-98 even 2", "OAK AVE 1-100 both 1"]
}

test "a deletion on a renamed street has to be covered under the new name" {
  expect outcome(["D|ELM ST|1|100|B|1", "N|ELM ST|KING RD", "I|KING RD|1|100|B|3"])
    == ["KING RD 1-100 both 3", "OAK AVE 1-99 odd 1", "OAK AVE 2-98 even 2"]
  expect outcome(["D|ELM ST|1|9|O|1", "N|ELM ST|KING RD", "N|OAK AVE|ELM ST"])
    == ["E41 0000002 KING RD 1-9 odd would have no zone: insert it again, or retire it"]
}

test "a shared address is looked for after the screening, and before clashes and losses" {
  lines: List<Text> = [
    "I|OAK AVE|2|2|E|3",
    "D|ELM ST|2|2|E|1",
    "M|ELM ST|1|1|O|1|OAK AVE|1|1|",
    "N|FIR ST|YEW ST",
  ]
  codes = [2, 3, 4].map(count => outcome(lines[..count]).map(line => "{line[..3]}").join(" "))
  expect codes == ["E40 E41", "E42", "E34"]
}

test "a range shifts along its own street, and needs no X or I" {
  expect outcome(["M|ELM ST|1|100|B|1|ELM ST|12|2|"])
    == ["ELM ST 12-111 both 2", "OAK AVE 1-99 odd 1", "OAK AVE 2-98 even 2"]
}

test "two ranges swap places, whichever line comes first" {
  lines: List<Text> = ["M|OAK AVE|1|99|O|1|OAK AVE|2|1|", "M|OAK AVE|2|98|E|2|OAK AVE|1|2|Ashby"]
  expect outcome(each(lines, lines.reversed()))
    == ["ELM ST 1-100 both 1", "OAK AVE 1-97 odd 2", "OAK AVE 2-100 even 1"]
}

test "no renaming applies to a moved house" {
  expect outcome(["M|OAK AVE|1|99|O|1|OAK AVE|101|1|", "N|ELM ST|OAK AVE", "N|OAK AVE|ELM ST"])
    == ["ELM ST 2-98 even 2", "OAK AVE 1-100 both 1", "OAK AVE 101-199 odd 1"]
}

test "an insertion may overlap arriving houses only in their zone" {
  move = "M|ELM ST|1|100|B|1|ASH ST|1|1|"
  expect outcome([move, "I|ASH ST|91|110|B|1"])
    == ["ASH ST 1-100 both 1", "ASH ST 101-110 both 1", "OAK AVE 1-99 odd 1", "OAK AVE 2-98 even 2"]
  expect outcome([move, "I|ASH ST|91|110|B|2"])
    == ["E40 0000003 ASH ST 91-100 both would be in zone 1 (line 2) and zone 2 (line 3)"]
  expect outcome(["I|ASH ST|91|110|B|2", move])
    == ["E40 0000003 ASH ST 91-100 both would be in zone 2 (line 2) and zone 1 (line 3)"]
}

test "houses that go to another town leave its own, and its batch number, alone" {
  changes = batch_reader.parse(next_batch([
    "M|ELM ST|1|100|B|1|ELM ST|101|2|Bolton",
    "I|ELM ST|101|109|O|1",
  ]))
  updated = apply(guide.parse(sample_guide()), changes)
  expect updated.towns["BOLTON"].routing.ranges.map(range => "{range.block} {range.zone}")
    == ["ELM ST 1-100 both 3", "ELM ST 101-200 both 2"]
  expect updated.towns.map((_, town) => town.last_batch) == [7, 0]
}

fn zones_after(zones: [Text], changes: [Text]) -> List<Text> {
  current = guide.parse(fixed(zones) + fixed(["C|ASHBY|6"]))
  written = apply(current, batch_reader.parse(next_batch(changes))).file()
  guide.parse(written).centers.map((zone, center) => "{zone} {center}")
}

test "a batch's zones are listed once each, in number order among the guide's" {
  expect zones_after(
    ["Z|1|CITY", "Z|10|COUNTY"],
    ["Z|99999|TOWER", "Z|1|City", "Z|7|LAKE", "Z|0|CITY"],
  ) == ["0 CITY", "1 CITY", "7 LAKE", "10 COUNTY", "99999 TOWER"]
}

test "zones that are out of order stay so until a batch lists one" {
  zones: List<Text> = ["Z|10|COUNTY", "Z|1|CITY"]
  expect zones_after(zones, []) == ["10 COUNTY", "1 CITY"]
  expect zones_after(zones, ["Z|7|LAKE"]) == ["1 CITY", "7 LAKE", "10 COUNTY"]
  expect zones_after(zones, ["Z|1|CITY"]) == ["1 CITY", "10 COUNTY"]
}
