import ./addresses { HouseNumber, Sides, Zone }
import ./samples { fixed }

fn rejections_of(file: Str) -> Text {
  _ = parse(file) catch rejected { return rejected.file() }
  ""
}

fn sample() -> Text {
  fixed([
    "H|Ashby|7",
    "D|ELM ST|1|9|O|1",
    "I|ELM ST|1|9|O|2",
    "X|ELM ST|2|8|E|1",
    "N|Oak Avenue|King Road",
    "M|Mill Road|0|10|O|1|Pond Road|200|2|St. Ives",
    "Z|    2|St. Ives  fire",
    "T|7|6",
  ])
}

test "each kind of change is read" {
  batch = parse(sample())
  expect batch.header == Header { line: 1, town: "ASHBY", number: 7 }
  expect batch.insertions.map(each => (each.line, each.range.zone)) == [(3, 2)]
  expect batch.deletions.map(each => each.line) == [2]
  expect batch.retirements.map(each => each.line) == [4]
  expect batch.moves.map(each => (each.line, each.to, each.town))
    == [(6, Destination { street: "POND RD", first: 200, zone: 2 }, "ST IVES")]
  expect batch.renamings.values() == [Renaming { line: 5, from: "OAK AVE", to: "KING RD" }]
  expect batch.zone_lines == [ZoneLine { line: 7, zone: 2, center: "ST IVES FIRE" }]
}

fn move_to(fields: Str) -> Text { fixed(["H|Ashby|7", "M|ELM ST|1|9|O|1|{fields}", "T|7|1"]) }

test "a move stays in the sender's town unless it names another" {
  (written, town) = each(("", "ASHBY"), (".", "ASHBY"), (" ashby", "ASHBY"), ("Brook", "BROOK"))
  expect parse(move_to("OAK ST|     1|2|{written}")).moves.map(move => move.town) == [town]
}

test "a move's fields are read like others of their kind" {
  cases: List<(Text, Text)> = [
    ("|1|2|", "E05 0000002 the street is blank\n"),
    ("N.W.5th Ave|1|2|", "E05 0000002 set the direction in N.W.5th Ave apart with a blank\n"),
    ("OAK ST|1     |2|", "E04 0000002 the new number should be digits that end at column 128\n"),
    ("OAK ST|1|     |", "E04 0000002 the zone should be digits that end at column 134\n"),
    ("OAK ST|1|000002|", "E03 0000002 column 135, before the town, should be blank\n"),
    ("OAK ST|1|2|{"A".repeat(29)}", "E03 0000002 the record should end at column 163\n"),
    ("OAK ST|1|2|{"A".repeat(28)}", ""),
    ("1 9 B 1|1|2|", ""),
  ]
  for (fields, expected) in cases { expect rejections_of(move_to(fields)) == expected }
}

test "a damaged zone gets the code for its damage" {
  cases: List<(Text, Text)> = [
    ("7|", "E05 0000002 the answering center is blank\n"),
    ("7|.", "E05 0000002 the answering center is blank\n"),
    ("7|PEÑA", "E01 0000002 column 11 isn't printable ASCII\n"),
    ("7    |LAKE", "E04 0000002 the zone should be digits that end at column 7\n"),
    ("100000|LAKE", "E03 0000002 column 8, before the answering center, should be blank\n"),
    ("7|{"A".repeat(41)}", "E03 0000002 the record should end at column 48\n"),
    ("7|{"A".repeat(40)}", ""),
  ]
  for (fields, expected) in cases {
    expect rejections_of(fixed(["H|A|7", "Z|{fields}", "T|7|1"])) == expected
  }
}

test "a zone stands between the header and the trailer, which counts it" {
  expect rejections_of(fixed(["Z|7|LAKE", "H|A|7", "T|7|1"])).starts_with("E10")
  expect rejections_of(fixed(["H|A|7", "T|7|1", "Z|7|LAKE"])).starts_with("E11")
  expect rejections_of(fixed(["H|A|7", "Z|7|LAKE", "Z|8|TOWER", "I|PINE LN|1|49|B|7", "T|7|1"]))
    == "E13 0000005 the trailer's count is 1, but the batch has 3\n"
}

test "a batch that's cut short anywhere is rejected" {
  whole = sample()
  for size in 0..whole.size - 1 { expect rejections_of(whole[..size]) != "" }
}

test "a batch that loses or repeats any line is rejected" {
  whole = sample()
  for line in whole.lines() {
    expect rejections_of(whole.replace(line, "")) != ""
    expect rejections_of(whole.replace(line, "{line}\n{line}")) != ""
  }
}

test "faults in the header and the trailer have their own codes" {
  expect rejections_of("") == "E10 0000000 the batch doesn't begin with a header\n"
  expect rejections_of(fixed(["H|A|7"])) == "E11 0000000 the batch doesn't end with a trailer\n"
  expect rejections_of(fixed(["H|A|7", "T|8|0"]))
    == "E12 0000002 the trailer is for batch 8, but this is batch 7\n"
  expect rejections_of(fixed(["H|A|7", "T|7|1"]))
    == "E13 0000002 the trailer's count is 1, but the batch has 0\n"
  expect rejections_of(fixed(["H|A|7", "T|7|0", "H|A|7", "T|7|2"]))
    == "E08 0000002 a file holds one batch, with one header and one trailer\n"
  expect rejections_of(fixed(["H|A|7", "T|7|0"])) == ""
}

test "every damaged line of a batch is reported" {
  expect rejections_of(fixed(["H|A|7", "R|ELM ST|1|9|O|1", "N|ELM ST|", "T|7|2"])).lines() == [
    "E02 0000002 a batch's records begin with H, I, D, X, M, N, Z or T",
    "E05 0000003 the street is blank",
  ]
}

test "a guide's count has no place in a batch" {
  expect rejections_of(fixed(["G|0", "H|A|7", "T|7|0"]))
    == "E02 0000001 a batch's records begin with H, I, D, X, M, N, Z or T\n"
}

// The name doesn't go through `fixed`, since it may hold a |.
fn renaming_to(name: Str) -> Text {
  rejections_of(fixed(["H|A|7"]) + "N {"ELM ST".pad_end(48)} {name}\n" + fixed(["T|7|1"]))
}

test "a new name is refused if it's a range once it's standardized" {
  expect renaming_to(each("1 9 O 1", "9 1 e 1", " 1, 9.b  1.", "1234567 0 B 12345678901234567890"))
    == "E09 0000002 the line looks like a range, which should begin with I, D or X\n"
}

test "a new name that's only near to a range is allowed" {
  name = each(
    "100 E 200 S",
    "1 9 B",
    "1 9 B 1 RD",
    "N 1 9 B 1",
    "1 9 W 1",
    "1 9 East 1",
    "1 9 OE 1",
    "1A 9 B 1",
    "1 -9 B 1",
    "1 9 B 1ST",
    "29.5 Rd",
    "000101",
    "000101 00010",
    "000101 00010 B",
    "00101  000109 B",
    "000101-000109 B",
    "000101 00010A B",
    "       000109 B",
  )
  expect renaming_to(name) == ""
}

test "a line's other faults come before E09, and other lines' are listed with it" {
  rows: List<Text> = [
    "H|A|7",
    "N||1 9 B 1",
    "N|ELM ST|{"1 9 B 1".pad_end(48)}X",
    "N|OAK ST|1 9 B 1",
    "I|ELM ST|9|1|B|1",
  ]
  expect rejections_of(fixed(rows)).lines().map(line => "{line[..11]}")
    == ["E05 0000002", "E03 0000003", "E09 0000004", "E07 0000005"]
}

test "a range's numbers get E09 before any later field's fault, and after an earlier one's" {
  rows: List<Text> = [
    "H|A|7",
    "N{fixed(["M|ELM ST|1|9|B|1|KING RD|1|1|"])[1..].trim_end()}",
    "N|OAK ST|000001 000009 N.W.5th Ave",
    "N||1|9|B|1",
    "N|ASH ST|000001 000009 Ñ",
  ]
  expect rejections_of(fixed(rows)).lines().map(line => "{line[..11]}")
    == ["E09 0000002", "E09 0000003", "E05 0000004", "E01 0000005"]
}

test "a street can be renamed only once" {
  expect rejections_of(fixed(["H|A|7", "N|ELM ST|OAK ST", "N|Elm Street|ASH ST", "T|7|2"]))
    == "E35 0000003 line 2 also renames ELM ST\n"
}

fn padded(number: Int, width: Size, with_zeros: Bool) -> Text {
  "{number}".pad_start(width, if with_zeros { '0' } else { ' ' })
}

// I, D and X share their columns, so nothing can tell one of those that's typed for another.
test "a line is read only under a letter whose columns it was written for" (
  a: HouseNumber,
  b: HouseNumber,
  sides: Sides,
  zone: Zone,
  zeros: [Bool; 3],
) {
  (low, high) = (padded(min(a, b), 6, zeros[0]), padded(max(a, b), 6, zeros[1]))
  side = if a == b { "B" } else { sides.letter }
  rows: List<(Text, Text)> = [
    ("DIX", "I|Elm Street|{low}|{high}|{side}|{padded(zone, 5, zeros[2])}"),
    ("M", "M|Elm Street|{low}|{high}|{side}|{zone}|Oak Street|{low}|{zone}|"),
    ("N", "N|Elm Street|{a} {side} {b} St"),
    ("Z", "Z|{padded(zone, 5, zeros[2])}|Station {a}"),
    ("H", "H|Ashby|{low}"),
    ("T", "T|{low}|{high}"),
  ]
  for (letters, row) in rows {
    fields = fixed([row])[1..]
    var read_as = ""
    for letter in "ABCDEFGHIJKLMNOPQRSTUVWXYZ".chars {
      _ = parse_record(columns.lines_of("{letter}{fields}")[0]) catch _ { continue }
      read_as.push_char(letter)
    }

    expect read_as == letters
  }
}

type Printable = u8 where ' ' <= it <= '~'

test "a range with N for its letter gets E09, whatever stands for its side and its zone" (
  low: HouseNumber,
  high: HouseNumber,
  zeros: [Bool; 2],
  slip: List<Printable>,
) {
  numbers = "{padded(low, 6, zeros[0])} {padded(high, 6, zeros[1])}"
  rest = slip.map(byte => "{Char(byte)}").join("")
  expect renaming_to(numbers + rest)
    == "E09 0000002 the line looks like a range, which should begin with I, D or X\n"
}
