// Builds test files from README.md's layouts, without the program's own writer.

// Each row is a record's fields with | between them, as in "I|ELM ST|1|99|O|12".
pub fn fixed(rows: [Text]) -> Text {
  rows.map(row => line_of(row.split('|').list()) + "\n").join("")
}

fn line_of(fields: [Str]) -> Text {
  match fields {
    ["G", count] => "G {digits(count, 9)}"
    ["G", ranges, towns] => "G {digits(ranges, 9)} {digits(towns, 9)}"
    ["Z", zone, center] => "Z {digits(zone, 5)} {center}"
    ["T", number, count] => "T {digits(number, 6)} {digits(count, 6)}"
    ["N", from, to] => "N {from.pad_end(48)} {to}"
    [letter, town, number] => "{letter} {town.pad_end(28)} {digits(number, 6)}"
    [letter, street, low, high, sides, zone] =>
      "{letter} {street.pad_end(48)} {digits(low, 6)} {digits(high, 6)} {sides} {digits(zone, 5)}"
    [_, _, _, _, _, _, street, first, zone, town] =>
      "{line_of(fields[..6])} {street.pad_end(48)} {digits(first, 6)} {digits(zone, 5)} {town}"
    else => fields.join("|")
  }
}

fn digits(number: Str, width: Size) -> Text { number.pad_start(width, '0') }

// The guide with the G record that the program would give it.
pub fn counted(guide: Str) -> Text {
  ranges = guide.lines().count(line => line.starts_with("R"))
  towns = guide.lines().count(line => line.starts_with("C"))
  fixed(["G|{ranges}|{towns}"]) + guide
}

pub fn sample_guide() -> Text {
  fixed([
    "Z|1|CITY POLICE",
    "Z|2|COUNTY SHERIFF",
    "Z|3|COUNTY SHERIFF",
    "C|ASHBY|6",
    "R|ELM ST|1|100|B|1",
    "R|OAK AVE|1|99|O|1",
    "R|OAK AVE|2|98|E|2",
    "C|BOLTON|0",
    "R|ELM ST|1|100|B|3",
  ])
}

// A guide with two zones, whose first town is Ashby. Its rows begin on line 4.
pub fn ashby_guide(last_batch: Int, rows: [Text]) -> Text {
  fixed(["Z|1|CITY POLICE", "Z|2|COUNTY SHERIFF", "C|ASHBY|{last_batch}"]) + fixed(rows)
}

pub fn two_towns() -> Text {
  counted(ashby_guide(6, [
    "R|ELM ST|1|99|B|1",
    "R|MILL RD|1|99|B|1",
    "C|BROOK|2",
    "R|MILL RD|100|399|B|2",
    "R|OAK ST|1|99|B|2",
  ]))
}

pub fn five_streets() -> Text {
  counted(ashby_guide(6, [
    "R|ASH LN|1|9|O|1",
    "R|BIRCH LN|2|10|E|2",
    "R|ELM ST|1|99|B|1",
    "R|MILL RD|1|99|B|1",
    "R|OAK ST|5|25|O|2",
    "C|BROOK|2",
    "R|MILL RD|100|399|B|2",
  ]))
}

// The changes between a header and a trailer, so they begin on line 2.
pub fn framed(town: Str, number: Int, changes: [Text]) -> Text {
  fixed(["H|{town}|{number}"]) + fixed(changes) + fixed(["T|{number}|{changes.size}"])
}

// The next batch for the sample guide's first town.
pub fn next_batch(changes: [Text]) -> Text { framed("ASHBY", 7, changes) }
