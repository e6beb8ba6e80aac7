fn elm(low: Int, high: Int, zone: Zone) -> Range {
  Range { block: Block { street: "ELM ST", low, high, sides: :odd }, zone }
}

fn lines_for(found: Account) -> List<Text> {
  centers: Map<Zone, Text> = Map.of_pairs([(1, "CITY"), (2, "COUNTY"), (3, "COUNTY")])
  file(Header { line: 1, town: "ASHBY", number: 7 }, found, centers).lines().map(line => "{line}")
}

test "a batch that changes nothing says so" {
  expect lines_for(Account {}) == ["ASHBY, batch 7", "", "No address's routing changes."]
}

test "new zones are a paragraph after the first line, even if no routing changes" {
  top: List<Text> = ["ASHBY, batch 7", "", "New zone 1: CITY", "New zone 3: COUNTY", ""]
  expect lines_for(Account { new_zones: [1, 3] }) == top + ["No address's routing changes."]
  expect lines_for(Account { new_zones: [1, 3], gains: [elm(51, 53, 3)] })
    == top + [
      "Gain an answering center: 2 addresses",
      "  ELM ST 51-53 odd: from no zone to COUNTY (zone 3)",
    ]
}

test "new streets are a paragraph of their own, after any new zones and before the rest" {
  new_streets: List<NewStreet> = [
    NewStreet { town: "ASHBY", street: "ELM ST" },
    NewStreet { town: "BROOK", street: "ASH ST" },
  ]
  rest: List<Text> = [
    "New street in ASHBY: ELM ST",
    "New street in BROOK: ASH ST",
    "",
    "Gain an answering center: 2 addresses",
    "  ELM ST 51-53 odd: from no zone to COUNTY (zone 3)",
  ]
  found = Account { new_streets, gains: [elm(51, 53, 3)] }
  expect lines_for(found) == ["ASHBY, batch 7", ""] + rest
  expect lines_for(Account { ..found, new_zones: [3] })
    == ["ASHBY, batch 7", "", "New zone 3: COUNTY", ""] + rest
}

test "each range is under the heading for what happens to its calls" {
  changes: List<Change> = [
    Change { was: elm(1, 9, 1), street: "KING RD", zone: 1 },
    Change { was: elm(11, 19, 2), street: "ELM ST", zone: 3 },
    Change { was: elm(31, 39, 1), street: "KING RD", zone: 2 },
    Change { was: elm(21, 29, 3), street: "ELM ST", zone: 1 },
    Change { was: elm(41, 41, 1), street: "ELM ST", zone: none },
  ]
  expect lines_for(Account { changes, gains: [elm(51, 53, 2)] }) == [
    "ASHBY, batch 7",
    "",
    "Lose their answering center: 1 address",
    "  ELM ST 41-41 odd: from CITY (zone 1) to no zone",
    "",
    "Change answering center: 10 addresses",
    "  ELM ST 21-29 odd: from COUNTY (zone 3) to CITY (zone 1)",
    "  ELM ST 31-39 odd: renamed KING RD, from CITY (zone 1) to COUNTY (zone 2)",
    "",
    "Gain an answering center: 2 addresses",
    "  ELM ST 51-53 odd: from no zone to COUNTY (zone 2)",
    "",
    "Change zone, with the same answering center: 5 addresses",
    "  ELM ST 11-19 odd: from COUNTY (zone 2) to COUNTY (zone 3)",
    "",
    "Change street name only: 5 addresses",
    "  ELM ST 1-9 odd: renamed KING RD, stays in CITY (zone 1)",
  ]
}

fn to_king(range: Range, first: Int, zone: Zone, town: Text) -> Move {
  Move { line: 2, range, to: moving.Destination { street: "KING RD", first, zone }, town }
}

test "a move is sorted by its old address, under the heading for its zones" {
  changes: List<Change> = [
    Change { was: elm(21, 29, 2), street: "ELM ST", zone: 1 },
    Change { was: elm(51, 59, 1), street: "ASH ST", zone: 1 },
  ]
  moves: List<Move> = [
    to_king(elm(0, 10, 2), 200, 2, "ASHBY"),
    to_king(elm(31, 39, 2), 1, 3, "ASHBY"),
    to_king(elm(11, 19, 2), 101, 1, "BROOK"),
  ]
  expect lines_for(Account { changes, moves, gains: [] }) == [
    "ASHBY, batch 7",
    "",
    "Change answering center: 10 addresses",
    "  ELM ST 11-19 odd: becomes KING RD 101-109 odd in BROOK, from COUNTY (zone 2) to CITY (zone 1)",
    "  ELM ST 21-29 odd: from COUNTY (zone 2) to CITY (zone 1)",
    "",
    "Change zone, with the same answering center: 5 addresses",
    "  ELM ST 31-39 odd: becomes KING RD 1-9 odd, from COUNTY (zone 2) to COUNTY (zone 3)",
    "",
    "Change street name only: 5 addresses",
    "  ELM ST 51-59 odd: renamed ASH ST, stays in CITY (zone 1)",
    "",
    "Change address only: 5 addresses",
    "  ELM ST 1-9 odd: becomes KING RD 200-208 even, stays in COUNTY (zone 2)",
  ]
}
