// These tests run the real main on a simulated machine.
import server/scenarios {
  CommandResult, check_all_or_nothing, check_concurrent, read_file, run_command, write_file,
}
import ./samples { ashby_guide, counted, fixed, framed, next_batch, sample_guide, two_towns }

// Plays the scene on a machine whose only file is "guide".
fn with_guide(current: Str, scene: fn()) {
  scenarios.run(main, autostart: false, files: [("guide", current)], scene)
}

// Writes the file "batch", and runs the command with these operands.
fn run_batch(
  town: Str,
  number: Int,
  changes: [Text],
  files: Str = "guide batch out",
) -> CommandResult {
  write_file("batch", framed(town, number, changes))
  run_command(files)
}

// Runs a batch that has to get a verdict, and returns the code and the line of each rejection.
fn send(town: Str, number: Int, changes: [Text], files: Str = "guide batch out") -> List<Text> {
  ran = run_batch(town, number, changes, files)
  folder = files.cut_last(' ').1 else panic("expected three operands")
  rejections = read_file("{folder}/rejections.txt") else {
    expect ran == CommandResult { stdout: "accepted: wrote guide.txt and account.txt\n" }
    return []
  }

  reasons = rejections.lines().size.with_noun("reason", "reasons")
  expect ran
    == CommandResult { exit_code: 1, stdout: "rejected: wrote {reasons} to rejections.txt\n" }
  rejections.lines().map(line => "{line[..11]}")
}

const good: List<Text> = ["D|Oak Avenue|1|99|O|1", "I|Oak Avenue|1|99|O|2"]
const clashing: List<Text> = ["I|Oak Avenue|1|99|O|2"]

test "an accepted batch gives a new guide and an account, and can't be applied again"
    with scenarios {
  with_guide(sample_guide(), () => {
    expect send("ASHBY", 7, good) == []
    expect read_file("out/guide.txt")
      == counted(sample_guide())
        .replace(fixed(["C|ASHBY|6"]), fixed(["C|ASHBY|7"]))
        .replace(fixed(["R|OAK AVE|1|99|O|1"]), fixed(["R|OAK AVE|1|99|O|2"]))
    expect read_file("out/account.txt")
      == "ASHBY, batch 7\n\nChange answering center: 50 addresses\n"
        + "  OAK AVE 1-99 odd: from CITY POLICE (zone 1) to COUNTY SHERIFF (zone 2)\n"
    expect read_file("out/rejections.txt") is none
    expect read_file("guide") == sample_guide()

    expect send("ASHBY", 7, good, "out/guide.txt batch again") == ["E21 0000001"]
    expect read_file("again/rejections.txt")
      == "E21 0000001 the guide is already at batch 7 for ASHBY\n"
  })
}

test "a rejected batch gives only its rejections" with scenarios {
  with_guide(sample_guide(), () => {
    expect send("ASHBY", 7, clashing) == ["E40 0000002"]
    expect read_file("out/rejections.txt")
      == "E40 0000002 OAK AVE 1-99 odd would be in zone 1 (the guide) and zone 2 (line 2)\n"
    expect read_file("out/guide.txt") is none and read_file("out/account.txt") is none
    expect read_file("guide") == sample_guide()
  })
}

test "a missing file or a flawed guide isn't blamed on the batch" with scenarios {
  with_guide(sample_guide(), () => {
    expect run_command("guide x out")
      == CommandResult { exit_code: 2, stderr: "rangecheck: \"x\": no such file or folder\n" }
    write_file("flawed", sample_guide() + fixed(["R|ELM ST|7|7|O|1"]))
    expect run_batch("ASHBY", 7, good, "flawed batch out") == CommandResult {
      exit_code: 2,
      stderr: "rangecheck: guide line 10: line 9 puts ELM ST 7-7 odd in another zone\n",
    }

    expect run_command("guide batch").exit_code == 2
    expect read_file("out/guide.txt") is none and read_file("out/rejections.txt") is none
  })
}

test "neither an input nor an earlier result is overwritten" with scenarios {
  with_guide(sample_guide(), () => {
    expect run_batch("ASHBY", 7, good, "guide batch guide").exit_code == 3
    expect read_file("guide") == sample_guide()
    expect send("ASHBY", 7, good) == []
    expect run_batch("ASHBY", 7, clashing)
      == CommandResult { exit_code: 3, stderr: "rangecheck: \"out\": it already exists\n" }
    expect read_file("out/rejections.txt") is none
  })
}

test "whatever fails, the result is whole or absent" with scenarios {
  with_guide(sample_guide(), () => {
    write_file("good", next_batch(good))
    check_all_or_nothing("guide good out")
  })
}

test "two runs at once don't mix their results" with scenarios {
  with_guide(sample_guide(), () => {
    write_file("good", next_batch(good))
    write_file("clashing", next_batch(clashing))
    check_concurrent("guide good out", "guide clashing out")
  })
}

test "an everyday spelling can't put a street's houses in a second zone" with scenarios {
  (listed, inserted) = each(
    ("US HIGHWAY 1", "U.S. Hwy 1"),
    ("FOX RIDGE", "Fox Rdg"),
    ("1ST ST", "First Street"),
    ("N RIDGE", "North Rdg"),
  )
  with_guide(ashby_guide(6, ["R|{listed}|1|99|B|1"]), () => {
    expect send("Ashby", 7, ["I|{inserted}|51|99|O|2"]) == ["E40 0000002"]
    expect read_file("out/rejections.txt")
      == "E40 0000002 {listed} 51-99 odd would be in zone 1 (the guide) and zone 2 (line 2)\n"
  })
}

test "the short spelling of a street's extension can't put it in a second zone" with scenarios {
  with_guide(ashby_guide(6, ["R|West Street Extension|1|99|B|1"]), () => {
    expect send("Ashby", 7, ["I|West St Ext|51|99|O|2"]) == ["E40 0000002"]
    expect read_file("out/rejections.txt")
      == "E40 0000002 W ST EXT 51-99 odd would be in zone 1 (the guide) and zone 2 (line 2)\n"
  })
}

test "a guide is refused if two spellings put an address in two zones" with scenarios {
  with_guide(ashby_guide(6, ["R|MOUNTAIN VIEW WAY|1|99|B|1", "R|Mtn Vw Wy|1|99|O|2"]), () => {
    expect run_batch("Ashby", 7, []) == CommandResult {
      exit_code: 2,
      stderr: "rangecheck: guide line 5: line 4 puts MOUNTAIN VIEW WAY 1-99 odd in another zone\n",
    }
  })
}

test "everyday spellings find their streets, in this batch and the next" with scenarios {
  current = ashby_guide(6, [
    "R|N 2ND AVE|1|99|B|1",
    "R|Mill Crk Rd|1|99|B|1",
    "R|OLD US ROUTE 20|1|99|B|1",
    "R|U S 9|1|99|B|1",
  ])
  with_guide(current, () => {
    expect send("Ashby", 7, [
      "D|North Second Avenue|51|99|O|1",
      "I|N 2nd Ave|51|99|O|2",
      "X|Mill Creek Road|2|10|E|1",
      "X|US 9|1|9|O|1",
      "N|Old U. S. Rte 20|Twentieth Street",
    ]) == []

    retirements: List<Text> = ["X|20th St|1|99|B|1", "X|North Second Avenue|51|99|O|2"]
    expect send("Ashby", 8, retirements, "out/guide.txt batch out2") == []
    expect read_file("out2/account.txt")
      == "ASHBY, batch 8\n\nLose their answering center: 124 addresses\n"
        + "  20TH ST 1-99 both: from CITY POLICE (zone 1) to no zone\n"
        + "  N 2ND AVE 51-99 odd: from COUNTY SHERIFF (zone 2) to no zone\n"
  })
}

test "streets that only look alike can be in different zones" with scenarios {
  current = ashby_guide(6, [
    "R|AVENUE US|1|99|B|1",
    "R|1ST ST|1|99|B|1",
    "R|FOX RIDGE RD|1|99|B|1",
    "R|FOX RIDGE|1|99|O|1",
    "R|EAST ST|1|99|B|1",
  ])
  with_guide(current, () => {
    expect send("Ashby", 7, [
      "I|Avenue U S|1|99|B|2",
      "I|Twenty First St|1|99|B|2",
      "I|Fox Rdg|2|98|E|2",
      "I|E St|1|99|B|2",
    ]) == []
    expect read_file("out/guide.txt")
      == fixed(["G|9|1"]) + ashby_guide(7, [
        "R|1ST ST|1|99|B|1",
        "R|AVENUE U S|1|99|B|2",
        "R|AVENUE US|1|99|B|1",
        "R|E ST|1|99|B|2",
        "R|EAST ST|1|99|B|1",
        "R|FOX RIDGE|1|99|O|1",
        "R|FOX RIDGE|2|98|E|2",
        "R|FOX RIDGE RD|1|99|B|1",
        "R|TWENTY FIRST ST|1|99|B|2",
      ])
  })
}

test "a new guide that loses its last line is refused" with scenarios {
  with_guide(ashby_guide(6, ["R|ELM ST|1|99|B|1", "R|MILL RD|1|99|B|1"]), () => {
    expect send("Ashby", 7, ["I|Oak Street|1|99|B|2"]) == []

    written = read_file("out/guide.txt") else panic("an accepted batch gives a guide")
    write_file("copy", written.trim_suffix(fixed(["R|OAK ST|1|99|B|2"])))
    expect run_batch("Ashby", 8, [], "copy batch out2") == CommandResult {
      exit_code: 2,
      stderr: "rangecheck: guide line 1: the guide should have 3 ranges, but has 2\n",
    }

    expect read_file("out2/guide.txt") is none and read_file("out2/rejections.txt") is none
  })
}

test "a guide that should have one range says so in the singular" with scenarios {
  ranges: List<Text> = ["R|ELM ST|1|99|B|1", "C|BROOK|0", "R|MILL RD|1|99|B|2"]
  with_guide(fixed(["G|1"]) + ashby_guide(6, ranges), () => {
    expect run_batch("Ashby", 7, []) == CommandResult {
      exit_code: 2,
      stderr: "rangecheck: guide line 1: the guide should have 1 range, but has 2\n",
    }
  })
}

test "a new guide that loses a town's line doesn't give its houses away" with scenarios {
  with_guide(two_towns(), () => {
    expect send("Brook", 3, []) == []

    written = read_file("out/guide.txt") else panic("an accepted batch gives a guide")
    write_file("copy", written.replace(fixed(["C|BROOK|3"]), ""))
    expect run_batch("Ashby", 7, [], "copy batch out2") == CommandResult {
      exit_code: 2,
      stderr: "rangecheck: guide line 1: the guide should have 2 towns, but has 1\n",
    }

    expect read_file("out2/guide.txt") is none and read_file("out2/rejections.txt") is none
  })
}

test "a guide's count follows its ranges from batch to batch" with scenarios {
  current = "G         2\n" + ashby_guide(6, [
    "R|ELM ST|1|99|B|1",
    "C|BROOK|0",
    "R|MILL RD|1|99|B|2",
  ])
  with_guide(current, () => {
    expect send("Ashby", 7, ["X|Elm Street|41|59|B|1", "I|Oak Street|1|99|O|2"]) == []
    expect send("Brook", 1, ["X|Mill Road|1|99|B|2"], "out/guide.txt batch out2") == []
    expect read_file("out2/guide.txt")
      == fixed(["G|3|2"]) + ashby_guide(7, [
        "R|ELM ST|1|40|B|1",
        "R|ELM ST|60|99|B|1",
        "R|OAK ST|1|99|O|2",
        "C|BROOK|1",
      ])
  })
}

test "a range that's typed with N for I doesn't rename its street" with scenarios {
  with_guide(ashby_guide(6, ["R|ELM ST|1|99|B|1", "R|MILL RD|1|99|B|1"]), () => {
    expect send("Ashby", 7, ["N|Elm Street|101|109|B|1", "N|Mill Road|     2     10 E     1"])
      == ["E09 0000002", "E09 0000003"]
    reason = "the line looks like a range, which should begin with I, D or X"
    expect read_file("out/rejections.txt") == "E09 0000002 {reason}\nE09 0000003 {reason}\n"
  })
}

test "a range with N for I and a second slip doesn't rename its street" with scenarios {
  current =
    counted(ashby_guide(6, ["R|ELM ST|1|99|B|1", "R|MILL RD|1|99|B|1", "R|OAK ST|1|99|B|1"]))
  with_guide(current, () => {
    expect send("Ashby", 7, [
      "N|Elm St|000101 000109 B",
      "N|Mill Rd|101|109|Q|1",
      "N|Oak St|   101    109",
    ]) == ["E09 0000002", "E09 0000003", "E09 0000004"]
  })
}

test "a street that was renamed to a range can be changed, and renamed back" with scenarios {
  name = "000101 000109 B 00001"
  with_guide(ashby_guide(6, ["R|{name}|1|99|B|1"]), () => {
    expect send("Ashby", 7, ["X|{name}|1|9|B|1", "N|{name}|Elm Street", "I|1 9 B 1|1|9|B|2"]) == []
    expect read_file("out/guide.txt")
      == counted(ashby_guide(7, ["R|1 9 B 1|1|9|B|2", "R|ELM ST|10|99|B|1"]))
  })
}

test "a direction that touches the next word can't put its street in a second zone" with scenarios {
  with_guide(ashby_guide(6, ["R|NW 5TH AVE|1|99|B|1"]), () => {
    expect send("Ashby", 7, ["I|N.W.5th Ave|51|99|O|2", "I|5th Ave.s.e.|1|9|B|1"])
      == ["E05 0000002", "E05 0000003"]
    expect read_file("out/rejections.txt")
      == "E05 0000002 set the direction in N.W.5th Ave apart with a blank\n"
        + "E05 0000003 set the direction in 5th Ave.s.e. apart with a blank\n"
  })
}

test "a guide is refused if a direction touches the next word" with scenarios {
  with_guide(ashby_guide(6, ["R|S.E.Main St|1|99|B|1"]), () => {
    expect run_batch("Ashby", 7, []) == CommandResult {
      exit_code: 2,
      stderr: "rangecheck: guide line 4: set the direction in S.E.Main St apart with a blank\n",
    }
  })
}

test "directions that are set apart find their streets" with scenarios {
  current = ashby_guide(6, [
    "R|000101 000109 B 00001|1|99|B|1",
    "R|MILL RD|1|99|B|1",
    "R|NW 5TH AVE|1|99|B|1",
    "R|PARK AVE NW|1|99|B|1",
    "R|N WEST ST|1|99|B|1",
    "R|N W 6TH AVE|1|99|B|1",
  ])
  with_guide(current, () => {
    expect send("Ashby", 7, [
      "N|000101 000109 B 00001|Elm Street",
      "N|Mill Road|100 E 200 S",
      "X|N.W. 5th Ave|1|9|B|1",
      "X|Park Ave.,N.W.|1|9|B|1",
      "X|N.West St|1|9|B|1",
      "X|N. W. 6th Ave|1|9|B|1",
    ]) == []
    expect read_file("out/guide.txt") == counted(ashby_guide(7, [
      "R|100 E 200 S|1|99|B|1",
      "R|ELM ST|1|99|B|1",
      "R|N W 6TH AVE|10|99|B|1",
      "R|N WEST ST|10|99|B|1",
      "R|NW 5TH AVE|10|99|B|1",
      "R|PARK AVE NW|10|99|B|1",
    ]))
  })
}

test "the account follows the houses when streets swap names, or take a retired one"
    with scenarios {
  with_guide(ashby_guide(6, ["R|ELM ST|1|9|B|1", "R|OAK ST|1|9|B|2"]), () => {
    expect send("Ashby", 7, ["N|ELM ST|OAK ST", "N|OAK ST|ELM ST"], "guide batch swapped") == []
    oak = "  OAK ST 1-9 both: renamed ELM ST, stays in COUNTY SHERIFF (zone 2)\n"
    expect read_file("swapped/account.txt")
      == "ASHBY, batch 7\n\nChange street name only: 18 addresses\n"
        + "  ELM ST 1-9 both: renamed OAK ST, stays in CITY POLICE (zone 1)\n{oak}"

    expect send("Ashby", 7, ["X|ELM ST|1|9|B|1", "N|OAK ST|ELM ST"], "guide batch taken") == []
    expect read_file("taken/account.txt")
      == "ASHBY, batch 7\n\nChange answering center: 9 addresses\n"
        + "  ELM ST 1-9 both: from CITY POLICE (zone 1) to COUNTY SHERIFF (zone 2)\n"
        + "\nChange street name only: 9 addresses\n{oak}"
  })
}

test "moved houses are at their new addresses, for each town's next batch" with scenarios {
  with_guide(two_towns(), () => {
    expect send("Brook", 3, [
      "M|Mill Road|100|299|B|2|King Road|1100|1|Ashby",
      "M|Oak Street|0|10|O|2|Oak Street|200|2|",
      "N|Mill Road|Pond Road",
    ]) == []
    expect read_file("out/account.txt") == """
      BROOK, batch 3

      New street in ASHBY: KING RD
      New street in BROOK: POND RD

      Change answering center: 200 addresses
        MILL RD 100-299 both: becomes KING RD 1100-1299 both in ASHBY, from COUNTY SHERIFF (zone 2) to CITY POLICE (zone 1)

      Change street name only: 100 addresses
        MILL RD 300-399 both: renamed POND RD, stays in COUNTY SHERIFF (zone 2)

      Change address only: 5 addresses
        OAK ST 1-9 odd: becomes OAK ST 200-208 even, stays in COUNTY SHERIFF (zone 2)

      """

    ashby: List<Text> = ["X|King Road|1100|1299|B|1", "X|Mill Road|1|99|B|1"]
    expect send("Ashby", 7, ashby, "out/guide.txt batch out2") == []

    brook: List<Text> = [
      "X|Oak Street|200|208|E|2",
      "X|Oak Street|2|10|E|2",
      "X|Pond Road|300|399|B|2",
      "X|Oak Street|1|9|O|2",
      "X|Pond Road|100|299|B|2",
    ]
    expect send("Brook", 4, brook, "out/guide.txt batch out3") == ["E31 0000005", "E31 0000006"]
  })
}

test "ranges shift along their street and swap places in one batch" with scenarios {
  with_guide(two_towns(), () => {
    expect send("Ashby", 7, [
      "M|Elm Street|1|99|B|1|Elm Street|11|1|",
      "I|Elm Street|1|10|B|2",
      "M|Mill Road|1|49|O|1|Mill Road|51|2|",
      "M|Mill Road|51|99|O|1|Mill Road|1|1|Ashby",
    ]) == []
    expect read_file("out/account.txt") == """
      ASHBY, batch 7

      Change answering center: 25 addresses
        MILL RD 1-49 odd: becomes MILL RD 51-99 odd, from CITY POLICE (zone 1) to COUNTY SHERIFF (zone 2)

      Gain an answering center: 10 addresses
        ELM ST 1-10 both: from no zone to COUNTY SHERIFF (zone 2)

      Change address only: 124 addresses
        ELM ST 1-99 both: becomes ELM ST 11-109 both, stays in CITY POLICE (zone 1)
        MILL RD 51-99 odd: becomes MILL RD 1-49 odd, stays in CITY POLICE (zone 1)

      """
  })
}

test "moves onto untouched, deleted and moved houses are each rejected" with scenarios {
  with_guide(two_towns(), () => {
    expect send("Brook", 3, [
      "M|Mill Road|100|199|B|2|Mill Road|99|1|Ashby",
      "D|Oak Street|1|9|B|2",
      "M|Oak Street|11|19|B|2|Oak Street|1|2|",
      "M|Mill Road|200|209|B|2|King Road|1|2|",
      "M|Mill Road|210|219|B|2|King Road|10|1|",
    ]) == ["E42 0000002", "E42 0000004", "E42 0000005", "E42 0000006"]
  })
}

test "every move that doesn't fit the guide is reported in one run" with scenarios {
  with_guide(two_towns(), () => {
    expect send("Brook", 3, [
      "M|Mill Road|100|109|B|2|King Road|100|9|",
      "M|Mill Road|110|119|B|1|King Road|110|2|",
      "M|Mill Road|120|129|B|2|King Road|120|2|",
      "X|Mill Road|129|130|B|2",
      "N|Oak Street|Pine Street",
      "M|Mill Road|140|149|B|2|Oak Street|140|2|",
      "M|Mill Road|150|159|B|2|King Road|999991|2|",
      "M|Mill Road|160|169|B|2|King Road|160|2|Carver",
    ]) == ["E30 0000002", "E32 0000003", "E33 0000005", "E36 0000007", "E37 0000008", "E38 0000009"]
  })
}

test "an insertion clashes with a move on the side where it arrives" with scenarios {
  with_guide(two_towns(), () => {
    expect send("Ashby", 7, [
      "M|Elm Street|1|9|O|1|King Road|2|1|",
      "I|King Road|1|9|O|2",
      "I|King Road|10|20|E|2",
    ]) == ["E40 0000004"]
  })
}

test "moves mix with retirements, insertions and renamings" with scenarios {
  with_guide(two_towns(), () => {
    expect send("Brook", 3, [
      "X|Oak Street|1|9|B|2",
      "M|Oak Street|11|19|B|2|Oak Street|1|1|",
      "M|Oak Street|90|100|O|2|King Road|999991|2|",
      "I|King Road|999981|999995|O|2",
      "N|Mill Road|Pond Road",
      "M|Mill Road|100|199|B|2|Mill Road|100|1|Ashby",
      "M|Oak Street|20|29|B|2|Oak Street|20|1|",
    ]) == []
    expect read_file("out/account.txt") == """
      BROOK, batch 3

      New street in BROOK: KING RD
      New street in BROOK: POND RD

      Change answering center: 128 addresses
        MILL RD 100-199 both: becomes MILL RD 100-199 both in ASHBY, from COUNTY SHERIFF (zone 2) to CITY POLICE (zone 1)
        OAK ST 1-9 both: from COUNTY SHERIFF (zone 2) to CITY POLICE (zone 1)
        OAK ST 11-19 both: becomes OAK ST 1-9 both, from COUNTY SHERIFF (zone 2) to CITY POLICE (zone 1)
        OAK ST 20-29 both: from COUNTY SHERIFF (zone 2) to CITY POLICE (zone 1)

      Gain an answering center: 5 addresses
        KING RD 999981-999989 odd: from no zone to COUNTY SHERIFF (zone 2)

      Change street name only: 200 addresses
        MILL RD 200-399 both: renamed POND RD, stays in COUNTY SHERIFF (zone 2)

      Change address only: 5 addresses
        OAK ST 91-99 odd: becomes KING RD 999991-999999 odd, stays in COUNTY SHERIFF (zone 2)

      """
  })
}

fn zone_lines(path: Str) -> Text {
  written = read_file(path) else panic("an accepted batch gives a guide")
  written.lines().filter(line => line.starts_with("Z")).map(line => "{line}\n").join("")
}

test "a batch uses its own zones, and so does another town's next" with scenarios {
  with_guide(two_towns(), () => {
    expect send("Brook", 3, [
      "Z|12|City Police",
      "M|Mill Road|100|299|B|2|King Road|1100|7|Ashby",
      "I|Pine Lane|1|49|B|12",
      "Z|7|Lake Fire Dispatch",
    ]) == []
    expect zone_lines("out/guide.txt") == fixed([
      "Z|1|CITY POLICE",
      "Z|2|COUNTY SHERIFF",
      "Z|7|LAKE FIRE DISPATCH",
      "Z|12|CITY POLICE",
    ])
    expect read_file("out/account.txt") == """
      BROOK, batch 3

      New zone 7: LAKE FIRE DISPATCH
      New zone 12: CITY POLICE

      New street in ASHBY: KING RD
      New street in BROOK: PINE LN

      Change answering center: 200 addresses
        MILL RD 100-299 both: becomes KING RD 1100-1299 both in ASHBY, from COUNTY SHERIFF (zone 2) to LAKE FIRE DISPATCH (zone 7)

      Gain an answering center: 49 addresses
        PINE LN 1-49 both: from no zone to CITY POLICE (zone 12)

      """

    ashby: List<Text> = [
      "D|King Rd|1100|1199|B|7",
      "I|King Rd|1100|1199|B|12",
      "I|King Rd|1300|1399|B|7",
    ]
    expect send("Ashby", 7, ashby, "out/guide.txt batch out2") == []
    expect zone_lines("out2/guide.txt") == zone_lines("out/guide.txt")
    expect read_file("out2/account.txt") is some(account) and not account.contains("New zone")
  })
}

test "a repeated zone isn't new, and a new one needn't be used" with scenarios {
  with_guide(two_towns(), () => {
    zones: List<Text> = ["Z|    1|city  police.", "Z|99999|Airport Tower"]
    expect send("Ashby", 7, zones) == []
    expect zone_lines("out/guide.txt")
      == fixed(["Z|1|CITY POLICE", "Z|2|COUNTY SHERIFF", "Z|99999|AIRPORT TOWER"])
    expect read_file("out/account.txt")
      == "ASHBY, batch 7\n\nNew zone 99999: AIRPORT TOWER\n\nNo address's routing changes.\n"

    expect send("Brook", 3, zones, "out/guide.txt batch out2") == []
    expect read_file("out2/account.txt") == "BROOK, batch 3\n\nNo address's routing changes.\n"
  })
}

test "a batch with zones is rejected at each line at fault" with scenarios {
  lake = "Z|7|Lake Fire Dispatch"
  pine = "I|Pine Lane|1|49|B|7"
  cases: List<(List<Text>, List<Text>)> = [
    (
      [lake, pine, "I|Birch Lane|1|49|B|8", "M|Elm St|1|9|O|1|Elm St|201|9|"],
      ["E30 0000004", "E30 0000005"],
    ),
    ([lake, pine, lake, "Z|    7|lake fire dispatch"], ["E39 0000004", "E39 0000005"]),
    (
      ["Z|7|", "Z|8    |Lake Fire Dispatch", "Z|9|{"A".repeat(41)}", "Z|10|{"A".repeat(40)}"],
      ["E05 0000002", "E04 0000003", "E03 0000004"],
    ),
    (["Z|1|City Police", "Z|7|City Police", "I|Elm St|1|9|O|7"], ["E40 0000004"]),
  ]
  (changes, rejections) = each(cases)
  with_guide(two_towns(), () => { expect send("Ashby", 7, changes) == rejections })
}

test "a town can't reroute another's houses by giving their zone a new center" with scenarios {
  with_guide(two_towns(), () => {
    expect send("Ashby", 7, ["Z|2|Lake Fire Dispatch"]) == ["E39 0000002"]
  })
}

test "a renaming can't put two houses at one address, even in one zone" with scenarios {
  with_guide(counted(ashby_guide(6, ["R|ELM ST|1|9|B|1", "R|OAK ST|1|9|B|1"])), () => {
    expect send("Ashby", 7, ["N|OAK ST|ELM ST"]) == ["E42 0000002"]
  })
}

test "renamings onto deleted and renamed houses are each rejected" with scenarios {
  ranges: List<Text> = [
    "R|ASH LN|1|9|B|1",
    "R|ASH LN|21|29|B|1",
    "R|BIRCH LN|9|25|O|1",
    "R|ELM ST|1|9|B|1",
    "R|OAK ST|1|9|B|2",
  ]
  with_guide(counted(ashby_guide(6, ranges)), () => {
    expect send("Ashby", 7, [
      "D|ELM ST|1|9|B|1",
      "N|OAK ST|ELM ST",
      "N|ASH LN|KING RD",
      "N|BIRCH LN|KING RD",
    ]) == ["E42 0000003", "E42 0000004", "E42 0000005"]
  })
}

test "a renaming shares the blame with a move, but not with one that changes no name"
    with scenarios {
  ranges: List<Text> = [
    "R|ASH LN|1|9|B|1", "R|ELM ST|1|9|B|1", "R|MILL RD|1|9|B|1", "R|OAK ST|1|9|B|1",
  ]
  with_guide(counted(ashby_guide(6, ranges)), () => {
    expect send("Ashby", 7, [
      "M|MILL RD|1|9|B|1|KING RD|9|1|",
      "N|ASH LN|KING RD",
      "N|ELM ST|ELM ST",
      "N|OAK ST|ELM ST",
    ]) == ["E42 0000002", "E42 0000003", "E42 0000005"]
  })
}

test "streets swap names, and merge where no houses meet" with scenarios {
  ranges: List<Text> = [
    "R|ASH LN|1|9|B|1",
    "R|BIRCH LN|1|9|B|2",
    "R|ELM ST|1|9|O|1",
    "R|MILL RD|1|9|B|1",
    "R|O'BRIEN RD|1|99|B|1",
    "R|OAK ST|2|10|E|2",
    "R|OBRIEN RD|91|120|B|1",
  ]
  with_guide(counted(ashby_guide(6, ranges)), () => {
    expect send("Ashby", 7, [
      "N|ASH LN|BIRCH LN",
      "N|BIRCH LN|ASH LN",
      "N|OAK ST|ELM ST",
      "X|OBRIEN RD|91|99|B|1",
      "N|OBRIEN RD|O'BRIEN RD",
      "N|MILL RD|29.5 Rd",
    ]) == []
    expect read_file("out/guide.txt") == counted(ashby_guide(7, [
      "R|29 5 RD|1|9|B|1",
      "R|ASH LN|1|9|B|2",
      "R|BIRCH LN|1|9|B|1",
      "R|ELM ST|1|9|O|1",
      "R|ELM ST|2|10|E|2",
      "R|O'BRIEN RD|1|99|B|1",
      "R|O'BRIEN RD|100|120|B|1",
    ]))
  })
}

test "the account names the streets that are new to each town, batch after batch" with scenarios {
  current = "G         2         3\n"
    + ashby_guide(6, ["R|NORTH PKWY|1|99|B|1", "C|BROOK|2", "R|MILL RD|1|199|B|2", "C|CARVER|0"])
  with_guide(current, () => {
    expect send("Brook", 3, ["M|MILL RD|1|99|B|2|N PKWY|1|2|ASHBY", "N|MILL RD|POND RD"]) == []
    expect read_file("out/account.txt") == """
      BROOK, batch 3

      New street in ASHBY: N PKWY
      New street in BROOK: POND RD

      Change street name only: 100 addresses
        MILL RD 100-199 both: renamed POND RD, stays in COUNTY SHERIFF (zone 2)

      Change address only: 99 addresses
        MILL RD 1-99 both: becomes N PKWY 1-99 both in ASHBY, stays in COUNTY SHERIFF (zone 2)

      """

    expect send("Carver", 1, ["I|POND RD|1|9|B|1"], "out/guide.txt batch out2") == []
    expect read_file("out2/account.txt") == """
      CARVER, batch 1

      New street in CARVER: POND RD

      Gain an answering center: 9 addresses
        POND RD 1-9 both: from no zone to CITY POLICE (zone 1)

      """
  })
}
