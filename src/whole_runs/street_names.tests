// Runs the command on streets that are spelled in more than one way.
import server/scenarios { CommandResult, read_file }
import /src/main { run_batch, send, with_guide }
import /src/samples { ashby_guide, counted, fixed }

test "an everyday spelling can't put a street's houses in a second zone" with scenarios {
  (listed, inserted) = each(
    ("US HIGHWAY 1", "U.S. Hwy 1"),
    ("FOX RIDGE", "Fox Rdg"),
    ("1ST ST", "First Street"),
    ("N RIDGE", "North Rdg"),
  )
  with_guide(ashby_guide(6, ["R|{listed}|1|99|B|1"]), () => {
    expect send("Ashby", 7, ["I|{inserted}|51|99|O|2"]) == ["E40 0000002"]
    expect read_file("out/rejections.txt")
      == "E40 0000002 {listed} 51-99 odd would be in zone 1 (the guide) and zone 2 (line 2)\n"
  })
}

test "the short spelling of a street's extension can't put it in a second zone" with scenarios {
  with_guide(ashby_guide(6, ["R|West Street Extension|1|99|B|1"]), () => {
    expect send("Ashby", 7, ["I|West St Ext|51|99|O|2"]) == ["E40 0000002"]
    expect read_file("out/rejections.txt")
      == "E40 0000002 W ST EXT 51-99 odd would be in zone 1 (the guide) and zone 2 (line 2)\n"
  })
}

test "a guide is refused if two spellings put an address in two zones" with scenarios {
  with_guide(ashby_guide(6, ["R|MOUNTAIN VIEW WAY|1|99|B|1", "R|Mtn Vw Wy|1|99|O|2"]), () => {
    expect run_batch("Ashby", 7, []) == CommandResult {
      exit_code: 2,
      stderr: "rangecheck: guide line 5: line 4 puts MOUNTAIN VIEW WAY 1-99 odd in another zone\n",
    }
  })
}

test "everyday spellings find their streets, in this batch and the next" with scenarios {
  current = ashby_guide(6, [
    "R|N 2ND AVE|1|99|B|1",
    "R|Mill Crk Rd|1|99|B|1",
    "R|OLD US ROUTE 20|1|99|B|1",
    "R|U S 9|1|99|B|1",
  ])
  with_guide(current, () => {
    expect send("Ashby", 7, [
      "D|North Second Avenue|51|99|O|1",
      "I|N 2nd Ave|51|99|O|2",
      "X|Mill Creek Road|2|10|E|1",
      "X|US 9|1|9|O|1",
      "N|Old U. S. Rte 20|Twentieth Street",
    ]) == []

    retirements: List<Text> = ["X|20th St|1|99|B|1", "X|North Second Avenue|51|99|O|2"]
    expect send("Ashby", 8, retirements, "out/guide.txt batch out2") == []
    expect read_file("out2/account.txt")
      == "ASHBY, batch 8\n\nLose their answering center: 124 addresses\n"
        + "  20TH ST 1-99 both: from CITY POLICE (zone 1) to no zone\n"
        + "  N 2ND AVE 51-99 odd: from COUNTY SHERIFF (zone 2) to no zone\n"
  })
}

test "streets that only look alike can be in different zones" with scenarios {
  current = ashby_guide(6, [
    "R|AVENUE US|1|99|B|1",
    "R|1ST ST|1|99|B|1",
    "R|FOX RIDGE RD|1|99|B|1",
    "R|FOX RIDGE|1|99|O|1",
    "R|EAST ST|1|99|B|1",
  ])
  with_guide(current, () => {
    expect send("Ashby", 7, [
      "I|Avenue U S|1|99|B|2",
      "I|Twenty First St|1|99|B|2",
      "I|Fox Rdg|2|98|E|2",
      "I|E St|1|99|B|2",
    ]) == []
    expect read_file("out/guide.txt")
      == fixed(["G|9|1"]) + ashby_guide(7, [
        "R|1ST ST|1|99|B|1",
        "R|AVENUE U S|1|99|B|2",
        "R|AVENUE US|1|99|B|1",
        "R|E ST|1|99|B|2",
        "R|EAST ST|1|99|B|1",
        "R|FOX RIDGE|1|99|O|1",
        "R|FOX RIDGE|2|98|E|2",
        "R|FOX RIDGE RD|1|99|B|1",
        "R|TWENTY FIRST ST|1|99|B|2",
      ])
  })
}

test "a direction that touches the next word can't put its street in a second zone" with scenarios {
  with_guide(ashby_guide(6, ["R|NW 5TH AVE|1|99|B|1"]), () => {
    expect send("Ashby", 7, ["I|N.W.5th Ave|51|99|O|2", "I|5th Ave.s.e.|1|9|B|1"])
      == ["E05 0000002", "E05 0000003"]
    expect read_file("out/rejections.txt")
      == "E05 0000002 set the direction in N.W.5th Ave apart with a blank\n"
        + "E05 0000003 set the direction in 5th Ave.s.e. apart with a blank\n"
  })
}

test "a guide is refused if a direction touches the next word" with scenarios {
  with_guide(ashby_guide(6, ["R|S.E.Main St|1|99|B|1"]), () => {
    expect run_batch("Ashby", 7, []) == CommandResult {
      exit_code: 2,
      stderr: "rangecheck: guide line 4: set the direction in S.E.Main St apart with a blank\n",
    }
  })
}

test "directions that are set apart find their streets" with scenarios {
  current = ashby_guide(6, [
    "R|000101 000109 B 00001|1|99|B|1",
    "R|MILL RD|1|99|B|1",
    "R|NW 5TH AVE|1|99|B|1",
    "R|PARK AVE NW|1|99|B|1",
    "R|N WEST ST|1|99|B|1",
    "R|N W 6TH AVE|1|99|B|1",
  ])
  with_guide(current, () => {
    expect send("Ashby", 7, [
      "N|000101 000109 B 00001|Elm Street",
      "N|Mill Road|100 E 200 S",
      "X|N.W. 5th Ave|1|9|B|1",
      "X|Park Ave.,N.W.|1|9|B|1",
      "X|N.West St|1|9|B|1",
      "X|N. W. 6th Ave|1|9|B|1",
    ]) == []
    expect read_file("out/guide.txt") == counted(ashby_guide(7, [
      "R|100 E 200 S|1|99|B|1",
      "R|ELM ST|1|99|B|1",
      "R|N W 6TH AVE|10|99|B|1",
      "R|N WEST ST|10|99|B|1",
      "R|NW 5TH AVE|10|99|B|1",
      "R|PARK AVE NW|10|99|B|1",
    ]))
  })
}
