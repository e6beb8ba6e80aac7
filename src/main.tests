// These tests run the real main on a simulated machine.
import server/scenarios {
  CommandResult, check_all_or_nothing, check_concurrent, read_file, run_command, write_file,
}
import ./samples { counted, fixed, next_batch, sample_guide }

fn with_tool(scene: fn()) {
  current = sample_guide()
  good = next_batch(["D|Oak Avenue|1|99|O|1", "I|Oak Avenue|1|99|O|2"])
  bad = next_batch(["I|Oak Avenue|1|99|O|2"])
  scenarios.run(
    main,
    autostart: false,
    files: [("guide", current), ("good", good), ("bad", bad)],
    scene,
  )
}

test "an accepted batch gives a new guide and an account, and can't be applied again"
    with scenarios {
  with_tool(() => {
    expect run_command("guide good out")
      == CommandResult { stdout: "accepted: wrote guide.txt and account.txt\n" }
    expect read_file("out/guide.txt")
      == counted(sample_guide())
        .replace(fixed(["C|ASHBY|6"]), fixed(["C|ASHBY|7"]))
        .replace(fixed(["R|OAK AVE|1|99|O|1"]), fixed(["R|OAK AVE|1|99|O|2"]))
    expect read_file("out/account.txt")
      == "ASHBY, batch 7\n\nChange answering center: 50 addresses\n"
        + "  OAK AVE 1-99 odd: from CITY POLICE (zone 1) to COUNTY SHERIFF (zone 2)\n"
    expect read_file("out/rejections.txt") is none
    expect read_file("guide") == sample_guide()

    expect run_command("out/guide.txt good again").exit_code == 1
    expect read_file("again/rejections.txt")
      == "E21 0000001 the guide is already at batch 7 for ASHBY\n"
  })
}

test "a rejected batch gives only its rejections" with scenarios {
  with_tool(() => {
    expect run_command("guide bad out")
      == CommandResult { exit_code: 1, stdout: "rejected: wrote 1 reason to rejections.txt\n" }
    expect read_file("out/rejections.txt")
      == "E40 0000002 OAK AVE 1-99 odd would be in zone 1 (the guide) and zone 2 (line 2)\n"
    expect read_file("out/guide.txt") is none and read_file("out/account.txt") is none
    expect read_file("guide") == sample_guide()
  })
}

test "a missing file or a flawed guide isn't blamed on the batch" with scenarios {
  with_tool(() => {
    expect run_command("guide x out")
      == CommandResult { exit_code: 2, stderr: "rangecheck: \"x\": no such file or folder\n" }
    write_file("flawed", sample_guide() + fixed(["R|ELM ST|7|7|O|1"]))
    expect run_command("flawed good out") == CommandResult {
      exit_code: 2,
      stderr: "rangecheck: guide line 10: line 9 puts ELM ST 7-7 odd in another zone\n",
    }

    expect run_command("guide good").exit_code == 2
    expect read_file("out/guide.txt") is none and read_file("out/rejections.txt") is none
  })
}

test "neither an input nor an earlier result is overwritten" with scenarios {
  with_tool(() => {
    expect run_command("guide good guide").exit_code == 3
    expect read_file("guide") == sample_guide()
    expect run_command("guide good out").exit_code == 0
    expect run_command("guide bad out")
      == CommandResult { exit_code: 3, stderr: "rangecheck: \"out\": it already exists\n" }
    expect read_file("out/rejections.txt") is none
  })
}

test "whatever fails, the result is whole or absent" with scenarios {
  with_tool(() => check_all_or_nothing("guide good out"))
}

test "two runs at once don't mix their results" with scenarios {
  with_tool(() => check_concurrent("guide good out", "guide bad out"))
}

fn ashby_guide(last_batch: Int, ranges: [Text]) -> Text {
  fixed(["Z|1|CITY POLICE", "Z|2|COUNTY SHERIFF", "C|ASHBY|{last_batch}"]) + fixed(ranges)
}

test "an everyday spelling can't put a street's houses in a second zone" with scenarios {
  (listed, inserted) = each(
    ("US HIGHWAY 1", "U.S. Hwy 1"),
    ("FOX RIDGE", "Fox Rdg"),
    ("1ST ST", "First Street"),
    ("N RIDGE", "North Rdg"),
  )
  with_tool(() => {
    write_file("guide", ashby_guide(6, ["R|{listed}|1|99|B|1"]))
    write_file("batch", next_batch(["I|{inserted}|51|99|O|2"]))
    expect run_command("guide batch out")
      == CommandResult { exit_code: 1, stdout: "rejected: wrote 1 reason to rejections.txt\n" }
    expect read_file("out/rejections.txt")
      == "E40 0000002 {listed} 51-99 odd would be in zone 1 (the guide) and zone 2 (line 2)\n"
  })
}

test "nor can the short spelling of a street's extension" with scenarios {
  with_tool(() => {
    write_file("guide", ashby_guide(6, ["R|West Street Extension|1|99|B|1"]))
    write_file("batch", next_batch(["I|West St Ext|51|99|O|2"]))
    expect run_command("guide batch out")
      == CommandResult { exit_code: 1, stdout: "rejected: wrote 1 reason to rejections.txt\n" }
    expect read_file("out/rejections.txt")
      == "E40 0000002 W ST EXT 51-99 odd would be in zone 1 (the guide) and zone 2 (line 2)\n"
  })
}

test "a guide is refused if two spellings put an address in two zones" with scenarios {
  with_tool(() => {
    write_file("guide", ashby_guide(6, ["R|MOUNTAIN VIEW WAY|1|99|B|1", "R|Mtn Vw Wy|1|99|O|2"]))
    write_file("batch", next_batch([]))
    expect run_command("guide batch out") == CommandResult {
      exit_code: 2,
      stderr: "rangecheck: guide line 5: line 4 puts MOUNTAIN VIEW WAY 1-99 odd in another zone\n",
    }
  })
}

test "everyday spellings find their streets, in this batch and the next" with scenarios {
  with_tool(() => {
    write_file("guide", ashby_guide(6, [
      "R|N 2ND AVE|1|99|B|1",
      "R|Mill Crk Rd|1|99|B|1",
      "R|OLD US ROUTE 20|1|99|B|1",
      "R|U S 9|1|99|B|1",
    ]))
    write_file("batch", next_batch([
      "D|North Second Avenue|51|99|O|1",
      "I|N 2nd Ave|51|99|O|2",
      "X|Mill Creek Road|2|10|E|1",
      "X|US 9|1|9|O|1",
      "N|Old U. S. Rte 20|Twentieth Street",
    ]))
    accepted = CommandResult { stdout: "accepted: wrote guide.txt and account.txt\n" }
    expect run_command("guide batch out") == accepted

    write_file("next", fixed([
      "H|Ashby|8",
      "X|20th St|1|99|B|1",
      "X|North Second Avenue|51|99|O|2",
      "T|8|2",
    ]))
    expect run_command("out/guide.txt next out2") == accepted
    expect read_file("out2/account.txt")
      == "ASHBY, batch 8\n\nLose their answering center: 124 addresses\n"
        + "  20TH ST 1-99 both: from CITY POLICE (zone 1) to no zone\n"
        + "  N 2ND AVE 51-99 odd: from COUNTY SHERIFF (zone 2) to no zone\n"
  })
}

test "streets that only look alike can be in different zones" with scenarios {
  with_tool(() => {
    write_file("guide", ashby_guide(6, [
      "R|AVENUE US|1|99|B|1",
      "R|1ST ST|1|99|B|1",
      "R|FOX RIDGE RD|1|99|B|1",
      "R|FOX RIDGE|1|99|O|1",
      "R|EAST ST|1|99|B|1",
    ]))
    write_file("batch", next_batch([
      "I|Avenue U S|1|99|B|2",
      "I|Twenty First St|1|99|B|2",
      "I|Fox Rdg|2|98|E|2",
      "I|E St|1|99|B|2",
    ]))
    expect run_command("guide batch out")
      == CommandResult { stdout: "accepted: wrote guide.txt and account.txt\n" }
    expect read_file("out/guide.txt")
      == fixed(["G|9"]) + ashby_guide(7, [
        "R|1ST ST|1|99|B|1",
        "R|AVENUE U S|1|99|B|2",
        "R|AVENUE US|1|99|B|1",
        "R|E ST|1|99|B|2",
        "R|EAST ST|1|99|B|1",
        "R|FOX RIDGE|1|99|O|1",
        "R|FOX RIDGE|2|98|E|2",
        "R|FOX RIDGE RD|1|99|B|1",
        "R|TWENTY FIRST ST|1|99|B|2",
      ])
  })
}

test "a new guide that loses its last line is refused" with scenarios {
  with_tool(() => {
    write_file("guide", ashby_guide(6, ["R|ELM ST|1|99|B|1", "R|MILL RD|1|99|B|1"]))
    write_file("batch", next_batch(["I|Oak Street|1|99|B|2"]))
    expect run_command("guide batch out").exit_code == 0

    written = read_file("out/guide.txt") else panic("an accepted batch gives a guide")
    write_file("copy", written.trim_suffix(fixed(["R|OAK ST|1|99|B|2"])))
    write_file("next", fixed(["H|Ashby|8", "T|8|0"]))
    expect run_command("copy next out2") == CommandResult {
      exit_code: 2,
      stderr: "rangecheck: guide line 1: the guide should have 3 ranges, but has 2\n",
    }

    expect read_file("out2/guide.txt") is none and read_file("out2/rejections.txt") is none
  })
}

test "a guide's count follows its ranges from batch to batch" with scenarios {
  with_tool(() => {
    write_file(
      "guide",
      "G         2\n" + ashby_guide(6, [
        "R|ELM ST|1|99|B|1",
        "C|BROOK|0",
        "R|MILL RD|1|99|B|2",
      ]),
    )
    write_file("batch", next_batch(["X|Elm Street|41|59|B|1", "I|Oak Street|1|99|O|2"]))
    expect run_command("guide batch out").exit_code == 0

    write_file("next", fixed(["H|Brook|1", "X|Mill Road|1|99|B|2", "T|1|1"]))
    expect run_command("out/guide.txt next out2").exit_code == 0
    expect read_file("out2/guide.txt")
      == fixed(["G|3"]) + ashby_guide(7, [
        "R|ELM ST|1|40|B|1",
        "R|ELM ST|60|99|B|1",
        "R|OAK ST|1|99|O|2",
        "C|BROOK|1",
      ])
  })
}

test "a range that's typed with N for I doesn't rename its street" with scenarios {
  with_tool(() => {
    write_file("guide", ashby_guide(6, ["R|ELM ST|1|99|B|1", "R|MILL RD|1|99|B|1"]))
    write_file("batch", next_batch([
      "N|Elm Street|101|109|B|1",
      "N|Mill Road|     2     10 E     1",
    ]))
    expect run_command("guide batch out")
      == CommandResult { exit_code: 1, stdout: "rejected: wrote 2 reasons to rejections.txt\n" }
    reason = "the line looks like a range, which should begin with I, D or X"
    expect read_file("out/rejections.txt") == "E09 0000002 {reason}\nE09 0000003 {reason}\n"
  })
}

test "a street that was renamed to a range can be changed, and renamed back" with scenarios {
  with_tool(() => {
    name = "000101 000109 B 00001"
    write_file("guide", ashby_guide(6, ["R|{name}|1|99|B|1"]))
    write_file("batch", next_batch([
      "X|{name}|1|9|B|1",
      "N|{name}|Elm Street",
      "I|1 9 B 1|1|9|B|2",
    ]))
    expect run_command("guide batch out").exit_code == 0
    expect read_file("out/guide.txt")
      == counted(ashby_guide(7, ["R|1 9 B 1|1|9|B|2", "R|ELM ST|10|99|B|1"]))
  })
}

test "a direction that touches the next word can't put its street in a second zone" with scenarios {
  with_tool(() => {
    write_file("guide", ashby_guide(6, ["R|NW 5TH AVE|1|99|B|1"]))
    write_file("batch", next_batch(["I|N.W.5th Ave|51|99|O|2", "I|5th Ave.s.e.|1|9|B|1"]))
    expect run_command("guide batch out")
      == CommandResult { exit_code: 1, stdout: "rejected: wrote 2 reasons to rejections.txt\n" }
    expect read_file("out/rejections.txt")
      == "E05 0000002 set the direction in N.W.5th Ave apart with a blank\n"
        + "E05 0000003 set the direction in 5th Ave.s.e. apart with a blank\n"
  })
}

test "a guide is refused if a direction touches the next word" with scenarios {
  with_tool(() => {
    write_file("guide", ashby_guide(6, ["R|S.E.Main St|1|99|B|1"]))
    write_file("batch", next_batch([]))
    expect run_command("guide batch out") == CommandResult {
      exit_code: 2,
      stderr: "rangecheck: guide line 4: set the direction in S.E.Main St apart with a blank\n",
    }
  })
}

test "directions that are set apart still find their streets" with scenarios {
  with_tool(() => {
    write_file("guide", ashby_guide(6, [
      "R|000101 000109 B 00001|1|99|B|1",
      "R|MILL RD|1|99|B|1",
      "R|NW 5TH AVE|1|99|B|1",
      "R|PARK AVE NW|1|99|B|1",
      "R|N WEST ST|1|99|B|1",
      "R|N W 6TH AVE|1|99|B|1",
    ]))
    write_file("batch", next_batch([
      "N|000101 000109 B 00001|Elm Street",
      "N|Mill Road|100 E 200 S",
      "X|N.W. 5th Ave|1|9|B|1",
      "X|Park Ave.,N.W.|1|9|B|1",
      "X|N.West St|1|9|B|1",
      "X|N. W. 6th Ave|1|9|B|1",
    ]))
    expect run_command("guide batch out").exit_code == 0
    expect read_file("out/guide.txt") == counted(ashby_guide(7, [
      "R|100 E 200 S|1|99|B|1",
      "R|ELM ST|1|99|B|1",
      "R|N W 6TH AVE|10|99|B|1",
      "R|N WEST ST|10|99|B|1",
      "R|NW 5TH AVE|10|99|B|1",
      "R|PARK AVE NW|10|99|B|1",
    ]))
  })
}

test "the account follows the houses when streets swap names, or take a retired one"
    with scenarios {
  with_tool(() => {
    write_file("guide", ashby_guide(6, ["R|ELM ST|1|9|B|1", "R|OAK ST|1|9|B|2"]))
    write_file("swap", next_batch(["N|ELM ST|OAK ST", "N|OAK ST|ELM ST"]))
    expect run_command("guide swap swapped").exit_code == 0
    oak = "  OAK ST 1-9 both: renamed ELM ST, stays in COUNTY SHERIFF (zone 2)\n"
    expect read_file("swapped/account.txt")
      == "ASHBY, batch 7\n\nChange street name only: 18 addresses\n"
        + "  ELM ST 1-9 both: renamed OAK ST, stays in CITY POLICE (zone 1)\n{oak}"

    write_file("take", next_batch(["X|ELM ST|1|9|B|1", "N|OAK ST|ELM ST"]))
    expect run_command("guide take taken").exit_code == 0
    expect read_file("taken/account.txt")
      == "ASHBY, batch 7\n\nChange answering center: 9 addresses\n"
        + "  ELM ST 1-9 both: from CITY POLICE (zone 1) to COUNTY SHERIFF (zone 2)\n"
        + "\nChange street name only: 9 addresses\n{oak}"
  })
}
