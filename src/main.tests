// These tests run the real main on a simulated machine. They cover its files and exit codes, and
// those in whole_runs/ use the same helpers for each kind of change.
import server/scenarios {
  CommandResult, check_all_or_nothing, check_concurrent, read_file, run_command, write_file,
}
import ./samples { counted, five_streets, fixed, framed, next_batch, sample_guide }

// Plays the scene on a machine whose only file is "guide".
pub fn with_guide(current: Str, scene: fn()) {
  scenarios.run(main, autostart: false, files: [("guide", current)], scene)
}

// Writes the file "batch", and runs the command with these operands.
pub fn run_batch(
  town: Str,
  number: Int,
  changes: [Text],
  files: Str = "guide batch out",
) -> CommandResult {
  write_file("batch", framed(town, number, changes))
  run_command(files)
}

// Runs a batch that has to get a verdict, and returns the code and the line of each rejection.
pub fn send(town: Str, number: Int, changes: [Text], files: Str = "guide batch out") -> List<Text> {
  ran = run_batch(town, number, changes, files)
  folder = files.cut_last(' ').1 else panic("expected three operands")
  rejections = read_file("{folder}/rejections.txt") else {
    expect ran == CommandResult { stdout: "accepted: wrote guide.txt and account.txt\n" }
    return []
  }

  reasons = rejections.lines().size.with_noun("reason", "reasons")
  expect ran
    == CommandResult { exit_code: 1, stdout: "rejected: wrote {reasons} to rejections.txt\n" }
  rejections.lines().map(line => "{line[..11]}")
}

const good: List<Text> = ["D|Oak Avenue|1|99|O|1", "I|Oak Avenue|1|99|O|2"]
const clashing: List<Text> = ["I|Oak Avenue|1|99|O|2"]

test "an accepted batch gives a new guide and an account, and can't be applied again"
    with scenarios {
  with_guide(sample_guide(), () => {
    expect send("ASHBY", 7, good) == []
    expect read_file("out/guide.txt")
      == counted(sample_guide())
        .replace(fixed(["C|ASHBY|6"]), fixed(["C|ASHBY|7"]))
        .replace(fixed(["R|OAK AVE|1|99|O|1"]), fixed(["R|OAK AVE|1|99|O|2"]))
    expect read_file("out/account.txt")
      == "ASHBY, batch 7\n\nChange answering center: 50 addresses\n"
        + "  OAK AVE 1-99 odd: from CITY POLICE (zone 1) to COUNTY SHERIFF (zone 2)\n"
    expect read_file("out/rejections.txt") is none
    expect read_file("guide") == sample_guide()

    expect send("ASHBY", 7, good, "out/guide.txt batch again") == ["E21 0000001"]
    expect read_file("again/rejections.txt")
      == "E21 0000001 the guide is already at batch 7 for ASHBY\n"
  })
}

test "both files may have trailing blanks, blank lines and CR LF" with scenarios {
  gap = "  \r\n\r\n"
  changes: List<Text> = ["I|Elm Street|2|98|E|2", "D|Elm Street|1|99|B|1", "I|Elm Street|0|100|O|1"]
  with_guide(five_streets().replace("\n", gap), () => {
    write_file("batch", framed("Ashby", 7, changes).replace("\n", gap))
    expect run_command("guide batch out").exit_code == 0
    expect run_command("out/guide.txt batch out2").exit_code == 1
    expect read_file("out2/rejections.txt")
      == "E21 0000001 the guide is already at batch 7 for ASHBY\n"
    expect run_command("guide batch out").exit_code == 3
    expect read_file("out/account.txt")
      == "ASHBY, batch 7\n\nChange answering center: 49 addresses\n"
        + "  ELM ST 2-98 even: from CITY POLICE (zone 1) to COUNTY SHERIFF (zone 2)\n"
  })
}

test "a rejected batch gives only its rejections" with scenarios {
  with_guide(sample_guide(), () => {
    expect send("ASHBY", 7, clashing) == ["E40 0000002"]
    expect read_file("out/rejections.txt")
      == "E40 0000002 OAK AVE 1-99 odd would be in zone 1 (the guide) and zone 2 (line 2)\n"
    expect read_file("out/guide.txt") is none and read_file("out/account.txt") is none
    expect read_file("guide") == sample_guide()
  })
}

test "a batch's losses and clashes are reported in one run" with scenarios {
  with_guide(five_streets(), () => {
    expect send("Ashby", 7, [
      "D|Elm Street|1|99|B|1",
      "I|Elm Street|1|97|O|2",
      "I|Oak Street|25|31|O|1",
    ]) == ["E41 0000002", "E41 0000002", "E40 0000004"]
  })
}

test "a batch's damaged lines are reported before any that doesn't fit the guide" with scenarios {
  with_guide(five_streets(), () => {
    expect send("Ashby", 7, [
      "I|Elm\tStreet|101|109|B|1",
      "R|Elm Street|101|109|B|1",
      "I|Elm Street|101|109|Q|1",
      "X|Elm Street|4|4|O|1",
      "N|Mill Road|1|9|B|1|King Road|1|1|",
      "I|Elm Street|101|109|B|9",
    ]) == ["E01 0000002", "E02 0000003", "E06 0000004", "E07 0000005", "E09 0000006"]
  })
}

test "a missing file or a flawed guide isn't blamed on the batch" with scenarios {
  with_guide(sample_guide(), () => {
    expect run_command("guide x out")
      == CommandResult { exit_code: 2, stderr: "rangecheck: \"x\": no such file or folder\n" }
    write_file("flawed", sample_guide() + fixed(["R|ELM ST|7|7|O|1"]))
    expect run_batch("ASHBY", 7, good, "flawed batch out") == CommandResult {
      exit_code: 2,
      stderr: "rangecheck: guide line 10: line 9 puts ELM ST 7-7 odd in another zone\n",
    }

    expect run_command("guide batch").exit_code == 2
    expect read_file("out/guide.txt") is none and read_file("out/rejections.txt") is none
  })
}

test "neither an input nor an earlier result is overwritten" with scenarios {
  with_guide(sample_guide(), () => {
    expect run_batch("ASHBY", 7, good, "guide batch guide").exit_code == 3
    expect read_file("guide") == sample_guide()
    expect send("ASHBY", 7, good) == []
    expect run_batch("ASHBY", 7, clashing)
      == CommandResult { exit_code: 3, stderr: "rangecheck: \"out\": it already exists\n" }
    expect read_file("out/rejections.txt") is none
  })
}

test "whatever fails, the result is whole or absent" with scenarios {
  with_guide(sample_guide(), () => {
    write_file("good", next_batch(good))
    check_all_or_nothing("guide good out")
  })
}

test "two runs at once don't mix their results" with scenarios {
  with_guide(sample_guide(), () => {
    write_file("good", next_batch(good))
    write_file("clashing", next_batch(clashing))
    check_concurrent("guide good out", "guide clashing out")
  })
}
