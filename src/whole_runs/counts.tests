// Runs the command on guides whose G record counts their ranges and towns.
import server/scenarios { CommandResult, read_file, write_file }
import /src/main { run_batch, send, with_guide }
import /src/samples { ashby_guide, fixed, two_towns }

test "a guide's count follows its ranges from batch to batch" with scenarios {
  current = "G         2\n" + ashby_guide(6, [
    "R|ELM ST|1|99|B|1",
    "C|BROOK|0",
    "R|MILL RD|1|99|B|2",
  ])
  with_guide(current, () => {
    expect send("Ashby", 7, ["X|Elm Street|41|59|B|1", "I|Oak Street|1|99|O|2"]) == []
    expect send("Brook", 1, ["X|Mill Road|1|99|B|2"], "out/guide.txt batch out2") == []
    expect read_file("out2/guide.txt")
      == fixed(["G|3|2"]) + ashby_guide(7, [
        "R|ELM ST|1|40|B|1",
        "R|ELM ST|60|99|B|1",
        "R|OAK ST|1|99|O|2",
        "C|BROOK|1",
      ])
  })
}

test "a new guide that loses its last line is refused" with scenarios {
  with_guide(ashby_guide(6, ["R|ELM ST|1|99|B|1", "R|MILL RD|1|99|B|1"]), () => {
    expect send("Ashby", 7, ["I|Oak Street|1|99|B|2"]) == []

    written = read_file("out/guide.txt") else panic("an accepted batch gives a guide")
    write_file("copy", written.trim_suffix(fixed(["R|OAK ST|1|99|B|2"])))
    expect run_batch("Ashby", 8, [], "copy batch out2") == CommandResult {
      exit_code: 2,
      stderr: "rangecheck: guide line 1: the guide should have 3 ranges, but has 2\n",
    }

    expect read_file("out2/guide.txt") is none and read_file("out2/rejections.txt") is none
  })
}

test "a new guide that loses a town's line doesn't give its houses away" with scenarios {
  with_guide(two_towns(), () => {
    expect send("Brook", 3, []) == []

    written = read_file("out/guide.txt") else panic("an accepted batch gives a guide")
    write_file("copy", written.replace(fixed(["C|BROOK|3"]), ""))
    expect run_batch("Ashby", 7, [], "copy batch out2") == CommandResult {
      exit_code: 2,
      stderr: "rangecheck: guide line 1: the guide should have 2 towns, but has 1\n",
    }

    expect read_file("out2/guide.txt") is none and read_file("out2/rejections.txt") is none
  })
}

test "a guide that should have one range says so in the singular" with scenarios {
  ranges: List<Text> = ["R|ELM ST|1|99|B|1", "C|BROOK|0", "R|MILL RD|1|99|B|2"]
  with_guide(fixed(["G|1"]) + ashby_guide(6, ranges), () => {
    expect run_batch("Ashby", 7, []) == CommandResult {
      exit_code: 2,
      stderr: "rangecheck: guide line 1: the guide should have 1 range, but has 2\n",
    }
  })
}
