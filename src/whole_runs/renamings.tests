// Runs the command on batches with N lines.
import server/scenarios { read_file }
import /src/main { send, with_guide }
import /src/samples { ashby_guide, counted, five_streets }

test "streets swap names, and merge where no houses meet" with scenarios {
  ranges: List<Text> = [
    "R|ASH LN|1|9|B|1",
    "R|BIRCH LN|1|9|B|2",
    "R|ELM ST|1|9|O|1",
    "R|MILL RD|1|9|B|1",
    "R|O'BRIEN RD|1|99|B|1",
    "R|OAK ST|2|10|E|2",
    "R|OBRIEN RD|91|120|B|1",
  ]
  with_guide(counted(ashby_guide(6, ranges)), () => {
    expect send("Ashby", 7, [
      "N|ASH LN|BIRCH LN",
      "N|BIRCH LN|ASH LN",
      "N|OAK ST|ELM ST",
      "X|OBRIEN RD|91|99|B|1",
      "N|OBRIEN RD|O'BRIEN RD",
      "N|MILL RD|29.5 Rd",
    ]) == []
    expect read_file("out/guide.txt") == counted(ashby_guide(7, [
      "R|29 5 RD|1|9|B|1",
      "R|ASH LN|1|9|B|2",
      "R|BIRCH LN|1|9|B|1",
      "R|ELM ST|1|9|O|1",
      "R|ELM ST|2|10|E|2",
      "R|O'BRIEN RD|1|99|B|1",
      "R|O'BRIEN RD|100|120|B|1",
    ]))
  })
}

test "a renaming can't put two houses at one address, even in one zone" with scenarios {
  with_guide(counted(ashby_guide(6, ["R|ELM ST|1|9|B|1", "R|OAK ST|1|9|B|1"])), () => {
    expect send("Ashby", 7, ["N|OAK ST|ELM ST"]) == ["E42 0000002"]
  })
}

test "renamings onto deleted and renamed houses are each rejected" with scenarios {
  ranges: List<Text> = [
    "R|ASH LN|1|9|B|1",
    "R|ASH LN|21|29|B|1",
    "R|BIRCH LN|9|25|O|1",
    "R|ELM ST|1|9|B|1",
    "R|OAK ST|1|9|B|2",
  ]
  with_guide(counted(ashby_guide(6, ranges)), () => {
    expect send("Ashby", 7, [
      "D|ELM ST|1|9|B|1",
      "N|OAK ST|ELM ST",
      "N|ASH LN|KING RD",
      "N|BIRCH LN|KING RD",
    ]) == ["E42 0000003", "E42 0000004", "E42 0000005"]
  })
}

test "a renaming shares the blame with a move, but not with one that changes no name"
    with scenarios {
  ranges: List<Text> = [
    "R|ASH LN|1|9|B|1", "R|ELM ST|1|9|B|1", "R|MILL RD|1|9|B|1", "R|OAK ST|1|9|B|1",
  ]
  with_guide(counted(ashby_guide(6, ranges)), () => {
    expect send("Ashby", 7, [
      "M|MILL RD|1|9|B|1|KING RD|9|1|",
      "N|ASH LN|KING RD",
      "N|ELM ST|ELM ST",
      "N|OAK ST|ELM ST",
    ]) == ["E42 0000002", "E42 0000003", "E42 0000005"]
  })
}

test "renamings and moves that share addresses in two towns are reported in one run"
    with scenarios {
  with_guide(five_streets(), () => {
    expect send("Ashby", 7, [
      "N|Ash Lane|Oak Street",
      "N|Birch Lane|Oak Street",
      "M|Elm Street|1|3|O|1|Oak Street|1|1|",
      "M|Mill Road|1|9|B|1|Mill Road|399|2|Brook",
      "M|Mill Road|11|19|B|1|Mill Road|407|2|Brook",
      "M|Elm Street|11|19|O|1|Oak Street|1|2|Brook",
    ]) == ["E42 0000002", "E42 0000004", "E42 0000005", "E42 0000006"]
    expect read_file("out/rejections.txt") == """
      E42 0000002 OAK ST 5-9 odd in ASHBY would be shared with a house that isn't moved or retired
      E42 0000004 OAK ST 1-3 odd in ASHBY would be shared with a house that isn't moved or retired
      E42 0000005 MILL RD 399-399 odd in BROOK would be shared with a house that isn't moved or retired
      E42 0000006 MILL RD 407-407 odd in BROOK would be shared with a house that line 5 moves

      """
  })
}

test "a range that's typed with N for I doesn't rename its street" with scenarios {
  with_guide(ashby_guide(6, ["R|ELM ST|1|99|B|1", "R|MILL RD|1|99|B|1"]), () => {
    expect send("Ashby", 7, ["N|Elm Street|101|109|B|1", "N|Mill Road|     2     10 E     1"])
      == ["E09 0000002", "E09 0000003"]
    reason = "the line looks like a range, which should begin with I, D or X"
    expect read_file("out/rejections.txt") == "E09 0000002 {reason}\nE09 0000003 {reason}\n"
  })
}

test "a range with N for I and a second slip doesn't rename its street" with scenarios {
  current =
    counted(ashby_guide(6, ["R|ELM ST|1|99|B|1", "R|MILL RD|1|99|B|1", "R|OAK ST|1|99|B|1"]))
  with_guide(current, () => {
    expect send("Ashby", 7, [
      "N|Elm St|000101 000109 B",
      "N|Mill Rd|101|109|Q|1",
      "N|Oak St|   101    109",
    ]) == ["E09 0000002", "E09 0000003", "E09 0000004"]
  })
}

test "a street that was renamed to a range can be changed, and renamed back" with scenarios {
  name = "000101 000109 B 00001"
  with_guide(ashby_guide(6, ["R|{name}|1|99|B|1"]), () => {
    expect send("Ashby", 7, ["X|{name}|1|9|B|1", "N|{name}|Elm Street", "I|1 9 B 1|1|9|B|2"]) == []
    expect read_file("out/guide.txt")
      == counted(ashby_guide(7, ["R|1 9 B 1|1|9|B|2", "R|ELM ST|10|99|B|1"]))
  })
}
