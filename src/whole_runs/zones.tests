// Runs the command on batches with Z lines.
import server/scenarios { CommandResult, read_file }
import /src/main { run_batch, send, with_guide }
import /src/samples { ashby_guide, counted, five_streets, fixed, two_towns }

fn zone_lines(path: Str) -> Text {
  written = read_file(path) else panic("an accepted batch gives a guide")
  written.lines().filter(line => line.starts_with("Z")).map(line => "{line}\n").join("")
}

test "a batch uses its own zones, and so does another town's next" with scenarios {
  with_guide(two_towns(), () => {
    expect send("Brook", 3, [
      "Z|12|City Police",
      "M|Mill Road|100|299|B|2|King Road|1100|7|Ashby",
      "I|Pine Lane|1|49|B|12",
      "Z|7|Lake Fire Dispatch",
    ]) == []
    expect zone_lines("out/guide.txt") == fixed([
      "Z|1|CITY POLICE",
      "Z|2|COUNTY SHERIFF",
      "Z|7|LAKE FIRE DISPATCH",
      "Z|12|CITY POLICE",
    ])
    expect read_file("out/account.txt") == """
      BROOK, batch 3

      New zone 7: LAKE FIRE DISPATCH
      New zone 12: CITY POLICE

      New street in ASHBY: KING RD
      New street in BROOK: PINE LN

      Change answering center: 200 addresses
        MILL RD 100-299 both: becomes KING RD 1100-1299 both in ASHBY, from COUNTY SHERIFF (zone 2) to LAKE FIRE DISPATCH (zone 7)

      Gain an answering center: 49 addresses
        PINE LN 1-49 both: from no zone to CITY POLICE (zone 12)

      """

    ashby: List<Text> = [
      "D|King Rd|1100|1199|B|7",
      "I|King Rd|1100|1199|B|12",
      "I|King Rd|1300|1399|B|7",
    ]
    expect send("Ashby", 7, ashby, "out/guide.txt batch out2") == []
    expect zone_lines("out2/guide.txt") == zone_lines("out/guide.txt")
    expect read_file("out2/account.txt") is some(account) and not account.contains("New zone")
  })
}

test "a repeated zone isn't new, and a new one needn't be used" with scenarios {
  with_guide(two_towns(), () => {
    zones: List<Text> = ["Z|    1|city  police.", "Z|99999|Airport Tower"]
    expect send("Ashby", 7, zones) == []
    expect zone_lines("out/guide.txt")
      == fixed(["Z|1|CITY POLICE", "Z|2|COUNTY SHERIFF", "Z|99999|AIRPORT TOWER"])
    expect read_file("out/account.txt")
      == "ASHBY, batch 7\n\nNew zone 99999: AIRPORT TOWER\n\nNo address's routing changes.\n"

    expect send("Brook", 3, zones, "out/guide.txt batch out2") == []
    expect read_file("out2/account.txt") == "BROOK, batch 3\n\nNo address's routing changes.\n"
  })
}

test "a batch with zones is rejected at each line at fault" with scenarios {
  lake = "Z|7|Lake Fire Dispatch"
  pine = "I|Pine Lane|1|49|B|7"
  cases: List<(List<Text>, List<Text>)> = [
    (
      [lake, pine, "I|Birch Lane|1|49|B|8", "M|Elm St|1|9|O|1|Elm St|201|9|"],
      ["E30 0000004", "E30 0000005"],
    ),
    ([lake, pine, lake, "Z|    7|lake fire dispatch"], ["E39 0000004", "E39 0000005"]),
    (
      ["Z|7|", "Z|8    |Lake Fire Dispatch", "Z|9|{"A".repeat(41)}", "Z|10|{"A".repeat(40)}"],
      ["E05 0000002", "E04 0000003", "E03 0000004"],
    ),
    (["Z|1|City Police", "Z|7|City Police", "I|Elm St|1|9|O|7"], ["E40 0000004"]),
  ]
  (changes, rejections) = each(cases)
  with_guide(two_towns(), () => { expect send("Ashby", 7, changes) == rejections })
}

test "a town can't reroute another's houses by giving their zone a new center" with scenarios {
  with_guide(two_towns(), () => {
    expect send("Ashby", 7, ["Z|2|Lake Fire Dispatch"]) == ["E39 0000002"]
  })
}

test "a zone's new center is reported with an unknown street, and before shared addresses"
    with scenarios {
  with_guide(five_streets(), () => {
    expect send("Ashby", 7, [
      "Z|2|Lake Fire Dispatch",
      "N|Yew Street|Fir Street",
      "N|Mill Road|Elm Street",
      "N|Ash Lane|Oak Street",
      "D|Birch Lane|2|10|E|2",
    ]) == ["E39 0000002", "E34 0000003"]
  })
}

test "a batch can't supply a zone that its guide lacks" with scenarios {
  with_guide(counted(ashby_guide(6, ["R|ELM ST|1|99|B|1", "R|OAK ST|1|99|B|3"])), () => {
    expect run_batch("Ashby", 7, ["Z|3|Lake Fire Dispatch"]) == CommandResult {
      exit_code: 2,
      stderr: "rangecheck: guide line 6: zone 3 has no Z record\n",
    }
  })
}
