// Runs the command on batches with M lines.
import server/scenarios { read_file }
import /src/main { send, with_guide }
import /src/samples { two_towns }

test "moved houses are at their new addresses, for each town's next batch" with scenarios {
  with_guide(two_towns(), () => {
    expect send("Brook", 3, [
      "M|Mill Road|100|299|B|2|King Road|1100|1|Ashby",
      "M|Oak Street|0|10|O|2|Oak Street|200|2|",
      "N|Mill Road|Pond Road",
    ]) == []
    expect read_file("out/account.txt") == """
      BROOK, batch 3

      New street in ASHBY: KING RD
      New street in BROOK: POND RD

      Change answering center: 200 addresses
        MILL RD 100-299 both: becomes KING RD 1100-1299 both in ASHBY, from COUNTY SHERIFF (zone 2) to CITY POLICE (zone 1)

      Change street name only: 100 addresses
        MILL RD 300-399 both: renamed POND RD, stays in COUNTY SHERIFF (zone 2)

      Change address only: 5 addresses
        OAK ST 1-9 odd: becomes OAK ST 200-208 even, stays in COUNTY SHERIFF (zone 2)

      """

    ashby: List<Text> = ["X|King Road|1100|1299|B|1", "X|Mill Road|1|99|B|1"]
    expect send("Ashby", 7, ashby, "out/guide.txt batch out2") == []

    brook: List<Text> = [
      "X|Oak Street|200|208|E|2",
      "X|Oak Street|2|10|E|2",
      "X|Pond Road|300|399|B|2",
      "X|Oak Street|1|9|O|2",
      "X|Pond Road|100|299|B|2",
    ]
    expect send("Brook", 4, brook, "out/guide.txt batch out3") == ["E31 0000005", "E31 0000006"]
  })
}

test "ranges shift along their street and swap places in one batch" with scenarios {
  with_guide(two_towns(), () => {
    expect send("Ashby", 7, [
      "M|Elm Street|1|99|B|1|Elm Street|11|1|",
      "I|Elm Street|1|10|B|2",
      "M|Mill Road|1|49|O|1|Mill Road|51|2|",
      "M|Mill Road|51|99|O|1|Mill Road|1|1|Ashby",
    ]) == []
    expect read_file("out/account.txt") == """
      ASHBY, batch 7

      Change answering center: 25 addresses
        MILL RD 1-49 odd: becomes MILL RD 51-99 odd, from CITY POLICE (zone 1) to COUNTY SHERIFF (zone 2)

      Gain an answering center: 10 addresses
        ELM ST 1-10 both: from no zone to COUNTY SHERIFF (zone 2)

      Change address only: 124 addresses
        ELM ST 1-99 both: becomes ELM ST 11-109 both, stays in CITY POLICE (zone 1)
        MILL RD 51-99 odd: becomes MILL RD 1-49 odd, stays in CITY POLICE (zone 1)

      """
  })
}

test "moves mix with retirements, insertions and renamings" with scenarios {
  with_guide(two_towns(), () => {
    expect send("Brook", 3, [
      "X|Oak Street|1|9|B|2",
      "M|Oak Street|11|19|B|2|Oak Street|1|1|",
      "M|Oak Street|90|100|O|2|King Road|999991|2|",
      "I|King Road|999981|999995|O|2",
      "N|Mill Road|Pond Road",
      "M|Mill Road|100|199|B|2|Mill Road|100|1|Ashby",
      "M|Oak Street|20|29|B|2|Oak Street|20|1|",
    ]) == []
    expect read_file("out/account.txt") == """
      BROOK, batch 3

      New street in BROOK: KING RD
      New street in BROOK: POND RD

      Change answering center: 128 addresses
        MILL RD 100-199 both: becomes MILL RD 100-199 both in ASHBY, from COUNTY SHERIFF (zone 2) to CITY POLICE (zone 1)
        OAK ST 1-9 both: from COUNTY SHERIFF (zone 2) to CITY POLICE (zone 1)
        OAK ST 11-19 both: becomes OAK ST 1-9 both, from COUNTY SHERIFF (zone 2) to CITY POLICE (zone 1)
        OAK ST 20-29 both: from COUNTY SHERIFF (zone 2) to CITY POLICE (zone 1)

      Gain an answering center: 5 addresses
        KING RD 999981-999989 odd: from no zone to COUNTY SHERIFF (zone 2)

      Change street name only: 200 addresses
        MILL RD 200-399 both: renamed POND RD, stays in COUNTY SHERIFF (zone 2)

      Change address only: 5 addresses
        OAK ST 91-99 odd: becomes KING RD 999991-999999 odd, stays in COUNTY SHERIFF (zone 2)

      """
  })
}

test "every move that doesn't fit the guide is reported in one run" with scenarios {
  with_guide(two_towns(), () => {
    expect send("Brook", 3, [
      "M|Mill Road|100|109|B|2|King Road|100|9|",
      "M|Mill Road|110|119|B|1|King Road|110|2|",
      "M|Mill Road|120|129|B|2|King Road|120|2|",
      "X|Mill Road|129|130|B|2",
      "N|Oak Street|Pine Street",
      "M|Mill Road|140|149|B|2|Oak Street|140|2|",
      "M|Mill Road|150|159|B|2|King Road|999991|2|",
      "M|Mill Road|160|169|B|2|King Road|160|2|Carver",
    ]) == ["E30 0000002", "E32 0000003", "E33 0000005", "E36 0000007", "E37 0000008", "E38 0000009"]
  })
}

test "moves onto untouched, deleted and moved houses are each rejected" with scenarios {
  with_guide(two_towns(), () => {
    expect send("Brook", 3, [
      "M|Mill Road|100|199|B|2|Mill Road|99|1|Ashby",
      "D|Oak Street|1|9|B|2",
      "M|Oak Street|11|19|B|2|Oak Street|1|2|",
      "M|Mill Road|200|209|B|2|King Road|1|2|",
      "M|Mill Road|210|219|B|2|King Road|10|1|",
    ]) == ["E42 0000002", "E42 0000004", "E42 0000005", "E42 0000006"]
  })
}

test "an insertion clashes with a move on the side where it arrives" with scenarios {
  with_guide(two_towns(), () => {
    expect send("Ashby", 7, [
      "M|Elm Street|1|9|O|1|King Road|2|1|",
      "I|King Road|1|9|O|2",
      "I|King Road|10|20|E|2",
    ]) == ["E40 0000004"]
  })
}
