// Runs the command, and reads what its account says of houses and streets.
import server/scenarios { read_file }
import /src/main { send, with_guide }
import /src/samples { ashby_guide }

test "the account follows the houses when streets swap names, or take a retired one"
    with scenarios {
  with_guide(ashby_guide(6, ["R|ELM ST|1|9|B|1", "R|OAK ST|1|9|B|2"]), () => {
    expect send("Ashby", 7, ["N|ELM ST|OAK ST", "N|OAK ST|ELM ST"], "guide batch swapped") == []
    oak = "  OAK ST 1-9 both: renamed ELM ST, stays in COUNTY SHERIFF (zone 2)\n"
    expect read_file("swapped/account.txt")
      == "ASHBY, batch 7\n\nChange street name only: 18 addresses\n"
        + "  ELM ST 1-9 both: renamed OAK ST, stays in CITY POLICE (zone 1)\n{oak}"

    expect send("Ashby", 7, ["X|ELM ST|1|9|B|1", "N|OAK ST|ELM ST"], "guide batch taken") == []
    expect read_file("taken/account.txt")
      == "ASHBY, batch 7\n\nChange answering center: 9 addresses\n"
        + "  ELM ST 1-9 both: from CITY POLICE (zone 1) to COUNTY SHERIFF (zone 2)\n"
        + "\nChange street name only: 9 addresses\n{oak}"
  })
}

test "the account names the streets that are new to each town, batch after batch" with scenarios {
  current = "G         2         3\n"
    + ashby_guide(6, ["R|NORTH PKWY|1|99|B|1", "C|BROOK|2", "R|MILL RD|1|199|B|2", "C|CARVER|0"])
  with_guide(current, () => {
    expect send("Brook", 3, ["M|MILL RD|1|99|B|2|N PKWY|1|2|ASHBY", "N|MILL RD|POND RD"]) == []
    expect read_file("out/account.txt") == """
      BROOK, batch 3

      New street in ASHBY: N PKWY
      New street in BROOK: POND RD

      Change street name only: 100 addresses
        MILL RD 100-199 both: renamed POND RD, stays in COUNTY SHERIFF (zone 2)

      Change address only: 99 addresses
        MILL RD 1-99 both: becomes N PKWY 1-99 both in ASHBY, stays in COUNTY SHERIFF (zone 2)

      """

    expect send("Carver", 1, ["I|POND RD|1|9|B|1"], "out/guide.txt batch out2") == []
    expect read_file("out2/account.txt") == """
      CARVER, batch 1

      New street in CARVER: POND RD

      Gain an answering center: 9 addresses
        POND RD 1-9 both: from no zone to CITY POLICE (zone 1)

      """
  })
}
