BROOK, batch 3

New street in ASHBY: KING RD

Change answering center: 200 addresses
  MILL RD 100-299 both: becomes KING RD 1100-1299 both in ASHBY, from COUNTY SHERIFF (zone 2) to CITY POLICE (zone 1)
