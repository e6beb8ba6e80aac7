ASHBY, batch 7

New street in ASHBY: KING RD

Lose their answering center: 5 addresses
  N OAK AVE 90-98 even: from COUNTY SHERIFF (zone 2) to no zone

Change answering center: 25 addresses
  ELM ST 51-99 odd: from CITY POLICE (zone 1) to COUNTY SHERIFF (zone 2)

Gain an answering center: 10 addresses
  ELM ST 101-119 odd: from no zone to COUNTY SHERIFF (zone 2)

Change street name only: 40 addresses
  MILL RD 1-40 both: renamed KING RD, stays in COUNTY SHERIFF (zone 2)
