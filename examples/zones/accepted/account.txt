BROOK, batch 3

New zone 7: LAKE FIRE DISPATCH
New zone 12: CITY POLICE

New street in ASHBY: KING RD
New street in BROOK: PINE LN

Change answering center: 200 addresses
  MILL RD 100-299 both: becomes KING RD 1100-1299 both in ASHBY, from COUNTY SHERIFF (zone 2) to LAKE FIRE DISPATCH (zone 7)

Gain an answering center: 49 addresses
  PINE LN 1-49 both: from no zone to CITY POLICE (zone 12)
