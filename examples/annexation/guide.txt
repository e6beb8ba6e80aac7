G 000000004 000000002
Z 00001 CITY POLICE
Z 00002 COUNTY SHERIFF
C ASHBY                        000006
R ELM ST                                           000001 000099 B 00001
R MILL RD                                          000001 000099 B 00001
C BROOK                        000002
R MILL RD                                          000100 000399 B 00002
R OAK ST                                           000001 000099 B 00002
