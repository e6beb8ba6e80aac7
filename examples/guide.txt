Z 00001 CITY POLICE
Z 00002 COUNTY SHERIFF
C ASHBY                        000006
R ELM ST                                           000001 000100 B 00001
R MILL RD                                          000001 000040 B 00002
R N OAK AVE                                        000001 000099 O 00001
R N OAK AVE                                        000002 000098 E 00002
