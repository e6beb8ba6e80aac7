G 000000006 000000001
Z 00001 CITY POLICE
Z 00002 COUNTY SHERIFF
C ASHBY                        000007
R ELM ST                                           000001 000049 O 00001
R ELM ST                                           000002 000100 E 00001
R ELM ST                                           000051 000119 O 00002
R KING RD                                          000001 000040 B 00002
R N OAK AVE                                        000001 000099 O 00001
R N OAK AVE                                        000002 000088 E 00002
