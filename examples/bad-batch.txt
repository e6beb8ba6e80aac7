H Ashby                        000007
I North Oak Avenue                                 000091 000120 B 00001
D Mill Road                                        000031 000040 B 00002
T 000007 000002
