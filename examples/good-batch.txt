H Ashby                        000007
D Elm Street                                       000051 000099 O 00001
I Elm Street                                       000051 000119 O 00002
X North Oak Avenue                                 000090 000098 E 00002
N Mill Road                                        King Road
T 000007 000004
