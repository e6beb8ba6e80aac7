H Brook                        000003
Z 00012 City Police
M Mill Road                                        000100 000299 B 00002 King Road                                        001100 00007 Ashby
I Pine Lane                                        000001 000049 B 00012
Z 00007 Lake Fire Dispatch
T 000003 000004
