H Brook                        000003
M Mill Road                                        000100 000299 B 00002 King Road                                        001100 00001 Ashby
T 000003 000001
