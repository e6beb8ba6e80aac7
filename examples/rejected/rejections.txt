E40 0000002 N OAK AVE 92-98 even would be in zone 2 (the guide) and zone 1 (line 2)
E41 0000003 MILL RD 31-40 both would have no zone: insert it again, or retire it
