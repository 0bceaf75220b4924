flight,from,to,cause
ZQ881-0103,2027-01-03 21:00,2027-01-03 23:10,Antenna fault
ZQ881-0103,2027-01-03 22:20,2027-01-03 22:50,Modem reset
ZQ881-0103,2027-01-04 01:00,2027-01-04 03:30,Satellite link lost
ZQ104-0104,2027-01-04 23:40,2027-01-05 00:25,Modem reset
ZQ104-0104,2027-01-05 00:05,2027-01-05 00:50,Link lost
ZQ104-0104,2027-01-05 01:30,2027-01-05 01:55,Handover
ZQ37-0105,2027-01-05 14:00,2027-01-05 16:35,Cabin router never started
ZQ260-0106,2027-01-06 03:05,2027-01-06 03:25,Modem reset
