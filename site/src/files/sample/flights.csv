flight,number,origin,destination,takeoff,landing
ZQ512-0102,ZQ 512,SEA,HNL,2027-01-02 17:10,2027-01-02 23:05
ZQ881-0103,ZQ 881,SFO,NRT,2027-01-03 19:20,2027-01-04 06:10
ZQ104-0104,ZQ 104,JFK,LHR,2027-01-04 22:30,2027-01-05 05:20
ZQ37-0105,ZQ 37,ORD,DEN,2027-01-05 14:15,2027-01-05 16:30
ZQ260-0106,ZQ 260,MIA,GRU,2027-01-06 01:40,2027-01-06 09:45
