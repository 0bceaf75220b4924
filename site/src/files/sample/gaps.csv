flight,from,to,area
ZQ512-0102,2027-01-02 19:30,2027-01-02 21:00,Eastern Pacific
ZQ881-0103,2027-01-04 00:10,2027-01-04 01:25,Aleutian Islands
ZQ104-0104,2027-01-05 01:10,2027-01-05 01:40,Mid-Atlantic
ZQ260-0106,2027-01-06 05:00,2027-01-06 05:50,Amazon basin
