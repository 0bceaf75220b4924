receipt,flight,passenger,seat,plan,price,bought
R-5101,ZQ512-0102,Walter Brandt,19C,hour,8.00,2027-01-02 19:20
R-5102,ZQ512-0102,Leilani Kealoha,7A,flight,19.00,2027-01-02 17:25
R-5103,ZQ512-0102,Owen Pritchard,24F,three_hours,15.00,2027-01-02 18:05
R-5104,ZQ512-0102,Hana Novak,11D,messaging,4.00,2027-01-02 16:50
R-8801,ZQ881-0103,Kenji Morimoto,12A,flight,29.00,2027-01-03 19:35
R-8802,ZQ881-0103,Claire Dubois,33G,three_hours,15.00,2027-01-03 22:00
R-8803,ZQ881-0103,Marcus Bell,41C,flight,29.00,2027-01-03 19:05
R-8804,ZQ881-0103,Yuna Park,28K,hour,8.00,2027-01-04 03:00
R-8805,ZQ881-0103,Ravi Menon,15D,messaging,4.00,2027-01-03 20:10
R-8806,ZQ881-0103,Ingrid Solheim,9F,hour,8.00,2027-01-04 04:15
R-8807,ZQ881-0103,Felix Adeyemi,36B,three_hours,15.00,2027-01-03 19:40
R-1001,ZQ104-0104,Amara Okafor,14C,flight,24.00,2027-01-04 22:45
R-1002,ZQ104-0104,Tomas Lindqvist,31A,flight,24.00,2027-01-04 22:12
R-1003,ZQ104-0104,Priya Raman,22F,hour,8.00,2027-01-05 02:35
R-1004,ZQ104-0104,Daniel Whitfield,8D,three_hours,15.00,2027-01-05 01:05
R-1005,ZQ104-0104,Mei Tanaka,27B,hour,8.00,2027-01-04 23:55
R-1006,ZQ104-0104,Gabriel Costa,18A,flight,24.00,2027-01-04 23:02
R-1007,ZQ104-0104,Noor Haddad,35E,messaging,4.00,2027-01-04 22:50
R-1008,ZQ104-0104,Eleanor Finch,3A,hour,8.00,2027-01-04 22:35
R-1009,ZQ104-0104,Jonas Weber,40C,three_hours,15.00,2027-01-05 02:10
R-1010,ZQ104-0104,Sofia Marchetti,16F,hour,8.00,2027-01-05 03:20
R-1011,ZQ104-0104,Callum Reid,29D,hour,8.00,2027-01-05 04:30
R-3701,ZQ37-0105,Rosa Delgado,6C,flight,12.00,2027-01-05 14:20
R-3702,ZQ37-0105,Henry Abbott,17A,hour,8.00,2027-01-05 14:40
R-3703,ZQ37-0105,Tasha Greene,21E,hour,8.00,2027-01-05 15:05
R-3704,ZQ37-0105,Emil Kowalski,10B,messaging,4.00,2027-01-05 14:30
R-2601,ZQ260-0106,Beatriz Nogueira,20A,flight,24.00,2027-01-06 01:55
R-2602,ZQ260-0106,Samuel Ortiz,32H,three_hours,15.00,2027-01-06 06:15
R-2603,ZQ260-0106,Lucia Ferreira,13C,flight,24.00,2027-01-06 02:20
R-2604,ZQ260-0106,Andre Baptiste,26D,hour,8.00,2027-01-06 02:50
R-2605,ZQ260-0106,Miriam Stein,5K,messaging,4.00,2027-01-06 04:10
R-2606,ZQ260-0106,Joao Almeida,38B,hour,8.00,2027-01-06 07:40
