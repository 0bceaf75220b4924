claim,receipt,received,down_from,down_to,message
C-201,R-5102,2027-01-03 08:12,,,"Pages loaded, but so slowly that I gave up on watching anything."
C-202,R-8802,2027-01-04 09:30,2027-01-03 22:00,2027-01-03 23:10,"It took my money and then showed a spinner for more than an hour."
C-203,R-1002,2027-01-05 06:05,2027-01-04 23:40,2027-01-05 00:50,"No connection for over an hour after dinner, so I went to sleep."
C-204,R-1003,2027-01-05 06:40,2027-01-05 02:45,2027-01-05 03:35,"I bought an hour to send one contract. It worked for ten minutes and never came back."
C-205,R-1001,2027-01-05 11:15,2027-01-05 02:45,2027-01-05 03:40,"The wifi died after dinner, came back, and then died again for nearly an hour before breakfast. The crew said they could see nothing wrong. I had a deadline and I missed it."
C-206,R-1005,2027-01-05 12:48,2027-01-04 23:55,2027-01-05 00:50,"Paid for an hour and got about five minutes, right at the end."
C-207,R-8801,2027-01-05 13:20,,,"Eleven hours, and I could hardly get online for any of it. I would like my money back."
C-208,R-5101,2027-01-05 15:02,2027-01-02 19:30,2027-01-02 20:20,"It cut out over the ocean ten minutes after I paid."
C-209,R-1004,2027-01-05 17:26,2027-01-05 02:50,2027-01-05 03:45,"Connected to the plane's network but nothing would load. My neighbor had the same trouble."
C-210,R-3701,2027-01-05 19:44,2027-01-05 14:20,2027-01-05 16:30,"It never worked at all. Not for one minute, from takeoff to landing."
C-211,R-8802,2027-01-06 10:05,,,"Thank you for the credit, but I lost far more than three dollars' worth. Please look again."
C-212,R-2601,2027-01-06 14:31,2027-01-06 07:00,2027-01-06 08:10,"Fine at first apart from a short drop, then nothing for more than an hour around sunrise."
C-213,R-2602,2027-01-07 09:18,2027-01-06 07:05,2027-01-06 08:15,"I couldn't tell my family that we'd be late. It was down for over a third of my pass."
