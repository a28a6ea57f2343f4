Port   Booking  Arrives                  Leaves                   In port
Split        2  2027-06-09 07:00 +02:00  2027-06-09 17:00 +02:00    10:00
Kotor        1  2027-06-10 08:55 +02:00  2027-06-10 08:55 +02:00     0:00
