Port   Booking  Arrives                  Leaves                   In port
Palma        1  2027-06-06 09:00 +02:00  2027-06-06 21:25 +02:00    12:25
