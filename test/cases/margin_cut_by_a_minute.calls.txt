Port   Booking  Arrives                  Leaves                   In port
Palma        1  2027-06-06 07:54 +02:00  2027-06-06 15:54 +02:00     8:00
