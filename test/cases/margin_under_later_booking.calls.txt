Port   Booking  Arrives                  Leaves                   In port
Split        2  2027-06-09 10:00 +02:00  2027-06-09 18:00 +02:00     8:00
