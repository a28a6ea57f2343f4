Port   Booking  Arrives                  Leaves                   In port
Genoa        2  2027-06-10 07:00 +02:00  2027-06-10 13:00 +02:00     6:00
