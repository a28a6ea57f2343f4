Port     Booking  Arrives                  Leaves                   In port
Messina        1  2027-06-08 08:55 +02:00  2027-06-08 16:55 +02:00     8:00
