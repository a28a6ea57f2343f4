Port     Booking  Arrives                  Leaves                   In port
Vigo           1  2027-05-03 12:00 +02:00  2027-05-03 20:00 +02:00     8:00
Lisbon         1  2027-05-04 12:23 +01:00  2027-05-04 21:23 +01:00     9:00
Seville        1  2027-05-05 20:25 +02:00  2027-05-06 16:25 +02:00    20:00

The stay at Seville ends off the listed tides, so she can't sail then.
