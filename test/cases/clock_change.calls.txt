Port    Booking  Arrives                  Leaves                   In port
Lisbon        1  2027-10-30 09:47 +01:00  2027-10-31 16:00 +00:00    31:13
Vigo          1  2027-11-01 09:54 +01:00  2027-11-01 14:54 +01:00     5:00
