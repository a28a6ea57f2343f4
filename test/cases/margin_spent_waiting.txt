From Nice. Times are UTC, durations are hours:minutes, and fuel is in tonnes.

To       Departs           Knots  Sailing  Waiting  Arrives           In port   Fuel  Old knots  Old fuel
Savona   2027-06-12 18:00    8.0     8:45     2:15  2027-06-13 05:00    10:00  2.980        8.0     2.980
Ajaccio  2027-06-13 15:00   10.0    15:00     0:00  2027-06-14 06:00     5:00  9.978       10.4    10.793

The voyage takes 41:00: 23:45 sailing, 2:15 waiting and 15:00 in port. It ends at 2027-06-14 11:00.

New fuel: 12.958 t
Old fuel: 13.773 t
Saved: 0.815 t (5.9%)
