From Valencia. Times are UTC, durations are hours:minutes, and fuel is in tonnes.

To         Departs           Knots  Sailing  Waiting  Arrives           In port    Fuel  Old knots  Old fuel
Ibiza      2027-06-05 18:00    8.0    10:00     2:00  2027-06-06 06:00     8:00   3.406        8.0     3.406
Barcelona  2027-06-06 14:00   10.0    16:00     0:00  2027-06-07 06:00     0:00  10.644       20.0    42.575

The voyage takes 36:00: 26:00 sailing, 2:00 waiting and 8:00 in port. It ends at 2027-06-07 06:00.

New fuel: 14.050 t
Old fuel: 45.981 t
Saved: 31.931 t (69.4%)
