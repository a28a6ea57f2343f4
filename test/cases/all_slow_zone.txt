From Brunsbuttel. Times are UTC, durations are hours:minutes, and fuel is in tonnes.

To          Departs           Knots  Sailing  Waiting  Arrives           In port    Fuel  Old knots  Old fuel
Kiel        2027-06-05 04:00    6.5     8:10     0:00  2027-06-05 12:10     4:00   1.490        6.5     1.490
Copenhagen  2027-06-05 16:10   10.8    14:49     0:00  2027-06-06 06:59     0:00  12.415       12.4    16.366

To    Slow zone       Miles  Knots
Kiel  The Kiel Canal   53.0    6.5

The voyage takes 26:59: 22:59 sailing, 0:00 waiting and 4:00 in port. It ends at 2027-06-06 06:59.

New fuel: 13.905 t
Old fuel: 17.856 t
Saved: 3.951 t (22.1%)
