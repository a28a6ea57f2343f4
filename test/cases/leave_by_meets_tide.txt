From Lisbon. Times are UTC, durations are hours:minutes, and fuel is in tonnes.

To       Departs           Knots  Sailing  Waiting  Arrives           In port    Fuel  Old knots  Old fuel
Seville  2027-05-04 19:00   13.1    23:26     0:00  2027-05-05 18:26    21:54  29.642       14.3    34.826
Cadiz    2027-05-06 16:20    8.0     8:45     0:00  2027-05-07 01:05     8:55   2.981        8.1     3.055

To       Slow zone         Miles  Knots
Seville  The Guadalquivir   48.0    9.0
Cadiz    The Guadalquivir   48.0    8.0

The voyage takes 63:00: 32:11 sailing, 0:00 waiting and 30:49 in port. It ends at 2027-05-07 10:00.

New fuel: 32.623 t
Old fuel: 37.881 t
Saved: 5.258 t (13.9%)
