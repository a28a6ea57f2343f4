From Lisbon. Times are UTC, durations are hours:minutes, and fuel is in tonnes.

To       Departs           Knots  Sailing  Waiting  Arrives           In port    Fuel  Old knots  Old fuel
Seville  2027-06-10 16:00   12.1    25:20     0:00  2027-06-11 17:20    10:00  26.156       13.0    29.792

To       Slow zone         Miles  Knots
Seville  The Guadalquivir   48.0    9.0

The voyage takes 35:20: 25:20 sailing, 0:00 waiting and 10:00 in port. It ends at 2027-06-12 03:20.

New fuel: 26.156 t
Old fuel: 29.792 t
Saved: 3.636 t (12.2%)
