From Southampton. Times are UTC, durations are hours:minutes, and fuel is in tonnes.

To       Departs           Knots  Sailing  Waiting  Arrives           In port     Fuel  Old knots  Old fuel
Vigo     2027-05-01 16:00   15.9    42:00     0:00  2027-05-03 10:00     8:00  109.259       17.5   131.869
Lisbon   2027-05-03 18:00   14.4    17:23     0:00  2027-05-04 11:23     9:00   32.938       12.8    26.193
Seville  2027-05-04 20:23   14.2    22:02     0:00  2027-05-05 18:25    21:55   34.376       14.3    34.826
Funchal  2027-05-06 16:20   15.8    41:33     0:00  2027-05-08 09:53     0:00   97.576       16.7   108.706

To       Slow zone         Miles  Knots
Vigo     The Solent         24.0   12.0
Lisbon   The Tagus          12.0   10.0
Seville  The Guadalquivir   48.0    9.0
Funchal  The Guadalquivir   48.0    9.0

The voyage takes 161:53: 122:58 sailing, 0:00 waiting and 38:55 in port. It ends at 2027-05-08 09:53.

New fuel: 274.149 t
Old fuel: 301.594 t
Saved: 27.445 t (9.1%)
