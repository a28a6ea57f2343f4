From Barcelona. Times are UTC, durations are hours:minutes, and fuel is in tonnes.

To         Departs           Knots  Sailing  Waiting  Arrives           In port    Fuel  Old knots  Old fuel
Palma      2027-06-05 16:00   13.2    10:00     0:00  2027-06-06 02:00     8:00  15.300        8.3     6.049
Marseille  2027-06-06 10:00   15.3    18:58     0:00  2027-06-07 04:58     0:00  45.160       22.0    93.371

The voyage takes 36:58: 28:58 sailing, 0:00 waiting and 8:00 in port. It ends at 2027-06-07 04:58.

New fuel: 60.460 t
Old fuel: 99.420 t
The old timetable isn't valid: leg 2, to Marseille, misses every allowed window.
