From Lisbon. Times are UTC, durations are hours:minutes, and fuel is in tonnes.

To      Departs           Knots  Sailing  Waiting  Arrives           In port    Fuel  Old knots  Old fuel
Huelva  2027-06-05 16:00   14.9    13:26     0:00  2027-06-06 05:26    12:00  29.537       14.3    27.206
Cadiz   2027-06-06 17:26    8.0     6:15     0:00  2027-06-06 23:41     0:00   2.129        8.0     2.129

The voyage takes 31:41: 19:41 sailing, 0:00 waiting and 12:00 in port. It ends at 2027-06-06 23:41.

New fuel: 31.666 t
Old fuel: 29.335 t
The old timetable isn't valid: leg 1, to Huelva, has no tide to leave on.
