From Naples. Times are UTC, durations are hours:minutes, and fuel is in tonnes.

To        Departs           Knots  Sailing  Waiting  Arrives           In port    Fuel  Old knots  Old fuel
Messina   2027-06-07 16:00   12.6    13:59     0:00  2027-06-08 05:59     8:00  18.588       11.0    14.167
Valletta  2027-06-08 13:59    9.0    16:54     0:00  2027-06-09 06:53     0:00   8.190       10.9    12.013

The voyage takes 38:53: 30:53 sailing, 0:00 waiting and 8:00 in port. It ends at 2027-06-09 06:53.

New fuel: 26.778 t
Old fuel: 26.180 t
The old timetable isn't valid: leg 1, to Messina, can't leave within its booking.
