From Barcelona. Times are UTC, durations are hours:minutes, and fuel is in tonnes.

To     Departs           Knots  Sailing  Waiting  Arrives           In port    Fuel  Old knots  Old fuel
Palma  2027-06-05 16:00   22.0     6:00     7:00  2027-06-06 05:00     8:00  42.500        9.5     7.925

The voyage takes 21:00: 6:00 sailing, 7:00 waiting and 8:00 in port. It ends at 2027-06-06 13:00.

New fuel: 42.500 t
Old fuel: 7.925 t
The old timetable isn't valid: leg 1, to Palma, can't leave within its booking.

The margin on leg 1, to Palma, is cut from 8:00 to 7:00.
