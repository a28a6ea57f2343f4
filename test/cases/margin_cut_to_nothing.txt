From Barcelona. Times are UTC, durations are hours:minutes, and fuel is in tonnes.

To     Departs           Knots  Sailing  Waiting  Arrives           In port   Fuel  Old knots  Old fuel
Palma  2027-06-05 16:00    8.8    15:00     0:00  2027-06-06 07:00     8:00  6.800        8.8     6.800

The voyage takes 23:00: 15:00 sailing, 0:00 waiting and 8:00 in port. It ends at 2027-06-06 15:00.

New fuel: 6.800 t
Old fuel: 6.800 t
The old timetable already burns as little as it can.

The margin on leg 1, to Palma, is cut from 0:30 to 0:00.
