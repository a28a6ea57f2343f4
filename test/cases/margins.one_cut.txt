From Barcelona. Times are UTC, durations are hours:minutes, and fuel is in tonnes.

To         Departs           Knots  Sailing  Waiting  Arrives           In port    Fuel  Old knots  Old fuel
Palma      2027-06-05 16:00   10.2    12:57     0:03  2027-06-06 05:00    11:00   9.136        9.5     7.925
Marseille  2027-06-06 16:00   18.2    15:57     0:00  2027-06-07 07:57     7:03  63.901       18.2    63.901
Genoa      2027-06-07 15:00   13.0    15:24     0:00  2027-06-08 06:24     8:36  22.485       13.4    23.890

The voyage takes 71:00: 44:18 sailing, 0:03 waiting and 26:39 in port. It ends at 2027-06-08 15:00.

New fuel: 95.522 t
Old fuel: 95.716 t
Saved: 0.194 t (0.2%)

The margin on leg 3, to Genoa, is cut from 2:00 to 0:36.
