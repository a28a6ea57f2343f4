From Barcelona. Times are UTC, durations are hours:minutes, and fuel is in tonnes.

To         Departs           Knots  Sailing  Waiting  Arrives           In port   Fuel  Old knots  Old fuel
Palma      2027-06-05 16:00    9.5    13:54     0:00  2027-06-06 05:54     9:31  7.925        9.5     7.925
Barcelona  2027-06-06 15:25    8.5    15:32     0:00  2027-06-07 06:57     0:00  6.344        9.1     7.272

The voyage takes 38:57: 29:26 sailing, 0:00 waiting and 9:31 in port. It ends at 2027-06-07 06:57.

New fuel: 14.269 t
Old fuel: 15.197 t
Saved: 0.928 t (6.1%)
