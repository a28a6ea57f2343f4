From Barcelona. Times are UTC, durations are hours:minutes, and fuel is in tonnes.

To         Departs           Knots  Sailing  Waiting  Arrives           In port    Fuel  Old knots  Old fuel
Palma      2027-06-05 16:00   13.8     9:34     3:26  2027-06-06 05:00    11:00  16.723        9.5     7.925
Marseille  2027-06-06 16:00   16.2    17:55     0:00  2027-06-07 09:55     7:00  50.629       18.2    63.901
Genoa      2027-06-07 16:55   14.6    13:42     0:00  2027-06-08 06:37     8:23  28.360       13.4    23.890

The voyage takes 71:00: 41:11 sailing, 3:26 waiting and 26:23 in port. It ends at 2027-06-08 15:00.

New fuel: 95.712 t
Old fuel: 95.716 t
Saved: 0.004 t (0.0%)

The margin on leg 1, to Palma, is cut from 10:00 to 5:26.
The margin on leg 2, to Marseille, is cut from 10:00 to 0:05.
