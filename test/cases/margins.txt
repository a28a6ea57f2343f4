From Barcelona. Times are UTC, durations are hours:minutes, and fuel is in tonnes.

To         Departs           Knots  Sailing  Waiting  Arrives           In port    Fuel  Old knots  Old fuel
Palma      2027-06-05 16:00    9.2    14:21     0:00  2027-06-06 06:21     9:39   7.432        9.5     7.925
Marseille  2027-06-06 16:00   16.9    17:10     0:00  2027-06-07 09:10     7:00  55.099       18.2    63.901
Genoa      2027-06-07 16:10   13.8    14:30     0:00  2027-06-08 06:40     8:20  25.337       13.4    23.890

The voyage takes 71:00: 46:01 sailing, 0:00 waiting and 24:59 in port. It ends at 2027-06-08 15:00.

New fuel: 87.868 t
Old fuel: 95.716 t
Saved: 7.848 t (8.2%)
