From Barcelona. Times are UTC, durations are hours:minutes, and fuel is in tonnes.

To         Departs           Knots  Sailing  Waiting  Arrives           In port    Fuel  Old knots  Old fuel
Palma      2027-06-05 16:00    8.8    15:00     0:00  2027-06-06 07:00     9:00   6.800        9.5     7.925
Marseille  2027-06-06 16:00   16.3    17:48     0:00  2027-06-07 09:48     7:00  51.256       18.2    63.901
Genoa      2027-06-07 16:48   14.1    14:12     0:00  2027-06-08 07:00     8:00  26.451       13.4    23.890

The voyage takes 71:00: 47:00 sailing, 0:00 waiting and 24:00 in port. It ends at 2027-06-08 15:00.

New fuel: 84.507 t
Old fuel: 95.716 t
Saved: 11.209 t (11.7%)
