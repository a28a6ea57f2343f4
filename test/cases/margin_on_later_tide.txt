From Barcelona. Times are UTC, durations are hours:minutes, and fuel is in tonnes.

To     Departs           Knots  Sailing  Waiting  Arrives           In port   Fuel  Old knots  Old fuel
Palma  2027-06-05 16:00    8.8    15:00     8:25  2027-06-06 15:25     8:00  6.564        9.2     7.174

The voyage takes 31:25: 15:00 sailing, 8:25 waiting and 8:00 in port. It ends at 2027-06-06 23:25.

New fuel: 6.564 t
Old fuel: 7.174 t
Saved: 0.610 t (8.5%)
