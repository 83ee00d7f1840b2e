Portions of 6 to 12 dumplings.
Hour   Bags  Missed   Given away
   1   3597       3       1336 g
   2   3600       0       1283 g
   3   3600       0       1296 g
   4   3600       0       1337 g
   5   3600       0       1309 g
   6   3600       0       1580 g
   7   3600       0       1437 g
   8   3600       0       1547 g

Packed 28797 bags of 1000 g, 28808.1 kg in all.
Gave away 11.12 kg, which is 0.39 g a bag or 0.04%. The scales expected 3.92 kg.
Nothing fitted in 3 cycles.
Rejected 0.24 kg to get going again, and 3.52 kg that had thawed.
