Portions of 6 to 12 dumplings.
Hour   Bags  Missed   Given away
   1   3600       0       1281 g
   2   3600       0       1324 g
   3   3599       1       1488 g
   4   3600       0       1326 g
   5   3598       2       1289 g
   6   3600       0       1545 g
   7   3597       3       1468 g
   8   3597       3       1417 g

Packed 28791 bags of 1000 g, 28802.1 kg in all.
Gave away 11.14 kg, which is 0.39 g a bag or 0.04%. The scales expected 3.92 kg.
Nothing fitted in 9 cycles.
Topped up 6 times on advice, and a bag followed 6 times.
Rejected 0.23 kg to get going again, and 5.31 kg that had thawed.
