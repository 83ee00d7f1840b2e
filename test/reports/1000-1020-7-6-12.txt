Portions of 6 to 12 dumplings.
Hour   Bags  Missed   Given away
   1   3598       2       1351 g
   2   3599       1       1504 g
   3   3599       1       1232 g
   4   3600       0       1322 g
   5   3600       0       1331 g
   6   3600       0       1539 g
   7   3600       0       1305 g
   8   3600       0       1461 g

Packed 28796 bags of 1000 g, 28807.0 kg in all.
Gave away 11.04 kg, which is 0.38 g a bag or 0.04%. The scales expected 3.82 kg.
Nothing fitted in 4 cycles.
Topped up 4 times on advice, and a bag followed 4 times.
Rejected 0.00 kg to get going again, and 4.05 kg that had thawed.
