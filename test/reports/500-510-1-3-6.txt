Portions of 3 to 6 dumplings.
Hour   Bags  Missed   Given away
   1   3583      17       1851 g
   2   3594       6       1609 g
   3   3577      23       2533 g
   4   3594       6       1698 g
   5   3583      17       2184 g
   6   3600       0       1585 g
   7   3583      17       2230 g
   8   3596       4       1995 g

Packed 28710 bags of 500 g, 14370.7 kg in all.
Gave away 15.69 kg, which is 0.55 g a bag or 0.11%. The scales expected 8.46 kg.
Nothing fitted in 90 cycles.
Topped up 85 times on advice, and a bag followed 49 times.
Rejected 0.20 kg to get going again, and 2.26 kg that had thawed.
