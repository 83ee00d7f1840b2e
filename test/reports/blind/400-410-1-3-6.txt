Portions of 3 to 6 dumplings.
Hour   Bags  Missed   Given away
   1   2713     887       7292 g
   2   3213     387       3481 g
   3   3173     427       5574 g
   4   3116     484       4194 g
   5   3395     205       3925 g
   6   3252     348       4669 g
   7   3032     568       5920 g
   8   3008     592       8032 g

Packed 24902 bags of 400 g, 10003.9 kg in all.
Gave away 43.09 kg, which is 1.73 g a bag or 0.43%. The scales expected 38.07 kg.
Nothing fitted in 3898 cycles.
Rejected 129.93 kg to get going again, and 2.23 kg that had thawed.
