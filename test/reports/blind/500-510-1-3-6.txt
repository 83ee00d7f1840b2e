Portions of 3 to 6 dumplings.
Hour   Bags  Missed   Given away
   1   3595       5       1675 g
   2   3596       4       1704 g
   3   3581      19       2245 g
   4   3578      22       2563 g
   5   3596       4       1394 g
   6   3585      15       2254 g
   7   3591       9       1834 g
   8   3587      13       2129 g

Packed 28709 bags of 500 g, 14370.3 kg in all.
Gave away 15.80 kg, which is 0.55 g a bag or 0.11%. The scales expected 8.51 kg.
Nothing fitted in 91 cycles.
Rejected 1.73 kg to get going again, and 1.83 kg that had thawed.
