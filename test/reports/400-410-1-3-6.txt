Portions of 3 to 6 dumplings.
Hour   Bags  Missed   Given away
   1   3469     131       4258 g
   2   3409     191       3475 g
   3   3360     240       7035 g
   4   3209     391       7532 g
   5   3526      74       5374 g
   6   3484     116       3135 g
   7   3470     130       5139 g
   8   3337     263       6051 g

Packed 27264 bags of 400 g, 10947.6 kg in all.
Gave away 42.00 kg, which is 1.54 g a bag or 0.38%. The scales expected 36.54 kg.
Nothing fitted in 1536 cycles.
Topped up 1289 times on advice, and a bag followed 545 times.
Rejected 10.07 kg to get going again, and 2.19 kg that had thawed.
