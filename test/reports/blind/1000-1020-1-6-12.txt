Portions of 6 to 12 dumplings.
Hour   Bags  Missed   Given away
   1   3600       0       1281 g
   2   3600       0       1324 g

Packed 9256 bags of 1000 g, 9259.4 kg in all.
Gave away 3.38 kg, which is 0.37 g a bag or 0.04%. The scales expected 1.04 kg.
Nothing fitted in 68 cycles.
Rejected 4.86 kg to get going again, and 1.02 kg that had thawed.
The line stopped with its gates shut: nothing fitted in 60 cycles in a row, with 14 of 14 hoppers in service
