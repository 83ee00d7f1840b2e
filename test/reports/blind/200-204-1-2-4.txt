Portions of 2 to 4 dumplings.
Hour   Bags  Missed   Given away

Packed 0 bags of 200 g, 0.0 kg in all.
Nothing fitted in 60 cycles.
Rejected 1.67 kg to get going again, and 0.00 kg that had thawed.
The line stopped with its gates shut: nothing fitted in 60 cycles in a row, with 14 of 14 hoppers in service
