# Notes

## Open questions about the spec
None.

## Rules that must always hold
1. No bag is under the label weight, or reads over the maximum.
2. A hopper that's out of service is never opened, and a request to empty it says why.
3. No other allowed combination would have given away less.
4. When two tie, the dumplings that have waited longest go first. That goes by the oldest load, then
   the second oldest, and so on. If one combination runs out of loads first, the other goes.
5. The library says that nothing fits exactly when nothing does. Then a gate may open over the
   reject chute, but never over the bag.
6. The excess that's reported is what the opened hoppers weigh, less the label weight.
7. The controller never acts on a pick, or on advice, that didn't return. The line stops, and says
   why.
8. The report's giveaway is what the bags really weigh, less their labels, and all the food that
   left the ring is booked as packed or rejected, even after a stop.
9. Only the loads that were picked fall into the bag. A rejected load goes down the reject chute.
10. The line never goes on past 60 cycles in a row without a bag. It stops, and tells the supervisor
    why. It never stops for misses sooner than that.
11. The advice never names a hopper that's empty or out of service, and no other hopper would have
    made a bag for more of the samples.
12. The advice says that no top-up helps only when none does.
13. The line never rejects a load to get going again while the advice has a hopper to name.
14. A bag that's picked to empty a hopper always holds that hopper's load, counted once, and no other
    bag with that load would have given away less. Rules 1 to 6 hold for it too, with rules 3 to 5
    going by just the combinations that hold that load, and a refusal coming before rule 5.
15. Every refill is within the portions that the report shows.
16. The line never goes on after an hour that rejected over a twentieth of what it packed, and never
    stops for waste otherwise.

## Other rules
- The allowed weights are one range, from the label weight to the maximum, with both ends allowed.
- The maximum is a limit on the readings, and not on the true weight.
- A ring has at most 40 hoppers, and a larger one is refused.
- A hopper that reads zero or less is empty, and is never opened. An empty scale can drift below
  zero, and that mustn't stop the line.
- Among combinations that tie on both weight and waits, any may be picked, but the same input always
  gives the same answer.
- A load that's to be emptied may make a bag by itself. If its hopper is in service but empty,
  nothing fits.
- A request to empty a hopper first refuses what a pick refuses, then a number that isn't in the
  ring, including one below zero, and then a hopper that's out of service, loaded or not. Its worst
  case takes about the time and memory of a pick's.
- A hopper's score is the number of samples for which a pick would find a bag, if that one sample
  were added to its reading. A repeated sample counts each time. The advice is the hopper with the
  highest score, then the longest wait, then the lowest number.
- The advice first refuses what a pick refuses, and then bad samples: none, over 16, or any that
  isn't above zero. After that, if a bag already fits, it says so and names no hopper.
- Advice takes under a second for any ring of up to 32 hoppers.
- The limit of 1000 dumplings is only on portions that are set. The default goes past it for labels
  from 100,050 g.
- The simulated scales round down to 0.1 g, so a bag is never lighter than its readings.
- On misses 1 to 59 in a row, the controller asks for advice, with nine samples from 20 to 24 g in
  steps of 0.5 g. A load that will have waited over two minutes by the next cycle is neither named
  nor counted on for the bag.
- A hopper that's named gets one dumpling, and that's all the recovery in that cycle. The cycle is
  still a miss, and counts toward every third.
- If no top-up helps, the controller adds a dumpling to the lightest hopper, and on every third miss
  in a row it sends the oldest load down the reject chute instead. It chooses among all the loaded
  hoppers in service, including those that were left out of the advice.
- If the advice doesn't return, or is any other answer, the miss is booked and the line stops and
  says why. Nothing is topped up, refilled, or rejected to get going again.
- The report counts the advised top-ups, and those whose very next cycle packed a bag. If that next
  cycle stops the line, a bag that's packed once it's run again doesn't count.
- Every cycle in which nothing fits is a miss, even with no hopper in service. A filled bag ends the
  run of misses. A top-up, a reject, a hopper's return or a stop for another reason doesn't.
- The 60th miss in a row is booked, but asks for no advice, tops up nothing, refills nothing, and
  rejects nothing to get going again. Its reason counts the hoppers in service in that cycle, loaded
  or not.
- If the controller is run again after that stop, the run of misses starts from zero, and the
  shift's totals carry on.
- A cycle that stops the line takes no simulated time. Its hour gets no row in the report, even if
  it was the hour's last cycle, but the totals include it. Nor is that hour judged for waste, so the
  cycle's own reason stands.
- An hour's waste is compared to the milligram, and exactly a twentieth goes on. Earlier hours don't
  count, and a thawed load counts in the hour when it's rejected.
- A load has waited since its first dumpling fell, so a top-up doesn't make it fresh.
- The controller rejects a load that has waited over two minutes, once its hopper is in service.
  It does so before the pick, and so even in a cycle that then stops the line.
