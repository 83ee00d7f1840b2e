# Notes

## Open questions about the spec
- **What are "the allowed bag weights"?** Taken as one range, from the label weight up to a maximum,
  with both ends allowed. A line that packs several sizes passes the range of the bag that's next.
- **Which of two tied combinations has "waited longest"?** Taken as the one with the oldest load,
  then the second oldest, and so on. If one runs out of loads first, the other goes. Adding up the
  waits would let several fresh loads go ahead of one that's about to thaw.
- **How many hoppers can a ring have?** The spec gives no number, but the search can double in time
  and memory with every two hoppers. More than 40 are refused, so that no call overruns a cycle.
- **May recovery reject a load, when "the gates stay shut"?** Taken as yes, since the spec leaves
  recovery to the builder: nothing goes into the bag, but a gate may open over the reject chute.
  The alternative is to stop the line and call the supervisor.
- **Is the maximum a limit on the true weight?** Taken as a limit on the readings, which round down.
  So 10 of the usual shift's 28,709 bags really weigh up to 0.4 g over it. If it's a hard limit, the
  controller has to pass a lower one, by 0.1 g for each hopper that might open.

## Rules that must always hold
1. No bag is under the label weight, or reads over the maximum.
2. A hopper that's out of service is never opened.
3. No other allowed combination would have given away less.
4. When two tie, the dumplings that have waited longest go first.
5. The library says that nothing fits exactly when nothing does, and then the gates stay shut.
6. The excess that's reported is what the opened hoppers weigh, less the label weight.
7. The controller never acts on a pick that didn't return. The line stops, and says why.
8. The report's giveaway is what the bags really weigh, less their labels, and all the food that
   left the ring is booked as packed or rejected, even after a stop.
9. Only the loads that were picked fall into the bag. A rejected load goes down the reject chute.
10. The line never goes on past 60 cycles in a row without a bag. It stops, and tells the supervisor
    why. It never stops for misses sooner than that.

## Other rules
- A hopper that reads zero or less is empty, and is never opened. An empty scale can drift below
  zero, and that mustn't stop the line.
- Among combinations that tie on both weight and waits, any may be picked, but the same input always
  gives the same answer.
- The simulated scales round down to 0.1 g, so a bag is never lighter than its readings.
- When nothing fits, no gate opens over the bag. The controller adds a dumpling to the lightest
  hopper, and on every third miss in a row it sends the oldest load down the reject chute instead.
  It only chooses among loaded hoppers in service. That's for misses 1 to 59.
- Every cycle in which nothing fits is a miss, even with no hopper in service. A filled bag ends the
  run of misses. A top-up, a reject, a hopper's return or a stop for another reason doesn't.
- The 60th miss in a row is booked, but tops up nothing, refills nothing, and rejects nothing to get
  going again. Its reason counts the hoppers in service in that cycle, loaded or not.
- If the controller is run again after that stop, the run of misses starts from zero, and the
  shift's totals carry on.
- A cycle that stops the line takes no simulated time. Its hour gets no row in the report, even if
  it was the hour's last cycle, but the totals include it.
- A load has waited since its first dumpling fell, so a top-up doesn't make it fresh.
- The controller rejects a load that has waited over two minutes, once its hopper is in service.
  It does so before the pick, and so even in a cycle that then stops the line.
