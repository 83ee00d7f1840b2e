# Notes

## Open questions about the spec
None.

## Rules that must always hold
1. No bag is under the label weight, or reads over the maximum.
2. A hopper that's out of service is never opened, and a request to empty it says why.
3. No other allowed combination would have given away less.
4. When two tie, the dumplings that have waited longest go first. That goes by the oldest load, then
   the second oldest, and so on. If one combination runs out of loads first, the other goes.
5. The library says that nothing fits exactly when nothing does.
6. The excess that's reported is what the opened hoppers weigh, less the label weight.
7. A bag that's picked to empty a hopper always holds that hopper's load, counted once. Rules 1 to 6
   hold for it too, with rules 3 to 5 going by just the combinations that hold that load, and a
   refusal coming before rule 5.
8. The advice never names a hopper that's empty or out of service, and no other hopper would have
   made a bag for more of the samples. It says that no top-up helps only when none does.
9. Only the loads that were picked fall into the bag, so none does when nothing fits. A rejected
   load goes down the reject chute.
10. The controller never acts on a pick, or on advice, that didn't return. The line stops, and says
    why. So it does for any answer but a bag, a hopper, that nothing fits or that no top-up helps.
    If it was the advice, the miss is booked, but nothing is topped up, refilled, or rejected to get
    going again.
11. The line never rejects a load to get going again while the advice has a hopper to name. That
    hopper's one dumpling is all the recovery in the cycle.
12. The line stops on the 60th miss in a row, and never stops for misses sooner. That miss is
    booked, but asks for no advice, tops up nothing, refills nothing, and rejects nothing to get
    going again. The supervisor is told why, and how many hoppers are in service, loaded or not. If
    the controller is run again, the run of misses starts from zero, and the totals carry on.
13. The line never goes on after an hour that rejected over a twentieth of what it packed, and never
    stops for waste otherwise. That's compared to the milligram. Earlier hours don't count, and a
    thawed load counts in the hour when it's rejected.
14. The report's giveaway is what the bags really weigh, less their labels, and all the food that
    left the ring is booked as packed or rejected, even after a stop.
15. Every refill is within the portions that the report shows.

## Other rules
- A load has waited since its first dumpling fell, so a top-up doesn't make it fresh.
- A thawed load is rejected once its hopper is in service. That comes before the pick, and so
  happens even in a cycle that then stops the line.
- A cycle in which nothing fits is a miss even if no hopper is in service, or if it tops up on
  advice, and so counts toward every third and the 60th. A filled bag ends the run of misses. A
  top-up, a reject, a hopper's return or a stop for another reason doesn't.
- The controller asks for advice with nine samples, from 20 to 24 g in steps of 0.5 g. A load that
  will have thawed by the next cycle is neither named nor counted on for the bag. Blind recovery
  still chooses among all the loaded hoppers in service.
- If the cycle after an advised top-up stops the line, a bag that's packed once it's run again isn't
  counted as following the advice.
- A cycle that stops the line takes no simulated time. Its hour gets no row in the report, even if
  it was the hour's last cycle, but the totals include it. Nor is that hour judged for waste, so the
  cycle's own reason stands.
- The limit of 1000 dumplings is only on portions that are set. The default goes past it for labels
  from 100,050 g.
