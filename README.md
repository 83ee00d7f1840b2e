# Dumpling bag weight picker

A library for a packing line's C controller. It chooses which hoppers of frozen dumplings to open, so
that each bag reaches its weight with the least giveaway. It lists the weights that each half of the
ring can make, and then meets in the middle. When nothing fits, it can say which hopper to top up.
It can also pack a hopper's load before that hopper is cleaned.

## Calling it
Build the header and the archive:

    stet release dumplings.stet --lib c -o dist/c

Then call `dumplings_pick` once a cycle. Save this as dist/example.c:

```c
#include <stdio.h>
#include "dumplings.h"

int main(void) {
  dumplings_Hopper ring[] = {
    {.weight_mg = 248000, .waited_ms = 1000, .is_in_service = true},
    {.weight_mg = 253000, .waited_ms = 2000, .is_in_service = true},
    {.weight_mg = 252000, .waited_ms = 8000, .is_in_service = false},
    {.weight_mg = 253000, .waited_ms = 5000, .is_in_service = true},
  };
  dumplings_BagLimits limits = {.label_mg = 500000, .max_mg = 510000};

  dumplings_BagOrNoBag answer = dumplings_pick((dumplings_HopperSlice){ring, 4}, &limits);
  if (answer.kind != dumplings_BagOrNoBag_ok) {
    puts(answer.failed == dumplings_NoBag_nothing_fits ? "Nothing fits" : "Bad request");
    return 1;
  }
  for (int i = 0; i < 4; i++) {
    if (answer.ok.gates >> i & 1) printf("Open hopper %d\n", i);
  }
  printf("Expect %d mg over\n", (int)answer.ok.excess_mg);
}
```

    cc -O2 -iquote dist/c dist/example.c dist/c/libdumplings.a -pthread -o dist/example
    dist/example

It opens hoppers 0 and 3, and expects 1000 mg over. Hopper 2 is out of service, and hopper 3 has
waited longer than hopper 1.

A ring may have up to 40 hoppers. The library keeps nothing between calls, and there's nothing to
free. A call takes a few microseconds with 14 hoppers, and the worst case for 40 takes about 0.1 s.
It asks for under 80 MB, though with malloc's leftovers a process can reach 85. If memory runs out,
`dumplings_pick` aborts the process, while `dumplings_try_pick` returns a status, as in
hosts/c/controller.c.

## When nothing fits
`dumplings_advise` says which hopper should get one more dumpling. It takes the same ring and limits,
and 1 to 16 samples of what that dumpling might weigh. Save this as dist/advice.c:

```c
#include <stdio.h>
#include "dumplings.h"

int main(void) {
  dumplings_Hopper ring[] = {
    {.weight_mg = 300000, .waited_ms = 9000, .is_in_service = true},
    {.weight_mg = 177000, .waited_ms = 2000, .is_in_service = true},
    {.weight_mg = 250000, .waited_ms = 4000, .is_in_service = true},
    {.weight_mg = 232000, .waited_ms = 3000, .is_in_service = true},
  };
  dumplings_BagLimits limits = {.label_mg = 500000, .max_mg = 510000};
  int32_t samples_mg[] = {20000, 22000, 24000};

  dumplings_TopUpOrNoTopUp advice = dumplings_advise((dumplings_HopperSlice){ring, 4}, &limits,
                                                     (dumplings_I32Slice){samples_mg, 3});
  if (advice.kind == dumplings_TopUpOrNoTopUp_ok) {
    printf("Top up hopper %d, for a bag with %d of 3 samples\n", advice.ok.hopper, advice.ok.score);
  } else if (advice.failed == dumplings_NoTopUp_nothing_helps) {
    puts("No top-up helps");
  } else if (advice.failed == dumplings_NoTopUp_already_fits) {
    puts("A bag already fits");
  } else {
    puts("Bad request");
    return 1;
  }
}
```

    cc -O2 -iquote dist/c dist/advice.c dist/c/libdumplings.a -pthread -o dist/advice
    dist/advice

It names hopper 2, with a score of 3. A hopper's score is the number of samples that would make a
bag if added to its reading. Hoppers 2 and 3 hold 482 g together, so both score 3, and hopper 2 has
waited longer. If the waits tie too, the lowest number is named.

It refuses what a pick refuses, and then bad samples: none, over 16, or any that isn't above zero.

The advice looks only one dumpling ahead, so a range that suits the dumplings badly still misses
often.

The worst case takes about 0.03 s for 32 hoppers, and about 0.6 s for 40. For 40 it asks for under
50 MB, though with malloc's leftovers a process can reach 60. If memory runs out, `dumplings_advise`
aborts the process, while `dumplings_try_advise` returns a status.

## Before a hopper is cleaned
`dumplings_pick_emptying` picks a bag that holds a named hopper's load, so that the load needn't be
thrown away. It takes the same ring and limits, and the hopper's number, counting from 0.
Save this as dist/emptying.c:

```c
#include <stdio.h>
#include "dumplings.h"

int main(void) {
  dumplings_Hopper ring[] = {
    {.weight_mg = 250000, .waited_ms = 1000, .is_in_service = true},
    {.weight_mg = 250000, .waited_ms = 2000, .is_in_service = true},
    {.weight_mg = 256000, .waited_ms = 3000, .is_in_service = true},
    {.weight_mg = 120000, .waited_ms = 4000, .is_in_service = true},
  };
  dumplings_BagLimits limits = {.label_mg = 500000, .max_mg = 510000};

  dumplings_BagOrNoBag answer =
    dumplings_pick_emptying((dumplings_HopperSlice){ring, 4}, &limits, 2);
  if (answer.kind != dumplings_BagOrNoBag_ok) {
    if (answer.failed == dumplings_NoBag_nothing_fits) puts("Nothing fits");
    else if (answer.failed == dumplings_NoBag_out_of_service) puts("It's out of service");
    else puts("Bad request");
    return 1;
  }
  for (int i = 0; i < 4; i++) {
    if (answer.ok.gates >> i & 1) printf("Open hopper %d\n", i);
  }
  printf("Expect %d mg over\n", (int)answer.ok.excess_mg);
}
```

    cc -O2 -iquote dist/c dist/emptying.c dist/c/libdumplings.a -pthread -o dist/emptying
    dist/emptying

It opens hoppers 1 and 2, and expects 6000 mg over, though a pick would open 0 and 1 and give nothing
away. Hopper 1 goes because it has waited longer than hopper 0. The named load may also make a bag
by itself.

It refuses what a pick refuses, and then a number that isn't in the ring, with
`dumplings_NoBag_no_such_hopper`. Next it refuses a hopper that's out of service, loaded or not, with
`dumplings_NoBag_out_of_service`. Such a hopper is never opened, so ask for the bag before you take
it out of service. Otherwise, if the hopper is empty or no bag with its load is within the limits,
nothing fits.

Its worst case takes about the time and memory of a pick's. If memory runs out it aborts the process,
while `dumplings_try_pick_emptying` returns a status.

## If memory runs out
Each `dumplings_try_` call takes a `dumplings_Heap`, which starts zeroed, and whose `limit` can cap
its memory. A call that runs out returns `dumplings_OUT_OF_MEMORY`, with no answer. Every later call
with that heap returns `dumplings_HEAP_LOST`, even if you lift the limit or free it.
To carry on, free the heap, and then zero it:

```c
dumplings_free_heap(&heap);
heap = (dumplings_Heap){0};
```

That also clears its limit and any allocator of yours, so set those again if you want them. Then
repeat the call. Earlier answers are still good, as they hold none of the heap's memory. Or make a
new heap for each call, as hosts/c/controller.c does.

## The demo
hosts/c has a controller for a simulated ring of 14 hoppers, with made-up dumplings of about 22 g and
the occasional jam. It runs an eight-hour shift, and reports how much food that gave away.

    cc -O2 -iquote dist/c hosts/c/shift.c hosts/c/controller.c hosts/c/line.c \
      dist/c/dumplings_try.c dist/c/libdumplings.a -pthread -o dist/shift
    dist/shift
    dist/shift 1000 1020 7
    dist/shift 500 510 1 3 6

The arguments are the label weight and the maximum, in grams, a seed, and the portions. Without them
it packs bags of 500 to 510 g, and the report ends:

    Packed 28770 bags of 500 g, 14398.9 kg in all.
    Gave away 13.94 kg, which is 0.48 g a bag or 0.10%. The scales expected 4.82 kg.
    Nothing fitted in 30 cycles.
    Topped up 29 times on advice, and a bag followed 13 times.
    Rejected 0.00 kg to get going again, and 1.04 kg that had thawed.

The portions are the fewest and the most dumplings that the feeder drops into an empty hopper. Give
both or neither, as whole numbers with 1 <= FEWEST <= MOST <= 1000. By default the most is the label
in hundreds of grams, rounded to the nearest with halves going up, and at least 2. The fewest is half
of that, rounded down. The report's first line shows them, as in `Portions of 2 to 5 dumplings.`

The maximum is a limit on the readings. The scales round down to 0.1 g, so a bag may really weigh up
to 0.1 g more for each hopper opened.

When nothing fits, the controller asks for advice, and adds one dumpling to the hopper that's named.
Only if no top-up helps does it recover blindly, by topping up the lightest hopper, or on every third
miss by rejecting the oldest load. The report counts the advised top-ups, and those whose very next
cycle packed a bag.

If nothing fits in 60 cycles in a row, which is a minute, the line stops, prints the report so far,
and then gives the reason on standard error. For `dist/shift 10 12`, that's:

    The line stopped with its gates shut: nothing fitted in 60 cycles in a row, with 14 of 14 hoppers in service

The settings may be wrong, or the machine may need attention. Loads that are all alike can also cause
this stop, as when any three are too light and any four too heavy, and then other portions may help.
`dist/shift 600 610 24 4 8` stops that way, but finishes with portions of 3 to 6.

The line also stops at the end of any hour, even the eighth, that rejected over a twentieth of what
it packed. That goes by true weights, and thawed food counts as rejected. The hour gets its row, and
then come the totals and the reason. For `dist/shift 20 30`, that's:

    The line stopped with its gates shut: in hour 1 it rejected 79.4 kg to pack 15.9 kg

It exits with 1 if the line stops or the report can't be written, and with 2 for bad arguments.

## What's proved
Weights here are the readings that were passed in. A hopper is *usable* if it's in service and reads
above zero. A bag *fits* if it comes from usable hoppers, and weighs from the label weight to the
maximum.

For a pick:
- No bag is under the label weight, or over the maximum.
- A hopper that's out of service, or empty, is never opened.
- No other bag that fits would have given away less.
- Of the bags that tie on weight, it picks the one that has waited longest, going by the oldest load,
  then the second oldest, and so on.
- The excess is what the opened hoppers weigh, less the label weight.
- It refuses a ring of over 40 hoppers, and then a label weight that isn't above zero or is over the
  maximum. In every other case it picks a bag if one fits, and otherwise says that nothing does.

For a pick that empties a hopper:
- The bag holds the named hopper's load, and is within the limits.
- A hopper that's out of service, or empty, is never opened, even if it's the named one.
- No other bag that fits and holds that load would have given away less. Ties go as in a pick.
- The excess is what the opened hoppers weigh, each counted once, less the label weight.
- It refuses what a pick refuses, then a number that isn't in the ring, and then a named hopper
  that's out of service, each with its own reason. In every other case it picks a bag if one with
  that load fits, and otherwise says that nothing does.

For the advice:
- It never names a hopper that's empty or out of service.
- The score is the number of samples that would make a bag fit, if that one sample were added to the
  named hopper. It's at least 1, and no other usable hopper would score more.
- On a tie it names the load that has waited longest, and then the lowest hopper number.
- It says that no top-up helps only when no sample would make a bag fit in any usable hopper. Empty
  hoppers aren't tried, even if one dumpling alone would make a bag.
- It refuses what a pick refuses, and then bad samples. Next it says so if a bag already fits. In
  every other case it names a hopper, or says that no top-up helps.

All three calls end without a panic, and use no clock, chance or other outside state.

The proofs don't cover:
- **Freshness.** Waits only settle ties, so the library will pack a load of any age. The controller
  has to reject thawed loads before it asks, as the demo's does.
- **The real line.** The readings are trusted, so a scale that reads high can make a light bag.
  Passing in the right ring, and obeying the answer, are up to the controller.
- **Time and memory.** The rules above hold for every call that has enough memory.

The claims are on `pick`, `pick_emptying` and `advise` in dumplings.stet, their terms are in
rules.stet, and the lemmas are in proofs/.

## What's only tested
Everything in C is only tested, by the scripts in test/.
- **The library, from C:** passing values in and out, the examples above, the memory that the
  largest search asks for, with and without a hopper to empty, the same for the hardest advice, and
  that advice for 32 hoppers takes under a second.
- **Carrying on after a lack of memory.** Each example's call is limited to 1 byte, and is also
  refused each of its blocks in turn. After the two lines above, it gives the answer shown.
- **The controller.** test/controller/audit.c follows every cycle of 34 whole shifts, 5,000 odd rings and
  600 longer runs with many misses. Four of the shifts keep stopping, and are started again. It sees
  each gate open, times the loads, tries every combination and keeps its own books. It checks that:
  - each bag is the best that the real ring allowed, by giveaway and then by waits
  - it really weighs no less than its readings, and under 0.1 g more for each hopper opened
  - only that bag's loads fall into it, and rejected ones never do
  - when nothing fits, the gates stay shut, apart from the rejects that NOTES.md gives
  - advice is asked for on misses 1 to 59, and counts on no load that's about to thaw
  - the best hopper for the nine samples is topped up if any would help, and then nothing is rejected
    to get going again
  - otherwise the right hopper is topped up or rejected, on the right miss
  - a top-up doesn't renew a load
  - each refill, including the first, is within the portions that the report shows
  - the line stops on the 60th miss in a row and no sooner, says why, and adds no more food
  - loads are rejected as thawed after two minutes, and no sooner
  - a jammed or empty hopper stays shut, and all the food is accounted for, even after a stop
- **The default portions** follow the rule above for every label. On 34 labels from 199 to 1000 g,
  with 10 g to spare and the first seed, the shift finishes and rejects under 0.2% of what it packs.
- **Blind recovery.** The controller's tests run a second time with the advice always saying that no
  top-up helps. Eight more reports are audited that way, and five are compared with what the line
  printed before it had advice.
- **The stop for waste.** An hour goes on at exactly a twentieth, and stops if it packed 1 mg less.
  In 24 shifts near or over that limit, the line stops just where the audit does, for the same reason.
- **Other stops.** After bad limits, any other refusal but that nothing fits, or a pick that runs
  out of memory, the line stops and says why, and nothing is packed or topped up. So it does
  after advice that doesn't return, or gives any answer but a hopper or that no top-up helps.
- **The report.** Each figure is compared with the audit's for 13 whole shifts, 12 that stop
  for misses and one that runs out of memory. The lines shown above are compared too. A report that
  can't be written is a failure.

Seven of those shifts, and three of the blind ones, run with the stop for waste turned off, so that
recovery and the stop for misses are checked in their later hours.

The times above are only measured. dumplings.tests also compares both kinds of pick with a model that
tries every combination, and the advice with one that asks for a pick after each possible top-up.

## What's checked at run time
The controller checks that each call returned before it reads the answer. It doesn't check the bag
or the named hopper again, and relies on the proofs for that.
