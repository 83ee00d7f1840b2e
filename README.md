# Dumpling bag weight picker

This library chooses which hoppers of frozen dumplings a packing line should open, so that each bag
reaches its weight with as little extra food as possible. It's written in Stet, and the line's
controller calls it from C. When no bag can be made, it can say which hopper to top up. It can also
pack what's in a hopper before that hopper is cleaned.

The line has a *ring* of hoppers, which are numbered from 0. Each has a scale and a gate, and holds
a few dumplings, which are its *load*. In each *cycle*, several gates open together to fill one bag.
A bag has to weigh at least what its label says, and whatever it holds beyond that is *giveaway*,
since nobody pays for it. The library's answer calls that the *excess*.

## The rules of a pick
A *pick* chooses the hoppers for one bag. The controller gives it the label weight and the maximum,
and says what each hopper's scale reads, how long its load has waited and whether it's in service.
The library goes by those readings. A hopper that reads zero or less is *empty*, since an empty
scale can drift below zero. A bag *fits* if it comes from hoppers that are in service and aren't
empty, and weighs from the label weight to the maximum, including both.

- No bag is under the label weight, or over the maximum.
- A hopper that's out of service, or empty, is never opened.
- No other bag that fits would have given away less.
- Of the bags that tie on weight, it picks the one that has waited longest. That goes by the oldest
  load, then the second oldest, and so on, and a bag that runs out of loads first loses. If the
  waits tie too, it may pick any of them, but the same request always gets the same answer.
- The excess is what the opened hoppers weigh, less the label weight.
- It refuses a ring of over 40 hoppers, counting those that are out of service. Next it refuses a
  label weight that isn't above zero, or is over the maximum.
- In every other case it picks a bag if one fits, and otherwise says that nothing does.

## Picking a bag
You need `stet` and a C compiler. From this folder, build the header and the archive:

    stet release dumplings.stet --lib c -o dist/c

Then call `dumplings_pick` once a cycle. Save this as dist/example.c:

```c
#include <stdio.h>
#include "dumplings.h"

int main(void) {
  dumplings_Hopper ring[] = {
    {.weight_mg = 248000, .waited_ms = 1000, .is_in_service = true},
    {.weight_mg = 253000, .waited_ms = 2000, .is_in_service = true},
    {.weight_mg = 252000, .waited_ms = 8000, .is_in_service = false},
    {.weight_mg = 253000, .waited_ms = 5000, .is_in_service = true},
  };
  dumplings_BagLimits limits = {.label_mg = 500000, .max_mg = 510000};

  dumplings_BagOrNoBag answer = dumplings_pick((dumplings_HopperSlice){ring, 4}, &limits);
  if (answer.kind != dumplings_BagOrNoBag_ok) {
    puts(answer.failed == dumplings_NoBag_nothing_fits ? "Nothing fits" : "Bad request");
    return 1;
  }
  for (int i = 0; i < 4; i++) {
    if (answer.ok.gates >> i & 1) printf("Open hopper %d\n", i);
  }
  printf("Expect %d mg over\n", (int)answer.ok.excess_mg);
}
```

Build it and run it:

    cc -O2 -iquote dist/c dist/example.c dist/c/libdumplings.a -pthread -o dist/example
    dist/example

It prints:

    Open hopper 0
    Open hopper 3
    Expect 1000 mg over

Hoppers 0 and 2 would make exactly 500 g, but hopper 2 is out of service. Hoppers 1 and 3 weigh the
same, and hopper 3 has waited longer.

The library keeps nothing between calls, and there's nothing to free. A pick takes a few
microseconds with 14 hoppers, and the worst case for 40 takes about 0.1 s. It asks for under 80 MB,
though with malloc's leftovers a process can reach 85.

## When nothing fits
`dumplings_advise` says which hopper should get one more dumpling. It takes the same ring and
limits, and 1 to 16 samples of what that dumpling might weigh. Save this as dist/advice.c:

```c
#include <stdio.h>
#include "dumplings.h"

int main(void) {
  dumplings_Hopper ring[] = {
    {.weight_mg = 300000, .waited_ms = 9000, .is_in_service = true},
    {.weight_mg = 177000, .waited_ms = 2000, .is_in_service = true},
    {.weight_mg = 250000, .waited_ms = 4000, .is_in_service = true},
    {.weight_mg = 232000, .waited_ms = 3000, .is_in_service = true},
  };
  dumplings_BagLimits limits = {.label_mg = 500000, .max_mg = 510000};
  int32_t samples_mg[] = {20000, 22000, 24000};

  dumplings_TopUpOrNoTopUp advice = dumplings_advise((dumplings_HopperSlice){ring, 4}, &limits,
                                                     (dumplings_I32Slice){samples_mg, 3});
  if (advice.kind == dumplings_TopUpOrNoTopUp_ok) {
    printf("Top up hopper %d, for a bag with %d of 3 samples\n", advice.ok.hopper, advice.ok.score);
  } else if (advice.failed == dumplings_NoTopUp_nothing_helps) {
    puts("No top-up helps");
  } else if (advice.failed == dumplings_NoTopUp_already_fits) {
    puts("A bag already fits");
  } else {
    puts("Bad request");
    return 1;
  }
}
```

    cc -O2 -iquote dist/c dist/advice.c dist/c/libdumplings.a -pthread -o dist/advice
    dist/advice

It names hopper 2, with a score of 3. Hoppers 2 and 3 hold 482 g together, so any of the samples
would make a bag in either, and hopper 2 has waited longer.

These are the rules of the advice:
- It never names a hopper that's empty or out of service.
- A hopper's *score* is the number of samples that would make a bag fit, if that one sample were
  added to its reading. A repeated sample counts each time.
- The named hopper's score is at least 1, and no other that could be named would score more. On a
  tie it names the load that has waited longest, and then the lowest hopper number.
- It says that no top-up helps only when no sample would make a bag fit in any hopper that could be
  named. Empty hoppers aren't tried, even if one dumpling alone would make a bag.
- It refuses what a pick refuses, and then bad samples: none, over 16, or any that isn't above zero.
  Next it says so if a bag already fits.
- In every other case it names a hopper, or says that no top-up helps.

The advice looks only one dumpling ahead, so with limits that suit the dumplings badly, there are
still many cycles in which nothing fits.

It takes under a second for any ring of up to 32 hoppers. The worst case takes about 0.03 s for 32,
and about 0.6 s for 40. For 40 it asks for under 50 MB, though with malloc's leftovers a process can
reach 60.

## Before a hopper is cleaned
`dumplings_pick_emptying` picks a bag that holds a named hopper's load, so that the load needn't be
thrown away. It takes the same ring and limits, and the hopper's number.
Save this as dist/emptying.c:

```c
#include <stdio.h>
#include "dumplings.h"

int main(void) {
  dumplings_Hopper ring[] = {
    {.weight_mg = 250000, .waited_ms = 1000, .is_in_service = true},
    {.weight_mg = 250000, .waited_ms = 2000, .is_in_service = true},
    {.weight_mg = 256000, .waited_ms = 3000, .is_in_service = true},
    {.weight_mg = 120000, .waited_ms = 4000, .is_in_service = true},
  };
  dumplings_BagLimits limits = {.label_mg = 500000, .max_mg = 510000};

  dumplings_BagOrNoBag answer =
    dumplings_pick_emptying((dumplings_HopperSlice){ring, 4}, &limits, 2);
  if (answer.kind != dumplings_BagOrNoBag_ok) {
    if (answer.failed == dumplings_NoBag_nothing_fits) puts("Nothing fits");
    else if (answer.failed == dumplings_NoBag_out_of_service) puts("It's out of service");
    else puts("Bad request");
    return 1;
  }
  for (int i = 0; i < 4; i++) {
    if (answer.ok.gates >> i & 1) printf("Open hopper %d\n", i);
  }
  printf("Expect %d mg over\n", (int)answer.ok.excess_mg);
}
```

    cc -O2 -iquote dist/c dist/emptying.c dist/c/libdumplings.a -pthread -o dist/emptying
    dist/emptying

It opens hoppers 1 and 2, and expects 6000 mg over, though a pick would open 0 and 1 and give
nothing away. Hopper 1 goes because it has waited longer than hopper 0.

These are the rules of emptying a hopper:
- The bag fits, and holds the named hopper's load, which may make a bag by itself.
- No other bag that fits and holds that load would have given away less. Ties go as in a pick.
- The excess is what the opened hoppers weigh, each counted once, less the label weight.
- It refuses what a pick refuses, and then a number that isn't in the ring, with
  `dumplings_NoBag_no_such_hopper`. Next it refuses a hopper that's out of service, loaded or not,
  with `dumplings_NoBag_out_of_service`.
- In every other case it picks a bag if one with that load fits, and otherwise says that nothing
  does, as it does for an empty hopper.

So ask for the bag before you take the hopper out of service. The worst case takes about the time
and memory of a pick's.

## If memory runs out
The three calls above abort the process if memory runs out. `dumplings_try_pick`,
`dumplings_try_advise` and `dumplings_try_pick_emptying` return a status instead.

Each `dumplings_try_` call takes a `dumplings_Heap`, which starts zeroed, and whose `limit` can cap
its memory. A call that runs out returns `dumplings_OUT_OF_MEMORY`, with no answer. Every later call
with that heap returns `dumplings_HEAP_LOST`, even if you lift the limit or free it.
To carry on, free the heap, and then zero it:

```c
dumplings_free_heap(&heap);
heap = (dumplings_Heap){0};
```

That also clears its limit and any allocator of yours, so set those again if you want them. Then
repeat the call. Earlier answers are still good, as they hold none of the heap's memory. Or make a
new heap for each call, as hosts/c/controller.c does.

## The demo
hosts/c has a controller for a simulated ring of 14 hoppers, with made-up dumplings of about 22 g
and the occasional jam, which takes a hopper out of service. It runs an eight-hour shift at one
cycle a second, and reports how much food that gave away.

    cc -O2 -iquote dist/c hosts/c/shift.c hosts/c/controller.c hosts/c/line.c \
      dist/c/dumplings_try.c dist/c/libdumplings.a -pthread -o dist/shift
    dist/shift
    dist/shift 1000 1020 7
    dist/shift 500 510 1 3 6

The arguments are the label weight and the maximum, in grams, a seed, and the portions. Without them
it packs bags of 500 to 510 g, and the report ends:

    Packed 28770 bags of 500 g, 14398.9 kg in all.
    Gave away 13.94 kg, which is 0.48 g a bag or 0.10%. The scales expected 4.82 kg.
    Nothing fitted in 30 cycles.
    Topped up 29 times on advice, and a bag followed 13 times.
    Rejected 0.00 kg to get going again, and 1.04 kg that had thawed.

The portions are the fewest and the most dumplings that the feeder drops into an empty hopper. Give
both or neither, as whole numbers with 1 <= FEWEST <= MOST <= 1000. By default the most is the label
in hundreds of grams, rounded to the nearest with halves going up, and at least 2. The fewest is
half of that, rounded down. The report's first line shows them, as in
`Portions of 2 to 5 dumplings.`

The maximum is a limit on the readings. The scales round down to 0.1 g, so a bag may really weigh up
to 0.1 g more for each hopper opened.

Food that's thrown away is *rejected*, and goes down a chute that's apart from the bag. The
controller rejects any load that has waited over two minutes, since it has thawed.

A cycle in which nothing fits is a *miss*. The controller then asks for advice, and adds one
dumpling to the hopper that's named. Only if no top-up helps does it recover blindly. It then tops
up the lightest hopper, or on every third miss in a row rejects the oldest load to get going again.
The report counts the advised top-ups, and those whose very next cycle packed a bag.

If nothing fits in 60 cycles in a row, which is a minute, the line stops, prints the report so far,
and then gives the reason on standard error. For `dist/shift 10 12`, that's:

    The line stopped with its gates shut: nothing fitted in 60 cycles in a row, with 14 of 14 hoppers in service

The settings may be wrong, or the machine may need attention. Loads that are all alike can also
cause this stop, as when any three are too light and any four too heavy, and then other portions may
help. `dist/shift 600 610 24 4 8` stops that way, but finishes with portions of 3 to 6.

The line also stops at the end of any hour, even the eighth, that rejected over a twentieth of what
it packed. This is the *stop for waste*. It goes by true weights, and counts food that was rejected
for either reason. The report has a row for each finished hour, including that one, and then come
the totals and the reason. For `dist/shift 20 30`, that's:

    The line stopped with its gates shut: in hour 1 it rejected 79.4 kg to pack 15.9 kg

It exits with 1 if the line stops or the report can't be written, and with 2 for bad arguments.

## What's proved
The three lists of rules above, for a pick, for the advice and for emptying a hopper, are proved for
every request. So is that all three calls end without a panic, and use no clock, chance or other
outside state.

The proofs don't cover these:
- **Freshness.** Waits only settle ties, so the library will pack a load of any age. The controller
  has to reject thawed loads before it asks, as the demo's does.
- **The real line.** The readings are trusted, so a scale that reads high can make a light bag, and
  one that reads low can make a bag that really weighs over the maximum. Passing in the right ring,
  and obeying the answer, are up to the controller.
- **Time and memory.** The rules hold for every call that has enough memory.

## What's only tested
Everything in C is only tested, and that includes the whole demo.

For the library, the tests check that:
- A caller in C gets each kind of answer, and the examples above print what they're said to.
- The hardest requests stay within the memory that's given above, and advice for 32 hoppers takes
  under a second. The other times are only measured.
- Wherever memory runs out in the examples, the two lines above let the caller carry on, and nothing
  leaks.

For the controller, an audit watches every gate through whole shifts and through rings that are
awkward on purpose. It times the loads, tries every combination and keeps its own books. The tests
check that:
- Each bag is the best that the ring allowed, by giveaway and then by waits. It really weighs no
  less than its readings, and under 0.1 g more for each hopper opened.
- Only that bag's loads fall into it, and a jammed or empty hopper stays shut.
- A load is rejected as thawed after two minutes, and no sooner. A top-up doesn't make it fresh.
- After a miss, the best hopper is topped up if any would help, without counting on a load that's
  about to thaw. Otherwise the right load is topped up or rejected, on the right miss.
- The line stops on the 60th miss in a row, and after an hour that rejected too much, and not a
  cycle or a milligram sooner.
- The line stops if a pick or the advice doesn't return, or gives an answer that it can't use. It
  says why, and packs and tops up nothing.
- Each refill is within the portions that the report shows, and all the food is accounted for, even
  after a stop.

Advice and the stop for waste would hide some of that, so it's also tested with advice that never
helps, and with that stop turned off.

For the demo, the tests check that:
- Every figure in the report agrees with the audit's, whether the shift finishes or stops.
- The default portions follow their rule for every label. With them, a sample of ordinary bags, from
  199 to 1000 g with 10 g to spare, finish their shift and reject under 0.2% of what they pack.
- Bad arguments, and a report that can't be written, give the right exit status.

## What's checked at run time
The controller checks that each call returned before it reads the answer. It doesn't check the bag
or the named hopper again, and relies on the proofs for that.

## Working on it
`stet prove --thorough` checks the proofs, and `stet test --thorough --scripts` runs the tests.
NOTES.md has the rules that must always hold, and the finer points of the demo.

| Where | What it has |
|-|-|
| dumplings.stet | The three calls, and their claims |
| rules.stet | The terms that those claims use |
| hopper.stet | A hopper, and how waits settle a tie |
| halves.stet | The listing of the weights that each half of a ring can make |
| search.stet, reach.stet | The two ways to meet in the middle of those lists, for a bag and for advice |
| proofs/ | The lemmas |
| The .tests files | The tests in Stet, which also compare each call with a slow model |
| hosts/c/ | The demo: its simulated line, its controller and its report |
| test/ | A script for each subject, which its first comment names, and their helpers |
| test/library/, test/controller/ | The tests in C that those scripts run, and the audit |
