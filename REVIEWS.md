# Reviews

## 2027-01-06, at d171d47
No bug was found.

### What was tried
Everything was called from C, against the released archive.
- **Answers.** The pick, emptying and the advice agreed with a separate model on 400,000 rings of 0
  to 40 hoppers, on four threads at once. The rings had planted bags, many ties in weight and wait,
  empty and jammed hoppers, and the extremes of each number. No call changed the caller's ring.
- **The largest rings.** With 40 hoppers, the slowest pick took 117 ms, emptying 91 ms (with each
  hopper named in turn) and the advice 681 ms. With 32, the advice took 41 ms. Each kept within the
  memory that README.md gives, and a process that mixed all three reached 85 MiB.
- **A lack of memory.** Each allocation of a 40-hopper call was failed in turn, for all three calls.
  Each reported it and leaked nothing. They also ran on a 16 KB stack.
- **Emptying on the usual shift.** A bag existed for 99.2% of the hoppers in service, over every
  cycle, and gave away about 0.4 g more than a pick, as the ticket expects.
- **The demo.** Of 144 shifts with various limits, 50 stopped, and the other 94 printed reports that
  add up. Eleven shifts, some with extreme limits, ran clean under the address and undefined-behavior
  sanitizers. Bad arguments were refused, and README.md's three examples gave the answers it shows.

### Gaps for the owner to decide
These all follow the written rules, but could hurt. Bags are 500 to 510 g unless a case gives others.

1. **The library will pack a thawed load.** Three loads of 250 g have waited an hour, 1 s and 1 s. A
   pick opens hoppers 0 and 1, and so does emptying hopper 1, since the oldest load wins a tie. Only
   the demo's controller rejects loads after two minutes, so any other controller has to do that
   itself. Should the library take a longest allowed wait?
2. **A scale that reads high can make a light bag.** NOTES.md allows for an empty scale that drifts
   below zero, but one that drifts above counts as a load. The readings are 0.1, 499.9, 250 and
   250 g, and the waits are 600, 0, 9 and 9 s. A pick opens hoppers 0 and 1, with no excess. If
   hopper 0 is really empty, that bag holds 499.9 g, though 2 and 3 would have made 500 g. The demo's
   scales never read high. Should a very small reading count as empty, or is that the controller's job?
3. **A line that packs a bag at least once a minute can waste food all shift, and exit with 0.**
   `shift 250 255 83` rejects 436 kg to pack 2207 kg, and `shift 20 30` rejects 646 kg to pack
   140 kg. The report shows it, but only at the end. Should waste stop the line too?
4. **A hopper that's already out of service can't be emptied into a bag.** With two loads of 250 g
   and hopper 0 out of service, emptying hopper 0 says that nothing fits, just as if no weight had
   fitted. A controller that takes a hopper out of service first would throw the load away every
   time, with no hint why. NOTES.md has the open question. If the rule stays, should it get a reason
   of its own?

## 2027-01-06, at 1ea81ca
No bug was found. This review looked where the one above didn't.

### What was tried
Everything was called from C or C++, against the released archive.
- **Changing one thing,** on 200,000 rings of 0 to 40 hoppers. Shuffling a ring kept the bag's excess
  and waits. So did raising the maximum as far as it goes, or lowering it to the bag's weight, and
  1 mg less gave no bag. Scaling the weights up to the largest allowed, and shifting waits that lay
  around 2^31 or just under 2^32 ms, opened the same hoppers.
- **The calls against each other,** on the same rings. Emptying never beat the pick, and matched it
  for each hopper that the pick opened. The advice agreed with topping up each hopper and emptying it.
- **What C passes in.** Those rings had junk in their padding, and lay in read-only memory against
  an unreadable page. Null slices of size 0 got the right answers, and hopper numbers such as 256,
  2^32 and -2^63 were refused. Valgrind found nothing on 1,000 of the rings.
- **Other builds of the caller.** Nine passed on 3,000 of the rings, among them C99, C++, a static
  link, link-time optimization and short enums. The header refuses to compile with packed structs.
- **Long use.** In 900 mixed calls on large 40-hopper rings, peak memory stayed at 86 MiB from the
  300th call on. That held for the plain calls, and for the `try` calls with one heap or a new one
  each time. The slowest pick took 116 ms, emptying 87 ms and the advice 737 ms.
- **The controller for 60 simulated days,** which takes its clock past 2^32 ms. It packed 5.2 million
  bags with no stop and none light, rejected thawed loads on time, and its books balanced to the mg.
- **The demo on ordinary bag sizes,** in over 2,000 shifts with labels from 199 to 1000 g, and ranges
  10 or 25 g wide. None of 1,000 seeds stopped the usual shift. Three other shifts stopped (gap 5).
- **The advice's skipping of empty hoppers,** which README.md names. With loads of 0 and 250 g, bags
  of 20 to 30 g and a sample of 22 g, it says that no top-up helps. That only matters where one
  dumpling makes a bag.

### More gaps for the owner to decide
These follow the written rules too, and are numbered on from those above.

5. **Blind recovery can keep a healthy line stuck until it stops.** `shift 600 610 24` packs a bag in
   over 99% of its cycles for seven hours, and then stops for 60 misses with all 14 hoppers in
   service. Nearly every load is 160 to 190 g, so three are too light and four too heavy. Seven times in
   that minute a reject makes room for a load of 90 to 115 g, and each time the next top-ups go into
   that load, as the lightest, and bring it toward the rest. README.md says that such a stop means
   wrong settings or a machine that needs attention. Yet the other 199 of seeds 1 to 200 finish, and
   this line packs again 25 cycles after a restart. `shift 200 210` also stops, with seeds 6 and 27.
   Should recovery try something else when the loads are all alike?
6. **One gram more on the label can multiply the demo's waste.** `shift 199 209` packs 26,562 bags and
   rejects 5 kg, while `shift 200 210` packs 19,187 and rejects 121 kg. `shift 399 409` gives away
   20 kg, and `shift 400 410` gives away 42 kg. The simulated feeder's portions step up at each 200 g
   of label, which README.md and NOTES.md don't say, so a supervisor would blame the bag size or the
   picker. Should the portion be a setting, or be shown in the report?
7. **Bags that really weigh over the maximum aren't reported.** README.md says that they can happen,
   and they do: 12 on the usual shift, the heaviest at 510.29 g, and 362 with `shift 1000 1001`. If the
   line rejects heavy bags further on, that's waste which the report leaves out. Should it count them?
8. **A controller that keeps one heap doesn't recover from a lack of memory.** Call
   `dumplings_try_pick` with the heap's `limit` at 1, and then lift the limit. The next call gives
   `dumplings_HEAP_LOST`, and so does one after `dumplings_free_heap`. Zeroing the heap cures it. The
   demo makes a new heap for each call, but README.md doesn't say that this matters. Should it?
