# Reviews

## 2027-01-06, at d171d47
No bug was found.

### What was tried
Everything was called from C, against the released archive.
- **Answers.** The pick, emptying and the advice agreed with a separate model on 400,000 rings of 0
  to 40 hoppers, on four threads at once. The rings had planted bags, many ties in weight and wait,
  empty and jammed hoppers, and the extremes of each number. No call changed the caller's ring.
- **The largest rings.** With 40 hoppers, the slowest pick took 117 ms, emptying 91 ms (with each
  hopper named in turn) and the advice 681 ms. With 32, the advice took 41 ms. Each kept within the
  memory that README.md gives, and a process that mixed all three reached 85 MiB.
- **A lack of memory.** Each allocation of a 40-hopper call was failed in turn, for all three calls.
  Each reported it and leaked nothing. They also ran on a 16 KB stack.
- **Emptying on the usual shift.** A bag existed for 99.2% of the hoppers in service, over every
  cycle, and gave away about 0.4 g more than a pick, as the ticket expects.
- **The demo.** Of 144 shifts with various limits, 50 stopped, and the other 94 printed reports that
  add up. Eleven shifts, some with extreme limits, ran clean under the address and undefined-behavior
  sanitizers. Bad arguments were refused, and README.md's three examples gave the answers it shows.

### Gaps for the owner to decide
These all follow the written rules, but could hurt. Bags are 500 to 510 g unless a case gives others.

1. **The library will pack a thawed load.** Three loads of 250 g have waited an hour, 1 s and 1 s. A
   pick opens hoppers 0 and 1, and so does emptying hopper 1, since the oldest load wins a tie. Only
   the demo's controller rejects loads after two minutes, so any other controller has to do that
   itself. Should the library take a longest allowed wait?
2. **A scale that reads high can make a light bag.** NOTES.md allows for an empty scale that drifts
   below zero, but one that drifts above counts as a load. The readings are 0.1, 499.9, 250 and
   250 g, and the waits are 600, 0, 9 and 9 s. A pick opens hoppers 0 and 1, with no excess. If
   hopper 0 is really empty, that bag holds 499.9 g, though 2 and 3 would have made 500 g. The demo's
   scales never read high. Should a very small reading count as empty, or is that the controller's job?
3. **A line that packs a bag at least once a minute can waste food all shift, and exit with 0.**
   `shift 250 255 83` rejects 436 kg to pack 2207 kg, and `shift 20 30` rejects 646 kg to pack
   140 kg. The report shows it, but only at the end. Should waste stop the line too?
4. **A hopper that's already out of service can't be emptied into a bag.** With two loads of 250 g
   and hopper 0 out of service, emptying hopper 0 says that nothing fits, just as if no weight had
   fitted. A controller that takes a hopper out of service first would throw the load away every
   time, with no hint why. NOTES.md has the open question. If the rule stays, should it get a reason
   of its own?
