# Reviews

## 2027-01-08, at 563d4af

One small bug was found, in reopening an expired mating. "Day N" counts from the approval of Rex with Fly, which expires on day 120. The limits are the defaults unless a case says otherwise.

### What was tried
- About 5,900 requests and trials in 147 random inbred studbooks, among reports, corrections and changes of limits, against a separate model in exact fractions that tries every outcome. Every share, verdict, reason, outcross mark and suggestion agreed.
- Odd names, dates, numbers, ids and cursors; a stranger; a repeated idempotency key; and 8 to 20 callers racing to request, extend or report.
- A kill while busy, which lost nothing that had been answered, and a data folder behind a link. A second server on the same folder, or a journal that's cut short, is refused at startup.
- Two studbooks of 100,000 dogs, with a limit of 1 GB and up to 40 trials at once. Memory peaked at about 630 MB.
- On the simulated clock, reopening together with renewals, late reports, litters entered by hand, corrections and a clock that's set back.

### Bug: a litter that was entered by hand stops barring a reopening
- **Input.** On day 121 the registrar enters by hand a puppy of Otto and Fly, born on day 63. Extending Rex with Fly by 60 gets 409 `litter_exists`. Otto with Fly is approved that day, and on day 178 her owner reports four puppies born on day 177. She then extends Rex with Fly by 60 again.
- **Right answer.** 409 `litter_exists` still. NOTES.md leaves out only a litter "that was reported in a later mating". It does say that those are known by their sire, but this puppy was never reported, and was born 58 days before Otto's mating was approved.
- **What it did.** 200. The mating is open again, and Rex has a litter and a share of 3/100 for a season whose puppy is already registered.

It's rare, since at the default limits a breeder can only do it from day 176 to day 180.

### For the owner to decide
Each of these was seen. They follow the rules as written, or are gaps that README.md or NOTES.md names, but could hurt a user.

1. **A renewal goes on counting after a late report.** Fly whelps four puppies on day 123. On day 125 her owner asks for Rex again, and the registrar then reports the litter in the expired mating. Rex has two litters and 1/20, where the puppies alone give him one and 1/50, and the renewal can still be extended by 60 days. If she whelped on the day of the renewal, it can even be reopened once it has expired. It can't be told from a real repeat mating, so should the report's reply point it out?
2. **Correcting a sire after a reopening counts a litter twice.** Otto's litter with Fly is reported, born on day 177, and Rex with Fly is reopened. The registrar then corrects the litter's sire to Rex, who again has two litters and 1/20 until the mating is closed. In the other order, the reopening gets `litter_exists`. Should the correction be refused until then?
3. **A reopened mating gets in the way of the dam's later litter.** In that same case, correcting the litter's birthday to day 176 gets 409 "report this birth in the dam's open mating", which is another male's. And her owner can report a second litter born on day 178, a day after the first. Should any later litter bar a reopening?
4. **The registrar's password can't be withdrawn.** After a restart with a new `REGISTRAR_PASSWORD`, only the old one works. A new `REGISTRAR_NAME` doesn't take the role from the old one either. So whoever learns that password can edit the studbook for good.
5. **A smaller litter than expected can take a dog over the limit,** while the births are below `min_births`. Rex sired 20 of 98 recent births, and is at 10%. His great-grandson is approved, with Rex at 9.976%. Two puppies are born, and Rex is at 10.125%. README.md named only a larger litter. Should the requested litter be judged at its worst size too?
6. **Nothing caps outcrosses.** With `outcross_litters` at 1, twenty of Rex's daughters were approved, and took him from 10% to 18.2%. An owner who reports no puppies can also outcross the same dam again.
7. **The ticket's reopening can be refused.** With `max_recent_litters` at 1, a mating whose place was taken on day 125 gets `over_limit`. This is NOTES.md's first open question.
8. **A puppy that's entered with no dam counts beside its mating.** With Rex's puppy entered that way on day 125, the mating is reopened, and he has two litters. Giving the puppy its dam then gets 409 `open_mating`.
9. **An extension can make a clock's slip last.** With `max_recent_litters` at 1, another mating takes Rex's place on day 120, and the clock goes back an hour. The first mating is extended without being judged, so he still has two litters once the clock is right.
10. **A full studbook can be slow.** In test/run.stet's pedigree, with 900 open matings and a limit of 0.05%, a request took 27 s and got 422 `over_cpu`. It doesn't take a tight limit if few births are recent: with none, 100 open matings and 5%, one took 5 s. Other writers wait for a request.
