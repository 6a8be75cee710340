# Reviews

## 2027-01-08, at 563d4af

One small bug was found, in reopening an expired mating. "Day N" counts from the approval of Rex with Fly, which expires on day 120. The limits are the defaults unless a case says otherwise.

### What was tried
- About 5,900 requests and trials in 147 random inbred studbooks, among reports, corrections and changes of limits, against a separate model in exact fractions that tries every outcome. Every share, verdict, reason, outcross mark and suggestion agreed.
- Odd names, dates, numbers, ids and cursors; a stranger; a repeated idempotency key; and 8 to 20 callers racing to request, extend or report.
- A kill while busy, which lost nothing that had been answered, and a data folder behind a link. A second server on the same folder, or a journal that's cut short, is refused at startup.
- Two studbooks of 100,000 dogs, with a limit of 1 GB and up to 40 trials at once. Memory peaked at about 630 MB.
- On the simulated clock, reopening together with renewals, late reports, litters entered by hand, corrections and a clock that's set back.

### Bug: a litter that was entered by hand stops barring a reopening
- **Input.** On day 121 the registrar enters by hand a puppy of Otto and Fly, born on day 63. Extending Rex with Fly by 60 gets 409 `litter_exists`. Otto with Fly is approved that day, and on day 178 her owner reports four puppies born on day 177. She then extends Rex with Fly by 60 again.
- **Right answer.** 409 `litter_exists` still. NOTES.md leaves out only a litter "that was reported in a later mating". It does say that those are known by their sire, but this puppy was never reported, and was born 58 days before Otto's mating was approved.
- **What it did.** 200. The mating is open again, and Rex has a litter and a share of 3/100 for a season whose puppy is already registered.

It's rare, since at the default limits a breeder can only do it from day 176 to day 180.

### For the owner to decide
Each of these was seen. They follow the rules as written, or are gaps that README.md or NOTES.md names, but could hurt a user.

1. **A renewal goes on counting after a late report.** Fly whelps four puppies on day 123. On day 125 her owner asks for Rex again, and the registrar then reports the litter in the expired mating. Rex has two litters and 1/20, where the puppies alone give him one and 1/50, and the renewal can still be extended by 60 days. If she whelped on the day of the renewal, it can even be reopened once it has expired. It can't be told from a real repeat mating, so should the report's reply point it out?
2. **Correcting a sire after a reopening counts a litter twice.** Otto's litter with Fly is reported, born on day 177, and Rex with Fly is reopened. The registrar then corrects the litter's sire to Rex, who again has two litters and 1/20 until the mating is closed. In the other order, the reopening gets `litter_exists`. Should the correction be refused until then?
3. **A reopened mating gets in the way of the dam's later litter.** In that same case, correcting the litter's birthday to day 176 gets 409 "report this birth in the dam's open mating", which is another male's. And her owner can report a second litter born on day 178, a day after the first. Should any later litter bar a reopening?
4. **The registrar's password can't be withdrawn.** After a restart with a new `REGISTRAR_PASSWORD`, only the old one works. A new `REGISTRAR_NAME` doesn't take the role from the old one either. So whoever learns that password can edit the studbook for good.
5. **A smaller litter than expected can take a dog over the limit,** while the births are below `min_births`. Rex sired 20 of 98 recent births, and is at 10%. His great-grandson is approved, with Rex at 9.976%. Two puppies are born, and Rex is at 10.125%. README.md named only a larger litter. Should the requested litter be judged at its worst size too?
6. **Nothing caps outcrosses.** With `outcross_litters` at 1, twenty of Rex's daughters were approved, and took him from 10% to 18.2%. An owner who reports no puppies can also outcross the same dam again.
7. **The ticket's reopening can be refused.** With `max_recent_litters` at 1, a mating whose place was taken on day 125 gets `over_limit`. This is NOTES.md's first open question.
8. **A puppy that's entered with no dam counts beside its mating.** With Rex's puppy entered that way on day 125, the mating is reopened, and he has two litters. Giving the puppy its dam then gets 409 `open_mating`.
9. **An extension can make a clock's slip last.** With `max_recent_litters` at 1, another mating takes Rex's place on day 120, and the clock goes back an hour. The first mating is extended without being judged, so he still has two litters once the clock is right.
10. **A full studbook can be slow.** In test/run.stet's pedigree, with 900 open matings and a limit of 0.05%, a request took 27 s and got 422 `over_cpu`. It doesn't take a tight limit if few births are recent: with none, 100 open matings and 5%, one took 5 s. Other writers wait for a request.

## 2027-01-08, a second review, at 55fb8cc

One small bug was found, in correcting a litter. This review looked where the first didn't, so that one's findings stand. Everything was run on the built server, at the default limits unless a case says otherwise.

### What was tried
- 670 requests in six drawn closed breeds, of 4,900 to 72,000 dogs and up to 150 years, with up to 95 open matings and changing limits. A separate exact model agreed on every verdict and suggestion, and on which 50 reasons are shown and their order. No search was cut short, and no request took over 0.2 s.
- Data that three earlier releases saved (e0a4695, 13f522c and e6624c8), after a clean stop and after a kill. It was all kept, with the right defaults. Going back to an earlier release is then refused, and harms nothing.
- 800 races between different routes: two corrections that would make a cycle, a request against its sire's removal or change of sex, and a report against the dam's sale.
- Data files that can't grow. A write gets 507, reads go on, and nothing that had been answered is lost.
- 100,000 dogs with names of 200 characters, in 50 or 125 generations, with a limit of 1 GB. With 20 to 300 reads at once, some are held off, and the server stays up.
- Searching in several scripts, paging through 12,000 matings, the quotas, misspelled fields, an idempotency key from another member or after logout, and README.md's examples.
- Correcting unusual litters, and undoing a correction.

### Bug: correcting a litter that has two sires leaves some of its puppies behind
- **Input.** `outcross_litters` is 2. Champ sired 30 of the 100 recent births. Another four are the only litter of his daughter Fly, entered as Rex's and born on 2026-06-01. The registrar corrects one puppy's sire to Otto. Max, who's unrelated, gets `warn` with Fly. The registrar then sends `{"born":"2026-06-02"}` to `PATCH /dogs/:id/litter`, for one of Rex's three.
- **Right answer.** All four get the new birthday, and Fly can still outcross. README.md says that the route corrects "the dog and its littermates", and NOTES.md that "a dam's litter that has two sires is one litter for her". A correction of `sire` could fairly leave Otto's puppy alone, but littermates share their birthday and dam.
- **What it did.** 200, listing three puppies. Otto's keeps the old birthday, so Fly now has two litters, and Max with Fly gets 409 `over_limit`, with no suggestions. The same happens if the fourth puppy's sire is unknown. Correcting `dam` to Gem also moves only three, so Fly keeps a share of 1/200 and Gem gets 3/200, where 0 and 1/50 are right.

A registrar who notices can mend it, by sending the same correction for the puppy that was left.

### For the owner to decide
Each of these was seen, and follows the rules as written. The numbers go on from the first review's.

11. **A dam's own brother can be the first suggestion.** Fly is of an unused line, so her full brother was listed first and her father third, both as `allow`, ahead of Otto, who's unrelated. In the drawn breeds, 11 of 427 lists had a brother or half-brother. An overused dog's daughter was also approved with her mother's son, and that was marked as an outcross. Should close kin be left out, or pointed out?
12. **One breeder can shut others out of a stud who isn't hers.** With no recent births, three requests took all of Rex's room. His own owner then got 409, and `GET /matings` showed her none of them. One false report of 50 puppies, with `min_gestation_days` at 0 to save the wait, took him to 25% and barred his son too. The registrar has to delete those one by one. Should a stud's owner see his matings, or agree to them?
13. **A stud who's entered twice has his limits twice.** A second Rex, with the same name, birthday and owner, was accepted, suggested in place of the first, and approved. Once that mating is closed with no puppies, deleting the copy still gets 409 `has_matings`. Should a duplicate be pointed out, or be removable then?
14. **Clearing a litter's only known parent can't be undone the same way.** Rex has six puppies with no known dam. `{"sire":null}` to the litter's route clears all six, but setting Rex again restores just one, so his share is 1/200 where it was 3/100.
15. **A litter that's born across midnight counts as two,** if each puppy is entered with its true date. With `max_lifetime_litters` at 2, that one whelping got Rex's next request refused. Should a dam's puppies that are a day apart be one litter?
16. **A request that's a day late can count a litter twice.** Fly whelped four puppies the day before her approval. Even the registrar's report gets `born_too_early`. Entering them by hand works, but leaves the mating open, so Rex has two litters and 1/20, where one and 1/50 are right.
17. **Members' names can look the same.** Strangers joined as "registrаr", with a Cyrillic а, and as "ａｎｎ" beside "ann". `GET /members` gives the registrar only a name to know a breeder by, so a dam could be given to the wrong one.
18. **A refusal can read "Rex would have 10% of recent births, and the limit is 10%",** though reaching a limit is allowed. One very distant descendant took him to 655361/6553600, which only `exact` shows. Should that figure be rounded up?
