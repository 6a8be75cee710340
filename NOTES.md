# Notes

## Open questions about the spec
None.

## What must always hold
1. No mating is approved that takes a stud over a limit on litters, or whose litter of the expected size pushes a dog's share of recent births over the limit, unless he was historic or excused when it was approved. That holds even when breeders ask at the same moment, or other open matings later come to nothing. Opening a mating never makes room for another. Reopening an expired mating counts as approving it, here and in rule 10.
2. An ancestor is credited with exactly a half for each puppy, a quarter for each grandpuppy and so on, added up over every line. Nothing is rounded before a decision.
3. An approved mating counts until it's reported or expires, and no litter is counted twice.
4. Once a parent is corrected, every share follows the corrected pedigree.
5. No dog is its own ancestor.
6. Only the registrar changes pedigrees and limits, and only the registrar or a dam's owner requests her matings and reports her litters.
7. A suggested male is one whose mating with that dam would be approved.
8. A breeder can't register puppies born sooner after their approval than `min_gestation_days`.
9. A mating is refused for a dog's share only if some outcome of the open matings would leave him over the limit, and the share that's shown is one that he can really reach.
10. A dog is excused only for a dam who descends from him and may outcross, and a sire who owes him no more than the share limit. Every such approval is marked as an outcross, for good.
11. Neither `historic_after_days` nor `outcross_litters` changes any dog's credit, share or `representation`.
12. A mating is extended at most once, by at most 60 days, and only by the registrar or its dam's owner.
13. An extension never changes a mating's pair, `approved_at` or expected size, nor any other mating.
14. A replaced registrar can do no more than any member.
15. No suggestion is the dam's father, grandfather, son, grandson, brother or half-brother.
16. Correcting a litter's birthday or dam never splits it.

## Other rules
- Every dog needs a date of birth, later than its parents' and no later than today in UTC. Where it isn't known, the registrar estimates it.
- Every registered dog is a birth, including an import or one whose parents are unknown.
- A sire's puppies that have the same birthday and the same dam, or no known dam, are one litter. So a litter that has two sires counts for each.
- Reaching a limit exactly is allowed.
- An overused ancestor's distant descendants may still breed, with a warning, if his part in the litter is itself within the limit. While the registered recent births are below `min_births`, his credit for the litter has to be within the limit of just those of its puppies that go beyond that number. Open matings play no part in this.
- Only his own puppies and matings keep an old dog in use, and not his descendants'. An expired mating doesn't.
- `GET /shares` lists only dogs that have some credit, with `historic=true` too.
- Only registered puppies count against `outcross_litters`, so a mating that expires or comes to nothing uses none up. A dam's litter that has two sires is one litter for her.
- A dog who would only bring a warning isn't excused, even if he's over the limit, so he doesn't make a mating an outcross.
- The share limit binds females too. The limits on litters are only for sires, and count the litters that a male sired himself, not his descendants'.
- One breeder may reserve all of a stud's room, with one mating for each of her dams, and can renew them. The registrar can close them.
- Suggestions are alternatives to the requested sire, judged on the same data as he was. They reserve nothing, so another breeder may use one up first.
- A search for suggestions is cut short once the blocking ancestors that it has ruled out, times the dogs in the studbook, reach 500,000. That takes 50 ancestors among 10,000 dogs, or 5 among 100,000.
- A dam has one open mating at a time.
- Expiry goes by the machine's clock. If that's set back, an expired mating is open again, even if another has taken its place.
- Litters and corrections are facts, so they're recorded even if they put a dog over a limit. Neither they nor new limits withdraw an approval, or change its expiry or expected size. A dog can also go over as other births stop being recent, by a later outcross, or by ceasing to be historic, and his approvals stand then too.
- Both dogs need `can_breed` when a mating is requested or extended. The sire's owner isn't asked.
- A report needs no confirmation. The registrar can mend the studbook after a false one, but approvals given meanwhile stand.
- A reported puppy belongs to its dam's owner, and can't breed until the registrar says so.
- A litter can't be born before the day of its approval, or on a day when the dam already has puppies.
- The refusal of a birthday that's a day from another comes after every other error but a full studbook. If the dam has a litter on each side, it names the earlier.
- Only the registrar can report an expired mating, unless an extension reopens it first.
- A mating that's still open has kept its place, so it's extended whatever the limits now say. An expired one is judged by the present data and limits, at its own expected size. A warning doesn't stop it, and isn't shown.
- `over_limit` on reopening binds the registrar too.
- Gestation is counted in UTC dates, against `min_gestation_days` as it is at the time of the report. If that's more than the approval lasts, with any extension, only the registrar can report puppies.
- A birthday that's too soon gets `too_soon` even if it's also after today, or a day when the dam already has puppies. One before the day of approval gets `born_too_early`.
- While a dam has an open mating, a new litter of hers that was born on or after the day of its approval can only be entered by reporting it. That goes for corrections too.
- Sending a litter's present birthday or dam isn't a change. Unless one of them changes, the reply lists only the puppies that had the named dog's sire.
- A mating keeps the sire and dam that were approved, even if its puppies' parents are corrected. It belongs to whoever owns the dam now.
- Until a mating is reported, even an expired one, its sire and dam can't be given another sex, or a birthday after the day of its approval. The registrar closes the mating first.
- Anyone may join and read pedigrees, shares and limits. An account can't be deleted, or its password changed.
- Saved data that has several registrars keeps them all, until a start under a new name.
- The quotas are 100,000 dogs, 1,000 matings for one dam, 50 puppies in a report and 200 characters in a name. The registrar can request matings beyond a dam's quota, so trials and suggestions ignore it.
