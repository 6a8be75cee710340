# Notes

## Open questions about the spec
None.

## What must always hold
1. No mating is approved that takes a stud over a limit on litters, or whose litter of the expected size pushes a dog's share of recent births over the limit, unless he was historic or excused when it was approved. That holds even when breeders ask at the same moment, or other open matings later come to nothing. Opening a mating never makes room for another. Reopening an expired mating counts as approving it, here and in rule 10.
2. An ancestor is credited with exactly a half for each puppy, a quarter for each grandpuppy and so on, added up over every line. Nothing is rounded before a decision, and no credit, share or `representation` depends on `historic_after_days` or `outcross_litters`.
3. An approved mating counts until it's reported or expires, and no litter is counted twice.
4. Once a parent is corrected, every share follows the corrected pedigree.
5. No dog is its own ancestor.
6. Only the registrar changes pedigrees and limits, and only the registrar or a dam's owner requests, extends and reports her matings. A replaced registrar can do no more than any member.
7. A suggested male is one whose mating with that dam would be approved, and is never her father, grandfather, son, grandson, brother or half-brother.
8. A breeder can't register puppies born sooner after their approval than `min_gestation_days`.
9. A mating is refused for a dog's share only if some outcome of the open matings would leave him over the limit, and the share that's shown is one that he can really reach.
10. A dog is excused only for a dam who descends from him and may outcross, and a sire who owes him no more than the share limit. Every such approval is marked as an outcross, for good.
11. A mating is extended at most once, by at most 60 days. Nothing changes its pair, `approved_at` or expected size, and extending it changes no other mating.
12. Correcting a litter's birthday or dam never splits it.

## Other rules

### Dogs and litters
- Every registered dog is a birth, even an import or one whose parents are unknown. So each needs a birthday, later than its parents' and no later than today in UTC, which the registrar may have to estimate.
- A sire's puppies that have the same birthday and the same dam, or no known dam, are one litter. So a litter that has two sires counts for each of them, and once for its dam.
- Until a mating is reported, even an expired one, its sire and dam can't be given another sex, or a birthday after the day of its approval.
- Sending a litter's present birthday or dam isn't a change, so the reply then lists only the puppies that had the named dog's sire.
- The refusal of a birthday that's a day from another comes after every other error but a full studbook. If the dam has a litter on each side, it names the earlier.

### Verdicts and suggestions
- Reaching a limit exactly is allowed. The share limit binds females too, but the limits on litters count only those that a male sired himself.
- An overused ancestor's distant descendants may still breed, with a warning, if his part in the litter is itself within the limit, whatever matings are open. He then isn't excused, so he doesn't make the mating an outcross.
- Suggestions are judged on the same data as the requested sire, and reserve nothing. A search for them is cut short once the blocking ancestors that it has ruled out, times the dogs in the studbook, reach 500,000.
- `GET /shares` lists only dogs that have some credit, historic or not.

### Approvals
- A request needs two dogs that have `can_breed`, and a dam who has no open mating. The sire's owner isn't asked, so one breeder's dams may take all of his room, until the registrar closes their matings.
- An approval stands, with its expiry, whatever later happens to the limits, the pedigrees or the shares. It belongs to whoever owns the dam now.
- An open mating is extended whatever the limits now say. An expired one is judged by the present data and limits, even for the registrar, and a warning neither stops it nor is shown.
- Expiry goes by the machine's clock. If that's set back, an expired mating is open again, even if another has taken its place.

### Reports
- Litters and corrections are facts, so they're recorded even if they put a dog over a limit.
- A reported litter can't be born before the day of its approval (`born_too_early`), too soon after it (`too_soon`), on a day when the dam already has puppies, or after today. The first two errors come before the others.
- Gestation is counted in UTC dates, against `min_gestation_days` as it is at the time of the report. If that outlasts the approval, only the registrar can report puppies.
- While a dam has an open mating, a new litter of hers that was born on or after the day of its approval can only come from reporting that mating, and not from an entry or a correction.

### Accounts and quotas
- An account can't be deleted, or its password changed. Saved data that has several registrars keeps them all, until a start under a new name.
- The quotas are 100,000 dogs, 1,000 matings for one dam, 50 puppies in a report and 200 characters in a name. The registrar can request matings beyond a dam's quota, so trials and suggestions ignore it.
