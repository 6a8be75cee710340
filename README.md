# Popular Sire Limits

An HTTP service that caps how much one stud dog may contribute to a rare breed. The registrar keeps the pedigrees and sets the limits. Breeders request matings and later report the litters. The service allows, warns or refuses, names the overused ancestors, and suggests eligible males from less represented lines.

A dog's **share** is its credit for recent births divided by their number. It's credited with half of each puppy, a quarter of each grandpuppy and so on, added up over every line. An approved mating counts as a litter of the expected size until it's reported or expires.

A verdict judges each ancestor by the highest share that he can reach. In any one **outcome**, the requested litter has its expected size, and each open mating gives from no puppies up to its own expected size. Those puppies count in both his credit and the births. Each ancestor has his own worst outcome, and since an open mating may come to nothing, it never makes room for another.

## Running it

    stet build
    REGISTRAR_NAME=registrar REGISTRAR_PASSWORD='a long password' tmp/main

It listens on `HOST`:`PORT` (127.0.0.1:8080), and keeps its data in the folder `DATA` (data). A full studbook should have 1 GB of memory. In another shell:

```sh
api() { curl -s "127.0.0.1:8080$2" -X "$1" -H "Authorization: Bearer $token" ${3:+--json} ${3:+"$3"}; }
pick() { sed "s/.*\"$1\":\"\([^\"]*\)\".*/\1/"; }
dog() { api POST /dogs "{\"can_breed\":true,$1}" | pick id; }

token=$(curl -s 127.0.0.1:8080/login --json '{"name":"registrar","password":"a long password"}' | pick token)
api PATCH /limits '{"max_share_percent":4}'
champ=$(dog '"name":"Champ","sex":"male","born":"2015-04-01"')
son=$(dog '"name":"Junior","sex":"male","born":"2019-04-01","sire":"'$champ'"')
otto=$(dog '"name":"Otto","sex":"male","born":"2019-06-01"')
fly=$(dog '"name":"Fly","sex":"female","born":"2021-02-01"')
gem=$(dog '"name":"Gem","sex":"female","born":"2021-03-01"')

mating=$(api POST /matings '{"sire":"'$champ'","dam":"'$fly'"}' | pick id)

# Refused: "Champ would have 4.5% of recent births, and the limit is 4%." Otto is suggested.
api POST /matings '{"sire":"'$son'","dam":"'$gem'"}'

# Fly comes into season late, so her approval gets 30 more days.
api POST /matings/$mating/extend '{"days":30}'

# Only one puppy is born, so Champ's share falls from 3/100 to 1/200.
api POST /matings/$mating/litter '{"born":"'$(date -u +%F)'","puppies":[{"name":"Pip","sex":"male"}]}'
api GET /shares/$champ
```

## Replacing the registrar

Starting with a `REGISTRAR_NAME` that no account has makes that new account the only registrar. Every earlier registrar becomes an ordinary member, also for tokens that were already given out. **Starting with an existing account's name changes nothing,** even with a new password, and names ignore case.

So if the registrar's password leaks:
1. Restart with a new password, and a name that isn't in `GET /members`.
2. Log in under that name, and check in `GET /members` that only it has `role` 1. If someone has joined under the name, or the password is too short or too common, the service still starts, with the old registrar.
3. Check the limits, pedigrees, owners and matings, since whatever was changed meanwhile stays.

The leaked password still opens the old account, as a member's, so give any dams that it owns to another.

## Setting up a closed breed

In a closed breed, every dog owes a large part to a few founders, so the default limits may refuse every mating. Many dams also descend from an overused dog, which can leave them with no eligible mate. Two settings deal with that, and both start off.

```sh
# 1. Clear can_breed on each dog that's dead or retired, or he'll never be historic.
api PATCH /dogs/$champ '{"can_breed":false}'

# 2. Set aside dogs born at least 15 years ago, and let each dam outcross for her first litter.
api PATCH /limits '{"historic_after_days":5475,"outcross_litters":1}'

# 3. See whom the share limit still binds, and choose max_share_percent for those dogs.
api GET '/shares?historic=false'
```

In the owner's three drawn breeds, each of 42 years and about 5,000 dogs, those values gave a mate to every dam who had never bred.

A dog of either sex is **historic** if he was born at least `historic_after_days` ago, unless he has `can_breed`, is a parent of a recent birth or is in an open mating. That's worked out afresh for each request. He keeps his share, but the limit doesn't bind him: he's in no reason, and his `is_over_share_limit` is false. His relatives are each judged for themselves.

A dam may **outcross** while she has had fewer than `outcross_litters` litters in her life, of any kind. Her registered puppies that share a birthday are one litter. A dog whose share would refuse her mating is then **excused** if he's one of her ancestors, and the sire owes him no more than `max_share_percent`. A male owes all to himself, half to a parent and so on, over every line. An excused dog's reason becomes a warning. The dam herself is never excused, nor is a limit on litters, and any dog who isn't excused still refuses the mating.

**Outcrosses can raise an overused dog's share,** or take a dog over the limit, since they count like any other mating. His daughter's puppies still owe him a quarter, and each of his daughters may outcross. So keep `outcross_litters` low, and watch his share.

## Entering and correcting litters

**A litter has one birthday,** even if it's born across midnight. An otherwise valid entry, correction or report that would leave a puppy born exactly one day before or after another of its known dam's gets 409 `litter_exists`, with the other birthday in the message, and changes nothing. Birthdays further apart are separate litters.

That only applies to a puppy that's new, or whose birthday or dam changes. So a litter that's already saved under two birthdays counts as two, until the registrar sends one of those birthdays to `PATCH /dogs/:id/litter` for a puppy that has the other.

In `PATCH /dogs/:id/litter`, a change of `born` or `dam` applies to all of that dam's puppies with that birthday, whatever their sires, and the reply lists them all. A change of `sire` applies only to those that have the named dog's sire. If any puppy can't be corrected, none is. Where the dam is unknown, the litter is the sire's puppies with that birthday and no known dam, and a dog with no known parent is corrected alone.

## Extending an approval

A mating can be extended once, by 1 to 60 days from its old expiry. One that has expired is then open again. Gestation still counts from the day of the original approval. A mating that can't be extended is left as it was, and gets 409 with the first of these codes that applies:

| Code | Why |
|-|-|
| `already_reported` | It has been reported, even with no puppies |
| `already_extended` | It has been extended before, by anyone |
| `expired` | Its new expiry wouldn't be in the future |
| `cannot_breed` | Its sire or dam no longer has `can_breed` |
| `open_mating` | Its dam has another open mating |
| `litter_exists` | It has expired, and its dam has a puppy born on or after the day of its approval, by any sire, however it was entered |
| `over_limit` | It has expired, and the limits would now refuse a litter of its expected size, or would allow it only as an outcross, which it wasn't approved as |

An expired mating holds no place, so it's safest to extend one while it's open. The registrar can still report the litter of one that gets `over_limit`.

## Routes

| Route | Who | What |
|-|-|-|
| `POST /join`, `POST /login` | anyone | Takes `name` and `password`, and returns the member's `id` and a bearer `token` |
| `POST /logout` | members | Ends the session |
| `GET /members` | registrar | Lists the members |
| `POST /dogs` | registrar | Takes `name`, `sex` and `born`, and optionally `sire`, `dam`, `owner` (a member's id) and `can_breed` (false if left out) |
| `GET /dogs?name=`, `GET /dogs/:id` | members | Lists dogs by the start of their names, or shows one |
| `PATCH /dogs/:id` | registrar | Corrects any field. A null parent is an unknown one |
| `PATCH /dogs/:id/litter` | registrar | Corrects `sire`, `dam` or `born` for the dog and its littermates |
| `DELETE /dogs/:id` | registrar | Removes a dog that has no puppies or matings |
| `GET /limits`, `PATCH /limits` | members, registrar | Shows or sets the limits below |
| `GET /shares?limit=&historic=`, `GET /shares/:id` | members | Shows the most used dogs, or one dog's share, litters and `is_historic`. `historic=true` or `false` lists only the historic dogs, or only the others |
| `GET /trial-mating?sire=&dam=` | members | Returns a decision, and reserves nothing |
| `POST /matings` | dam's owner, registrar | Takes `sire` and `dam`. Returns a decision: 201 with the `mating`, or 409 `over_limit` |
| `GET /matings`, `GET /matings/:id` | dam's owner, registrar | Shows matings, which are `open`, `reported` or `expired`. A mating's `outcross` is true, for good, if its approval excused any dog. Its `extended_days` is 0 until it's extended |
| `POST /matings/:id/extend` | dam's owner, registrar | Takes `days`, from 1 to 60, moves `expires_at` that much later, and returns the mating |
| `POST /matings/:id/litter` | dam's owner, registrar | Takes `born` and `puppies`, each with a `name` and `sex`, and registers them. `{"puppies":[]}` closes a mating that came to nothing |
| `GET /healthz` | anyone | Says that the service is up |

A list has `items` and `next`, which is the following page's `?from=`. An error has a code in `error`, and a `message`. A decision has:
- `verdict`: `allow`, `warn` or `refuse`. A warning still approves the mating.
- `reasons`: each names a dog and the limit that it would be near or over, gravest first. Its `share_after` is the one that was judged, from that dog's worst outcome, where `share_now` has every open mating at its expected size. Its `outcross` is true only for an excused dog. There are at most 50, and `reasons_left_out` counts the rest.
- `suggestions`: up to five males that wouldn't be refused for this dam, lowest `representation` first. That's a male's own share in percent, plus half of each parent's, a quarter of each grandparent's and so on. Unless the mating is refused, only males below the requested sire are listed.
- `suggestions_cut_short`: true if the search stopped early, because many males were blocked by different ancestors. Those listed are still the best, but others may be eligible too.

The dam's **close kin** are never suggested. By the present pedigree, those are her father, grandfathers, sons and grandsons, and any male who shares a known parent with her. Other kin, such as an uncle or a cousin, may be suggested. Verdicts go only by the limits, so a mating with close kin can still be requested and approved.

| Limit | Default | Meaning |
|-|-|-|
| `max_share_percent` | 10 | Any one dog's share of recent births, to two decimal places |
| `max_recent_litters`, `max_lifetime_litters` | 5, 10 | Litters that one male may sire |
| `recent_days` | 1825 | How many days a birth is recent for, counting its own |
| `warn_at_percent_of_limit` | 80 | How near a limit a warning starts |
| `min_births` | 100 | Shares are taken of at least this many births |
| `expected_litter_size` | 6 | How many births an open mating counts as |
| `approval_days` | 120 | How long a breeder has to report the litter |
| `min_gestation_days` | 56 | The fewest days, from 0 to 365, between the day of approval and a birth that a breeder reports. An earlier one gets 409 `too_soon`, and the registrar can report it |
| `historic_after_days` | null (off) | The age in days, from 1 to 36,500, at which a dog who's no longer in use is historic |
| `outcross_litters` | 0 (off) | A dam may outcross until she has had this many litters, up to 20 |

Reports are otherwise trusted, and count at once. The service can't tell whether one is true, so a breeder who waits can still invent a litter, and she can hide one by reporting no puppies, which also leaves her dam free to outcross again.

NOTES.md has the finer rules.

## What's proved and what's tested

The proofs take the store library's word for what it does, the sign-in's word for who is calling, and the machine's word for the time. They cover calls that finish, so it's only tested that a valid request doesn't crash. A number below points to a rule in NOTES.md, but only the part of it that's stated here is proved.

**Proved of every route,** including one that's added later:
- A new mating is only saved if its verdict at that moment isn't a refusal, and only one is saved at a time (1). It has the registrar's expected size and expiry, and is marked as an outcross exactly if its verdict excused a dog (10).
- A mating is never removed, and its pair, `approved_at`, expected size and `outcross` never change (10, 11). It's reported at most once (3).
- Its expiry moves at most once, by the 1 to 60 days in `extended_days`, and that leaves it open (11). No other mating, dog or limit changes with it (11).
- An expired mating is judged again, at its own expected size, before it's reopened. That verdict can't be a refusal (1), and can only excuse a dog if the mating is already marked as an outcross (10).
- A mating isn't reopened if its dam has a puppy born on or after the day of its approval (3).
- If no dam has two open matings, no change gives one a second.
- No puppy that's new, or whose birthday or dam changes, is left born exactly a day from another of its known dam's (3).
- No dog is its own ancestor, or has a parent that's missing, of the wrong sex or no older than it is (5). A mating's sire and dam are in the studbook, and are a male and a female until it's reported. Each change keeps these true, which says nothing of data that was saved before a rule was added.
- Only the registrar corrects or removes a dog, changes the limits or reports an expired mating. Only the registrar or the dam's owner records a mating, its extension or its report (6).
- The only dogs that a breeder adds are the puppies of a mating that she's reporting, and as many as she reports (6). They have its sire and dam, are born at least `min_gestation_days` after the day of its approval (8), belong to her and can't breed.

**Proved of the code that counts and decides,** but not of the routes that call it:
- The counts are those of the stored data at that moment. Each dog is one birth, under the parents that it has now, and each mating that's neither reported nor expired is one litter of its expected size. So they follow every correction, report and expiry (3, 4).
- Each dog's credit is exactly half of its own recent and expected puppies, plus half of each of its offspring's credit (2), whether or not any dog is historic or excused. A sire's litters are counted correctly, and so are a dam's.
- A dog is historic exactly when he's old enough, can't breed, and is a parent of no recent birth and in no open mating.
- A male and a female that can breed get a verdict, unless she has an open mating. It's a refusal exactly when he has used up a limit on litters, or the litter would overuse a dog who isn't excused.
- A litter **overuses** an ancestor who isn't historic if some outcome leaves him over the share limit (9), and his part in the litter is itself over that limit. While the registered recent births are below `min_births`, that part is his credit for the whole litter, out of just the puppies that go beyond that number.
- A refusal saves nothing. Any other verdict saves the pair and the size that were judged, unless a quota or the store turns the change down (1).
- A dog is excused exactly when the litter would overuse him, he's an ancestor of a dam who may outcross, and the sire owes him no more than the limit (10). He then gets a warning.
- An approved litter of exactly the expected size takes no dog over the share limit, in any outcome, unless he's historic or excused at its approval or reopening (1). A larger litter can, and so can a smaller one while the births are below `min_births`. A dog can also go over by a later outcross, a late report, puppies that are registered by hand, a correction, a new limit, ceasing to be historic, or other births being removed or ceasing to be recent.
- Opening another mating never stops a litter from overusing a dog, and never gets him excused (1).
- The dogs that a refusal blames for their shares are exactly those that the litter would overuse and that aren't excused. A dog who has no part in it never causes a refusal, and a historic dog's share never causes a refusal or a warning.
- The share that a dog is judged by is the highest that any outcome gives him (9). Shares bring a warning or a refusal exactly when some outcome takes an ancestor who isn't historic to the warning level.
- Asking for a male that a decision suggests instead, on the data that gave its verdict and at the same moment, gets the verdict that's shown for him, which isn't a refusal (7).
- No suggested male is the dam's close kin, by the stored pedigree (7).
- An extension by the registrar or the dam's owner is refused exactly when one of the seven reasons in the table applies, and then changes nothing. Otherwise it's saved, unless the store turns the change down.
- Where the dam is known, correcting a litter gives the new birthday and dam to all of her puppies that had the old birthday (12). It gives the new sire to just those that had the named dog's, and changes no other dog.
- Looking up a mating by its id finds it exactly for the registrar and the dam's owner.

**Checked on every call:** the quotas, that halving a credit leaves no remainder, and that a dog who's passed over as far from the limit isn't owed more than the whole litter.

**Only tested:**
- That a route passes on the pair, the days, the correction or the report that it was sent, and that its reply shows the right shares, names and marks. That includes dividing a credit by the births for `GET /shares` and `share_now`.
- Which dogs `GET /shares` lists, and that neither setting for a closed breed changes a share or a `representation` that's shown (2).
- When a sire's litters bring a warning, which dogs a warning names, and that the best males are suggested, or any at all.
- That a valid correction or report is accepted, including the registrar's report of an early litter, which error a bad one gets, and that a birthday can't be moved past an unreported mating.
- That no litter is counted twice (3): a birth that could be reported in its dam's open mating can't also be entered another way. A puppy doesn't record its mating, so this has gaps. A litter does count twice if it's entered with no dam, or again under a birthday that's two or more days off, or if a second mating for it is left open. REVIEWS.md has examples.
- Which error a refused extension gets.
- That a start under a new name leaves one registrar and makes the others ordinary members (6), even through crashes and disk faults.
- That the routes show a breeder only her own dams' matings, and that one which came to nothing leaves no trace for other members. An open one isn't secret, since it's in the shares.
- Requests that race, and crashes and disk faults during a report.
- That a search for suggestions is quick, whichever ancestors block the males.
- A full studbook of 100,000 dogs in 50 generations, with 100 open matings. A request takes under a second at the default limits, and 2 to 11 s at a share limit of 0.05%, while other writers wait. It takes about as long with both settings for a closed breed on, and so does reopening an expired mating, which was timed by hand. Under so tight a limit, the time grows with the open matings. At about 900 it passes the 25 s that a request may use, and gets an error in place of a verdict.

Verdicts, suggestions and shares are also compared with a slow model that follows each line of descent separately and tries every outcome, through random requests, reports, expiries, extensions, changes of limits, entries by hand, corrections and removals.

The full studbook takes about two minutes, so `stet test --scripts` leaves it out. After `stet build`, run it by hand:

    DATA=$(mktemp -d) PORT=8091 URL=http://127.0.0.1:8091 PROGRAM=$PWD/tmp/main stet run slow/full_studbook.stet
