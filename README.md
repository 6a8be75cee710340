# Popular Sire Limits

In a rare breed, a few champion males can become the ancestors of every puppy. This HTTP service lets a breed society cap how much one dog contributes, counting his descendants' litters as well as his own.

The registrar keeps the pedigrees and sets the limits. Breeders request matings, and later report the litters. The service allows each request, warns about it or refuses it. It names the overused ancestors, and suggests eligible males from less represented lines.

There are limits on a sire's litters, and on any dog's **share** of recent births. A dog is credited with half of each puppy, a quarter of each grandpuppy and so on, added up over every line. His share is that credit divided by the number of births, which by default is taken to be at least 100. An approved mating is **open** until it's reported or expires, and meanwhile counts as a litter of the expected size.

## Running it

Build the service, and start it with a name and a password for the registrar:

    stet build
    REGISTRAR_NAME=registrar REGISTRAR_PASSWORD='a long password' tmp/main

It listens on 127.0.0.1:8080 and keeps its data in the folder `data`, unless you set `HOST`, `PORT` or `DATA`. Run this in another shell, to see a mating approved, another refused and a litter reported:

```sh
api() { curl -s -w '\n' "127.0.0.1:8080$2" -X "$1" -H "Authorization: Bearer $token" ${3:+--json} ${3:+"$3"}; }
pick() { sed "s/.*\"$1\":\"\([^\"]*\)\".*/\1/"; }
dog() { api POST /dogs "{\"can_breed\":true,$1}" | pick id; }

# The registrar logs in, sets a limit and enters five dogs. Junior is Champ's son.
token=$(curl -s 127.0.0.1:8080/login --json '{"name":"registrar","password":"a long password"}' | pick token)
api PATCH /limits '{"max_share_percent":4}'
champ=$(dog '"name":"Champ","sex":"male","born":"2015-04-01"')
son=$(dog '"name":"Junior","sex":"male","born":"2019-04-01","sire":"'$champ'"')
otto=$(dog '"name":"Otto","sex":"male","born":"2019-06-01"')
fly=$(dog '"name":"Fly","sex":"female","born":"2021-02-01"')
gem=$(dog '"name":"Gem","sex":"female","born":"2021-03-01"')

# Champ is approved for Fly, and that counts as six puppies until it's reported.
mating=$(api POST /matings '{"sire":"'$champ'","dam":"'$fly'"}' | pick id)

# Junior is refused for Gem, and Otto is suggested instead:
# "Champ would have 4.5% of recent births, and the limit is 4%."
api POST /matings '{"sire":"'$son'","dam":"'$gem'"}'

# Only one puppy is born, so Champ's share falls from 3/100 to 1/200.
api POST /matings/$mating/litter '{"born":"'$(date -u +%F)'","puppies":[{"name":"Pip","sex":"male"}]}'
api GET /shares/$champ
```

A breeder gets an account with `POST /join`. Once the registrar has made her a dam's `owner`, she can request and report that dam's matings herself.

## What's proved and what's only tested

The proofs take the store library's word for what it does, the sign-in's word for who is calling, and the machine's word for the time. They cover calls that finish, so it's only tested that a valid request doesn't crash. A number below points to a rule in NOTES.md, but only the part of it that's stated here is proved. Dogs are only "historic" or "excused" under the [settings for a closed breed](#setting-up-a-closed-breed), which start off.

**These are proved of every route,** including one that's added later:
- A mating is only approved, or reopened after it has expired, if its verdict at that moment isn't a refusal (1). That verdict can only excuse a dog if the mating is marked as an outcross (10).
- A mating is never removed, and keeps its pair, time of approval, expected size and outcross mark. It's reported at most once (3), and extended at most once, by up to 60 days, which changes nothing else (11).
- A mating isn't reopened if its dam has a puppy born on or after the day of its approval. No puppy is added or moved to a birthday that's a day from another of its known dam's (3).
- No dog is its own ancestor, or has a parent that's missing, of the wrong sex or no older than it is (5), and no dam has two open matings. The proof is that each change keeps these true, if they were true before it.
- Only the registrar corrects or removes a dog, changes the limits or reports an expired mating. Only the registrar or the dam's owner records a mating, its extension or its report (6).
- A breeder adds no dogs but the puppies that she reports. They have the mating's parents, are born at least `min_gestation_days` after the day of its approval (8), belong to her and can't breed.

**These are proved of the code that counts and decides,** but not of the routes that call it:
- Every dog's credit and litters, and whether he's historic, follow exactly from the stored dogs and open matings at that moment (2, 3, 4).
- A male and a female that can breed get a verdict, unless she has an open mating. It's a refusal exactly when he has used up a limit on litters, or the litter would [overuse](#how-a-mating-is-judged) an ancestor whom an outcross can't excuse (10). Those are just the dogs that it blames for their shares.
- A dog is judged by the highest share that he can reach, however the open matings turn out (9). Opening another mating never stops a litter from overusing him, or gets him excused (1).
- An approved litter of exactly the expected size takes no dog over the share limit, unless he was historic or excused when it was judged (1). A dog can still [go over in other ways](#how-a-mating-is-judged).
- A refusal saves nothing, and an approval saves the pair and the size that were judged.
- A suggested male isn't the dam's close kin. On the same data and at the same moment, he would get the verdict that's shown for him, which isn't a refusal (7).
- An extension by the registrar or the dam's owner is refused exactly when one of [seven reasons](#extending-an-approval) applies, and then changes nothing.
- Where the dam is known, correcting a litter gives the new birthday and dam to all of its puppies, and changes no other dog (12).

**A few things are checked on every call** instead. They are the quotas, that halving a credit leaves no remainder, and that a dog who's passed over as far from the limit isn't owed more than the whole litter.

**The rest is only tested.** Verdicts, suggestions and shares are compared with a slow model, through random requests, reports and corrections. The tests also check these:
- Each route passes on what it was sent, and its reply shows the right dogs, names, marks and shares. Neither setting for a closed breed changes a share or a `representation` that's shown (2).
- Warnings name the right dogs, a sire's litters bring one when they should, and the best males are suggested.
- A valid entry, correction or report is accepted, and each refusal has the right error.
- A birth that could be reported in its dam's open mating can't also be entered another way (3). Even so, [a litter can count twice](#when-a-litter-counts-twice).
- A breeder is shown only her own dams' matings, and one that came to nothing leaves no trace for other members. An open one isn't secret, since it's in the shares.
- Requests that race keep to the limits, and a report counts once through crashes and disk faults. Replacing the registrar leaves just one, through those faults too (6).
- A search for suggestions is quick, and the service copes with [a full studbook](#a-full-studbook).

## Routes

| Route | Who | What |
|-|-|-|
| `POST /join`, `POST /login` | anyone | Takes `name` and `password`, and returns the member's `id` and a bearer `token` |
| `POST /logout` | members | Ends the session |
| `GET /members` | registrar | Lists the members |
| `POST /dogs` | registrar | Takes `name`, `sex` and `born`, and optionally `sire`, `dam`, `owner` (a member's id) and `can_breed` (false if left out) |
| `GET /dogs?name=`, `GET /dogs/:id` | members | Lists dogs by the start of their names, or shows one |
| `PATCH /dogs/:id` | registrar | Corrects any field. A null parent is an unknown one |
| `PATCH /dogs/:id/litter` | registrar | Corrects `sire`, `dam` or `born` for the dog and its littermates |
| `DELETE /dogs/:id` | registrar | Removes a dog that has no puppies or matings |
| `GET /limits`, `PATCH /limits` | members, registrar | Shows or sets the limits below |
| `GET /shares?limit=&historic=`, `GET /shares/:id` | members | Shows the most used dogs, or one dog's share, litters and `is_historic`. `historic=true` or `false` lists only the historic dogs, or only the others |
| `GET /trial-mating?sire=&dam=` | members | Returns a decision, and reserves nothing |
| `POST /matings` | dam's owner, registrar | Takes `sire` and `dam`. Returns a decision: 201 with the `mating`, or 409 `over_limit` |
| `GET /matings`, `GET /matings/:id` | dam's owner, registrar | Shows matings, which are `open`, `reported` or `expired`. A mating's `outcross` is true, for good, if its approval excused any dog. Its `extended_days` is 0 until it's extended |
| `POST /matings/:id/extend` | dam's owner, registrar | Takes `days`, from 1 to 60, moves `expires_at` that much later, and returns the mating |
| `POST /matings/:id/litter` | dam's owner, registrar | Takes `born` and `puppies`, each with a `name` and `sex`, and registers them to the dam's owner, without `can_breed`. `{"puppies":[]}` closes a mating that came to nothing |
| `GET /healthz` | anyone | Says that the service is up |

A list has `items` and `next`, which is the following page's `?from=`. An error has a code in `error`, and a `message`. NOTES.md has the quotas and the finer rules.

## Limits

| Limit | Default | Meaning |
|-|-|-|
| `max_share_percent` | 10 | Any one dog's share of recent births, to two decimal places |
| `max_recent_litters`, `max_lifetime_litters` | 5, 10 | Litters that one male may sire |
| `recent_days` | 1825 | How many days a birth is recent for, counting its own |
| `warn_at_percent_of_limit` | 80 | How near a limit a warning starts |
| `min_births` | 100 | Shares are taken of at least this many births |
| `expected_litter_size` | 6 | How many births an open mating counts as |
| `approval_days` | 120 | How long a breeder has to report the litter |
| `min_gestation_days` | 56 | The fewest days, from 0 to 365, between the day of approval and a birth that a breeder reports. An earlier one gets 409 `too_soon`, and the registrar can report it |
| `historic_after_days` | null (off) | The age in days, from 1 to 36,500, at which a dog who's no longer in use is historic |
| `outcross_litters` | 0 (off) | A dam may outcross until she has had this many litters, up to 20 |

## How a mating is judged

Each open mating may give anything from no puppies up to its own expected size, and one way for them all to turn out is an **outcome**. Those puppies count in both a dog's credit and the births, as does the requested litter, at its expected size. Each of that litter's ancestors is judged by the outcome that gives him his highest share. Since an open mating may come to nothing, it never makes room for another.

A litter **overuses** an ancestor who isn't historic if some outcome leaves him over the share limit, and his part in the litter is itself over that limit. While the registered recent births are below `min_births`, that part is his credit for the whole litter, out of just the puppies that go beyond that number.

A decision has these fields:
- `verdict` is `allow`, `warn` or `refuse`. A warning still approves the mating.
- `reasons` each name a dog and the limit that he would be near or over, gravest first. A reason's `share_after` is the one that was judged, where `share_now` has every open mating at its expected size. Its `outcross` is true only for an excused dog. There are at most 50, and `reasons_left_out` counts the rest.
- `suggestions` has up to five males that wouldn't be refused for this dam, lowest `representation` first. That's a male's own share in percent, plus half of each parent's, a quarter of each grandparent's and so on. Among equals, the youngest comes first. Unless the mating is refused, only males below the requested sire are listed.
- `suggestions_cut_short` is true if the search stopped early, because many males were blocked by different ancestors. Those listed are still the best, but others may be eligible too.

The dam's **close kin** are never suggested. By the present pedigree, those are her father, grandfathers, sons and grandsons, and any male who shares a known parent with her. Other kin, such as an uncle or a cousin, may be suggested. Verdicts go only by the limits, so a mating with close kin can still be requested and approved.

A verdict doesn't keep a dog within the limit for good. A larger litter than expected can take him over, and so can a smaller one while the births are below `min_births`. He can also go over by a later outcross, a late report, puppies that are entered by hand, a correction, a new limit, ceasing to be historic, or other births being removed or ceasing to be recent.

Reports are trusted, and count at once. A breeder who waits out the gestation can invent a litter, and she can hide one by reporting no puppies, which also leaves her dam free to outcross again.

## Extending an approval

A mating can be extended once, by 1 to 60 days from its old expiry. One that has expired is then open again. Gestation still counts from the day of the original approval. A mating that can't be extended is left as it was, and gets 409 with the first of these codes that applies:

| Code | Why |
|-|-|
| `already_reported` | It has been reported, even with no puppies |
| `already_extended` | It has been extended before, by anyone |
| `expired` | Its new expiry wouldn't be in the future |
| `cannot_breed` | Its sire or dam no longer has `can_breed` |
| `open_mating` | Its dam has another open mating |
| `litter_exists` | It has expired, and its dam has a puppy born on or after the day of its approval, by any sire, however it was entered |
| `over_limit` | It has expired, and the limits would now refuse a litter of its expected size, or would allow it only as an outcross, which it wasn't approved as |

An expired mating holds no place, so it's safest to extend one while it's open. The registrar can still report the litter of one that gets `over_limit`.

## Entering and correcting litters

**A litter has one birthday,** even if it's born across midnight. An otherwise valid entry, correction or report that would leave a puppy born exactly one day before or after another of its known dam's gets 409 `litter_exists`, with the other birthday in the message, and changes nothing. That's only checked for a puppy that's new, or whose birthday or dam changes. Birthdays further apart are separate litters.

In `PATCH /dogs/:id/litter`, a change of `born` or `dam` applies to all of that dam's puppies with that birthday, whatever their sires, and the reply lists them all. A change of `sire` applies only to those that have the named dog's sire. If any puppy can't be corrected, none is. Where the dam is unknown, the litter is the sire's puppies with that birthday and no known dam, and a dog with no known parent is corrected alone.

### When a litter counts twice

A puppy doesn't record its mating, so the service can't always tell that two records are the same litter. The registrar mends these by hand:
- **A mating stays open beside its puppies.** That happens if they were entered with no dam, were born before its approval, or were reported in an expired mating that it had renewed. Close it by reporting `{"puppies":[]}`, and then give the litter its dam if it has none.
- **A litter is split,** because some of its puppies have another birthday or no dam. Send the right `born` or `dam` to `PATCH /dogs/:id/litter` for one of those.
- **The same puppies were entered twice.** Remove each copy with `DELETE /dogs/:id`.

## Setting up a closed breed

In a closed breed, every dog owes a large part to a few founders, so the default limits may refuse every mating. Many dams also descend from an overused dog, which can leave them with no eligible mate. Two settings deal with that, and both start off.

```sh
# 1. Clear can_breed on each dog that's dead or retired, or he'll never be historic.
api PATCH /dogs/$champ '{"can_breed":false}'

# 2. Set aside dogs born at least 15 years ago, and let each dam outcross for her first litter.
api PATCH /limits '{"historic_after_days":5475,"outcross_litters":1}'

# 3. See whom the share limit still binds, and choose max_share_percent for those dogs.
api GET '/shares?historic=false'
```

A dog of either sex is **historic** if he was born at least `historic_after_days` ago, unless he has `can_breed`, is a parent of a recent birth or is in an open mating. That's worked out afresh for each request. He keeps his share, but the limit doesn't bind him: he's in no reason, and his `is_over_share_limit` is false. His relatives are each judged for themselves.

A dam may **outcross** while she has had fewer than `outcross_litters` litters in her life, of any kind. Her registered puppies that share a birthday are one litter. A dog whose share would refuse her mating is then **excused** if he's one of her ancestors, and the sire owes him no more than `max_share_percent`. A male owes all to himself, half to a parent and so on, over every line. An excused dog's reason becomes a warning. The dam herself is never excused, nor is a limit on litters, and any dog who isn't excused still refuses the mating.

**Outcrosses can raise an overused dog's share,** or take a dog over the limit, since they count like any other mating. His daughter's puppies still owe him a quarter, and each of his daughters may outcross. So keep `outcross_litters` low, and watch his share.

## Replacing the registrar

Starting with a `REGISTRAR_NAME` that no account has makes that new account the only registrar. Every earlier registrar becomes an ordinary member, also for tokens that were already given out. **Starting with an existing account's name changes nothing,** even with a new password, and names ignore case.

So if the registrar's password leaks:
1. Restart with a new password, and a name that isn't in `GET /members`.
2. Log in under that name, and check in `GET /members` that only it has `role` 1. If someone has joined under the name, or the password is too short or too common, the service still starts, with the old registrar.
3. Check the limits, pedigrees, owners and matings, since whatever was changed meanwhile stays.

The leaked password still opens the old account, as a member's, so give any dams that it owns to another.

## A full studbook

The studbook holds up to 100,000 dogs, and should then have 1 GB of memory. With 50 generations and 100 open matings, a request takes under a second at the default limits, and 2 to 11 s at a share limit of 0.05%, while other writers wait. Under so tight a limit, the time grows with the open matings. At about 900 it passes the 25 s that a request may use, and gets an error in place of a verdict.

The script that tries a full studbook takes about two minutes, so `stet test --scripts` leaves it out. After `stet build`, run it by hand:

    DATA=$(mktemp -d) PORT=8091 URL=http://127.0.0.1:8091 PROGRAM=$PWD/tmp/main stet run slow/full_studbook.stet
