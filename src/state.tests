// These tests break, on purpose, each rule that `State.rules` tests as the server runs. No route
// can break any but the quotas, so nothing else would notice if one were weakened or removed.
import time
import ./dogs { Dog, Sex }
import ./matings { Mating }

fn dog(sex: Sex, year: Int) -> Dog {
  born = time.Date.of(year, 1, 1) else panic("that's a date")
  Dog { name: "Dog", sex, born, can_breed: true }
}

// Returns whether the rules let this member make the edit, this long after the epoch. Ann owns Fly,
// who has two matings with Rex that were approved at the epoch, and `more_matings` like them.
fn is_allowed(
  member: Str,
  make_edit: fn(edit State),
  at: Duration = 0s,
  more_matings: Size = 0,
  caps: Limits = Limits {},
  open: Mating = fair_mating(),
) -> Bool {
  var before = State { limits: caps }
  before.dogs.insert("rex", dog(:male, 1960))
  before.dogs.insert("otto", dog(:male, 1960))
  before.dogs.insert("retired", Dog { ..dog(:male, 1960), can_breed: false })
  before.dogs.insert("fly", Dog { ..dog(:female, 1960), owner: "ann" })
  before.dogs.insert("gem", Dog { ..dog(:female, 1960), owner: "ann", can_breed: false })
  before.matings.insert("open", open)
  before.matings.insert("reported", Mating { ..fair_mating(), reported_puppies: 0 })
  for i in 0..more_matings { add_mating(edit before, "earlier {i}") }

  role = if member == "registrar" { registrar_role } else { 0 }
  var after = copy before, tx = saved_state.fake_tx(member, Moment.epoch() + at, role)
  make_edit(edit after)
  saved_state.run_rules(before, after, edit tx)
  tx.broken_rule is none
}

test "only the registrar corrects a dog" {
  expect is_allowed("registrar", state => state.dogs.put("rex", dog(:male, 2009)))
  expect not is_allowed("ann", state => state.dogs.put("rex", dog(:male, 2009)))
}

test "only the registrar sets limits" {
  expect is_allowed("registrar", state => state.limits.max_recent_litters = 99)
  expect not is_allowed("ann", state => state.limits.max_recent_litters = 99)
}

fn fair_mating() -> Mating {
  now = Moment.epoch()
  Mating {
    sire: "rex",
    dam: "fly",
    approved_at: now,
    expires_at: now + 120 * 24h,
    expected_puppies: 6,
  }
}

fn add_mating(edit state: State, id: Str) { state.matings.put(id, fair_mating()) }

test "only the registrar or the dam's owner records a mating" {
  member = each("registrar", "ann", "bo")
  expect is_allowed(member, state => add_mating(edit state, "new")) == (member != "bo")
}

test "a breeder gives a dam at most 1,000 matings, counting the two that Fly starts with" {
  expect is_allowed("ann", state => for i in 2..1_000 { add_mating(edit state, "{i}") })
  expect not is_allowed("ann", state => for i in 2..1_001 { add_mating(edit state, "{i}") })
}

test "however many matings a dam has, the registrar can add one, and her owner can report one" {
  count = each(0, 997, 998, 999, 2_000)
  expect is_allowed("registrar", state => add_mating(edit state, "new"), more_matings: count)
  expect is_allowed("ann", state => add_litter(edit state, 1, [fair_puppy()]), more_matings: count)
}

// Adds founders until the studbook has this many dogs.
fn fill_studbook(edit state: State, size: Size) {
  for i in state.dogs.size()..size { state.dogs.insert("founder {i}", dog(:male, 1960)) }
}

test "the studbook has room for exactly 100,000 dogs, even for the registrar" {
  set_time_limit(120s)
  expect is_allowed("registrar", state => fill_studbook(edit state, 100_000))
  expect not is_allowed("registrar", state => fill_studbook(edit state, 100_001))
}

test "a mating is reported only once" {
  expect not is_allowed("registrar", state => add_mating(edit state, "reported"))
}

// Each differs from a fair mating in one field.
fn unfair_matings() -> List<Mating> {
  fair = fair_mating()
  [
    Mating { ..fair, sire: "retired" },
    Mating { ..fair, dam: "gem" },
    Mating { ..fair, approved_at: fair.approved_at - 1ms },
    Mating { ..fair, expires_at: fair.expires_at + 1ms },
    Mating { ..fair, expires_at: fair.expires_at - 1ms },
    Mating { ..fair, expected_puppies: 1 },
    Mating { ..fair, extended_days: 1 },
  ]
}

test "nobody changes the terms of a mating, or removes one" {
  member = each("registrar", "ann")
  other_terms = [
    Mating { ..fair_mating(), sire: "otto" },
    Mating { ..fair_mating(), outcross: true },
  ]
  for mating in unfair_matings() + other_terms {
    expect not is_allowed(member, state => state.matings.put("open", mating))
  }

  expect not is_allowed(member, state => state.matings.remove("open"))
}

test "a new mating is on the registrar's terms" {
  member = each("registrar", "ann")
  for mating in unfair_matings() + [Mating { ..fair_mating(), reported_puppies: 0 }] {
    expect not is_allowed(member, state => state.matings.insert("new", mating))
  }
}

fn extended(mating: Mating, days: Size) -> Mating {
  Mating { ..mating, expires_at: mating.expires_at + days * 24h, extended_days: days }
}

test "only the registrar or the dam's owner extends a mating, and by at most 60 days" {
  (member, days) = (each("registrar", "ann", "bo"), each(1, 60, 61))
  expect is_allowed(member, state => state.matings.put("open", extended(fair_mating(), days)))
    == (member != "bo" and days <= 60)
}

test "an extension isn't repeated, made longer or undone" {
  (member, once) = (each("registrar", "ann"), extended(fair_mating(), 10))
  for mating in [
    extended(once, 10),
    extended(fair_mating(), 20),
    Mating { ..once, extended_days: 0 },
    fair_mating(),
  ] {
    expect not is_allowed(member, state => state.matings.put("open", mating), open: once)
  }
}

test "an extension changes none of a mating's other terms, and leaves it open" {
  (member, fair) = (each("registrar", "ann"), extended(fair_mating(), 10))
  for mating in [
    Mating { ..fair, sire: "otto" },
    Mating { ..fair, dam: "gem" },
    Mating { ..fair, approved_at: fair.approved_at + 1ms },
    Mating { ..fair, expires_at: fair.expires_at + 1ms },
    Mating { ..fair, expected_puppies: 1 },
    Mating { ..fair, outcross: true },
    Mating { ..fair, reported_puppies: 0 },
  ] {
    expect not is_allowed(member, state => state.matings.put("open", mating))
  }

  expect not is_allowed(member, state => state.matings.put("reported", fair))
  expect is_allowed(member, state => state.matings.put("open", fair), 130 * 24h - 1ms)
  expect not is_allowed(member, state => state.matings.put("open", fair), 130 * 24h)
}

fn fair_puppy() -> Dog {
  Dog { ..dog(:male, 1971), sire: "rex", dam: "fly", owner: "ann", can_breed: false }
}

// Reports that the open mating had this many puppies, and adds these dogs.
fn add_litter(edit state: State, reported: Size, added: [Dog]) {
  state.matings.put("open", Mating { ..fair_mating(), reported_puppies: reported })
  for i, puppy in added { state.dogs.insert("puppy {i}", puppy) }
}

test "only the registrar or the dam's owner reports a litter, and only the registrar a late one" {
  (member, is_late) = (each("registrar", "ann", "bo"), each(false, true))
  at = 120 * 24h - if is_late { 0ms } else { 1ms }
  expect is_allowed(member, state => add_litter(edit state, 0, []), at)
    == (member == "registrar" or (member == "ann" and not is_late))
}

test "a breeder adds only the puppies that she reports" {
  fair = fair_puppy()
  expect is_allowed("ann", state => add_litter(edit state, 1, [fair]))
  expect not is_allowed("ann", state => state.dogs.insert("stray", fair))
  expect is_allowed("registrar", state => state.dogs.insert("stray", fair))
  for puppy in [
    Dog { ..fair, sire: "otto" },
    Dog { ..fair, sire: none },
    Dog { ..fair, dam: "gem" },
    Dog { ..fair, dam: none },
    Dog { ..fair, born: dog(:male, 1969).born },
    Dog { ..fair, owner: "bo" },
    Dog { ..fair, can_breed: true },
  ] {
    expect not is_allowed("ann", state => add_litter(edit state, 1, [puppy]))
  }
}

test "only the registrar adds a puppy that's born sooner after its approval than the limit" {
  (member, least, spare) = (each("registrar", "ann"), each(0, 1, 56, 365), each(-1, 0, 1))
  puppy = Dog { ..fair_puppy(), born: time.date(Moment.epoch() + (least + spare) * 24h) }
  caps = Limits { min_gestation_days: least }
  expect is_allowed(member, state => add_litter(edit state, 1, [puppy]), caps: caps)
    == (member == "registrar" or spare >= 0)
}

test "a breeder adds as many dogs as she reports" {
  (reported, added) = (each(0..3), each(0..3))
  puppies = List.filled(added, fair_puppy())
  expect is_allowed("ann", state => add_litter(edit state, reported, puppies))
    == (added == reported)
}
