// These tests break each rule in `State.rules` on purpose. The routes never do, so nothing else
// would notice if a rule were weakened or removed.
import time
import ./dogs { Dog, Sex }
import ./matings { Mating }

fn dog(sex: Sex, year: Int) -> Dog {
  Dog { name: "Dog", sex, born: time.Date.of(year, 1, 1) else panic("that's a date") }
}

// Returns whether the rules let this member make the edit.
fn is_allowed(member: Str, make_edit: fn(edit State)) -> Bool {
  var before = State {}
  before.dogs.insert("rex", dog(:male, 2010))
  before.dogs.insert("fly", Dog { ..dog(:female, 2010), owner: "ann" })
  add_mating(edit before, "reported")
  _ = before.matings.update("reported", mating => { mating.reported_puppies = 0 })

  role = if member == "registrar" { registrar_role } else { 0 }
  var after = copy before, tx = saved_state.fake_tx(member, Moment.epoch(), role)
  make_edit(edit after)
  saved_state.run_rules(before, after, edit tx)
  tx.broken_rule is none
}

test "only the registrar corrects a dog" {
  expect is_allowed("registrar", state => state.dogs.put("rex", dog(:male, 2009)))
  expect not is_allowed("ann", state => state.dogs.put("rex", dog(:male, 2009)))
}

test "only the registrar sets limits" {
  expect is_allowed("registrar", state => state.limits.max_recent_litters = 99)
  expect not is_allowed("ann", state => state.limits.max_recent_litters = 99)
}

fn add_mating(edit state: State, id: Str) {
  now = Moment.epoch()
  state.matings.put(id, Mating {
    sire: "rex",
    dam: "fly",
    approved_at: now,
    expires_at: now + 24h,
    expected_puppies: 6,
  })
}

test "only the registrar or the dam's owner records a mating" {
  member = each("registrar", "ann", "bo")
  expect is_allowed(member, state => add_mating(edit state, "new")) == (member != "bo")
}

test "a dam has at most 1,000 matings, counting the one that Fly starts with" {
  expect is_allowed("ann", state => for i in 1..1_000 { add_mating(edit state, "{i}") })
  expect not is_allowed("ann", state => for i in 1..1_001 { add_mating(edit state, "{i}") })
}

test "a mating is reported only once" {
  expect not is_allowed("registrar", state => add_mating(edit state, "reported"))
}
