// These tests break each rule in `State.rules` on purpose. The routes never do, so nothing else
// would notice if a rule were weakened or removed.
import time
import ./dogs { Dog, Sex }

fn dog(sex: Sex, year: Int) -> Dog {
  Dog { name: "Dog", sex, born: time.Date.of(year, 1, 1) else panic("that's a date") }
}

// Returns whether the rules let this member make the edit.
fn is_allowed(member: Str, make_edit: fn(edit State)) -> Bool {
  var before = State {}
  before.dogs.insert("rex", dog(:male, 2010))

  role = if member == "registrar" { registrar_role } else { 0 }
  var after = copy before, tx = saved_state.fake_tx(member, Moment.epoch(), role)
  make_edit(edit after)
  saved_state.run_rules(before, after, edit tx)
  tx.broken_rule is none
}

test "only the registrar corrects a dog" {
  expect is_allowed("registrar", state => state.dogs.put("rex", dog(:male, 2009)))
  expect not is_allowed("ann", state => state.dogs.put("rex", dog(:male, 2009)))
}

test "only the registrar sets limits" {
  expect is_allowed("registrar", state => state.limits.max_recent_litters = 99)
  expect not is_allowed("ann", state => state.limits.max_recent_litters = 99)
}
