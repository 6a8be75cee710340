// Reporting a mating's litter.
part specs/reports

import error
import json { Json }
import time
import server/saved_state { Tx }
import ./access { Member }
import ./dogs { Dog, Name, Sex, Studbook }
import ./limits { max_litter_size }
import ./matings { Mating }
import ./state { State, registrar_role }

pub data Puppy { name: Name, sex: Sex }
pub type Puppies = List<Puppy> where it.size <= max_litter_size

// A mating that came to nothing is reported with no puppies, and needs no date.
pub data Report { born: time.Date? = none, puppies: Puppies }
pub Report is Json

// Closes the mating and registers its puppies, which count in its place. Returns their ids.
pub fn record(edit state: State, edit tx: Tx, id: Str, litter: Report) -> List<Text> {
  claim if dogs.is_sound(old state.dogs) { dogs.is_sound(state.dogs) }
  claim if matings.have_parents(old state.matings, old state.dogs) {
    matings.have_parents(state.matings, state.dogs)
  }

  claim if succeeds { dogs.keeps_litters_apart(old state.dogs, state.dogs) }

  // The mating is closed, and the studbook gains as many of its puppies as were reported.
  claim if succeeds {
    (old state.matings).row(id) is some(approved)
      and approved.reported_puppies is none
      and state.matings.row(id) == Mating { ..approved, reported_puppies: litter.puppies.size }
      and state.dogs.size() == old state.dogs.size() + litter.puppies.size
      and adds_only_puppies(old state, state.dogs, approved, old tx.role)
  }

  member = Member { id: tx.user_id, role: tx.role }
  mating = member.find_mating(state, id)
  match mating.status(tx.now) {
    :open => {}
    :reported => fail matings.already_reported()
    // Its place may have gone to another mating. But puppies that were born still have to count.
    :expired => if not member.is_registrar() {
      fail error.conflict("only the registrar can report an expired mating", code: "expired")
    }
  }

  state.matings.put(id, Mating { ..mating, reported_puppies: litter.puppies.size })

  puppies = newborn(state, member, mating, litter, tx.now)
  var ids = List<Text>()
  for done, puppy in puppies {
    invariant state.dogs.size() == old state.dogs.size() + done
    invariant adds_only_puppies(old state, state.dogs, mating, member.role)
    invariant every key: Text {
      state.dogs.row(key) == (old state.dogs).row(key)
        or (done > 0 and state.dogs.row(key)?.born == litter.born)
    }

    puppy_id = tx.new_id()
    if state.dogs.has(puppy_id) { panic("a new id isn't in use") }
    dogs.enter(edit state.dogs, puppy_id, puppy, time.date(tx.now))
    ids.push(puppy_id)
  }

  if puppies.first() is some(puppy) { dogs.check_one_birthday(state.dogs, puppy) }
  ids
}

fn newborn(state: State, member: Member, mating: Mating, litter: Report, now: Moment) -> List<Dog> {
  claim if succeeds {
    result.size == litter.puppies.size and every puppy in result {
      is_puppy(puppy, mating, state, member.role) and litter.born == puppy.born
    }
  }

  if litter.puppies.is_empty() { return [] }

  // An earlier date could keep the litter out of the recent births.
  born = error.check_field("born", litter.born, "is needed if there are puppies")
  gestation = time.days_between(time.date(mating.approved_at), born)
  if gestation < 0 {
    fail error.bad_request("a litter can't be born before its approval", code: "born_too_early")
  }

  if gestation < state.limits.min_gestation_days and not member.is_registrar() {
    fail error.conflict(
      "only the registrar can report a litter that's born this soon after its approval",
      code: "too_soon",
    )
  }

  matings.check_not_expected(state.matings, state.dogs, mating.dam, born, now)
  if dogs.whelping_days(state.dogs, mating.dam).has(born) {
    fail error.conflict("the dam already has a litter born on that day", code: "litter_exists")
  }

  dam = state.dogs.get(mating.dam) else panic("a mated dog stays in the studbook")
  litter.puppies.map(puppy => {
    Dog {
      name: puppy.name,
      sex: puppy.sex,
      born,
      sire: mating.sire,
      dam: mating.dam,
      owner: dam.owner,
    }
  })
}
