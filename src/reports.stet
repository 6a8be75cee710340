// Reporting a mating's litter.
part specs/reports

import error
import json { Json }
import time
import server/saved_state { Tx }
import ./access { Member }
import ./dogs { Dog, Entry, Name, Sex, Studbook }
import ./limits { max_litter_size }
import ./matings { Mating }
import ./registration
import ./state { State, is_reported_puppy, registrar_role }

pub data Puppy { name: Name, sex: Sex }
pub type Puppies = List<Puppy> where it.size <= max_litter_size

// A mating that came to nothing is reported with no puppies, and needs no date.
pub data Report { born: time.Date? = none, puppies: Puppies }
pub Report is Json

// Closes the mating and registers its puppies, which count in its place. Returns their ids.
pub fn record(edit state: State, edit tx: Tx, id: Str, litter: Report) -> List<Text> {
  claim if dogs.is_sound(old state.dogs) { dogs.is_sound(state.dogs) }
  claim if matings.have_parents(old state.matings, old state.dogs) {
    matings.have_parents(state.matings, state.dogs)
  }

  claim if succeeds { dogs.keeps_litters_apart(old state.dogs, state.dogs) }

  // The mating is closed, and the studbook gains as many of its puppies as were reported.
  claim if succeeds {
    (old state.matings).row(id) is some(approved)
      and approved.reported_puppies is none
      and state.matings.row(id) == Mating { ..approved, reported_puppies: litter.puppies.size }
      and state.dogs.size() == old state.dogs.size() + litter.puppies.size
      and adds_only_puppies(old state, state.dogs, approved, old tx.role)
  }

  // `State.rules` asks this of each dog that a breeder adds.
  claim if succeeds and old tx.role < registrar_role {
    every key: Text {
      if state.dogs.row(key) is some(dog) and (old state.dogs).row(key) is none {
        is_reported_puppy(dog, old state, state)
      }
    }
  }

  member = Member { id: tx.user_id, role: tx.role }
  mating = member.find_mating(state, id)
  check_can_report(member, mating, tx.now)

  // It's closed first, or its puppies would be refused as a birth that an open mating expects.
  state.matings.put(id, Mating { ..mating, reported_puppies: litter.puppies.size })
  if litter.puppies.is_empty() { return [] }

  born = error.check_field("born", litter.born, "is needed if there are puppies")
  check_birthday(state, member, mating, born)
  entries = new_entries(state.dogs, edit tx, mating, born, litter.puppies)
  registration.save_litter(edit state, entries, tx.now)
  entries.map(entry => entry.id)
}

fn check_can_report(member: Member, mating: Mating, now: Moment) {
  match mating.status(now) {
    :open => {}
    :reported => fail matings.already_reported()
    // Its place may have gone to another mating. But puppies that were born still have to count.
    :expired => if not member.is_registrar() {
      fail error.conflict("only the registrar can report an expired mating", code: "expired")
    }
  }
}

// What a report has to pass and an entry by hand doesn't: it's a new litter, from this mating.
fn check_birthday(state: State, member: Member, mating: Mating, born: time.Date) {
  // An earlier date could keep the litter out of the recent births.
  gestation = time.days_between(time.date(mating.approved_at), born)
  if gestation < 0 {
    fail error.bad_request("a litter can't be born before its approval", code: "born_too_early")
  }

  if gestation < state.limits.min_gestation_days and not member.is_registrar() {
    fail error.conflict(
      "only the registrar can report a litter that's born this soon after its approval",
      code: "too_soon",
    )
  }

  if dogs.whelping_days(state.dogs, mating.dam).has(born) {
    fail error.conflict("the dam already has a litter born on that day", code: "litter_exists")
  }
}

// Gives each puppy a new id, the mating's parents and its dam's owner.
fn new_entries(
  book: Studbook,
  edit tx: Tx,
  mating: Mating,
  born: time.Date,
  puppies: [Puppy],
) -> List<Entry> {
  claim result.size == puppies.size and result.all_distinct(entry => entry.id)
  claim every entry in result {
    book.row(entry.id) is none and entry.dog.born == born and is_of_mating(entry.dog, mating, book)
  }

  Mating { sire, dam, .. } = mating
  owner = (book.get(dam) else panic("a mated dog stays in the studbook")).owner
  var entries = List<Entry>()
  for Puppy { name, sex } in puppies {
    id = tx.new_id()
    if book.has(id) or entries.any(entry => entry.id == id) { panic("a new id isn't in use") }
    entries.push(Entry { id, dog: Dog { name, sex, born, sire, dam, owner } })
  }

  entries
}
