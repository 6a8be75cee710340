// What a dog has to pass to be added or corrected, in the order that it's checked. Every route that
// saves a dog does so here, whether for an entry by hand, a litter's correction or a report.
import error
import time
import server/saved_state { Tx }
import ./dogs { Dog, Entry, Studbook }
import ./matings { Mating, Matings }
import ./state { State }

// Saves a dog that the registrar has entered or corrected, as a litter of one. Only here can an
// owner be named. A corrected litter keeps its owners, and a reported one gets its dam's.
pub fn save_dog(edit state: State, tx: Tx, id: Str, dog: Dog) {
  if dog.owner is some(owner) and tx.members.get(owner) is none {
    fail error.bad_request("the owner isn't a member", code: "unknown_owner")
  }

  save_litter(edit state, [Entry { id, dog }], tx.now)
}

// Adds or corrects some littermates. The first stands for them all in a check of their dam and
// birthday. The list is used up as it's saved, so that a huge litter isn't in memory twice.
pub fn save_litter(edit state: State, take litter: List<Entry>, now: Moment) {
  proved require litter.all_distinct(entry => entry.id) and are_littermates(litter, state.dogs)
  claim if dogs.is_sound(old state.dogs) { dogs.is_sound(state.dogs) }
  claim if matings.have_parents(state.matings, old state.dogs) {
    matings.have_parents(state.matings, state.dogs)
  }

  claim if succeeds { dogs.keeps_litters_apart(old state.dogs, state.dogs) }
  claim if succeeds { saves_exactly(old state.dogs, state.dogs, old litter) }
  claim if succeeds and are_new(old litter, old state.dogs) {
    state.dogs.size() == old state.dogs.size() + (old litter).size
  }

  first = litter.first() else return
  was = state.dogs.get(first.id)
  if first.dog.dam is some(dam) {
    check_not_expected(state.matings, state.dogs, dam, first.dog.born, now)
  }

  for done, Entry { id, dog } in take litter {
    invariant saves_exactly(old state.dogs, state.dogs, (old litter)[..done])
    invariant if are_new(old litter, old state.dogs) {
      state.dogs.size() == old state.dogs.size() + done
    }

    check_fits_matings(state.matings, id, dog)
    dogs.enter(edit state.dogs, id, dog, time.date(now))
  }

  // This waits for the last puppy, since a whole litter may be moving by a day.
  check_one_birthday(state.dogs, first.dog, was)
}

// Refuses a birth that could be reported in the dam's open mating, since it would count twice.
fn check_not_expected(table: Matings, book: Studbook, dam: Str, born: time.Date, now: Moment) {
  mating = matings.find_open(table, dam, now) else return
  if born >= time.date(mating.approved_at) and not dogs.whelping_days(book, dam).has(born) {
    fail error.conflict("report this birth in the dam's open mating", code: "open_mating")
  }
}

// Refuses a correction that would leave a dog unable to be the parent of a litter that may still be
// reported. That includes an expired mating's.
fn check_fits_matings(table: Matings, id: Str, dog: Dog) {
  claim if succeeds {
    every key: Text {
      if table.row(key) is some(mating) { fits(mating, id, dog) }
    }
  }

  if table.all_with_key(it => it.parent, id).values().any(mating => not fits(mating, id, dog)) {
    fail error.conflict(
      "that sex or birthday doesn't fit one of this dog's matings, so report or close it first",
      code: "unreported_mating",
    )
  }
}

fn fits(mating: Mating, id: Str, dog: Dog) -> Bool {
  if mating.reported_puppies is not none or (mating.sire != id and mating.dam != id) { return true }
  (mating.sire != id or dog.sex is :male)
    and (mating.dam != id or dog.sex is :female)
    and dog.born <= time.date(mating.approved_at)
}

// Refuses a puppy that's born a day from another of its dam's, unless it already `was` hers with
// that birthday.
fn check_one_birthday(book: Studbook, puppy: Dog, was: Dog?) {
  claim fails
    == (dogs.is_a_day_from_sibling(book, puppy)
      and (was?.born != puppy.born or was?.dam != puppy.dam))

  dam = puppy.dam else return
  if was is some(earlier) and earlier.born == puppy.born and earlier.dam == puppy.dam { return }

  near = dogs.whelping_days(book, dam).filter(day => time.days_between(day, puppy.born).abs() == 1)
  birthday = near.min() else return
  fail error.conflict(
    "the dam has a litter born on {in_digits(birthday)}, and a litter has only one birthday",
    code: "litter_exists",
  )
}

// An error's message can have numbers in it, but not a date or a padded text.
fn in_digits(day: time.Date) -> error.Sentence {
  "{two_digits(day.year / 100)}{two_digits(day.year % 100)}-{two_digits(day.month)}-{two_digits(day.day)}"
}

fn two_digits(number: Int) -> error.Sentence { "{number / 10}{number % 10}" }

// They're to share a dam and a birthday. Either they already share those in the book, or none of
// them is there.
spec fn are_littermates(litter: [Entry], book: Studbook) -> Bool {
  first = litter.first() else return true
  every entry in litter {
    entry.dog.dam == first.dog.dam
      and entry.dog.born == first.dog.born
      and book.row(entry.id)?.dam == book.row(first.id)?.dam
      and book.row(entry.id)?.born == book.row(first.id)?.born
  }
}

// Each entry is in the book, and every other dog is as it was.
spec fn saves_exactly(before: Studbook, after: Studbook, entries: [Entry]) -> Bool {
  every entry in entries { after.row(entry.id) == entry.dog } and every id: Text {
    after.row(id) == before.row(id) or entries.any(entry => entry.id == id)
  }
}

spec fn are_new(entries: [Entry], book: Studbook) -> Bool {
  every entry in entries { book.row(entry.id) is none }
}
