// Correcting a whole litter. A litter isn't stored, so it's found from one of its puppies.
import json { Json }
import time
import ./dogs { Dog, Entry, Studbook }
import ./registration
import ./state { State }

// What littermates have in common, unless the litter has two sires.
pub data Details { born: time.Date, sire: Text?, dam: Text? }
pub Details is Json

// Gives these details to the named dog and its littermates, and returns their ids.
pub fn correct(
  edit state: State,
  id: Str,
  named: Dog,
  details: Details,
  now: Moment,
) -> List<Text> {
  proved require state.dogs.row(id) == named
  claim if succeeds and named.dam is not none {
    moves_whole_litter(old state.dogs, state.dogs, named, details)
  }

  ids = puppies_to_correct(state.dogs, id, named, details)
  litter = ids.map(puppy_id => {
    puppy = state.dogs.get(puppy_id) else panic("a littermate is in the studbook")
    Entry { id: puppy_id, dog: corrected(puppy, named, details) }
  })

  registration.save_litter(edit state, litter, now)
  ids
}

// All of a dam's litter shares her and its birthday, so a change to either reaches the puppies of
// every sire. A change of sire only reaches his own. And where the dam is unknown, nothing links
// another sire's puppies to the litter.
fn puppies_to_correct(book: Studbook, id: Str, named: Dog, details: Details) -> List<Text> {
  proved require book.row(id) == named
  claim result.all_distinct(it => it) and every other in result {
    book.row(other) is some(puppy) and puppy.dam == named.dam and puppy.born == named.born
  }

  // Where the dam is known, a littermate is only left out if it wouldn't change.
  claim every other: Text {
    if named.dam is not none
        and book.row(other) is some(puppy)
        and puppy.dam == named.dam
        and puppy.born == named.born {
      result.has(other) or corrected(puppy, named, details) == puppy
    }
  }

  changes_birthday_or_dam = details.born != named.born or details.dam != named.dam
  if changes_birthday_or_dam and named.dam is some(dam) {
    whelped_on(book, dam, named.born)
  } else {
    full_littermates(book, id, named)
  }
}

// Returns the ids of the dam's puppies that have this birthday, whoever sired them.
fn whelped_on(book: Studbook, dam: Str, day: time.Date) -> List<Text> {
  claim every id: Text {
    result.has(id) == (book.row(id) is some(puppy) and puppy.dam == some(dam) and puppy.born == day)
  }

  book.all_with_key(it => it.dam, dam).keys().filter(id => book.get(id)?.born == day)
}

// Returns the ids of a dog and its littermates by the same sire. One whose parents are both unknown
// is alone, since unrelated founders may share an estimated birthday.
fn full_littermates(book: Studbook, id: Str, dog: Dog) -> List<Text> {
  if dog.sire is none and dog.dam is none { return [id] }

  book.all_with_key(it => it.born, dog.born).to_list().filter_map(((other_id, other)) => {
    if other.sire == dog.sire and other.dam == dog.dam { some(copy other_id) } else { none }
  })
}

// A littermate by another sire than the named dog's keeps its own.
fn corrected(puppy: Dog, named: Dog, details: Details) -> Dog {
  sire = if puppy.sire == named.sire { details.sire } else { puppy.sire }
  Dog { ..puppy, born: details.born, dam: details.dam, sire }
}

// Each puppy that shared the named dog's dam and birthday has the new ones. Only those that shared
// its sire have the new sire, and no other dog changes.
spec fn moves_whole_litter(
  before: Studbook,
  after: Studbook,
  named: Dog,
  details: Details,
) -> Bool {
  every id: Text {
    if before.row(id) is some(puppy) and puppy.dam == named.dam and puppy.born == named.born {
      after.row(id) == Dog {
        ..puppy,
        born: details.born,
        dam: details.dam,
        sire: if puppy.sire == named.sire { details.sire } else { puppy.sire },
      }
    } else {
      after.row(id) == before.row(id)
    }
  }
}
