// The studbook, which has every dog of the breed. A parent has to be born before its puppy, which
// is what keeps a dog out of its own pedigree.
import error
import json { Json }
import time
import unicode
import server/store

pub const max_name_chars = 200

pub type Name = Text
  where not it.is_blank() and it.char_count() <= max_name_chars, "must have 1 to 200 characters"

pub type Sex = male | female

pub data Dog {
  name: Name,
  sex: Sex,
  born: time.Date,
  sire: Text? = none,  // a dog's id, or none if the parent isn't known
  dam: Text? = none,
  owner: Text? = none,      // a member's id
  can_breed: Bool = false,  // false for one that's too young, retired or dead
}

pub Dog is Json { writes_null = true }

pub data Entry { id: Text, dog: Dog }

pub data DogIndexes {
  sire: store.Index<Text>,
  dam: store.Index<Text>,
  name: store.Index<Text>,
  born: store.Index<time.Date>,
}

pub DogIndexes is store.Indexes<Text, Dog> {
  fn add_keys(edit self, _id: Text, dog: Dog) {
    if dog.sire is some(sire) { @sire.add(sire) }
    if dog.dam is some(dam) { @dam.add(dam) }
    @name.add(unicode.name_key(dog.name))
    @born.add(dog.born)
  }
}

pub type Studbook = store.Table<Text, Dog, store.InMemory, DogIndexes>

// Every parent is in the studbook, has the right sex and was born before its puppy.
pub spec fn is_sound(book: Studbook) -> Bool {
  every id: Text {
    if book.row(id) is some(dog) {
      can_be_parent(book, dog.sire, :male, dog) and can_be_parent(book, dog.dam, :female, dog)
    }
  }
}

spec fn can_be_parent(book: Studbook, parent_id: Text?, sex: Sex, puppy: Dog) -> Bool {
  id = parent_id else return true
  book.row(id) is some(parent) and parent.sex == sex and parent.born < puppy.born
}

spec fn is_parent(book: Studbook, parent: Text, puppy: Text) -> Bool {
  book.row(puppy) is some(dog) and (dog.sire == some(parent) or dog.dam == some(parent))
}

// One is the other's parent or grandparent, or they share a known parent.
pub spec fn are_close_kin(book: Studbook, a: Text, b: Text) -> Bool {
  is_parent(book, a, b) or is_parent(book, b, a) or any link: Text {
    (is_parent(book, a, link) and is_parent(book, link, b))
      or (is_parent(book, b, link) and is_parent(book, link, a))
      or (is_parent(book, link, a) and is_parent(book, link, b))
  }
}

// A line goes from a dog to one of its parents, then to one of that dog's, and so on.
spec fn is_line(book: Studbook, line: [Text]) -> Bool {
  line.size >= 2 and every i in 1..line.size { is_parent(book, line[i], line[i - 1]) }
}

pub proof fn no_dog_is_its_own_ancestor(book: Studbook, line: [Text]) {
  require is_sound(book), is_line(book, line)
  claim line[line.size - 1] != line[0]

  ancestors_are_older(book, line, line.size - 1)
}

proof fn ancestors_are_older(book: Studbook, line: [Text], at: Int) {
  require is_sound(book), is_line(book, line), 1 <= at < line.size
  claim book.row(line[0]) is some(dog)
    and book.row(line[at]) is some(ancestor)
    and ancestor.born < dog.born

  if at > 1 { ancestors_are_older(book, line, at - 1) }
}

// Adds a dog, or corrects the one that has this id, if that leaves every pedigree sound. Routes go
// through registration.stet, which has the other checks.
pub fn enter(edit book: Studbook, id: Str, take dog: Dog, today: time.Date) {
  claim if is_sound(old book) { is_sound(book) }
  claim if succeeds { book.row(id) == some(old dog) }
  claim book.differs_only_at(old book, id)

  if dog.born > today {
    fail error.bad_request("a dog can't be born after today", code: "born_in_future")
  }

  if dog.sire == some(id) or dog.dam == some(id) { fail parent_not_older() }

  if dog.sire is some(sire) { check_parent(book.get(sire), :male, dog) }
  if dog.dam is some(dam) { check_parent(book.get(dam), :female, dog) }
  check_puppies(book, id, dog)
  book.put(id, dog)
}

// A correction mustn't leave a dog too young, or of the wrong sex, for the puppies that it has.
fn check_puppies(book: Studbook, id: Str, dog: Dog) {
  claim if succeeds {
    every other: Text {
      if book.row(other) is some(puppy) {
        (puppy.sire != some(id) or (dog.sex == :male and dog.born < puppy.born))
          and (puppy.dam != some(id) or (dog.sex == :female and dog.born < puppy.born))
      }
    }
  }

  sired = book.all_with_key(it => it.sire, id).keys()
  whelped = book.all_with_key(it => it.dam, id).keys()

  is_wrong_sex = if dog.sex is :male { not whelped.is_empty() } else { not sired.is_empty() }
  if is_wrong_sex { fail wrong_sex() }

  puppies = if dog.sex is :male { sired } else { whelped }
  if puppies.any(other => book.get(other) is some(puppy) and puppy.born <= dog.born) {
    fail parent_not_older()
  }
}

fn check_parent(found: Dog?, sex: Sex, puppy: Dog) {
  parent = found else fail unknown_parent()
  if parent.sex != sex { fail wrong_sex() }
  if parent.born >= puppy.born { fail parent_not_older() }
}

// Removes a dog that was entered by mistake.
pub fn remove(edit book: Studbook, id: Str) {
  claim if is_sound(old book) { is_sound(book) }

  sired = book.all_with_key(it => it.sire, id).keys()
  whelped = book.all_with_key(it => it.dam, id).keys()
  prove every other: Text {
    if book.row(other) is some(puppy) and puppy.sire == some(id) { sired.has(other) }
  }

  if not sired.is_empty() or not whelped.is_empty() {
    fail error.conflict("this dog is another's parent", code: "has_puppies")
  }

  book.remove(id)
}

// Returns the birthday of each of the dam's puppies, so a litter's day comes once for each puppy.
pub fn whelping_days(book: Studbook, dam: Str) -> List<time.Date> {
  claim every day: time.Date {
    result.has(day) == any id: Text {
      book.row(id) is some(puppy) and puppy.dam == some(dam) and puppy.born == day
    }
  }

  book.all_with_key(it => it.dam, dam).values().map(puppy => puppy.born)
}

// No puppy that's new, or has a new birthday or dam, is born a day from another of its dam's.
pub spec fn keeps_litters_apart(before: Studbook, after: Studbook) -> Bool {
  every id: Text {
    if after.row(id) is some(puppy) and is_a_day_from_sibling(after, puppy) {
      before.row(id) is some(was) and was.born == puppy.born and was.dam == puppy.dam
    }
  }
}

pub spec fn is_a_day_from_sibling(book: Studbook, puppy: Dog) -> Bool {
  puppy.dam is not none and any id: Text {
    book.row(id) is some(other)
      and other.dam == puppy.dam
      and (other.born.day_number() - puppy.born.day_number()).abs() == 1
  }
}

pub fn unknown_parent() -> error.Error {
  error.bad_request("a parent isn't in the studbook", code: "unknown_parent")
}

pub fn wrong_sex() -> error.Error {
  error.conflict("a sire has to be male, and a dam female", code: "wrong_sex")
}

fn parent_not_older() -> error.Error {
  error.conflict(
    "a parent has to be born before its puppy, so that no dog is its own ancestor",
    code: "parent_not_older",
  )
}
