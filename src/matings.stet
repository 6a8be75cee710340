// Approved matings. A refused request isn't kept.
import error
import json { Json }
import time
import server/store
import ./dogs { Studbook }
import ./limits { LitterSize }

pub const max_extension_days = 60
pub type ExtensionDays = Int where 1 <= it <= max_extension_days

pub data Mating {
  sire: Text,
  dam: Text,
  approved_at: Moment,
  expires_at: Moment,
  expected_puppies: LitterSize,
  reported_puppies: Size? = none,
  outcross: Bool = false,  // whether its approval excused any dog
  extended_days: Size = 0,
}

pub Mating is Json { writes_null = true }

pub type Status = open | reported | expired

pub fn Mating.status(self, now: Moment) -> Status {
  if @reported_puppies is not none {
    :reported
  } else if now < @expires_at {
    :open
  } else {
    :expired
  }
}

pub fn Mating.extended_by(self, days: ExtensionDays) -> Mating {
  Mating { ..self, expires_at: @expires_at + 24h * days, extended_days: days }
}

pub data MatingIndexes { parent: store.Index<Text>, expires_at: store.Index<Moment> }

pub MatingIndexes is store.Indexes<Text, Mating> {
  fn add_keys(edit self, _id: Text, mating: Mating) {
    @parent.add(mating.sire)
    @parent.add(mating.dam)
    @expires_at.add(mating.expires_at)
  }
}

pub type Matings = store.Table<Text, Mating, store.InMemory, MatingIndexes>

// A mating's sire and dam are in the studbook. Until it's reported, they're a male and a female.
pub spec fn have_parents(table: Matings, book: Studbook) -> Bool {
  every id: Text {
    if table.row(id) is some(mating) {
      book.row(mating.sire) is some(sire)
        and book.row(mating.dam) is some(dam)
        and (mating.reported_puppies is not none or (sire.sex == :male and dam.sex == :female))
    }
  }
}

// A mating counts against the limits until it's reported or expires.
pub spec fn counts_at(mating: Mating, now: Moment) -> Bool {
  mating.reported_puppies is none and now < mating.expires_at
}

pub spec fn one_open_per_dam(table: Matings, now: Moment) -> Bool {
  every id: Text, other_id: Text {
    if id != other_id and table.row(id) is some(mating) and table.row(other_id) is some(other) {
      not (mating.dam == other.dam and counts_at(mating, now) and counts_at(other, now))
    }
  }
}

// `open` has each mating that counts, under its id, and no other.
pub spec fn lists_open(open: Map<Text, Mating>, table: Matings, now: Moment) -> Bool {
  every id: Text {
    if table.row(id) is some(mating) and counts_at(mating, now) {
      open.get(id) == mating
    } else {
      not open.has(id)
    }
  }
}

// Returns the matings that count against the limits.
pub fn open_at(table: Matings, now: Moment) -> Map<Text, Mating> {
  claim lists_open(result, table, now)

  var open = table.all_by(it => it.expires_at).from(now).to_map()
  open.retain((_, mating) => mating.status(now) is :open)
  open
}

// Returns an open mating that the dog is in, other than the one whose id is `except`. Callers ask
// about a dam, but this finds a sire's too, as one index has both. That only shows if a male is
// entered as a puppy's dam, since his mating is looked for before his sex is checked.
pub fn find_open(table: Matings, dog: Str, now: Moment, except: Text? = none) -> Mating? {
  claim (result is not none) == is_engaged(table, dog, now, except)

  for row in table.all_with_key(it => it.parent, dog) {
    mating = row.value()
    if mating.status(now) is :open and except != some(row.key()) { return mating }
  }

  none
}

pub spec fn is_engaged(table: Matings, dog: Text, now: Moment, except: Text?) -> Bool {
  any id: Text {
    except != some(id)
      and table.row(id) is some(mating)
      and counts_at(mating, now)
      and (mating.dam == dog or mating.sire == dog)
  }
}

// The dam has a puppy that was born on or after the day of the approval, by any sire.
pub spec fn dam_has_whelped(mating: Mating, book: Studbook) -> Bool {
  any id: Text {
    book.row(id) is some(puppy)
      and puppy.dam == some(mating.dam)
      and puppy.born >= time.date(mating.approved_at)
  }
}

pub fn Mating.has_dam_whelped_since_approval(self, book: Studbook) -> Bool {
  claim result == dam_has_whelped(self, book)

  dogs.whelping_days(book, @dam).any(day => day >= time.date(@approved_at))
}

pub fn already_reported() -> error.Error {
  error.conflict("this mating has been reported", code: "already_reported")
}
