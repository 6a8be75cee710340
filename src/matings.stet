// Approved matings. A refused request isn't kept.
import error
import json { Json }
import time
import server/store
import ./limits { LitterSize }

pub data Mating {
  sire: Text,
  dam: Text,
  approved_at: Moment,
  expires_at: Moment,
  expected_puppies: LitterSize,
  reported_puppies: Size? = none,
}

pub Mating is Json { writes_null = true }

pub type Status = open | reported | expired

pub fn Mating.status(self, now: Moment) -> Status {
  if @reported_puppies is not none {
    :reported
  } else if now < @expires_at {
    :open
  } else {
    :expired
  }
}

pub data MatingIndexes { parent: store.Index<Text>, expires_at: store.Index<Moment> }

pub MatingIndexes is store.Indexes<Text, Mating> {
  fn add_keys(edit self, _id: Text, mating: Mating) {
    @parent.add(mating.sire)
    @parent.add(mating.dam)
    @expires_at.add(mating.expires_at)
  }
}

pub type Matings = store.Table<Text, Mating, store.InMemory, MatingIndexes>

// Returns the matings that count against the limits.
pub fn open_at(table: Matings, now: Moment) -> List<Mating> {
  unexpired = table.all_by(it => it.expires_at).from(now).values()
  unexpired.filter(mating => mating.status(now) is :open)
}

pub fn open_for(table: Matings, dam: Str, now: Moment) -> Mating? {
  hers = table.all_with_key(it => it.parent, dam).values()
  hers.first_where(mating => mating.status(now) is :open)
}

// Refuses a birth that the dam's open mating already stands for, since it would count twice.
pub fn check_not_expected(table: Matings, dam: Str, born: time.Date, now: Moment) {
  if open_for(table, dam, now) is some(mating) and born > time.date(mating.approved_at) {
    fail error.conflict("report this birth in the dam's open mating", code: "open_mating")
  }
}
