// What the registrar sets. The defaults apply until then.
import json { Json }
import time
import ./fraction { Fraction }

pub type Hundredths = Decimal(2)
pub type Percent = Hundredths where 0 < it <= 100

pub type Days = Int where 1 <= it <= 36_500
pub type GestationDays = Int where 0 <= it <= 365
pub type LitterLimit = Int where 0 <= it <= 1_000_000
pub type OutcrossLitters = Int where 0 <= it <= 20
pub type BirthFloor = Int where 1 <= it <= 1_000_000
pub type WarningLevel = Int where 1 <= it <= 100

// The largest litter on record had 24 puppies.
pub const max_litter_size = 50
pub type LitterSize = Int where 1 <= it <= max_litter_size

pub data Limits {
  recent_days: Days = 1825,  // how many days a birth is recent for, counting its own
  max_recent_litters: LitterLimit = 5,
  max_lifetime_litters: LitterLimit = 10,
  max_share_percent: Percent = 10,
  warn_at_percent_of_limit: WarningLevel = 80,
  min_births: BirthFloor = 100,          // shares are taken of at least this many births
  expected_litter_size: LitterSize = 6,  // what an open mating counts as
  approval_days: Days = 120,
  min_gestation_days: GestationDays = 56,  // from an approval to a birth that a breeder reports
  historic_after_days: Days? = none,       // none if no dog is ever historic
  outcross_litters: OutcrossLitters = 0,   // a dam may outcross until she has had this many litters
}

pub Limits is Json { writes_null = true }

pub fn Limits.is_recent(self, born: time.Date, today: time.Date) -> Bool {
  time.days_between(born, today) < @recent_days
}

pub fn Limits.is_long_ago(self, born: time.Date, today: time.Date) -> Bool {
  @historic_after_days is some(days) and time.days_between(born, today) >= days
}

pub fn Limits.max_share(self) -> Fraction { Fraction(@max_share_percent.units, 10_000) }

pub fn Limits.warning_share(self) -> Fraction {
  Fraction(@max_share_percent.units * @warn_at_percent_of_limit, 1_000_000)
}
