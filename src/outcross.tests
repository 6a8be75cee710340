import time
import ./pedigree { Parents, Pedigree }
import ./tally { Birth }

const rex = 0
const otto = 1
const bea = 2
const son = 3
const grandson = 4
const inbred = 5

// Bea is Rex's daughter. The inbred male owes Rex 1/8 through his sire, and 1/4 through Bea.
fn breed(births: [Birth]) -> Tally {
  parents: List<Parents> = [
    Parents {},
    Parents {},
    Parents { sire: rex },
    Parents { sire: rex },
    Parents { sire: son },
    Parents { sire: grandson, dam: bea },
  ]

  Tally(Pedigree(parents), [], births, [])
}

test "only the dam's ancestors can be excused, and not she herself" {
  expect excusable(breed([]), Limits { outcross_litters: 1 }, otto, bea)
    == [true, false, false, false, false, false]
}

test "a sire may owe the dog exactly the limit, added up over every line" {
  (sire, hundredths) = each((rex, 10_000), (son, 5_000), (grandson, 2_500), (inbred, 3_750))
  short_by = each(0, 1)
  caps = Limits {
    outcross_litters: 1,
    max_share_percent: limits.Hundredths.units(hundredths - short_by),
  }

  expect excusable(breed([]), caps, sire, bea)[rex] == (short_by == 0)
}

test "a dam's puppies that share a birthday are one litter, whoever sired them and however long ago" {
  (first, second) = (time.date(Moment.epoch()), time.date(Moment.epoch() + 24h))
  counts = breed([
    Birth { day: first, parents: Parents { sire: otto, dam: bea } },
    Birth { day: second, parents: Parents { dam: bea } },
    Birth { day: first, parents: Parents { sire: son, dam: bea } },
  ])
  outcross_litters = each(0..=3)
  expect excusable(counts, Limits { outcross_litters }, otto, bea)[rex] == (outcross_litters == 3)
}
