import tasks
import time
import ./pedigree { Pedigree }
import ./tally { Birth }

const champion = 0
const outsider = 1
const bitch = 2
const son = 3
const grandson = 4
const great_grandson = 5

// Returns a breed in which the champion has one recent litter, and the other recent births are
// unrelated to him. Its open matings are `expected`.
fn breed(his_puppies: Size, others: Size, expected: List<Litter> = []) -> Tally {
  founders = List.filled(3, Parents {})
  tree = Pedigree(founders + [champion, son, grandson].map(sire => Parents { sire }))
  day = time.date(Moment.epoch())
  births = List.filled(his_puppies, Birth { day, parents: Parents { sire: champion } })
    + List.filled(others, Birth { day, parents: Parents {} })
  Tally(tree, births, births, expected)
}

const ten_percent = Limits { max_share_percent: 10, expected_litter_size: 4, min_births: 1 }

fn verdict(counts: Tally, sire: Size, caps: Limits = ten_percent) -> Verdict {
  assess(counts, caps, sire, bitch).verdict
}

test "a share is warned about from 80% of the limit up to the limit itself, and then refused" {
  expect verdict(breed(11, 85), champion) == :allow
  expect verdict(breed(12, 84), champion) == :warn
  expect verdict(breed(16, 80), champion) == :warn
  expect verdict(breed(16, 79), champion) == :refuse
}

test "a son who has no litters is refused, and his father is named" {
  expect assess(breed(20, 76), ten_percent, son, bitch).findings
      is [Finding { dog, concern: :share(share), verdict: :refuse, is_excused: false }]
    and dog == champion
    and share.exact_text() == "11/100"
}

test "an overused dog blocks close descendants, but not distant ones or other lines" {
  counts = breed(60, 40)
  expect verdict(counts, grandson) == :refuse
  expect verdict(counts, great_grandson) == :warn
  expect verdict(counts, outsider) == :allow
}

test "a breed's only sire is refused, though his share can't rise any further" {
  expect verdict(breed(50, 0), champion) == :refuse
}

test "below min_births, a first litter is allowed and a distant one doesn't dilute a share" {
  caps = Limits { ..ten_percent, min_births: 100 }
  expect verdict(breed(0, 0), outsider, caps) == :allow
  expect verdict(breed(20, 0), great_grandson, caps) == :refuse
}

test "an open mating counts against its sire, and makes no room for another" {
  (his, other) = (Parents { sire: champion }, Parents { sire: outsider })
  expect verdict(breed(12, 84, [Litter { parents: his, size: 5 }]), champion) == :warn
  expect verdict(breed(12, 84, [Litter { parents: his, size: 6 }]), champion) == :refuse
  expect verdict(breed(16, 79, [Litter { parents: other, size: 50 }]), champion) == :refuse
}

test "where a distant litter passes min_births, only the births beyond it dilute a share" {
  // The litter of four owes the champion a quarter of a birth, which is a tenth of 2.5.
  caps = Limits { ..ten_percent, min_births: 100 }
  expect verdict(breed(60, 39), great_grandson, caps) == :warn
  expect verdict(breed(60, 38), great_grandson, caps) == :refuse
}

test "each limit on litters counts the requested one, and only binds the sire" {
  counts = breed(1, 1_000)
  (limit, expected) = each((3, Verdict.allow), (2, Verdict.warn), (1, Verdict.refuse))
  caps = each(
    Limits { ..ten_percent, max_recent_litters: limit },
    Limits { ..ten_percent, max_lifetime_litters: limit },
  )
  expect verdict(counts, champion, caps) == expected
  expect verdict(counts, son, caps) != :refuse
}

test "one overused founder is found quickly, however many open matings descend from him" {
  // Each generation of 500 is bred from all over the one before.
  tree = Pedigree(List.filled_by(15_000, dog => {
    first = Size.of(dog - dog % 500 - 500) else return Parents {}
    Parents {
      sire: if first == 0 { champion } else { first + dog * 37 % 251 },
      dam: first + 251 + dog * 61 % 249,
    }
  }))

  open = List.filled_by(5_000, i => Litter { parents: Parents { sire: 14_500 + i % 500 }, size: 1 })
  counts = Tally(tree, [], [], open)
  caps = Limits { min_births: 5_000 }
  judged = tasks.isolated(
    limits: tasks.Limits { cpu: :total(1s) },
    () => assess(counts, caps, champion, bitch),
  )
  expect judged.findings is [Finding { dog, verdict: :refuse, .. }] and dog == champion
}
