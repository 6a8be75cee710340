// Why taking the open matings from the largest stake down finds the worst outcome.
part of outcomes

// If this mating could give more puppies, they wouldn't make things worse for the dog, either as
// further births or in place of another mating's.
spec fn has_enough(
  counts: Tally,
  caps: Limits,
  dog: Int,
  rate: Fraction,
  born: [Size],
  at: Int,
) -> Bool {
  part = part_of(counts, dog, at)
  if part > 0 and (born.get(at) else 0) < (counts.expected.get(at)?.size else 0) {
    excess(counts, part, 1, rate) <= 0
      and births_in(counts, caps, born) >= caps.min_births
      and every other in 0..born.size { born[other] == 0 or part_of(counts, dog, other) >= part }
  } else {
    true
  }
}

// Beyond `min_births`, each puppy that's born makes things worse for the dog.
spec fn has_none_to_spare(
  counts: Tally,
  caps: Limits,
  dog: Int,
  rate: Fraction,
  born: [Size],
) -> Bool {
  births_in(counts, caps, born) <= caps.min_births or every at in 0..born.size {
    born[at] == 0 or excess(counts, part_of(counts, dog, at), 1, rate) > 0
  }
}

proof fn credit_with(counts: Tally, dog: Int, born: [Size], mating: Int, puppies: Size) {
  require 0 <= mating < born.size, born[mating] == 0
  claim credit_in(counts, dog, born.with_item_at(mating, puppies))
    == credit_in(counts, dog, born) + puppies * part_of(counts, dog, mating)

  after = born.with_item_at(mating, puppies)
  sum_differs_at(
    range_list(0, born.size),
    mating,
    at => (born.get(at) else 0) * part_of(counts, dog, at),
    at => (after.get(at) else 0) * part_of(counts, dog, at),
  )
}

// What the dog's part in a puppy adds to his excess.
spec fn weight(counts: Tally, dog: Int, rate: Fraction, at: Int) -> Int {
  part_of(counts, dog, at) * rate.denominator.value()
}

// The least weight of a puppy that's born to the first `count` matings, or what a birth takes off
// the excess, if that's less.
spec fn cutoff(counts: Tally, dog: Int, rate: Fraction, born: [Size], count: Int) -> Int {
  require count <= born.size
  claim 0 <= result <= -excess(counts, 0, 1, rate)
  claim every at in 0..count { born[at] == 0 or result <= weight(counts, dog, rate, at) }
  claim result == -excess(counts, 0, 1, rate)
    or any at in 0..count { born[at] > 0 and result == weight(counts, dog, rate, at) }

  if count <= 0 { return -excess(counts, 0, 1, rate) }
  earlier = cutoff(counts, dog, rate, born, count - 1)
  if born[count - 1] == 0 { earlier } else { min(earlier, weight(counts, dog, rate, count - 1)) }
}

proof fn is_no_worse(
  counts: Tally,
  caps: Limits,
  dog: Size,
  rate: Fraction,
  born: [Size],
  other: [Size],
) {
  require can_happen(counts, born), can_happen(counts, other)
  require has_none_to_spare(counts, caps, dog, rate, born)
  require every at in 0..born.size { has_enough(counts, caps, dog, rate, born, at) }
  claim excess(counts, credit_in(counts, dog, other), total_in(counts, caps, other), rate)
    <= excess(counts, credit_in(counts, dog, born), total_in(counts, caps, born), rate)

  least = cutoff(counts, dog, rate, born, born.size)
  price = if births_in(counts, caps, born) < caps.min_births { 0 } else { least }
  prove if births_in(counts, caps, born) > caps.min_births { price == -excess(counts, 0, 1, rate) }

  // A mating that could give more puppies weighs no more than any that has given some.
  prove every at in 0..born.size {
    if other[at] > born[at] { weight(counts, dog, rate, at) <= price }
  }

  gain_is_limited(counts, dog, rate, born, other, price, born.size)
  prove (other.sum() - born.sum()) * price
    <= (total_in(counts, caps, other) - total_in(counts, caps, born)) * -excess(counts, 0, 1, rate)
}

// Another outcome only adds puppies that weigh at most `price`, and drops ones that weigh at least
// that.
proof fn gain_is_limited(
  counts: Tally,
  dog: Size,
  rate: Fraction,
  born: [Size],
  other: [Size],
  price: Int,
  count: Int,
) {
  require 0 <= count <= born.size, other.size == born.size
  require every at in 0..born.size {
    if other[at] > born[at] { weight(counts, dog, rate, at) <= price }
  }

  require every at in 0..born.size { born[at] == 0 or weight(counts, dog, rate, at) >= price }

  claim (open_credit(counts, dog, other, count) - open_credit(counts, dog, born, count))
      * rate.denominator.value()
    <= (other[..count].sum() - born[..count].sum()) * price

  if count > 0 {
    gain_is_limited(counts, dog, rate, born, other, price, count - 1)
    more = other[count - 1] - born[count - 1]
    prove open_credit(counts, dog, other, count)
      == open_credit(counts, dog, other, count - 1)
        + other[count - 1] * part_of(counts, dog, count - 1)
    prove open_credit(counts, dog, born, count)
      == open_credit(counts, dog, born, count - 1)
        + born[count - 1] * part_of(counts, dog, count - 1)
    prove more * weight(counts, dog, rate, count - 1) <= more * price
  }
}

// Whatever the requested litter adds, the worst outcome shows whether he can pass or reach the
// rate.
pub proof fn worst_decides(
  counts: Tally,
  caps: Limits,
  dog: Int,
  rate: Fraction,
  worst: Outcome,
  added: Int,
) {
  require worst.is_worst(counts, caps, dog, rate)
  claim every born: List<Size> {
    if can_happen(counts, born) {
      excess(counts, credit_in(counts, dog, born) + added, total_in(counts, caps, born), rate)
        <= excess(counts, worst.credit.value() + added, worst.total, rate)
    }
  }
}

pub proof fn no_outcome_adds_credit(counts: Tally, dog: Size, born: [Size]) {
  require dog < counts.credits.size, can_happen(counts, born)
  claim credit_in(counts, dog, born) <= counts.credits[dog].value()
}

pub proof fn a_mating_may_come_to_nothing(
  before: Tally,
  after: Tally,
  opened: Size,
  dog: Size,
  born: [Size],
  same: [Size],
) {
  require opened < after.expected.size and after.expected.without(opened) == before.expected
  require identical(after.tree, before.tree), after.registered_credits == before.registered_credits
  require can_happen(before, born), same == born[..opened] + [0] + born[opened..]
  claim can_happen(after, same) and credit_in(after, dog, same) == credit_in(before, dog, born)

  prove every count in 0..=opened {
    open_credit(after, dog, same, count) == open_credit(before, dog, born, count)
  }

  prove every count in opened..=born.size {
    open_credit(after, dog, same, count + 1) == open_credit(before, dog, born, count)
  }
}

proof fn share_is_reached(
  counts: Tally,
  caps: Limits,
  dog: Int,
  born: List<Size>,
  added: Int,
  share: Fraction,
) {
  require can_happen(counts, born), share.numerator.value() == credit_in(counts, dog, born) + added
  require share.denominator.value()
    == counts.tree.parts_per_birth.value() * total_in(counts, caps, born)
  claim can_reach(share, counts, caps, dog, added)
}
