// How the open matings may turn out for a dog, if one more mating is approved. In claims, an
// outcome is a list, `born`, of how many puppies each of them gives.
part proofs/outcomes

import big { Nat }
import ./fraction { Fraction, whole }
import ./limits { Limits }
import ./pedigree { Parts }
import ./tally { Tally }

// Each open mating gives from no puppies up to its own expected size.
pub spec fn can_happen(counts: Tally, born: [Size]) -> Bool {
  born.size == counts.expected.size
    and every at, litter in counts.expected { born[at] <= litter.size }
}

// This leaves out the requested litter, since what that adds depends on its sire.
pub spec fn credit_in(counts: Tally, dog: Int, born: [Size]) -> Int {
  (counts.registered_credits.get(dog)?.value() else 0) + open_credit(counts, dog, born, born.size)
}

// His credit for the first `count` open matings.
spec fn open_credit(counts: Tally, dog: Int, born: [Size], count: Int) -> Int {
  range_list(0, count).sum(at => (born.get(at) else 0) * part_of(counts, dog, at))
}

spec fn part_of(counts: Tally, dog: Int, mating: Int) -> Int {
  litter = counts.expected.get(mating) else return 0
  pedigree.part_in(counts.tree, litter.parents, dog)
}

spec fn births_in(counts: Tally, caps: Limits, born: [Size]) -> Int {
  counts.registered_births + caps.expected_litter_size + born.sum()
}

// The births that shares are taken of, which include the requested litter.
pub spec fn total_in(counts: Tally, caps: Limits, born: [Size]) -> Int {
  max(births_in(counts, caps, born), caps.min_births)
}

// This is positive if the credit is more than `rate` of the total, and negative if it's less.
pub spec fn excess(counts: Tally, credit: Int, total: Int, rate: Fraction) -> Int {
  credit * rate.denominator.value()
    - rate.numerator.value() * counts.tree.parts_per_birth.value() * total
}

pub data Outcome { credit: Nat, total: Size, born: ProofOnly<List<Size>> }

// `added` is the dog's credit for the requested litter.
pub fn Outcome.share(self, counts: Tally, added: Nat) -> Fraction {
  counts.out_of(@credit.add(added), @total)
}

// It can happen, and no other outcome leaves the dog further over `rate`, or less far under it.
pub spec fn Outcome.is_worst(self, counts: Tally, caps: Limits, dog: Int, rate: Fraction) -> Bool {
  can_happen(counts, @born)
    and @credit.value() == credit_in(counts, dog, @born)
    and @total == total_in(counts, caps, @born)
    and every other: List<Size> {
      if can_happen(counts, other) {
        excess(counts, credit_in(counts, dog, other), total_in(counts, caps, other), rate)
          <= excess(counts, @credit.value(), @total, rate)
      }
    }
}

// Some outcome gives the dog exactly this share.
pub spec fn can_reach(share: Fraction, counts: Tally, caps: Limits, dog: Int, added: Int) -> Bool {
  any born: List<Size> {
    can_happen(counts, born)
      and excess(counts, credit_in(counts, dog, born) + added, total_in(counts, caps, born), share)
        == 0
  }
}

pub spec fn is_highest(share: Fraction, counts: Tally, caps: Limits, dog: Int, added: Int) -> Bool {
  can_reach(share, counts, caps, dog, added) and every born: List<Size> {
    if can_happen(counts, born) {
      excess(counts, credit_in(counts, dog, born) + added, total_in(counts, caps, born), share) <= 0
    }
  }
}

// A dog's part in one puppy of each open mating, by the mating's position, from the largest down.
pub type Stakes { pub readonly dog: Size, parts: List<(Size, Nat)> }
  claim every j in 0..@parts.size {
    every i in 0..j {
      @parts[i].0 != @parts[j].0 and @parts[i].1.value() >= @parts[j].1.value()
    }
  }

pub fn Stakes.new(dog: Size, take parts: Parts) -> Stakes {
  claim result.dog == dog and result.lists(old parts)

  var sorted = parts.into_list()
  sorted.sort_with((a, b) => a.1.compare(b.1) > 0)
  Stakes { dog, parts: sorted }
}

pub spec fn Stakes.lists(self, parts: Parts) -> Bool {
  every stake in @parts { parts.get(stake.0) == stake.1 }
    and every mating, _ in parts { @parts.any(stake => stake.0 == mating) }
}

pub spec fn Stakes.is_of(self, counts: Tally) -> Bool {
  every stake in @parts {
    if stake.0 < counts.expected.size { stake.1.value() == part_of(counts, @dog, stake.0) }
  }
    and every mating in 0..counts.expected.size {
      part_of(counts, @dog, mating) == 0 or @parts.any(stake => stake.0 == mating)
    }
}

// A puppy makes things worse for the dog if it owes him more than `rate`. So does any puppy of his
// that doesn't add to the total, because the births are still below `min_births`.
pub fn Stakes.worst_against(self, counts: Tally, caps: Limits, rate: Fraction) -> Outcome {
  proved require @is_of(counts)
  claim result.is_worst(counts, caps, @dog, rate)

  break_even = rate.of_rounded_down(counts.tree.parts_per_birth)
  var credit = counts.registered_credits[@dog]
  var births = counts.registered_births + caps.expected_litter_size
  spec var born = counts.expected.map(_ => Size(0))
  for done, (mating, part) in @parts {
    invariant can_happen(counts, born) and credit.value() == credit_in(counts, @dog, born)
    invariant births == births_in(counts, caps, born)
    invariant every at in 0..born.size {
      born[at] == 0 or any i in 0..done { @parts[i].0 == at }
    }

    invariant every i in 0..done {
      @parts[i].0 < born.size and has_enough(counts, caps, @dog, rate, born, @parts[i].0)
    }

    invariant has_none_to_spare(counts, caps, @dog, rate, born)

    prove every at in 0..born.size { born[at] == 0 or part_of(counts, @dog, at) >= part.value() }
    prove (part.value() > break_even.value()) == (excess(counts, part.value(), 1, rate) > 0)
    size = counts.expected[mating].size
    puppies = if part.compare(break_even) > 0 {
      size
    } else {
      (caps.min_births - births).clamp(0, size)
    }

    if puppies == 0 { continue }

    proof credit_with(counts, @dog, born, mating, puppies)
    spec born[mating] = puppies
    credit = credit.add(part.mul(whole(puppies)))
    births += puppies
  }

  prove every at in 0..born.size { has_enough(counts, caps, @dog, rate, born, at) }
  worst = Outcome { credit, total: max(births, caps.min_births), born: proof_only(born) }
  prove every other: List<Size> {
    if can_happen(counts, other) {
      excess(counts, credit_in(counts, @dog, other), total_in(counts, caps, other), rate)
        <= excess(counts, worst.credit.value(), worst.total, rate)
    }
  } by {
    is_no_worse(counts, caps, @dog, rate, born, other)
  }

  worst
}

// If any outcome beats a share, then the worst one against that share does. This is Dinkelbach's
// method, which takes only a few rounds.
pub fn Stakes.highest_share(self, counts: Tally, caps: Limits, added: Nat) -> Fraction {
  proved require @is_of(counts)
  claim is_highest(result, counts, caps, @dog, added.value())

  first = @worst_against(counts, caps, caps.max_share())
  var highest = first.share(counts, added)
  loop {
    invariant can_reach(highest, counts, caps, @dog, added.value())

    worst = @worst_against(counts, caps, highest)
    proof worst_decides(counts, caps, @dog, highest, worst, added.value())
    share = worst.share(counts, added)
    if not share.exceeds(highest) { return highest }
    proof share_is_reached(counts, caps, @dog, worst.born, added.value(), share)
    highest = share
  }
}
