// How the open matings may turn out for a dog, if one more mating is approved. In claims, an
// outcome is a list, `born`, of how many puppies each of them gives.
import big { Nat }
import ./fraction { Fraction, whole }
import ./limits { Limits }
import ./pedigree { Parts }
import ./tally { Tally }

// Each open mating gives from no puppies up to its own expected size.
pub spec fn can_happen(counts: Tally, born: [Size]) -> Bool {
  born.size == counts.expected.size
    and every at, litter in counts.expected { born[at] <= litter.size }
}

// This leaves out the requested litter, since what that adds depends on its sire.
pub spec fn credit_in(counts: Tally, dog: Int, born: [Size]) -> Int {
  (counts.registered_credits.get(dog)?.value() else 0)
    + range_list(0, born.size).sum(at => (born.get(at) else 0) * part_of(counts, dog, at))
}

spec fn part_of(counts: Tally, dog: Int, mating: Int) -> Int {
  litter = counts.expected.get(mating) else return 0
  pedigree.part_in(counts.tree, litter.parents, dog)
}

// The births that shares are taken of, which include the requested litter.
pub spec fn total_in(counts: Tally, caps: Limits, born: [Size]) -> Int {
  max(counts.registered_births + caps.expected_litter_size + born.sum(), caps.min_births)
}

// This is positive if the credit is more than `rate` of the total, and negative if it's less.
pub spec fn excess(counts: Tally, credit: Int, total: Int, rate: Fraction) -> Int {
  credit * rate.denominator.value()
    - rate.numerator.value() * counts.tree.parts_per_birth.value() * total
}

pub data Outcome { credit: Nat, total: Size, born: ProofOnly<List<Size>> }

// `added` is the dog's credit for the requested litter.
pub fn Outcome.share(self, counts: Tally, added: Nat) -> Fraction {
  counts.out_of(@credit.add(added), @total)
}

// It can happen, and no other outcome leaves the dog further over `rate`, or less far under it.
pub spec fn Outcome.is_worst(self, counts: Tally, caps: Limits, dog: Int, rate: Fraction) -> Bool {
  can_happen(counts, @born)
    and @credit.value() == credit_in(counts, dog, @born)
    and @total == total_in(counts, caps, @born)
    and every other: List<Size> {
      if can_happen(counts, other) {
        excess(counts, credit_in(counts, dog, other), total_in(counts, caps, other), rate)
          <= excess(counts, @credit.value(), @total, rate)
      }
    }
}

// Some outcome gives the dog exactly this share, and none gives him more.
pub spec fn is_highest(share: Fraction, counts: Tally, caps: Limits, dog: Int, added: Int) -> Bool {
  (any born: List<Size> {
    can_happen(counts, born)
      and excess(counts, credit_in(counts, dog, born) + added, total_in(counts, caps, born), share)
        == 0
  })
    and every born: List<Size> {
      if can_happen(counts, born) {
        excess(counts, credit_in(counts, dog, born) + added, total_in(counts, caps, born), share)
          <= 0
      }
    }
}

// A dog's part in one puppy of each open mating, by the mating's position, from the largest down.
pub type Stakes { pub readonly dog: Size, parts: List<(Size, Nat)> }

pub fn Stakes.new(dog: Size, take parts: Parts) -> Stakes {
  var sorted = parts.into_list()
  sorted.sort_with((a, b) => a.1.compare(b.1) > 0)
  Stakes { dog, parts: sorted }
}

// A puppy makes things worse for the dog if it owes him more than `rate`. So does any puppy of his
// that doesn't add to the total, because the births are still below `min_births`.
pub fn Stakes.worst_against(self, counts: Tally, caps: Limits, rate: Fraction) -> Outcome {
  break_even = rate.of_rounded_down(counts.tree.parts_per_birth)
  var credit = counts.registered_credits[@dog]
  var births = counts.registered_births + caps.expected_litter_size
  spec var born = counts.expected.map(_ => Size(0))
  for (mating, part) in @parts {
    size = counts.expected[mating].size
    is_worse = part.compare(break_even) > 0
    if not is_worse and births >= caps.min_births { break }

    puppies = if is_worse { size } else { min(size, caps.min_births - births) }
    credit = credit.add(part.mul(whole(puppies)))
    births += puppies
    spec born[mating] = puppies
  }

  Outcome { credit, total: max(births, caps.min_births), born: proof_only(born) }
}

// If any outcome beats a share, then the worst one against that share does. This is Dinkelbach's
// method, which takes only a few rounds.
pub fn Stakes.highest_share(self, counts: Tally, caps: Limits, added: Nat) -> Fraction {
  var highest = Fraction(0, 1)
  loop {
    share = @worst_against(counts, caps, highest).share(counts, added)
    if not share.exceeds(highest) { return highest }
    highest = share
  }
}
