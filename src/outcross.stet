// Which overused dogs don't bar a dam from going to a male of another line.
import big { Nat }
import ./limits { Limits }
import ./pedigree
import ./tally { Tally }

// The dam may outcross and descends from the dog, and the sire owes him no more than the limit.
pub spec fn can_excuse(counts: Tally, caps: Limits, sire: Size, dam: Size, dog: Int) -> Bool {
  opaque

  counts.whelped_litters.get(dam) is some(litters)
    and litters < caps.outcross_litters
    and pedigree.is_ancestor(counts.tree, dog, dam)
    and pedigree.owed(counts.tree, sire, dog) * 10_000
      <= caps.max_share_percent.units * counts.tree.parts_per_birth.value()
}

// Returns which dogs would be excused, if this pair's litter overused them.
pub fn excusable(counts: Tally, caps: Limits, sire: Size, dam: Size) -> List<Bool> {
  claim result.size == counts.credits.size
  claim every dog in 0..result.size { result[dog] == can_excuse(counts, caps, sire, dam, dog) }

  hers = excusable_for_dam(counts, caps, dam)
  if not hers.has(true) { return hers }

  (owed, most) = (counts.tree.owed_by(sire), max_owed(counts, caps))
  List.filled_by(hers.size, dog => hers[dog] and owed[dog].compare(most) <= 0)
}

// The same, for a sire who's related to none of them.
pub fn excusable_for_dam(counts: Tally, caps: Limits, dam: Size) -> List<Bool> {
  if counts.whelped_litters[dam] < caps.outcross_litters {
    counts.tree.ancestors_of(dam)
  } else {
    List.filled(counts.credits.size, false)
  }
}

// The most that a sire may owe an excused dog, in parts of a birth.
pub fn max_owed(counts: Tally, caps: Limits) -> Nat {
  caps.max_share().of_rounded_down(counts.tree.parts_per_birth)
}
