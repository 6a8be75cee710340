// How much each dog has been used. Dogs are their positions in the pedigree.
import big { Nat }
import time
import ./fraction { Fraction, whole }
import ./pedigree { Litter, Parents, Pedigree }

// One dog's birth. For a sire, puppies whose births are equal are one litter.
pub data Birth { day: time.Date, parents: Parents }

pub type Tally {
  pub readonly tree: Pedigree,
  pub readonly registered_births: Size,  // the recent ones
  pub readonly births: Size,             // those and the expected ones
  pub readonly credits: List<Nat>,       // for all of those births
  pub readonly registered_credits: List<Nat>,
  pub readonly expected: List<Litter>,
  pub readonly recent_litters: List<Size>,
  pub readonly lifetime_litters: List<Size>,
  pub readonly whelped_litters: List<Size>,  // those registered to each dam, in all her life
  pub readonly is_historic: List<Bool>,
}
  claim @credits.size == @tree.parents.size and @registered_credits.size == @credits.size
  claim @recent_litters.size == @credits.size and @lifetime_litters.size == @credits.size
  claim @whelped_litters.size == @credits.size and @is_historic.size == @credits.size
  claim every dog in 0..@credits.size {
    @registered_credits[dog].value() + pedigree.credit_for(@tree, @expected, dog)
      == @credits[dog].value()
  }

// `all` includes the recent births. `expected` has a litter for each open mating. `retired` has
// the dogs that can't breed, and are old enough to be historic.
pub fn Tally.new(
  take tree: Pedigree,
  recent: [Birth],
  all: [Birth],
  expected: [Litter],
  retired: [Size] = [],
) -> Tally {
  claim result.tree == old tree and result.is_of(recent, all, expected, retired)

  registered = recent.map(birth => Litter { parents: birth.parents, size: 1 })
  (credits, registered_credits) = (tree.credits(registered + expected), tree.credits(registered))
  proof pedigree.credits_add_up(tree, registered, expected, registered_credits, credits)
  Tally {
    registered_births: recent.size,
    births: recent.size + expected.sum(litter => litter.size),
    credits,
    registered_credits,
    expected,
    recent_litters: count_by_sire(recent, expected, tree.parents.size),
    lifetime_litters: count_by_sire(all, expected, tree.parents.size),
    whelped_litters: count_by_dam(all, tree.parents.size),
    is_historic: find_historic(retired, registered + expected, tree.parents.size),
    tree,
  }
}

// Each recent birth is credited once, and so is each puppy that's expected.
pub spec fn Tally.is_of(
  self,
  recent: [Birth],
  all: [Birth],
  expected: [Litter],
  retired: [Size],
) -> Bool {
  registered = recent.map(birth => Litter { parents: birth.parents, size: 1 })
  pedigree.are_exact(@tree, registered + expected, @credits)
    and pedigree.are_exact(@tree, registered, @registered_credits)
    and @expected == expected
    and @registered_births == recent.size
    and @births == recent.size + expected.sum(litter => litter.size)
    and are_counted(recent, expected, @recent_litters)
    and are_counted(all, expected, @lifetime_litters)
    and every dog, litters in @whelped_litters { litters == litters_whelped(all, dog) }
    and are_historic(retired, registered + expected, @is_historic)
}

spec fn are_counted(births: [Birth], expected: [Litter], counts: [Size]) -> Bool {
  every dog in 0..counts.size {
    counts[dog]
      == litters_sired(births, dog) + expected.count(litter => is_sire(litter.parents, dog))
  }
}

// A litter is counted at its first puppy.
spec fn litters_sired(births: [Birth], dog: Int) -> Int {
  last = births.last() else return 0
  earlier = births[..births.size - 1]
  litters_sired(earlier, dog)
    + if is_sire(last.parents, dog) and not earlier.has(last) { 1 } else { 0 }
}

spec fn is_sire(parents: Parents, dog: Int) -> Bool { parents.sire is some(sire) and sire == dog }
spec fn is_dam(parents: Parents, dog: Int) -> Bool { parents.dam is some(dam) and dam == dog }

fn count_by_sire(births: [Birth], expected: [Litter], dog_count: Size) -> List<Size> {
  claim result.size == dog_count and are_counted(births, expected, result)

  var counts = List<Size>.filled(dog_count, 0), seen = Set<Birth>()
  for done, birth in births {
    invariant every other: Birth { seen.has(other) == births[..done].has(other) }
    invariant every dog in 0..counts.size { counts[dog] == litters_sired(births[..done], dog) }

    if seen.add(birth) and birth.parents.sire is some(sire) { counts[sire] += 1 }
  }

  for done, litter in expected {
    invariant are_counted(births, expected[..done], counts)

    if litter.parents.sire is some(sire) { counts[sire] += 1 }
  }

  counts
}

// A dam's puppies that share a birthday are one litter, even if they have different sires.
spec fn litters_whelped(births: [Birth], dog: Int) -> Int {
  last = births.last() else return 0
  earlier = births[..births.size - 1]
  is_first = not earlier.any(birth => birth.day == last.day and is_dam(birth.parents, dog))
  litters_whelped(earlier, dog) + if is_dam(last.parents, dog) and is_first { 1 } else { 0 }
}

fn count_by_dam(births: [Birth], dog_count: Size) -> List<Size> {
  claim result.size == dog_count
  claim every dog in 0..dog_count { result[dog] == litters_whelped(births, dog) }

  var counts = List<Size>.filled(dog_count, 0), seen = Set<(Size, time.Date)>()
  for done, birth in births {
    invariant every litter: (Size, time.Date) {
      seen.has(litter)
        == births[..done].any(other => other.day == litter.1 and is_dam(other.parents, litter.0))
    }

    invariant every dog in 0..counts.size { counts[dog] == litters_whelped(births[..done], dog) }

    if birth.parents.dam is some(dam) and seen.add((dam, birth.day)) { counts[dam] += 1 }
  }

  counts
}

// A retired dog is historic, unless he's a parent of one of the litters that count.
spec fn are_historic(retired: [Size], litters: [Litter], is_historic: [Bool]) -> Bool {
  every dog in 0..is_historic.size {
    is_historic[dog]
      == (retired.has(dog)
        and not litters.any(litter => is_sire(litter.parents, dog) or is_dam(litter.parents, dog)))
  }
}

fn find_historic(retired: [Size], litters: [Litter], dog_count: Size) -> List<Bool> {
  claim result.size == dog_count and are_historic(retired, litters, result)

  var is_historic = List.filled(dog_count, false)
  for dog in retired { is_historic[dog] = true }

  for litter in litters {
    if litter.parents.sire is some(sire) { is_historic[sire] = false }
    if litter.parents.dam is some(dam) { is_historic[dam] = false }
  }

  is_historic
}

// Returns a credit as a share of this many births.
pub fn Tally.out_of(self, credit: Nat, births: Size) -> Fraction {
  Fraction { numerator: credit, denominator: @tree.parts_per_birth.mul(whole(births)) }
}

pub fn Tally.share(self, dog: Size, min_births: Size) -> Fraction {
  @out_of(@credits[dog], max(@births, min_births))
}

// Returns the dogs that have any credit, from the most to the least.
pub fn Tally.ranking(self) -> List<Size> {
  var ranked = List<Size>()
  for dog, credit in @credits {
    if not credit.is_zero() { ranked.push(dog) }
  }

  ranked.sort_with((a, b) => @credits[a].compare(@credits[b]) > 0)
  ranked
}
