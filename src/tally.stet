// How much each dog has been used. Dogs are their positions in the pedigree.
import big { Nat }
import ./fraction { Fraction, whole }
import ./pedigree { Litter, Pedigree }

pub type Tally {
  pub readonly tree: Pedigree,
  pub readonly registered_births: Size,  // in the recent litters
  pub readonly births: Size,             // in those and the expected ones
  pub readonly credits: List<Nat>,       // for all of those births
  pub readonly recent_litters: List<Size>,
  pub readonly lifetime_litters: List<Size>,
}
  claim @credits.size == @tree.parents.size
  claim @recent_litters.size == @credits.size and @lifetime_litters.size == @credits.size

// `all` is the litters that have been born, including the recent ones. `expected` has one for each
// open mating.
pub fn Tally.new(
  take tree: Pedigree,
  recent: [Litter],
  all: [Litter],
  expected: [Litter],
) -> Tally {
  claim result.tree == old tree
  claim pedigree.are_exact(result.tree, recent + expected, result.credits)
  claim result.registered_births == recent.sum(litter => litter.size)
  claim result.births == result.registered_births + expected.sum(litter => litter.size)
  claim are_counted(recent + expected, result.recent_litters)
  claim are_counted(all + expected, result.lifetime_litters)

  counted = recent + expected
  Tally {
    registered_births: recent.sum(litter => litter.size),
    births: counted.sum(litter => litter.size),
    credits: tree.credits(counted),
    recent_litters: count_by_sire(counted, tree.parents.size),
    lifetime_litters: count_by_sire(all + expected, tree.parents.size),
    tree,
  }
}

spec fn are_counted(litters: [Litter], counts: [Size]) -> Bool {
  every dog in 0..counts.size {
    counts[dog] == litters.count(litter => litter.parents.sire is some(sire) and sire == dog)
  }
}

fn count_by_sire(litters: [Litter], dog_count: Size) -> List<Size> {
  claim result.size == dog_count and are_counted(litters, result)

  var counts = List<Size>.filled(dog_count, 0)
  for litter in litters {
    if litter.parents.sire is some(sire) { counts[sire] += 1 }
  }

  counts
}

// Returns a credit as a share of this many births.
pub fn Tally.out_of(self, credit: Nat, births: Size) -> Fraction {
  Fraction { numerator: credit, denominator: @tree.parts_per_birth.mul(whole(births)) }
}

pub fn Tally.share(self, dog: Size, min_births: Size) -> Fraction {
  @out_of(@credits[dog], max(@births, min_births))
}

// Returns the dogs that have any credit, from the most to the least.
pub fn Tally.ranking(self) -> List<Size> {
  var ranked = List<Size>()
  for dog, credit in @credits {
    if not credit.is_zero() { ranked.push(dog) }
  }

  ranked.sort_with((a, b) => @credits[a].compare(@credits[b]) > 0)
  ranked
}
