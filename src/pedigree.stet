// The arithmetic of descent. A dog is a position here, and comes after both of its parents.
part ascent, proofs/pedigree

import big { Nat }
import ./fraction { whole }

pub data Parents { sire: Size? = none, dam: Size? = none }
pub data Litter { parents: Parents, size: Size }

fn Parents.are_before(self, position: Int) -> Bool {
  (@sire else -1) < position and (@dam else -1) < position
}

fn Parents.has(self, dog: Size) -> Bool { @sire == dog or @dam == dog }

fn Parents.any(self, matches: fn(Size) -> Bool) -> Bool {
  (@sire is some(sire) and matches(sire)) or (@dam is some(dam) and matches(dam))
}

pub type Pedigree {
  pub readonly parents: List<Parents>,
  // A birth is split into this many parts. It's a power of two, and large enough to be halved all
  // the way up the longest line, so every credit is a whole number of parts.
  pub readonly parts_per_birth: Nat,
  // how many dogs are in each one's longest line, counting itself
  generations: ProofOnly<List<Size>>,
}
  claim every dog in 0..@parents.size { @parents[dog].are_before(dog) }
  claim @parts_per_birth.value() > 0
  claim @generations.size == @parents.size and are_generations(@generations, @parents)
  claim every dog in 0..@generations.size { can_halve(@parts_per_birth.value(), @generations[dog]) }

pub fn Pedigree.new(take parents: List<Parents>) -> Pedigree {
  require every dog in 0..parents.size { parents[dog].are_before(dog) }
  claim result.parents == old parents

  var generations = List<Size>(), longest: Size = 0
  for Parents { sire, dam } in parents {
    invariant every generation in generations { generation <= longest }

    var generation: Size = 1
    if sire is some(parent) { generation = generations[parent] + 1 }
    if dam is some(parent) { generation = max(generation, generations[parent] + 1) }
    generations.push(generation)
    longest = max(longest, generation)
  }

  parts_per_birth = whole(1).shl(longest)
  prove parts_per_birth.value() == 1 << longest
  prove every dog in 0..generations.size {
    can_halve(parts_per_birth.value(), generations[dog])
  } by {
    power_halves(longest, generations[dog])
  }

  Pedigree { parents, parts_per_birth, generations: proof_only(generations) }
}

// Returns each dog's credit for these litters, in parts of a birth.
pub fn Pedigree.credits(self, litters: [Litter]) -> List<Nat> {
  claim are_exact(self, litters, result)

  var own = List.filled(@parents.size, Nat.zero())
  for done, litter in litters {
    invariant every dog in 0..own.size {
      own[dog].value() == parts_in_litters(self, litters[..done], dog)
    }

    add_to_both(edit own, litter.parents, @parts_per_birth.mul(whole(litter.size)))
  }

  @pass_upward(own)
}

// A dog is credited with half of each of its own puppies, and half of each of its offspring's
// credit. So it gets a quarter of a grandpuppy and so on, once for each line that reaches it.
pub spec fn are_exact(tree: Pedigree, litters: [Litter], credits: [Nat]) -> Bool {
  credits.size == tree.parents.size and every dog in 0..credits.size {
    2 * credits[dog].value()
      == parts_in_litters(tree, litters, dog) + offspring_credit(tree.parents, credits, dog, 0)
  }
}

spec fn parts_in_litters(tree: Pedigree, litters: [Litter], dog: Int) -> Int {
  litters.sum(litter => if_parent(litter.parents, dog, tree.parts_per_birth.value() * litter.size))
}

// The total credit of the dog's sons and daughters, from position `first` on.
spec fn offspring_credit(parents: [Parents], credits: [Nat], dog: Int, first: Int) -> Int {
  decreases parents.size - first

  if first < 0 or first >= parents.size or first >= credits.size { return 0 }
  if_parent(parents[first], dog, credits[first].value())
    + offspring_credit(parents, credits, dog, first + 1)
}

spec fn if_parent(parents: Parents, dog: Int, amount: Int) -> Int {
  (if parents.sire is some(sire) and sire == dog { amount } else { 0 })
    + (if parents.dam is some(dam) and dam == dog { amount } else { 0 })
}

// Going from the youngest dog to the oldest visits each once, however many lines lead to it.
fn Pedigree.pass_upward(self, own: [Nat]) -> List<Nat> {
  require own.size == @parents.size
  claim result.size == own.size
  claim every dog in 0..own.size {
    2 * result[dog].value() == own[dog].value() + offspring_credit(@parents, result, dog, 0)
  }

  var doubled = copy own, credits = List.filled(own.size, Nat.zero())
  for at in reverse 0..own.size {
    invariant every dog in 0..own.size {
      doubled[dog].value() == own[dog].value() + offspring_credit(@parents, credits, dog, at)
    }

    invariant every dog in at..own.size { 2 * credits[dog].value() == doubled[dog].value() }

    credits[at] = half(doubled[at])
    add_to_both(edit doubled, @parents[at], credits[at])
  }

  credits
}

fn add_to_both(edit totals: List<Nat>, parents: Parents, amount: Nat) {
  claim totals.size == (old totals).size
  claim every dog in 0..totals.size {
    totals[dog].value() == (old totals)[dog].value() + if_parent(parents, dog, amount.value())
  }

  if amount.is_zero() { return }
  if parents.sire is some(sire) { totals[sire] = totals[sire].add(amount) }
  if parents.dam is some(dam) { totals[dam] = totals[dam].add(amount) }
}

// A male owes all to himself, half to a parent and so on, which is twice what his puppy does.
pub spec fn owed(tree: Pedigree, male: Size, dog: Int) -> Int {
  2 * part_in(tree, Parents { sire: male }, dog)
}

// Returns what the male owes each dog, in parts of a birth.
pub fn Pedigree.owed_by(self, male: Size) -> List<Nat> {
  claim result.size == @parents.size
  claim every dog in 0..result.size { result[dog].value() == owed(self, male, dog) }

  two_puppies = [Litter { parents: Parents { sire: male }, size: 2 }]
  credits = @credits(two_puppies)
  proof credits_are_parts(self, two_puppies, credits)
  credits
}

// It's a parent of the dog, or of one of the dog's other ancestors.
pub spec fn is_ancestor(tree: Pedigree, ancestor: Int, dog: Int) -> Bool {
  decreases tree.parents.size - ancestor

  ancestor >= 0 and any child in ancestor + 1..tree.parents.size {
    if_parent(tree.parents[child], ancestor, 1) > 0
      and (child == dog or is_ancestor(tree, child, dog))
  }
}

pub fn Pedigree.ancestors_of(self, dog: Size) -> List<Bool> {
  claim result.size == @parents.size
  claim every other in 0..result.size { result[other] == is_ancestor(self, other, dog) }

  var found = List.filled(@parents.size, false)
  for at, parents in reverse @parents {
    invariant every other in 0..found.size {
      found[other] == any child in at..found.size {
        if_parent(@parents[child], other, 1) > 0 and (child == dog or is_ancestor(self, child, dog))
      }
    }

    if at != dog and not found[at] { continue }
    if parents.sire is some(sire) { found[sire] = true }
    if parents.dam is some(dam) { found[dam] = true }
  }

  found
}

// Whether one is the other's parent or grandparent, or they share a known parent.
pub fn Pedigree.are_close_kin(self, a: Size, b: Size) -> Bool {
  @is_near_ancestor(a, b)
    or @is_near_ancestor(b, a)
    or @parents[a].any(parent => @parents[b].has(parent))
}

fn Pedigree.is_near_ancestor(self, ancestor: Size, dog: Size) -> Bool {
  @parents[dog].any(parent => parent == ancestor or @parents[parent].has(ancestor))
}

// Returns, for each dog, its own amount plus half of each parent's, a quarter of each
// grandparent's and so on. The results are multiplied by `parts_per_birth`, to keep them whole.
pub fn Pedigree.pass_downward(self, amounts: [Nat]) -> List<Nat> {
  var totals = List<Nat>()
  for dog, parents in @parents {
    var total = amounts[dog].mul(@parts_per_birth)
    if parents.sire is some(sire) { total = total.add(half(totals[sire])) }
    if parents.dam is some(dam) { total = total.add(half(totals[dam])) }
    totals.push(total)
  }

  totals
}

pub fn half(parts: Nat) -> Nat {
  if parts.is_odd() {
    panic("a birth has enough parts to be halved along every line")
  }

  parts.shr(1)
}
