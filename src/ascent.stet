// Each dog's part in a puppy of each of several litters. Those would fill the memory if they were
// all kept, so an ascent hands them over a dog at a time, from the youngest to the oldest.
part of pedigree

// Amounts in parts of a birth, by a litter's position. A litter that's left out has none.
pub type Parts = Map<Size, Nat>

pub spec fn amount_at(parts: Parts, litter: Size) -> Int { parts.get(litter)?.value() else 0 }

// A dog's credit for one puppy of these parents, by the same rule as in `are_exact`.
pub spec fn part_in(tree: Pedigree, puppy: Parents, dog: Int) -> Int {
  claim result >= 0

  doubled_part(tree, puppy, dog, dog + 1) / 2
}

// The puppy if it's the dog's own, and the parts of its offspring from position `first` on.
spec fn doubled_part(tree: Pedigree, puppy: Parents, dog: Int, first: Int) -> Int {
  decreases tree.parents.size - first
  claim result >= 0

  parents = tree.parents.get(first) else return if_parent(puppy, dog, tree.parts_per_birth.value())
  if_parent(parents, dog, doubled_part(tree, puppy, first, first + 1) / 2)
    + doubled_part(tree, puppy, dog, first + 1)
}

pub spec fn credit_for(tree: Pedigree, litters: [Litter], dog: Int) -> Int {
  litters.sum(litter => litter.size * part_in(tree, litter.parents, dog))
}

pub spec fn are_parts_of(parts: Parts, tree: Pedigree, litters: [Litter], dog: Int) -> Bool {
  every at, litter in litters { amount_at(parts, at) == part_in(tree, litter.parents, dog) }
}

// Returns what each dog owes this one, in parts of a birth, by a pass over its descendants.
pub fn Pedigree.owed_to(self, ancestor: Size) -> List<Nat> {
  claim is_inherited(self, ancestor, result, @parents.size)

  var inherited = List.filled(@parents.size, Nat.zero())
  inherited[ancestor] = @parts_per_birth
  for dog in ancestor + 1..@parents.size {
    invariant is_inherited(self, ancestor, inherited, dog)

    inherited[dog] = from_parents(inherited, @parents[dog])
  }

  inherited
}

// Returns one dog's parts, without an ascent.
pub fn Pedigree.parts_of(self, litters: [Litter], ancestor: Size) -> Parts {
  claim are_parts_of(result, self, litters, ancestor)

  inherited = @owed_to(ancestor)
  var parts = Parts()
  for done, litter in litters {
    parts[done] = from_parents(inherited, litter.parents)
    proof both_ways_agree(self, ancestor, inherited, litter.parents)
  }

  parts
}

fn from_parents(amounts: [Nat], parents: Parents) -> Nat {
  claim 2 * result.value() == both_amounts(amounts, parents, amounts.size)

  match (parents.sire, parents.dam) {
    (some(sire), some(dam)) => half(amounts[sire].add(amounts[dam]))
    (some(parent), none) | (none, some(parent)) => half(amounts[parent])
    (none, none) => Nat.zero()
  }
}

pub type Ascent {
  pub readonly tree: read Pedigree,
  pub readonly litters: [Litter],
  pub readonly is_traced: List<Bool>,  // the wanted dogs and their descendants
  doubled: List<Parts>,
}

pub fn Ascent.new(tree: Pedigree, litters: [Litter], is_wanted: [Bool]) -> Ascent {
  require is_wanted.size == tree.parents.size
  claim result.tree == tree and result.litters == litters and result.has_reached(tree.parents.size)
  claim every dog in 0..is_wanted.size {
    if is_wanted[dog] { result.is_traced[dog] }
  }

  var is_traced = List<Bool>()
  for dog, parents in tree.parents {
    is_traced.push(is_wanted[dog] or has_traced_parent(parents, is_traced))
  }

  var ascent = Ascent { tree, litters, is_traced, doubled: List.filled(tree.parents.size, Parts()) }
  for done, litter in litters {
    invariant every dog in 0..tree.parents.size {
      every at, other in litters {
        if ascent.is_traced[dog] {
          amount_at(ascent.doubled[dog], at)
            == if at < done {
              if_parent(other.parents, dog, tree.parts_per_birth.value())
            } else {
              0
            }
        }
      }
    }

    var puppy = Parts()
    puppy[done] = tree.parts_per_birth
    ascent.pass_to(litter.parents, puppy)
  }

  ascent
}

fn has_traced_parent(parents: Parents, is_traced: [Bool]) -> Bool {
  (parents.sire is some(sire) and is_traced[sire]) or (parents.dam is some(dam) and is_traced[dam])
}

// The dogs from position `first` on have passed their parts to their parents.
pub spec fn Ascent.has_reached(self, first: Int) -> Bool {
  @is_traced.size == @tree.parents.size
    and @doubled.size == @tree.parents.size
    and first <= @tree.parents.size
    and every dog, parents in @tree.parents {
      if has_traced_parent(parents, @is_traced) { @is_traced[dog] }
    }
    and every dog in 0..first {
      every at, litter in @litters {
        if @is_traced[dog] {
          amount_at(@doubled[dog], at) == doubled_part(@tree, litter.parents, dog, first)
        }
      }
    }
}

// Returns the dog's parts, if it's traced. Each dog has to be visited, starting from the last.
pub fn Ascent.visit(edit self, dog: Size) -> Parts {
  proved require @has_reached(dog + 1)
  claim @has_reached(dog) and @is_traced == old @is_traced
  claim if @is_traced[dog] { are_parts_of(result, @tree, @litters, dog) }

  var parts = replace(edit @doubled[dog], Parts())
  for _, edit amount in parts { amount = half(amount) }

  @pass_to(@tree.parents[dog], parts)
  parts
}

fn Ascent.pass_to(edit self, parents: Parents, parts: Parts) {
  require @doubled.size == @is_traced.size
  claim @is_traced == old @is_traced and @doubled.size == @is_traced.size
  claim every dog in 0..@doubled.size {
    every at: Size {
      if @is_traced[dog] {
        amount_at(@doubled[dog], at)
          == amount_at((old @doubled)[dog], at) + if_parent(parents, dog, amount_at(parts, at))
      }
    }
  }

  if parents.sire is some(sire) and @is_traced[sire] { add_parts(edit @doubled[sire], parts) }
  if parents.dam is some(dam) and @is_traced[dam] { add_parts(edit @doubled[dam], parts) }
}

fn add_parts(edit totals: Parts, parts: Parts) {
  claim every at: Size {
    amount_at(totals, at) == amount_at(old totals, at) + amount_at(parts, at)
  }

  // Copying is much quicker than adding each entry.
  if totals.is_empty() {
    totals = parts
    return
  }

  for litter, amount in parts {
    invariant every at: Size {
      amount_at(totals, at)
        == amount_at(old totals, at) + if _rest.has(at) { 0 } else { amount_at(parts, at) }
    }

    edit total = totals.get_or_insert(litter, Nat.zero())
    total = total.add(amount)
  }
}
