// How a dog's part in one puppy relates to its credit for many.
part of pedigree

pub proof fn credits_add_up(
  tree: Pedigree,
  first: [Litter],
  more: [Litter],
  before: [Nat],
  after: [Nat],
) {
  require are_exact(tree, first, before), are_exact(tree, first + more, after)
  claim every dog in 0..after.size {
    before[dog].value() + credit_for(tree, more, dog) == after[dog].value()
  } by {
    credit_adds_up(tree, first, more, before, after, dog, dog + 1)
  }
}

proof fn credits_are_parts(tree: Pedigree, litters: [Litter], credits: [Nat]) {
  require are_exact(tree, litters, credits)
  claim every dog in 0..credits.size { credits[dog].value() == credit_for(tree, litters, dog) }

  zeros = credits.map(_ => Nat.zero())

  credits_add_up(tree, [], litters, zeros, credits)
}

proof fn credit_adds_up(
  tree: Pedigree,
  first: [Litter],
  more: [Litter],
  before: [Nat],
  after: [Nat],
  dog: Int,
  next: Int,
) {
  require are_exact(tree, first, before), are_exact(tree, first + more, after)
  require 0 <= dog < next <= after.size
  decreases after.size - next
  claim doubled_credit(tree, more, dog, next) + offspring_credit(tree.parents, before, dog, next)
    == parts_in_litters(tree, more, dog) + offspring_credit(tree.parents, after, dog, next)
  claim if next == dog + 1 {
    before[dog].value() + credit_for(tree, more, dog) == after[dog].value()
  }

  if next < after.size {
    credit_adds_up(tree, first, more, before, after, dog, next + 1)
    credit_adds_up(tree, first, more, before, after, next, next + 1)
  }

  doubled_credit_unfolds(tree, more, dog, next)
  offspring_come_later(tree, before, dog, dog + 1)
  offspring_come_later(tree, after, dog, dog + 1)
}

spec fn doubled_credit(tree: Pedigree, litters: [Litter], dog: Int, first: Int) -> Int {
  litters.sum(litter => litter.size * doubled_part(tree, litter.parents, dog, first))
}

proof fn doubled_credit_unfolds(tree: Pedigree, litters: [Litter], dog: Int, first: Int) {
  require 0 <= dog < first <= tree.parents.size
  claim doubled_credit(tree, litters, dog, dog + 1) == 2 * credit_for(tree, litters, dog)
  claim doubled_credit(tree, litters, dog, first)
    == if first == tree.parents.size {
      parts_in_litters(tree, litters, dog)
    } else {
      if_parent(tree.parents[first], dog, credit_for(tree, litters, first))
        + doubled_credit(tree, litters, dog, first + 1)
    }

  if litters.last() is some(last) {
    doubled_credit_unfolds(tree, litters[..litters.size - 1], dog, first)
    halving_is_exact(tree, last.parents, dog)
  }
}

proof fn offspring_come_later(tree: Pedigree, credits: [Nat], dog: Int, first: Int) {
  require credits.size == tree.parents.size, 0 <= first <= dog + 1 <= credits.size
  claim offspring_credit(tree.parents, credits, dog, 0)
    == offspring_credit(tree.parents, credits, dog, first)

  if first > 0 { offspring_come_later(tree, credits, dog, first - 1) }
}

pub proof fn ancestors_come_first(tree: Pedigree, ancestor: Int, dog: Int) {
  decreases tree.parents.size - ancestor
  claim if is_ancestor(tree, ancestor, dog) { ancestor < dog }

  prove every child in ancestor + 1..tree.parents.size {
    if is_ancestor(tree, child, dog) { child < dog }
  } by {
    ancestors_come_first(tree, child, dog)
  }
}

// Each dog before position `count` has the part that it inherits from the ancestor.
spec fn is_inherited(tree: Pedigree, ancestor: Int, amounts: [Nat], count: Int) -> Bool {
  amounts.size == tree.parents.size
    and 0 <= ancestor < count <= amounts.size
    and every dog in 0..ancestor { amounts[dog].value() == 0 }
    and amounts[ancestor].value() == tree.parts_per_birth.value()
    and every dog in ancestor + 1..count {
      2 * amounts[dog].value() == both_amounts(amounts, tree.parents[dog], amounts.size)
    }
}

// The total amount of those parents that come before position `count`.
spec fn both_amounts(amounts: [Nat], parents: Parents, count: Int) -> Int {
  (if parents.sire is some(sire) and sire < count { amounts.get(sire)?.value() else 0 } else { 0 })
    + (if parents.dam is some(dam) and dam < count { amounts.get(dam)?.value() else 0 } else { 0 })
}

// As a puppy's parts are passed upward, the amount of them that comes from the ancestor stays the
// same. It starts with the puppy's parents, and ends up with the ancestor himself.
proof fn both_ways_agree(tree: Pedigree, ancestor: Int, amounts: [Nat], puppy: Parents) {
  require is_inherited(tree, ancestor, amounts, amounts.size)
  claim doubled_part(tree, puppy, ancestor, ancestor + 1)
    == both_amounts(amounts, puppy, amounts.size)

  holding_is_constant(tree, ancestor, amounts, puppy, ancestor + 1)
  prove every count in 0..=ancestor { holding(tree, amounts, puppy, ancestor + 1, count) == 0 }
}

// The parts that have reached the first `count` dogs, each weighted by that dog's amount.
spec fn holding(tree: Pedigree, amounts: [Nat], puppy: Parents, first: Int, count: Int) -> Int {
  amount = amounts.get(count - 1) else return 0
  holding(tree, amounts, puppy, first, count - 1)
    + amount.value() * doubled_part(tree, puppy, count - 1, first)
}

proof fn holding_is_constant(
  tree: Pedigree,
  ancestor: Int,
  amounts: [Nat],
  puppy: Parents,
  first: Int,
) {
  require is_inherited(tree, ancestor, amounts, amounts.size), ancestor < first <= amounts.size
  decreases amounts.size - first
  claim holding(tree, amounts, puppy, first, first)
    == tree.parts_per_birth.value() * both_amounts(amounts, puppy, amounts.size)

  holding_unfolds(tree, amounts, puppy, first, first)
  if first < amounts.size {
    holding_is_constant(tree, ancestor, amounts, puppy, first + 1)
    halving_is_exact(tree, puppy, first)
  }
}

proof fn holding_unfolds(tree: Pedigree, amounts: [Nat], puppy: Parents, first: Int, count: Int) {
  require 0 <= count <= amounts.size
  claim holding(tree, amounts, puppy, first, count)
    == if tree.parents.get(first) is some(parents) {
      holding(tree, amounts, puppy, first + 1, count)
        + part_in(tree, puppy, first) * both_amounts(amounts, parents, count)
    } else {
      tree.parts_per_birth.value() * both_amounts(amounts, puppy, count)
    }

  if count > 0 { holding_unfolds(tree, amounts, puppy, first, count - 1) }
}

proof fn halving_is_exact(tree: Pedigree, puppy: Parents, dog: Int) {
  require 0 <= dog < tree.parents.size
  claim 2 * part_in(tree, puppy, dog) == doubled_part(tree, puppy, dog, dog + 1)

  has_halvings_left(tree, puppy, dog, dog + 1)
}

// A dog's part can be halved once for each generation above it.
proof fn has_halvings_left(tree: Pedigree, puppy: Parents, dog: Int, first: Int) {
  require 0 <= dog < first <= tree.parents.size
  decreases tree.parents.size - first
  claim can_halve(doubled_part(tree, puppy, dog, first), tree.generations[dog])

  if first == tree.parents.size {
    birth = tree.parts_per_birth.value()
    sum_halves(birth, tree.generations[dog], birth, tree.generations[dog])
  } else {
    has_halvings_left(tree, puppy, dog, first + 1)
    has_halvings_left(tree, puppy, first, first + 1)
    if if_parent(tree.parents[first], dog, 1) > 0 {
      (part, rest) = (part_in(tree, puppy, first), doubled_part(tree, puppy, dog, first + 1))
      sum_halves(part, tree.generations[first] - 1, rest, tree.generations[dog])
      sum_halves(part, tree.generations[first] - 1, part + rest, tree.generations[dog])
    }
  }
}

spec fn are_generations(generations: [Size], parents: [Parents]) -> Bool {
  generations.size <= parents.size and every dog, generation in generations {
    generation >= 1 and every parent in 0..dog {
      if_parent(parents[dog], parent, 1) == 0 or generations[parent] < generation
    }
  }
}

spec fn can_halve(number: Int, times: Int) -> Bool {
  decreases times
  claim if number == 0 { result }

  times <= 0 or (number % 2 == 0 and can_halve(number / 2, times - 1))
}

proof fn power_halves(exponent: Int, times: Int) {
  require 0 <= times <= exponent
  claim can_halve(1 << exponent, times)

  if times > 0 { power_halves(exponent - 1, times - 1) }
}

proof fn sum_halves(a: Int, more_times: Int, b: Int, times: Int) {
  require can_halve(a, more_times), can_halve(b, times), times <= more_times
  decreases times
  claim can_halve(a + b, times)

  if times > 0 { sum_halves(a / 2, more_times - 1, b / 2, times - 1) }
}
