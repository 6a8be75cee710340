import random

fn of(sire: Size, dam: Size) -> Parents { Parents { sire, dam } }

// Returns each dog's credit for one puppy, in sixteenths.
fn sixteenths(tree: Pedigree, parents: Parents) -> List<u64> {
  tree.credits([Litter { parents, size: 1 }]).map(credit => {
    division = credit.shl(4).div_rem(tree.parts_per_birth) else panic("a birth has parts")
    expect division.remainder.is_zero()
    division.quotient.to_u64() else panic("it's at most 16")
  })
}

test "a parent gets a half, a grandparent a quarter, and an unrelated dog nothing" {
  tree = Pedigree([Parents {}, Parents {}, of(0, 1), Parents {}, Parents {}])
  expect sixteenths(tree, of(2, 3)) == [4, 4, 8, 8, 0]
}

test "a sire who is mated to his daughter, and then to their daughter, gets every line" {
  tree = Pedigree([Parents {}, Parents {}, of(0, 1), of(0, 2)])
  expect sixteenths(tree, of(0, 3)) == [8 + 4 + 2, 2, 4, 8]
}

test "an unknown parent's half goes to nobody" {
  expect sixteenths(Pedigree([Parents {}]), Parents { dam: 0 }) == [8]
  expect sixteenths(Pedigree([]), Parents {}).is_empty()
}

test "nothing is rounded away after 300 generations" {
  tree = Pedigree(List.filled_by(300, dog => Parents { sire: Size.of(dog - 1) }))
  credits = tree.credits([Litter { parents: Parents { sire: 299 }, size: 1 }])
  expect credits[0].shl(300) == tree.parts_per_birth
}

test "a founder's 2^199 lines through brothers and sisters add up to exactly a half" {
  var parents: List<Parents> = [Parents {}, Parents {}]
  for pair in 0..199 { parents.grow_by(2, of(2 * pair, 2 * pair + 1)) }

  expect sixteenths(Pedigree(parents), of(398, 399)).all(credit => credit == 8)
}

test "an ascent, or a pass of its own, gives a dog its credit for one puppy of each litter" (
  seed: u64,
) {
  var rng = random.new(seed)
  tree = Pedigree(List.filled_by(rng.below(300), dog => any_parents(dog, edit rng)))
  litters = List.filled_by(rng.below(5), _ => {
    Litter { parents: any_parents(tree.parents.size, edit rng), size: 1 }
  })

  credits = litters.map(litter => tree.credits([litter]))
  is_wanted = tree.parents.map(_ => rng.below(10) == 0)
  var ascent = Ascent(tree, litters, is_wanted)
  for dog in reverse 0..is_wanted.size {
    traced = ascent.visit(dog)
    if not is_wanted[dog] { continue }
    for parts in [traced, tree.parts_of(litters, dog)] {
      for at in 0..litters.size { expect (parts.get(at) else Nat.zero()) == credits[at][dog] }
    }
  }
}

// They're among the last few dogs, so that lines are long and often meet.
fn any_parents(dog: Size, edit rng: random.Rng) -> Parents {
  Parents { sire: Size.of(dog - 1 - rng.below(4)), dam: Size.of(dog - 1 - rng.below(20)) }
}
