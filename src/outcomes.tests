import random
import time
import ./pedigree { Ascent, Litter, Parents, Pedigree }
import ./tally { Birth }

// The breed is one line of males, each of whom sired the next.
const line_length = 6

fn any_litter(edit rng: random.Rng) -> Litter {
  Litter {
    parents: Parents { sire: Size.of(rng.below(line_length + 1) - 1) },
    size: 1 + rng.below(4),
  }
}

// Returns the first dog's share in every outcome, from a tally of just the puppies that are born.
fn every_share(
  tree: Pedigree,
  births: [Birth],
  certain: [Litter],
  open: [Litter],
  caps: Limits,
) -> List<Fraction> {
  litter = open.first() else return [Tally(tree, births, births, certain).share(0, caps.min_births)]
  List
    .filled_by(litter.size + 1, size => Litter { ..litter, size })
    .flat_map(born => { every_share(tree, births, certain + [born], open[1..], caps) })
}

test "the highest share is that of some outcome, and no outcome beats it" (seed: u64) {
  var rng = random.new(seed)
  tree = Pedigree(List.filled_by(line_length, dog => Parents { sire: Size.of(dog - 1) }))
  day = time.date(Moment.epoch())
  births = List.filled_by(rng.below(10), _ => Birth { day, parents: any_litter(edit rng).parents })
  open = List.filled_by(rng.below(5), _ => any_litter(edit rng))
  requested = any_litter(edit rng)
  caps = Limits { min_births: 1 + rng.below(25), expected_litter_size: requested.size }

  var ascent = Ascent(tree, open, List.filled(line_length, true))
  for dog in reverse 1..line_length { _ = ascent.visit(dog) }

  counts = Tally(tree, births, births, open)
  highest = Stakes(0, ascent.visit(0)).highest_share(counts, caps, tree.credits([requested])[0])
  shares = every_share(tree, births, [requested], open, caps)
  expect shares.any(share => share.exact_text() == highest.exact_text())
  expect not shares.any(share => share.exceeds(highest))
}
