import random
import time
import server/scenarios { TestClient, day, wait }
import ./kennel { add_dam, add_heir, add_popular_rex, add_sire }
import ./pedigree { Ascent, Litter, Parents, Pedigree }
import ./society { ask, log_in, report, set_limits, share_of, trial, with_server }
import ./tally { Birth }

with scenarios

// The breed is one line of males, each of whom sired the next.
const line_length = 6

fn any_litter(edit rng: random.Rng) -> Litter {
  Litter {
    parents: Parents { sire: Size.of(rng.below(line_length + 1) - 1) },
    size: 1 + rng.below(4),
  }
}

// Returns the first dog's share in every outcome, from a tally of just the puppies that are born.
fn every_share(
  tree: Pedigree,
  births: [Birth],
  certain: [Litter],
  open: [Litter],
  caps: Limits,
) -> List<Fraction> {
  litter = open.first() else return [Tally(tree, births, births, certain).share(0, caps.min_births)]
  List
    .filled_by(litter.size + 1, size => Litter { ..litter, size })
    .flat_map(born => { every_share(tree, births, certain + [born], open[1..], caps) })
}

test "the highest share is that of some outcome, and no outcome beats it" (seed: u64) {
  var rng = random.new(seed)
  tree = Pedigree(List.filled_by(line_length, dog => Parents { sire: Size.of(dog - 1) }))
  born = time.date(Moment.epoch())
  births =
    List.filled_by(rng.below(10), _ => Birth { day: born, parents: any_litter(edit rng).parents })
  open = List.filled_by(rng.below(5), _ => any_litter(edit rng))
  requested = any_litter(edit rng)
  caps = Limits { min_births: 1 + rng.below(25), expected_litter_size: requested.size }

  var ascent = Ascent(tree, open, List.filled(line_length, true))
  for dog in reverse 1..line_length { _ = ascent.visit(dog) }

  counts = Tally(tree, births, births, open)
  highest = Stakes(0, ascent.visit(0)).highest_share(counts, caps, tree.credits([requested])[0])
  shares = every_share(tree, births, [requested], open, caps)
  expect shares.any(share => share.exact_text() == highest.exact_text())
  expect not shares.any(share => share.exceeds(highest))
}

// Opens matings between dogs that are related to no others, and returns their ids.
fn open_decoys(registrar: TestClient, count: Size) -> List<Text> {
  List.filled_by(count, _ => {
    sire = add_sire(registrar, "Otto")
    ask(registrar, sire, add_dam(registrar)).text_at("mating.id")
  })
}

// Tries Rex with a new dam, and then requests that mating. Both have to give this verdict and
// share.
fn expect_for_rex(registrar: TestClient, rex: Str, verdict: Str, share: Str, percent: Str) {
  dam = add_dam(registrar)
  tried = trial(registrar, rex, dam)
  request = ask(registrar, rex, dam)
  expect request.status() == if verdict == "refuse" { 409 } else { 201 }
  for reply in [tried, request] {
    expect reply.text_at("reasons.0.share_after.exact") == share
    expect reply.text_at("reasons.0.message").starts_with("Rex would have {percent}% of")
    expect reply.text_at("verdict") == verdict
  }
}

test "a stud's own open mating counts in the births, as well as in his credit" {
  with_server(() => {
    registrar = log_in("registrar")
    rex = add_popular_rex(registrar, 10)
    expect ask(registrar, rex, add_dam(registrar)).status() == 201
    expect_for_rex(registrar, rex, "warn", "11/112", "9.8214")
    expect_for_rex(registrar, rex, "refuse", "7/59", "11.8644")
  })
}

test "a stud's share is highest if unrelated matings come to nothing" {
  with_server(() => {
    registrar = log_in("registrar")
    rex = add_popular_rex(registrar, 12)
    expect ask(registrar, rex, add_dam(registrar)).status() == 201
    _ = open_decoys(registrar, 3)
    expect_for_rex(registrar, rex, "refuse", "3/28", "10.7143")
  })
}

test "a stud's share is highest if his son's litter is born, and his great-grandson's isn't" {
  with_server(() => {
    registrar = log_in("registrar")
    rex = add_popular_rex(registrar, 12)
    expect ask(registrar, add_heir(registrar, rex, 1), add_dam(registrar)).status() == 201
    expect ask(registrar, add_heir(registrar, rex, 3), add_dam(registrar)).status() == 201
    expect_for_rex(registrar, rex, "warn", "3/32", "9.375")
  })
}

test "a litter that owes a stud less than the limit can still raise his share" {
  with_server(() => {
    registrar = log_in("registrar")
    set_limits(registrar, `{"max_share_percent":13}`)
    rex = add_popular_rex(registrar, 18)
    expect ask(registrar, add_heir(registrar, rex, 2), add_dam(registrar)).status() == 201
    expect_for_rex(registrar, rex, "warn", "51/448", "11.3839")
  })
}

test "an open mating may give as many puppies as were expected when it was approved" {
  with_server(() => {
    registrar = log_in("registrar")
    rex = add_popular_rex(registrar, 6)
    set_limits(registrar, `{"expected_litter_size":10}`)
    expect ask(registrar, rex, add_dam(registrar)).status() == 201
    set_limits(registrar, `{"expected_litter_size":6}`)
    expect_for_rex(registrar, rex, "warn", "11/116", "9.4828")
  })
}

test "a distant litter raises a stud's share until the births reach min_births" {
  with_server(() => {
    registrar = log_in("registrar")
    rex = add_popular_rex(registrar, 14, births: 90)
    expect ask(registrar, add_heir(registrar, rex, 3), add_dam(registrar)).status() == 201
    expect_for_rex(registrar, rex, "refuse", "41/400", "10.25")
  })
}

test "opening unrelated matings, to close them afterward, doesn't get an overused stud approved" {
  with_server(() => {
    registrar = log_in("registrar")
    (rex, fly) = (add_popular_rex(registrar, 18), add_dam(registrar))
    expect ask(registrar, rex, fly).text_at("reasons.0.share_after.exact") == "6/53"

    decoys = open_decoys(registrar, 3)
    again = ask(registrar, rex, fly)
    expect again.status() == 409 and again.text_at("reasons.0.share_after.exact") == "6/53"

    // Puppies that are really born do make room.
    for decoy in decoys {
      expect report(registrar, decoy, "2027-03-01", 6).status() == 201
    }

    expect ask(registrar, rex, fly).status() == 201 and share_of(registrar, rex) == "3/31"
  })
}

test "an approved stud stays within the limit when the other matings are closed or expire" {
  expires = each(false, true)
  with_server(() => {
    registrar = log_in("registrar")
    set_limits(registrar, `{"approval_days":2}`)
    rex = add_popular_rex(registrar, 9)
    decoys = open_decoys(registrar, 3)
    wait(day + 1h)
    statuses = List.filled_by(3, _ => ask(registrar, rex, add_dam(registrar)).status())
    expect statuses == [201, 201, 409]

    if expires {
      wait(day - 1m)
    } else {
      for decoy in decoys { _ = report(registrar, decoy, "2027-03-02", 0) }
    }

    expect share_of(registrar, rex) == "3/32"
  })
}
