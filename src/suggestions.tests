import tasks
import server/scenarios
import ./kennel { add_dam, add_popular_rex, add_puppies, add_sire }
import ./pedigree { Parents, Pedigree }
import ./society { add_dog, ask, date, log_in, set_limits, suggested, trial, with_server }
import ./tally { Birth }

with scenarios

const one_second = tasks.Limits { cpu: :total(1s) }

test "a refusal suggests eligible males, from the least represented line up" {
  with_server(() => {
    registrar = log_in("registrar")
    set_limits(registrar, `{"max_share_percent":4,"max_lifetime_litters":2}`)
    champion = add_dog(registrar, "Champion", :male, "2010-01-01")
    son = add_dog(registrar, "Son", :male, "2015-01-01", sire: champion)
    _ = add_dog(registrar, "Grandson", :male, "2020-01-01", sire: son)
    outsider = add_dog(registrar, "Outsider", :male, "2019-01-01")
    retired = add_dog(registrar, "Retired", :male, "2010-01-01")
    _ = registrar.patch("/dogs/{retired}", `{"can_breed":false}`)
    used_up = add_dog(registrar, "Used up", :male, "2010-01-01")
    gem = add_dog(registrar, "Gem", :female, "2019-01-01", sire: used_up)
    fly = add_dog(registrar, "Fly", :female, "2020-01-01", sire: used_up)
    expect ask(registrar, champion, gem).status() == 201

    refused = ask(registrar, son, fly)
    expect refused.status() == 409 and refused.text_at("reasons.0.name") == "Champion"
    expect suggested(refused) == ["Outsider", "Grandson"]
    expect refused.json_at("suggestions_cut_short") == "false"
    expect refused.json_at("suggestions.1.representation") == "0.7500"

    // A breeder who already has an acceptable sire is only pointed to rarer lines.
    expect suggested(trial(registrar, outsider, fly)).is_empty()
    warned = ask(registrar, refused.text_at("suggestions.1.id"), fly)
    expect warned.text_at("verdict") == "warn" and suggested(warned) == ["Outsider"]
  })
}

test "at most five are suggested, and none if the dam's own line is overused" {
  with_server(() => {
    registrar = log_in("registrar")
    set_limits(registrar, `{"max_share_percent":4}`)
    males = List.filled_by(7, i => add_dog(registrar, "Male {i}", :male, "2010-01-01"))
    daughter = add_dog(registrar, "Daughter", :female, "2020-01-01", sire: males[0])
    dams = ["Fly", "Gem"].map(name => add_dam(registrar, name))

    expect ask(registrar, males[0], dams[0]).status() == 201
    expect suggested(ask(registrar, males[0], dams[1])).size == 5
    refused = ask(registrar, males[1], daughter)
    expect refused.status() == 409 and suggested(refused).is_empty()
  })
}

test "a dam's close kin aren't suggested, by the present pedigree, but can still be approved" {
  with_server(() => {
    registrar = log_in("registrar")
    rex = add_popular_rex(registrar, 30, births: 30)
    _ = add_puppies(registrar, 2, add_dog(registrar, "Otto", :male, "2010-01-01"))
    grandfathers = List.filled_by(2, _ => add_dog(registrar, "Grandfather", :male, "2010-01-01"))
    father = add_dog(registrar, "Father", :male, "2012-01-01", grandfathers[0])
    mother = add_dog(registrar, "Mother", :female, "2012-01-01", grandfathers[1])
    fly = add_dog(registrar, "Fly", :female, "2016-01-01", father, mother)
    brother = add_dog(registrar, "Brother", :male, "2016-01-01", father, mother)
    _ = add_dog(registrar, "Half-brother", :male, "2015-01-01", father)
    _ = add_dog(registrar, "Half-brother", :male, "2015-01-01", dam: mother)
    _ = add_dog(registrar, "Son", :male, "2018-01-01", dam: fly)
    daughter = add_dog(registrar, "Daughter", :female, "2018-01-01", dam: fly)
    _ = add_dog(registrar, "Grandson", :male, "2020-01-01", dam: daughter)

    refused = ask(registrar, rex, fly)
    expect refused.status() == 409 and suggested(refused) == ["Otto"]
    expect suggested(trial(registrar, rex, fly)) == ["Otto"]
    expect trial(registrar, brother, fly).text_at("verdict") == "allow"

    expect registrar.patch("/dogs/{brother}", `{"sire":null,"dam":null}`).status() == 200
    expect suggested(trial(registrar, rex, fly)) == ["Brother", "Otto"]
    expect ask(registrar, father, fly).status() == 201
  })
}

test "the next best males take the places of her close kin, and an unknown sire isn't shared" {
  with_server(() => {
    registrar = log_in("registrar")
    rex = add_popular_rex(registrar, 30, births: 30)
    for count in 1..=5 {
      _ = add_puppies(registrar, count, add_dog(registrar, "{count}", :male, "2010-01-01"))
    }

    mother = add_dog(registrar, "Mother", :female, "2012-01-01")
    for _ in 0..6 {
      _ = add_dog(registrar, "Brother", :male, "2016-01-01", dam: mother)
    }

    refused = ask(registrar, rex, add_dog(registrar, "Fly", :female, "2018-01-01", dam: mother))
    expect refused.status() == 409 and suggested(refused) == ["1", "2", "3", "4", "5"]
    expect refused.json_at("suggestions_cut_short") == "false"
  })
}

test "a dam's more distant kin are suggested, and the youngest comes first among equals" {
  with_server(() => {
    registrar = log_in("registrar")
    rex = add_popular_rex(registrar, 30, births: 30)
    grandmother = add_dog(registrar, "Grandmother", :female, "2008-01-01")
    mother = add_dog(registrar, "Mother", :female, "2011-01-01", dam: grandmother)
    half_sister = add_dog(registrar, "Half-sister", :female, "2015-01-01", dam: mother)
    uncle = add_dog(registrar, "Uncle", :male, "2012-01-01", dam: grandmother)
    _ = add_dog(registrar, "Nephew", :male, "2019-01-01", dam: half_sister)
    _ = add_dog(registrar, "Cousin", :male, "2016-01-01", uncle)

    refused = ask(registrar, rex, add_dog(registrar, "Fly", :female, "2017-01-01", dam: mother))
    expect refused.status() == 409 and suggested(refused) == ["Nephew", "Cousin", "Uncle"]
    for i in 0..3 {
      expect refused.text_at("suggestions.{i}.verdict") == "allow"
      expect refused.json_at("suggestions.{i}.representation") == "0.0000"
    }
  })
}

fn search_for(counts: Tally, caps: Limits, males: [Size], dam: Size) -> Search {
  suggest(counts, caps, assessment.assess(counts, caps, males[0], dam).worst, males, dam, none)
}

test "a limit that no dog can meet is found out quickly, however many males there are" {
  (dam, caps) = (20_000, Limits { max_share_percent: 2.5 })
  counts = Tally(Pedigree(List.filled(dam + 1, Parents {})), [], [], [])
  males = List<Size>.filled_by(dam, male => male)
  search = tasks.isolated(limits: one_second, () => search_for(counts, caps, males, dam))
  expect search.found.is_empty() and not search.is_cut_short
}

data Breed { counts: Tally, caps: Limits, males: List<Size> }

const ivy = 0
const otto = 1

// Returns a breed of unrelated families, each with one male at stud, whose founder is right at the
// limit. The male is this many generations below him. Only Otto may be mated to Ivy.
fn blocked_families(families: Size, generations: Size, is_inbred: Bool) -> Breed {
  var parents = List.filled(2, Parents {}), births = List<Birth>(), males: List<Size> = [otto]
  day = date("2027-01-01")
  for _ in 0..families {
    var sire = parents.size, dam: Size? = none
    parents.push(Parents {})
    births.grow_by(6, Birth { day, parents: Parents { sire } })
    for _ in 0..generations {
      parents.grow_by(2, Parents { sire, dam })
      sire = parents.size - 1
      if is_inbred { dam = sire - 1 }
    }

    males.push(sire)
  }

  caps = Limits { max_share_percent: 0.01, min_births: 30_000 }
  Breed { counts: Tally(Pedigree(parents), births, births, []), caps, males }
}

test "a search is quick and finds the rare line, whichever ancestors block the others" {
  (families, is_cut_short) = each((250, false), (4_000, true))
  Breed { counts, caps, males } = blocked_families(families, each(0..4), each(false, true))
  search = tasks.isolated(limits: one_second, () => search_for(counts, caps, males, ivy))
  expect search.found.map(suggestion => suggestion.male) == [otto]
  expect search.is_cut_short == is_cut_short
}

test "a search of 700 dogs is never cut short, even if each male has to be ruled out by himself" {
  Breed { counts, caps, males } = blocked_families(698, 0, false)
  expect not search_for(counts, caps, males, ivy).is_cut_short
}

test "a breeder who loses the race for a stud's last litter is pointed to another male" {
  with_server(() => {
    registrar = log_in("registrar")
    set_limits(registrar, `{"max_recent_litters":1}`)
    rex = add_sire(registrar, "Rex")
    _ = add_sire(registrar, "Otto")
    dams = ["Fly", "Gem"].map(name => add_dam(registrar, name))

    replies = simulate(only: [], () => tasks.map(dams, dam => ask(registrar, rex, dam)))
    expect replies.filter(reply => reply.status() == 409) is [refused]
      and suggested(refused) == ["Otto"]
  })
}
