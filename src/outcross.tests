import tasks
import time
import server/scenarios { TestClient, day, kill, start, wait }
import ./kennel { add_dam, add_heir, add_popular_rex, add_puppies, add_sire }
import ./pedigree { Parents, Pedigree }
import ./society {
  add_dog, ask, expect_refused_for, extend, log_in, names_in, report, set_limits, share_of,
  suggested, trial, with_server,
}
import ./tally { Birth }

with scenarios

const champion = 0
const outsider = 1
const daughter = 2
const son = 3
const grandson = 4
const inbred = 5

// The inbred male owes the champion 1/8 through his sire, and 1/4 through his dam.
fn breed(births: [Birth]) -> Tally {
  parents: List<Parents> = [
    Parents {},
    Parents {},
    Parents { sire: champion },
    Parents { sire: champion },
    Parents { sire: son },
    Parents { sire: grandson, dam: daughter },
  ]

  Tally(Pedigree(parents), [], births, [])
}

test "only the dam's ancestors can be excused, and not she herself" {
  expect excusable(breed([]), Limits { outcross_litters: 1 }, outsider, daughter)
    == [true, false, false, false, false, false]
}

test "a sire may owe the dog exactly the limit, added up over every line" {
  (sire, hundredths) = each((champion, 10_000), (son, 5_000), (grandson, 2_500), (inbred, 3_750))
  short_by = each(0, 1)
  caps = Limits {
    outcross_litters: 1,
    max_share_percent: limits.Hundredths.units(hundredths - short_by),
  }

  expect excusable(breed([]), caps, sire, daughter)[champion] == (short_by == 0)
}

test "a dam's puppies that share a birthday are one litter, whoever sired them and however long ago" {
  (first, second) = (time.date(Moment.epoch()), time.date(Moment.epoch() + 24h))
  counts = breed([
    Birth { day: first, parents: Parents { sire: outsider, dam: daughter } },
    Birth { day: second, parents: Parents { dam: daughter } },
    Birth { day: first, parents: Parents { sire: son, dam: daughter } },
  ])
  outcross_litters = each(0..=3)
  expect excusable(counts, Limits { outcross_litters }, outsider, daughter)[champion]
    == (outcross_litters == 3)
}

data OutcrossScene { registrar: TestClient, rex: Text, bea: Text, otto: Text }

// Rex sired some of the recent puppies, and Bea is his daughter. A dam may outcross for one litter.
fn outcross_scene(his_puppies: Size = 30, births: Size = 100) -> OutcrossScene {
  registrar = log_in("registrar")
  set_limits(registrar, `{"outcross_litters":1}`)
  rex = add_popular_rex(registrar, his_puppies, births)
  bea = add_dog(registrar, "Bea", :female, "2020-01-01", rex)
  OutcrossScene { registrar, rex, bea, otto: add_sire(registrar, "Otto") }
}

test "an overused dog is excused for his daughter and an unrelated male, and not for other pairs" {
  with_server(() => {
    OutcrossScene { registrar, rex, bea, otto } = outcross_scene()
    fly = add_dam(registrar, "Fly")
    set_limits(registrar, `{"outcross_litters":0}`)
    refused = trial(registrar, otto, bea)
    expect_refused_for(refused, "Rex", "33/212")
    expect refused.int_at("suggestions.size") == 0

    set_limits(registrar, `{"outcross_litters":1}`)
    expect_refused_for(trial(registrar, rex, fly), "Rex", "9/53")
    expect_refused_for(trial(registrar, add_heir(registrar, rex, 1), fly), "Rex", "33/212")
    expect_refused_for(trial(registrar, rex, bea), "Rex", "39/212")

    approval = ask(registrar, otto, bea)
    expect approval.status() == 201 and approval.text_at("verdict") == "warn"
    expect approval.text_at("reasons.0.share_after.exact") == "33/212"
    expect approval.json_at("reasons.0.share_now") == refused.json_at("reasons.0.share_now")
    expect approval.json_at("reasons.0.outcross") == "true"
    expect approval.text_at("reasons.0.message")
      == "Rex would have 15.566% of recent births, and the limit is 10%. Rex doesn't bar an outcross."
    expect share_of(registrar, rex) == "33/212"
  })
}

test "a dam is offered just the males who owe her overused ancestor no more than the limit" {
  with_server(() => {
    OutcrossScene { registrar, rex, bea, .. } = outcross_scene()
    great_grandson = add_heir(registrar, rex, 3)
    refused = trial(registrar, great_grandson, bea)
    expect_refused_for(refused, "Rex", "135/848")
    expect suggested(refused) == ["Otto"]
    expect refused.text_at("suggestions.0.verdict") == "warn"

    set_limits(registrar, `{"max_share_percent":12.49}`)
    expect_refused_for(trial(registrar, great_grandson, bea), "Rex", "135/848")
    set_limits(registrar, `{"max_share_percent":12.5}`)
    expect suggested(trial(registrar, rex, bea)) == ["Otto", "Heir 3"]
    approval = ask(registrar, great_grandson, bea)
    expect approval.status() == 201 and approval.json_at("mating.outcross") == "true"
  })
}

test "an outcross is still offered when a less represented male is ruled out before him" {
  with_server(() => {
    OutcrossScene { registrar, rex, bea, .. } = outcross_scene(births: 90)
    set_limits(registrar, `{"max_share_percent":12.5}`)
    _ = add_puppies(registrar, 10, add_heir(registrar, rex, 3))
    expect suggested(trial(registrar, rex, bea)) == ["Otto", "Heir 3"]
  })
}

test "a dam's outcrosses are used up by her litters, and not by a mating that came to nothing" {
  with_server(() => {
    OutcrossScene { registrar, bea, otto, .. } = outcross_scene()
    for size in [0, 3] {
      mating = ask(registrar, otto, bea).text_at("mating.id")
      expect report(registrar, mating, "2027-03-01", size).status() == 201
    }

    expect_refused_for(ask(registrar, otto, bea), "Rex", "69/436")
    set_limits(registrar, `{"outcross_litters":2}`)
    approval = ask(registrar, otto, bea)
    expect approval.status() == 201 and approval.json_at("mating.outcross") == "true"
  })
}

test "a dog who isn't excused still refuses the mating" {
  with_server(() => {
    OutcrossScene { registrar, bea, .. } = outcross_scene(births: 70)
    sam = add_dog(registrar, "Sam", :male, "2010-01-01")
    _ = add_puppies(registrar, 30, sam)

    refusal = ask(registrar, add_heir(registrar, sam, 1), bea)
    expect refusal.status() == 409 and names_in(refusal, "reasons") == ["Sam", "Rex"]
    for i, (verdict, is_excused) in [("refuse", false), ("warn", true)] {
      expect refusal.text_at("reasons.{i}.verdict") == verdict
      expect refusal.json_at("reasons.{i}.outcross") == "{is_excused}"
      expect refusal.text_at("reasons.{i}.share_after.exact") == "33/212"
    }

    expect registrar.get("/matings").int_at("items.size") == 0
  })
}

test "neither the dam herself nor a limit on litters is excused" {
  (patch, name) = each((`{"max_share_percent":2}`, "Bea"), (`{"max_recent_litters":0}`, "Otto"))
  with_server(() => {
    OutcrossScene { registrar, bea, otto, .. } = outcross_scene()
    set_limits(registrar, patch)
    refusal = ask(registrar, otto, bea)
    expect refusal.status() == 409 and refusal.text_at("reasons.0.name") == name
    expect refusal.text_at("reasons.0.verdict") == "refuse"
    expect refusal.json_at("reasons.0.outcross") == "false"
  })
}

test "an overused dog who only brings a warning isn't excused" {
  with_server(() => {
    OutcrossScene { registrar, rex, otto, .. } = outcross_scene()
    dam = add_dog(registrar, "Gem", :female, "2020-01-01", add_heir(registrar, rex, 2))
    approval = ask(registrar, otto, dam)
    expect approval.status() == 201 and approval.text_at("verdict") == "warn"
    expect approval.text_at("reasons.0.share_after.exact") == "123/848"
    expect approval.json_at("reasons.0.outcross") == "false"
    expect approval.json_at("mating.outcross") == "false"
  })
}

test "an outcross stays marked after the setting is turned off, a restart and its report" {
  with_server(() => {
    OutcrossScene { registrar, bea, otto, .. } = outcross_scene()
    approval = ask(registrar, otto, bea)
    mating = approval.text_at("mating.id")
    expect approval.json_at("mating.outcross") == "true"
    set_limits(registrar, `{"outcross_litters":0}`)
    expect registrar.get("/matings/{mating}").json_at("outcross") == "true"

    kill()
    start([])
    expect registrar.get("/matings/{mating}").json_at("outcross") == "true"
    expect report(registrar, mating, "2027-03-01", 3).status() == 201
    expect registrar.get("/matings").json_at("items.0.outcross") == "true"
  })
}

test "a mating is an outcross even if the excused dog's reason is left out" {
  with_server(() => {
    OutcrossScene { registrar, bea, .. } = outcross_scene(births: 30)

    // Ace owes a half to each of these brothers and sisters, so all have larger shares than Rex.
    var sire: Text? = none, dam: Text? = none
    for year in 1980..2005 {
      brother = add_dog(registrar, "Brother", :male, "{year}-01-01", sire, dam)
      dam = add_dog(registrar, "Sister", :female, "{year}-01-01", sire, dam)
      sire = brother
    }

    ace = add_dog(registrar, "Ace", :male, "2010-01-01", sire, dam)
    _ = add_puppies(registrar, 70, ace)

    approval = ask(registrar, add_heir(registrar, ace, 3), bea)
    expect approval.int_at("reasons_left_out") == 2 and not names_in(approval, "reasons").has("Rex")
    expect approval.json_at("mating.outcross") == "true"
  })
}

test "when two matings race for a dog's last room, he only goes over by a marked outcross" {
  with_server(() => {
    OutcrossScene { registrar, rex, bea, otto } = outcross_scene(his_puppies: 3, births: 3)
    set_limits(registrar, `{"max_share_percent":3}`)
    (heir, fly) = (add_heir(registrar, rex, 1), add_dam(registrar, "Fly"))
    (his, hers) = simulate(only: [], () => {
      tasks.all(() => ask(registrar, heir, fly), () => ask(registrar, otto, bea))
    })

    expect (his.status(), hers.json_at("mating.outcross") == "true") is (201, true) | (409, false)
  })
}

test "an expired outcross is reopened only while its dam may outcross, and keeps its mark" {
  patch = each(`{"outcross_litters":1}`, `{"max_share_percent":100}`)
  with_server(() => {
    OutcrossScene { registrar, bea, otto, .. } = outcross_scene()
    set_limits(registrar, `{"approval_days":1}`)
    mating = ask(registrar, otto, bea).text_at("mating.id")
    wait(day)
    set_limits(registrar, `{"outcross_litters":0}`)
    expect extend(registrar, mating, 30).text_at("error") == "over_limit"

    set_limits(registrar, patch)
    expect extend(registrar, mating, 30).json_at("outcross") == "true"
  })
}

test "reopening a mating that isn't marked as an outcross excuses no dog" {
  with_server(() => {
    OutcrossScene { registrar, bea, otto, .. } = outcross_scene()
    set_limits(registrar, `{"approval_days":1,"max_share_percent":100}`)
    mating = ask(registrar, otto, bea).text_at("mating.id")
    wait(day)
    set_limits(registrar, `{"max_share_percent":10}`)
    expect extend(registrar, mating, 30).text_at("error") == "over_limit"
    expect ask(registrar, otto, bea).json_at("mating.outcross") == "true"
  })
}
