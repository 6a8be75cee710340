import tasks
import server/scenarios { Reply, TestClient, day, wait }
import ./kennel { AbelsLine, add_abels_line, add_dam, add_heir, add_popular_rex, add_sire }
import ./society {
  add_dog, ask, expect_refused_for, field, log_in, member_id, report, set_limits, share_of, sign_up,
  trial, with_server,
}

with scenarios

test "open matings use up a stud's litters until they expire" {
  with_server(() => {
    registrar = log_in("registrar")
    set_limits(registrar, `{"max_recent_litters":2,"approval_days":2}`)
    rex = add_sire(registrar, "Rex")
    (fly, gem, ivy) = (add_dam(registrar), add_dam(registrar), add_dam(registrar))

    first = ask(registrar, rex, fly)
    expect first.status() == 201 and first.text_at("verdict") == "allow"
    expect share_of(registrar, rex) == "3/100"

    wait(day)
    second = ask(registrar, rex, gem)
    expect second.status() == 201 and second.text_at("verdict") == "warn"

    wait(day - 1m)
    third = ask(registrar, rex, ivy)
    expect third.status() == 409 and third.text_at("verdict") == "refuse"
    expect third.text_at("reasons.0.message")
      == "Rex would have 3 recent litters, and the limit is 2."
    expect registrar.get("/matings").int_at("items.size") == 2

    wait(1m)
    expect registrar.get("/matings/{first.text_at("mating.id")}").text_at("status") == "expired"
    expect share_of(registrar, rex) == "3/100"
    expect ask(registrar, rex, fly).status() == 201
  })
}

// Opens matings between dogs that are related to no others, and returns their ids.
fn open_decoys(registrar: TestClient, count: Size) -> List<Text> {
  List.filled_by(count, _ => {
    sire = add_sire(registrar, "Otto")
    ask(registrar, sire, add_dam(registrar)).text_at("mating.id")
  })
}

// Tries Rex with a new dam, and then requests that mating. Both have to give this verdict and
// share.
fn expect_for_rex(registrar: TestClient, rex: Str, verdict: Str, share: Str, percent: Str) {
  dam = add_dam(registrar)
  tried = trial(registrar, rex, dam)
  request = ask(registrar, rex, dam)
  expect request.status() == if verdict == "refuse" { 409 } else { 201 }
  for reply in [tried, request] {
    expect reply.text_at("reasons.0.share_after.exact") == share
    expect reply.text_at("reasons.0.message").starts_with("Rex would have {percent}% of")
    expect reply.text_at("verdict") == verdict
  }
}

test "a stud's own open mating counts in the births, as well as in his credit" {
  with_server(() => {
    registrar = log_in("registrar")
    rex = add_popular_rex(registrar, 10)
    expect ask(registrar, rex, add_dam(registrar)).status() == 201
    expect_for_rex(registrar, rex, "warn", "11/112", "9.8214")
    expect_for_rex(registrar, rex, "refuse", "7/59", "11.8644")
  })
}

test "a stud's share is highest if unrelated matings come to nothing" {
  with_server(() => {
    registrar = log_in("registrar")
    rex = add_popular_rex(registrar, 12)
    expect ask(registrar, rex, add_dam(registrar)).status() == 201
    _ = open_decoys(registrar, 3)
    expect_for_rex(registrar, rex, "refuse", "3/28", "10.7143")
  })
}

test "a stud's share is highest if his son's litter is born, and his great-grandson's isn't" {
  with_server(() => {
    registrar = log_in("registrar")
    rex = add_popular_rex(registrar, 12)
    expect ask(registrar, add_heir(registrar, rex, 1), add_dam(registrar)).status() == 201
    expect ask(registrar, add_heir(registrar, rex, 3), add_dam(registrar)).status() == 201
    expect_for_rex(registrar, rex, "warn", "3/32", "9.375")
  })
}

test "a litter that owes a stud less than the limit can still raise his share" {
  with_server(() => {
    registrar = log_in("registrar")
    set_limits(registrar, `{"max_share_percent":13}`)
    rex = add_popular_rex(registrar, 18)
    expect ask(registrar, add_heir(registrar, rex, 2), add_dam(registrar)).status() == 201
    expect_for_rex(registrar, rex, "warn", "51/448", "11.3839")
  })
}

test "an open mating may give as many puppies as were expected when it was approved" {
  with_server(() => {
    registrar = log_in("registrar")
    rex = add_popular_rex(registrar, 6)
    set_limits(registrar, `{"expected_litter_size":10}`)
    expect ask(registrar, rex, add_dam(registrar)).status() == 201
    set_limits(registrar, `{"expected_litter_size":6}`)
    expect_for_rex(registrar, rex, "warn", "11/116", "9.4828")
  })
}

test "a distant litter raises a stud's share until the births reach min_births" {
  with_server(() => {
    registrar = log_in("registrar")
    rex = add_popular_rex(registrar, 14, births: 90)
    expect ask(registrar, add_heir(registrar, rex, 3), add_dam(registrar)).status() == 201
    expect_for_rex(registrar, rex, "refuse", "41/400", "10.25")
  })
}

test "opening unrelated matings, to close them afterward, doesn't get an overused stud approved" {
  with_server(() => {
    registrar = log_in("registrar")
    (rex, fly) = (add_popular_rex(registrar, 18), add_dam(registrar))
    expect ask(registrar, rex, fly).text_at("reasons.0.share_after.exact") == "6/53"

    decoys = open_decoys(registrar, 3)
    again = ask(registrar, rex, fly)
    expect again.status() == 409 and again.text_at("reasons.0.share_after.exact") == "6/53"

    // Puppies that are really born do make room.
    for decoy in decoys {
      expect report(registrar, decoy, "2027-03-01", 6).status() == 201
    }

    expect ask(registrar, rex, fly).status() == 201 and share_of(registrar, rex) == "3/31"
  })
}

test "a breeder can't make room for a stud with a litter that's born on the day of its approval" {
  is_registrar = each(false, true)
  with_server(() => {
    (registrar, ann) = (log_in("registrar"), sign_up("ann"))
    (rex, fly) = (add_popular_rex(registrar, 18), add_dam(registrar))
    otto = add_sire(registrar, "Otto")
    gem = add_dam(registrar, "Gem", owner: ann)
    mating = ask(ann, otto, gem).text_at("mating.id")

    refused = report(ann, mating, "2027-03-01", 14)
    expect refused.status() == 409 and refused.text_at("error") == "too_soon"
    expect refused.text_at("message").contains("the registrar can report")
    expect ann.get("/matings/{mating}").text_at("status") == "open"
    expect ann.get("/dogs?name=pup&limit=200").int_at("items.size") == 100
    again = ask(registrar, rex, fly)
    expect again.status() == 409 and again.text_at("reasons.0.share_after.exact") == "6/53"

    if not is_registrar { set_limits(registrar, `{"min_gestation_days":0}`) }
    reporter = if is_registrar { registrar } else { ann }
    expect report(reporter, mating, "2027-03-01", 14).status() == 201
  })
}

test "an approved stud stays within the limit when the other matings are closed or expire" {
  expires = each(false, true)
  with_server(() => {
    registrar = log_in("registrar")
    set_limits(registrar, `{"approval_days":2}`)
    rex = add_popular_rex(registrar, 9)
    decoys = open_decoys(registrar, 3)
    wait(day + 1h)
    statuses = List.filled_by(3, _ => ask(registrar, rex, add_dam(registrar)).status())
    expect statuses == [201, 201, 409]

    if expires {
      wait(day - 1m)
    } else {
      for decoy in decoys { _ = report(registrar, decoy, "2027-03-02", 0) }
    }

    expect share_of(registrar, rex) == "3/32"
  })
}

test "the share limit doesn't bind a historic dog, and still binds his son" {
  with_server(() => {
    registrar = log_in("registrar")
    AbelsLine { rex, max, fly, .. } = add_abels_line(registrar)
    expect_refused_for(trial(registrar, max, fly), "Abel", "33/212")
    set_limits(registrar, `{"historic_after_days":10001}`)
    expect_refused_for(trial(registrar, max, fly), "Abel", "33/212")
    expect trial(registrar, rex, fly).int_at("suggestions.size") == 0

    set_limits(registrar, `{"historic_after_days":10000}`)
    allowed = trial(registrar, max, fly)
    expect allowed.text_at("verdict") == "allow" and allowed.int_at("reasons.size") == 0
    refused = trial(registrar, rex, fly)
    expect_refused_for(refused, "Rex", "33/106")

    // Half of Abel's share is still in Max's representation.
    expect refused.text_at("suggestions.0.id") == max
    expect refused.json_at("suggestions.0.representation") == "7.5000"

    set_limits(registrar, `{"historic_after_days":null}`)
    expect_refused_for(trial(registrar, max, fly), "Abel", "33/212")
  })
}

test "an old dog isn't historic if he can breed, or has a recent puppy" {
  (can_breed, share) = each((true, "33/212"), (false, "17/106"))
  with_server(() => {
    registrar = log_in("registrar")
    AbelsLine { abel, max, fly, foundling, .. } = add_abels_line(registrar)
    set_limits(registrar, `{"historic_after_days":5475}`)
    _ = if can_breed {
      registrar.patch("/dogs/{abel}", `{"can_breed":true}`)
    } else {
      registrar.patch("/dogs/{foundling}", field("sire", abel))
    }

    expect_refused_for(trial(registrar, max, fly), "Abel", share)
  })
}

test "an old dog isn't historic until his mating is closed or expires" {
  expires = each(false, true)
  with_server(() => {
    registrar = log_in("registrar")
    AbelsLine { abel, max, fly, .. } = add_abels_line(registrar)
    set_limits(registrar, `{"historic_after_days":5475,"max_share_percent":100,"approval_days":1}`)
    _ = registrar.patch("/dogs/{abel}", `{"can_breed":true}`)
    mating = ask(registrar, abel, add_dam(registrar)).text_at("mating.id")
    _ = registrar.patch("/dogs/{abel}", `{"can_breed":false}`)
    set_limits(registrar, `{"max_share_percent":10}`)
    expect_refused_for(trial(registrar, max, fly), "Abel", "39/224")

    if expires { wait(day) } else { _ = report(registrar, mating, "2027-03-01", 0) }
    expect trial(registrar, max, fly).text_at("verdict") == "allow"
    expect ask(registrar, max, fly).status() == 201
  })
}

test "a trial names the overused ancestors, the worst first, and reserves nothing" {
  with_server(() => {
    registrar = log_in("registrar")
    set_limits(registrar, `{"max_share_percent":3.5}`)
    champion = add_dog(registrar, "Champion", :male, "2010-01-01")
    daughter = add_dog(registrar, "Daughter", :female, "2015-01-01", sire: champion)
    son = add_dog(registrar, "Son", :male, "2018-01-01", champion, daughter)

    tried = trial(sign_up("ann"), son, daughter)
    expect tried.status() == 200 and tried.text_at("verdict") == "refuse"

    // Each of six puppies owes 3/4 to the daughter and 5/8 to the champion, out of 100 births.
    expect tried.text_at("reasons.0.dog") == daughter
    expect tried.text_at("reasons.0.share_after.exact") == "9/200"
    expect tried.text_at("reasons.1.dog") == champion
    expect tried.text_at("reasons.1.share_after.exact") == "3/80"
    expect tried.text_at("reasons.1.message")
      == "Champion would have 3.75% of recent births, and the limit is 3.5%."
    expect tried.int_at("reasons.size") == 3 and tried.text_at("reasons.2.verdict") == "warn"

    outcross = trial(registrar, son, add_dam(registrar))
    expect outcross.text_at("verdict") == "warn" and share_of(registrar, son) == "0"
  })
}

test "when breeders ask at once, only as many are approved as a limit has room for" {
  limit = each(`{"max_lifetime_litters":2}`, `{"max_share_percent":6}`)
  with_server(() => {
    registrar = log_in("registrar")
    set_limits(registrar, limit)
    rex = add_sire(registrar, "Rex")
    breeders = ["ann", "bo", "cy"].map(name => sign_up(name))
    dams = breeders.map(breeder => add_dam(registrar, "Fly", owner: breeder))

    statuses =
      simulate(only: [], () => tasks.map_index(3, i => ask(breeders[i], rex, dams[i]).status()))
    expect statuses.sorted() == [201, 201, 409]
  })
}

test "a dam's matings belong to whoever owns her" {
  with_server(() => {
    (registrar, ann, bo) = (log_in("registrar"), sign_up("ann"), sign_up("bo"))
    rex = add_sire(registrar, "Rex", owner: bo)
    fly = add_dam(registrar, "Fly", owner: ann)
    expect ask(bo, rex, fly).status() == 403

    path = "/matings/{ask(ann, rex, fly).text_at("mating.id")}"
    expect ann.get(path).text_at("status") == "open" and bo.get(path).status() == 404
    expect ann.get("/matings").int_at("items.size") == 1
    expect bo.get("/matings").int_at("items.size") == 0

    _ = registrar.patch("/dogs/{fly}", field("owner", member_id(registrar, "bo")))
    expect ann.get(path).status() == 404 and bo.get(path).status() == 200
  })
}

test "a mating needs a male and a female that can breed, and a dam who is free" {
  with_server(() => {
    registrar = log_in("registrar")
    (rex, fly) = (add_sire(registrar, "Rex"), add_dam(registrar))
    expect ask(registrar, rex, rex).text_at("error") == "wrong_sex"
    expect ask(registrar, "nobody", fly).text_at("error") == "unknown_parent"
    expect ask(registrar, rex, fly).status() == 201
    expect ask(registrar, rex, fly).text_at("error") == "open_mating"

    _ = registrar.patch("/dogs/{rex}", `{"can_breed":false}`)
    expect ask(registrar, rex, add_dam(registrar)).text_at("error") == "cannot_breed"
  })
}

test "a request that's repeated under its idempotency key gets the same approval" {
  with_server(() => {
    registrar = log_in("registrar")
    (rex, fly) = (add_sire(registrar, "Rex"), add_dam(registrar))
    client = registrar.with_header("idempotency-key", "once")
    (first, second) = (ask(client, rex, fly), ask(client, rex, fly))
    expect second.status() == 201 and second.body == first.body
  })
}

test "a seller who uses up a dam's quota doesn't keep her from ever breeding again" {
  set_time_limit(120s)
  with_server(() => {
    (registrar, ann, bo) = (log_in("registrar"), sign_up("ann"), sign_up("bo"))
    rex = add_sire(registrar, "Rex")
    fly = add_dam(registrar, "Fly", owner: ann)
    for _ in 0..1_000 {
      _ = report(ann, ask(ann, rex, fly).text_at("mating.id"), "2027-03-01", 0)
    }

    expect ask(ann, rex, fly).status() == 409
    _ = registrar.patch("/dogs/{fly}", field("owner", member_id(registrar, "bo")))
    approval = ask(registrar, rex, fly)
    expect approval.status() == 201
    set_limits(registrar, `{"min_gestation_days":0}`)
    expect report(bo, approval.text_at("mating.id"), "2027-03-01", 2).status() == 201
  })
}
