import tasks
import server/scenarios { day, wait }
import ./kennel { Kennel, add_dam, add_sire, approved_kennel, three_day_approval }
import ./society { add_dog, ask, field, log_in, report, set_limits, share_of, sign_up, with_server }

with scenarios

test "a mating needs a male and a female that can breed, and a dam who is free" {
  with_server(() => {
    registrar = log_in("registrar")
    (rex, fly) = (add_sire(registrar, "Rex"), add_dam(registrar))
    expect ask(registrar, rex, rex).text_at("error") == "wrong_sex"
    expect ask(registrar, "nobody", fly).text_at("error") == "unknown_parent"
    expect ask(registrar, rex, fly).status() == 201
    expect ask(registrar, rex, fly).text_at("error") == "open_mating"

    _ = registrar.patch("/dogs/{rex}", `{"can_breed":false}`)
    expect ask(registrar, rex, add_dam(registrar)).text_at("error") == "cannot_breed"
  })
}

test "open matings use up a stud's litters until they expire" {
  with_server(() => {
    registrar = log_in("registrar")
    set_limits(registrar, `{"max_recent_litters":2,"approval_days":2}`)
    rex = add_sire(registrar, "Rex")
    (fly, gem, ivy) = (add_dam(registrar), add_dam(registrar), add_dam(registrar))

    first = ask(registrar, rex, fly)
    expect first.status() == 201 and first.text_at("verdict") == "allow"
    expect share_of(registrar, rex) == "3/100"

    wait(day)
    second = ask(registrar, rex, gem)
    expect second.status() == 201 and second.text_at("verdict") == "warn"

    wait(day - 1m)
    third = ask(registrar, rex, ivy)
    expect third.status() == 409 and third.text_at("verdict") == "refuse"
    expect third.text_at("reasons.0.message")
      == "Rex would have 3 recent litters, and the limit is 2."
    expect registrar.get("/matings").int_at("items.size") == 2

    wait(1m)
    expect registrar.get("/matings/{first.text_at("mating.id")}").text_at("status") == "expired"
    expect share_of(registrar, rex) == "3/100"
    expect ask(registrar, rex, fly).status() == 201
  })
}

test "when breeders ask at once, only as many are approved as a limit has room for" {
  limit = each(`{"max_lifetime_litters":2}`, `{"max_share_percent":6}`)
  with_server(() => {
    registrar = log_in("registrar")
    set_limits(registrar, limit)
    rex = add_sire(registrar, "Rex")
    breeders = ["ann", "bo", "cy"].map(name => sign_up(name))
    dams = breeders.map(breeder => add_dam(registrar, "Fly", owner: breeder))

    statuses =
      simulate(only: [], () => tasks.map_index(3, i => ask(breeders[i], rex, dams[i]).status()))
    expect statuses.sorted() == [201, 201, 409]
  })
}

test "an open mating follows other corrections, and outlasts retirement and new limits" {
  with_server(() => {
    Kennel { registrar, ann, rex, fly, mating, .. } = approved_kennel(three_day_approval)
    champion = add_dog(registrar, "Champion", :male, "2010-01-01")
    expect registrar.patch("/dogs/{rex}", field("sire", champion)).status() == 200
    expect share_of(ann, champion) == "3/200"

    approved = ann.get("/matings/{mating}").body
    expect registrar.patch("/dogs/{rex}", `{"born":"2019-01-01","can_breed":false}`).status() == 200
    expect registrar.patch("/dogs/{fly}", `{"can_breed":false}`).status() == 200
    set_limits(registrar, `{"max_recent_litters":0,"expected_litter_size":1,"approval_days":1}`)
    wait(2 * day)
    expect ann.get("/matings/{mating}").body == approved and share_of(ann, champion) == "3/200"
    expect report(ann, mating, "2027-03-02", 2).status() == 201
    expect share_of(ann, champion) == "1/200"
  })
}
