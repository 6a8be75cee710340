import tasks
import server/scenarios { day, wait }
import ./kennel { Kennel, add_dam, add_popular_rex, add_sire, approved_kennel, three_day_approval }
import ./society { ask, log_in, member_id, report, set_limits, share_of, sign_up, with_server }

with scenarios

test "a reported litter counts in its approval's place, whatever its size" {
  (size, share) = each((0, "0"), (2, "1/100"), (50, "1/4"))
  with_server(() => {
    Kennel { ann, rex, mating, .. } = approved_kennel(three_day_approval)
    expect report(sign_up("bo"), mating, "2027-03-01", size).status() == 404
    expect report(ann, mating, "2027-03-01", size).int_at("puppies.size") == size
    expect report(ann, mating, "2027-03-01", 1).text_at("error") == "already_reported"
    expect share_of(ann, rex) == share
    expect ann.get("/shares/{rex}").int_at("lifetime_litters") == min(size, 1)

    wait(3 * day)
    expect ann.get("/matings/{mating}").text_at("status") == "reported"
    expect share_of(ann, rex) == share
  })
}

test "the largest report is accepted, however its names are written in JSON" {
  letter = each("a", "🐕", `\u72ac`, `\ud83d\udc15`)
  puppy = `{"sex": "female", "name": "` + letter.repeat(200) + `"}`
  puppies = List.filled(max_litter_size, puppy).join(",\n    ")
  with_server(() => {
    Kennel { ann, mating, .. } = approved_kennel(three_day_approval)
    body = `{"born": "2027-03-01", "puppies": [` + puppies + "]}"
    expect ann.post("/matings/{mating}/litter", body).status() == 201
  })
}

test "a puppy gets the mating's parents and its dam's owner, and can't breed yet" {
  with_server(() => {
    Kennel { registrar, ann, rex, fly, mating, .. } = approved_kennel(three_day_approval)
    id = report(registrar, mating, "2027-03-01", 1).text_at("puppies.0")
    puppy = ann.get("/dogs/{id}")
    expect puppy.text_at("sire") == rex and puppy.text_at("dam") == fly
    expect puppy.text_at("owner") == member_id(registrar, "ann")
    expect puppy.json_at("can_breed") == "false"
  })
}

test "a litter can't be hidden by an early date, or by the date of the dam's last one" {
  with_server(() => {
    Kennel { ann, rex, fly, mating, .. } = approved_kennel(three_day_approval)
    undated = `{"puppies":[{"name":"Pup","sex":"male"}]}`
    expect ann.post("/matings/{mating}/litter", undated).text_at("field") == "born"
    expect report(ann, mating, "2027-02-28", 1).text_at("error") == "born_too_early"
    expect report(ann, mating, "2027-03-02", 1).text_at("error") == "born_in_future"
    expect report(ann, mating, "2027-03-01", 1).status() == 201

    again = ask(ann, rex, fly).text_at("mating.id")
    expect report(ann, again, "2027-03-01", 1).text_at("error") == "litter_exists"
  })
}

test "a breeder's litter is born at least 56 days after the day of its approval, at any hour" {
  hour = each(0h, 14h + 50m)
  with_server(() => {
    (registrar, ann) = (log_in("registrar"), sign_up("ann"))
    rex = add_sire(registrar, "Rex")
    fly = add_dam(registrar, "Fly", owner: ann)
    wait(hour)
    barren = ask(ann, rex, fly).text_at("mating.id")
    expect report(ann, barren, "2027-03-01", 0).status() == 201
    mating = ask(ann, rex, fly).text_at("mating.id")

    wait(61 * day)
    later = log_in("ann")
    expect report(later, mating, "2027-02-28", 2).text_at("error") == "born_too_early"
    expect report(later, mating, "2027-04-25", 2).text_at("error") == "too_soon"
    expect report(later, mating, "2027-04-26", 2).status() == 201
  })
}

test "the gestation at the time of the report applies, even if it outlasts the approval" {
  with_server(() => {
    Kennel { registrar, ann, mating, .. } = approved_kennel(three_day_approval)
    set_limits(registrar, `{"min_gestation_days":4}`)
    wait(2 * day)
    expect report(ann, mating, "2027-03-03", 2).text_at("error") == "too_soon"
    expect report(ann, mating, "2027-03-04", 2).text_at("error") == "too_soon"
    expect report(ann, mating, "2027-03-05", 2).text_at("error") == "born_in_future"

    wait(2 * day)
    expect report(ann, mating, "2027-03-05", 2).text_at("error") == "expired"
    expect report(registrar, mating, "2027-02-28", 2).text_at("error") == "born_too_early"
    expect report(registrar, mating, "2027-03-03", 2).status() == 201
  })
}

test "only the registrar reports an expired mating, and then its puppies count" {
  with_server(() => {
    Kennel { registrar, ann, rex, mating, .. } = approved_kennel(three_day_approval)
    wait(3 * day)
    expect report(ann, mating, "2027-03-02", 2).text_at("error") == "expired"
    expect share_of(ann, rex) == "0"
    expect report(registrar, mating, "2027-03-02", 2).status() == 201
    expect share_of(ann, rex) == "1/100"
  })
}

test "once an expired mating is renewed, its litter is reported in the new one" {
  with_server(() => {
    Kennel { registrar, ann, rex, fly, mating, .. } = approved_kennel(three_day_approval)
    wait(3 * day)
    renewed = ask(ann, rex, fly).text_at("mating.id")
    wait(day)
    expect report(registrar, mating, "2027-03-05", 2).text_at("error") == "open_mating"
    expect report(ann, renewed, "2027-03-05", 2).status() == 201
    expect share_of(ann, rex) == "1/100"
  })
}

test "a litter born on the day that its mating is renewed counts once" {
  with_server(() => {
    Kennel { registrar, ann, rex, fly, mating, .. } = approved_kennel(three_day_approval)
    wait(3 * day)
    renewed = ask(ann, rex, fly).text_at("mating.id")
    _ = report(registrar, mating, "2027-03-04", 2)
    expect ann.get("/shares/{rex}").int_at("lifetime_litters") == 1
    expect report(ann, renewed, "2027-03-04", 2).status() == 201
    expect share_of(ann, rex) == "1/100"
  })
}

test "whatever fails while two people report a litter, it counts exactly once" {
  with_server(() => {
    Kennel { registrar, ann, rex, mating, .. } = approved_kennel(three_day_approval)
    replies = simulate(() => {
      tasks.map([ann, registrar], member => report(member, mating, "2027-03-01", 2))
    })

    is_reported = ann.get("/matings/{mating}").text_at("status") == "reported"
    expect replies.count(reply => reply.end is :status(201)) <= if is_reported { 1 } else { 0 }
    expect share_of(ann, rex) == if is_reported { "1/100" } else { "3/100" }

    _ = report(ann, mating, "2027-03-01", 2)
    expect ann.get("/dogs?name=pup").int_at("items.size") == 2
  })
}

test "a breeder can't make room for a stud with a litter that's born on the day of its approval" {
  is_registrar = each(false, true)
  with_server(() => {
    (registrar, ann) = (log_in("registrar"), sign_up("ann"))
    (rex, fly) = (add_popular_rex(registrar, 18), add_dam(registrar))
    otto = add_sire(registrar, "Otto")
    gem = add_dam(registrar, "Gem", owner: ann)
    mating = ask(ann, otto, gem).text_at("mating.id")

    refused = report(ann, mating, "2027-03-01", 14)
    expect refused.status() == 409 and refused.text_at("error") == "too_soon"
    expect refused.text_at("message").contains("the registrar can report")
    expect ann.get("/matings/{mating}").text_at("status") == "open"
    expect ann.get("/dogs?name=pup&limit=200").int_at("items.size") == 100
    again = ask(registrar, rex, fly)
    expect again.status() == 409 and again.text_at("reasons.0.share_after.exact") == "6/53"

    if not is_registrar { set_limits(registrar, `{"min_gestation_days":0}`) }
    reporter = if is_registrar { registrar } else { ann }
    expect report(reporter, mating, "2027-03-01", 14).status() == 201
  })
}
