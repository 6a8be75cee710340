// Tests that find every route by themselves.
import json
import server/access_test { Customer }
import server/request_search
import server/scenarios { anonymous }
import server/two_worlds
import ./kennel { add_dam, add_sire }
import ./society {
  add_dog, ask, extend, log_in, member_id, report, set_limits, sign_up, trial, with_server,
}

with scenarios

fn set_up_breeder(name: Str) -> Customer {
  (registrar, breeder) = (log_in("registrar"), sign_up(name))
  set_limits(registrar, `{"min_gestation_days":0}`)
  owner = member_id(registrar, name)
  sire = add_sire(registrar, "Rex")
  dam = add_dam(registrar, "Fly", owner: breeder)
  puppy = add_dog(registrar, "Pup", :male, "2025-01-01", sire, dam)
  details = json.object().put("sire", sire).put("dam", dam).put("owner", owner).finish()
  _ = registrar.patch("/dogs/{puppy}", details)
  parents = json.object().put("sire", sire).put("dam", dam).finish()
  _ = registrar.patch("/dogs/{puppy}/litter", parents)
  typo = registrar.post("/dogs", `{"name":"Rx","sex":"male","born":"2020-01-01","can_breed":false}`)
  _ = registrar.delete("/dogs/{typo.text_at("id")}")

  _ = trial(breeder, sire, dam)
  mating = ask(breeder, sire, dam).text_at("mating.id")
  _ = extend(breeder, mating, 30)
  _ = report(breeder, mating, "2027-03-01", 2)
  _ = ask(breeder, sire, dam)
  Customer {
    people: [breeder],
    staff: [registrar],
    staff_only: ["POST PATCH DELETE /dogs/*", "/members", "PATCH /limits"],
  }
}

test "each route admits only those who may use it" {
  set_time_limit(5m)
  access_test.run(with_server, set_up_breeder, [
    :shared("/dogs/*"),
    :shared("/limits"),
    :shared("/shares/*"),
    :shared("/trial-mating"),
  ])
}

test "no sequence of requests breaks a rule" (seed: request_search.Seed) {
  request_search.run(with_server, seed, set_up_breeder)
}

// An open mating can't be hidden, since it's in the shares. Nor can puppies.
test "other members can't tell that a dam had a mating that came to nothing" {
  two_worlds.run(with_server, worlds => {
    (registrar, ann, bo) = (log_in("registrar"), sign_up("ann"), sign_up("bo"))
    rex = add_sire(registrar, "Rex", owner: bo)
    fly = add_dam(registrar, "Fly", owner: ann)
    gem = add_dam(registrar, "Gem", owner: bo)
    _ = worlds.secretly(owner: ann, outsiders: [bo, anonymous()], () => {
      report(ann, ask(ann, rex, fly).text_at("mating.id"), "2027-03-01", 0)
    })

    approval = ask(bo, rex, gem)
    expect approval.status() == 201
    expect extend(bo, approval.text_at("mating.id"), 30).status() == 200
    expect ask(bo, rex, fly).status() == 403
    worlds.also_get(["/matings?limit=1", "/trial-mating?sire={rex}&dam={fly}"])
  })
}
