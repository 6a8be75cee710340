// Tests that find every route by themselves.
import json
import server/access_test { Customer }
import server/request_search
import server/scenarios
import ./society { add_dog, ask, log_in, member_id, report, sign_up, with_server }

with scenarios

fn set_up_breeder(name: Str) -> Customer {
  (registrar, breeder) = (log_in("registrar"), sign_up(name))
  owner = member_id(registrar, name)
  sire = add_dog(registrar, "Rex", :male, "2020-01-01")
  dam = add_dog(registrar, "Fly", :female, "2020-01-01", owner: owner)
  puppy = add_dog(registrar, "Pup", :male, "2025-01-01", sire, dam)
  details = json.object().put("sire", sire).put("dam", dam).put("owner", owner).finish()
  _ = registrar.patch("/dogs/{puppy}", details)
  parents = json.object().put("sire", sire).put("dam", dam).finish()
  _ = registrar.patch("/dogs/{puppy}/litter", parents)
  typo = registrar.post("/dogs", `{"name":"Rx","sex":"male","born":"2020-01-01","can_breed":false}`)
  _ = registrar.delete("/dogs/{typo.text_at("id")}")

  _ = breeder.get("/trial-mating?sire={sire}&dam={dam}")
  _ = report(breeder, ask(breeder, sire, dam).text_at("mating.id"), "2027-03-01", 2)
  _ = ask(breeder, sire, dam)
  Customer {
    people: [breeder],
    staff: [registrar],
    staff_only: ["POST PATCH DELETE /dogs/*", "/members", "PATCH /limits"],
  }
}

test "each route admits only those who may use it" {
  set_time_limit(5m)
  access_test.run(with_server, set_up_breeder, [
    :shared("/dogs/*"),
    :shared("/shares/*"),
    :shared("/trial-mating"),
  ])
}

test "no sequence of requests breaks a rule" (seed: request_search.Seed) {
  request_search.run(with_server, seed, set_up_breeder)
}
