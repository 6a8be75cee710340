import server/scenarios { day, wait }
import ./kennel { add_sire }
import ./society { add_dog, field, log_in, set_limits, share_of, with_server }

with scenarios

test "a champion is credited for his descendants' litters, and a correction moves the credit" {
  with_server(() => {
    registrar = log_in("registrar")
    set_limits(registrar, `{"min_births":1}`)
    champion = add_dog(registrar, "Champion", :male, "2010-01-01")
    rival = add_dog(registrar, "Rival", :male, "2010-01-01")
    son = add_dog(registrar, "Son", :male, "2020-01-01", sire: champion)
    daughter = add_dog(registrar, "Daughter", :female, "2021-01-01", sire: champion)
    for _ in 0..2 {
      _ = add_dog(registrar, "Pup", :male, "2026-01-01", son, daughter)
    }

    _ = add_dog(registrar, "Foundling", :male, "2026-01-01")

    expect share_of(registrar, champion) == "1/3" and share_of(registrar, rival) == "0"
    ranking = registrar.get("/shares")
    expect ranking.int_at("births") == 3 and ranking.int_at("dogs.size") == 3
    expect ranking.text_at("dogs.0.name") == "Champion"
    expect ranking.text_at("dogs.0.credited_births") == "1"
    expect ranking.json_at("dogs.0.share.percent") == "33.3333"
    expect ranking.json_at("dogs.0.is_over_share_limit") == "true"
    expect ranking.int_at("dogs.0.recent_litters") == 0
    expect ranking.int_at("dogs.0.lifetime_litters") == 2

    expect registrar.patch("/dogs/{son}", field("sire", rival)).status() == 200
    expect share_of(registrar, champion) == "1/6" and share_of(registrar, rival) == "1/6"
    expect registrar.get("/shares?limit=1").text_at("dogs.0.name") == "Son"
    expect registrar.get("/shares/{rival}").int_at("lifetime_litters") == 1
  })
}

test "a share is of at least min_births, and ends when the birth is no longer recent" {
  with_server(() => {
    registrar = log_in("registrar")
    expect registrar.get("/shares").int_at("dogs.size") == 0
    set_limits(registrar, `{"min_births":10,"recent_days":2}`)
    rex = add_sire(registrar, "Rex")
    _ = add_dog(registrar, "Pup", :male, "2027-02-28", sire: rex)

    expect share_of(registrar, rex) == "1/20"
    wait(day)
    expect share_of(registrar, rex) == "0"
  })
}
