import server/scenarios { day, wait }
import ./kennel { add_abels_line, add_sire }
import ./society { add_dog, field, log_in, names_in, set_limits, share_of, with_server }

with scenarios

test "a champion is credited for his descendants' litters, and a correction moves the credit" {
  with_server(() => {
    registrar = log_in("registrar")
    set_limits(registrar, `{"min_births":1}`)
    champion = add_dog(registrar, "Champion", :male, "2010-01-01")
    rival = add_dog(registrar, "Rival", :male, "2010-01-01")
    son = add_dog(registrar, "Son", :male, "2020-01-01", sire: champion)
    daughter = add_dog(registrar, "Daughter", :female, "2021-01-01", sire: champion)
    for _ in 0..2 {
      _ = add_dog(registrar, "Pup", :male, "2026-01-01", son, daughter)
    }

    _ = add_dog(registrar, "Foundling", :male, "2026-01-01")

    expect share_of(registrar, champion) == "1/3" and share_of(registrar, rival) == "0"
    ranking = registrar.get("/shares")
    expect ranking.int_at("births") == 3 and ranking.int_at("dogs.size") == 3
    expect ranking.text_at("dogs.0.name") == "Champion"
    expect ranking.text_at("dogs.0.credited_births") == "1"
    expect ranking.json_at("dogs.0.share.percent") == "33.3333"
    expect ranking.json_at("dogs.0.is_over_share_limit") == "true"
    expect ranking.int_at("dogs.0.recent_litters") == 0
    expect ranking.int_at("dogs.0.lifetime_litters") == 2

    expect registrar.patch("/dogs/{son}", field("sire", rival)).status() == 200
    expect share_of(registrar, champion) == "1/6" and share_of(registrar, rival) == "1/6"
    expect registrar.get("/shares?limit=1").text_at("dogs.0.name") == "Son"
    expect registrar.get("/shares/{rival}").int_at("lifetime_litters") == 1
  })
}

test "a share is of at least min_births, and ends when the birth is no longer recent" {
  with_server(() => {
    registrar = log_in("registrar")
    expect registrar.get("/shares").int_at("dogs.size") == 0
    set_limits(registrar, `{"min_births":10,"recent_days":2}`)
    rex = add_sire(registrar, "Rex")
    _ = add_dog(registrar, "Pup", :male, "2027-02-28", sire: rex)

    expect share_of(registrar, rex) == "1/20"
    wait(day)
    expect share_of(registrar, rex) == "0"
  })
}

test "a historic dog keeps his share, and isn't over the limit" {
  with_server(() => {
    registrar = log_in("registrar")
    abel = add_abels_line(registrar).abel
    for (days, is_historic) in [("10001", false), ("10000", true), ("null", false)] {
      set_limits(registrar, `{"historic_after_days":` + days + "}")
      shown = registrar.get("/shares/{abel}")
      expect shown.text_at("share.exact") == "3/20" and shown.text_at("credited_births") == "15"
      expect shown.json_at("is_historic") == "{is_historic}"
      expect shown.json_at("is_over_share_limit") == "{not is_historic}"
    }
  })
}

test "the ranking can be of just the historic dogs, or just the others" {
  with_server(() => {
    registrar = log_in("registrar")
    _ = add_abels_line(registrar)
    set_limits(registrar, `{"historic_after_days":5475}`)
    for (query, names) in [
      ("limit=2", "Rex Abel"),
      ("historic=true&limit=1", "Abel"),
      ("historic=false", "Rex"),
    ] {
      ranking = registrar.get("/shares?{query}")
      expect names_in(ranking, "dogs").join(" ") == names and ranking.int_at("births") == 100
    }

    for other in ["maybe", "", "1", "0", "on", "off", "yes", "TRUE", "null"] {
      expect registrar.get("/shares?historic={other}").status() == 400
    }
  })
}

test "a dam becomes historic as the days pass, once she's old enough and her puppy isn't recent" {
  limits =
    each(`{"historic_after_days":11,"recent_days":1}`, `{"historic_after_days":1,"recent_days":2}`)
  with_server(() => {
    registrar = log_in("registrar")
    set_limits(registrar, limits)
    fly = add_dog(registrar, "Fly", :female, "2027-02-19", can_breed: false)
    _ = add_dog(registrar, "Pup", :male, "2027-02-28", dam: fly)

    expect registrar.get("/shares/{fly}").json_at("is_historic") == "false"
    wait(day)
    expect registrar.get("/shares/{fly}").json_at("is_historic") == "true"
  })
}
