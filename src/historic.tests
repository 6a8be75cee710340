// Historic dogs, who keep their shares but aren't bound by the share limit.
import server/scenarios { TestClient, day, wait }
import ./kennel { add_dam, add_puppies }
import ./society {
  add_dog, ask, expect_refused_for, field, log_in, names_in, report, set_limits, trial, with_server,
}

with scenarios

data AbelsLine { abel: Text, rex: Text, max: Text, fly: Text, foundling: Text }

// Rex sired 60 of the 100 recent births. He and Max are sons of Abel, who was born 10,000 days ago
// and can't breed.
fn add_abels_line(registrar: TestClient) -> AbelsLine {
  abel = add_dog(registrar, "Abel", :male, "1999-10-14", can_breed: false)
  rex = add_dog(registrar, "Rex", :male, "2005-01-01", abel)
  _ = add_puppies(registrar, 60, rex)
  AbelsLine {
    abel,
    rex,
    max: add_dog(registrar, "Max", :male, "2005-01-01", abel),
    fly: add_dam(registrar, "Fly"),
    foundling: add_puppies(registrar, 40)[0],
  }
}

test "the share limit doesn't bind a historic dog, and still binds his son" {
  with_server(() => {
    registrar = log_in("registrar")
    AbelsLine { rex, max, fly, .. } = add_abels_line(registrar)
    expect_refused_for(trial(registrar, max, fly), "Abel", "33/212")
    set_limits(registrar, `{"historic_after_days":10001}`)
    expect_refused_for(trial(registrar, max, fly), "Abel", "33/212")
    expect trial(registrar, rex, fly).int_at("suggestions.size") == 0

    set_limits(registrar, `{"historic_after_days":10000}`)
    allowed = trial(registrar, max, fly)
    expect allowed.text_at("verdict") == "allow" and allowed.int_at("reasons.size") == 0
    refused = trial(registrar, rex, fly)
    expect_refused_for(refused, "Rex", "33/106")

    // Half of Abel's share is still in Max's representation.
    expect refused.text_at("suggestions.0.id") == max
    expect refused.json_at("suggestions.0.representation") == "7.5000"

    set_limits(registrar, `{"historic_after_days":null}`)
    expect_refused_for(trial(registrar, max, fly), "Abel", "33/212")
  })
}

test "an old dog isn't historic if he can breed, or has a recent puppy" {
  (can_breed, share) = each((true, "33/212"), (false, "17/106"))
  with_server(() => {
    registrar = log_in("registrar")
    AbelsLine { abel, max, fly, foundling, .. } = add_abels_line(registrar)
    set_limits(registrar, `{"historic_after_days":5475}`)
    _ = if can_breed {
      registrar.patch("/dogs/{abel}", `{"can_breed":true}`)
    } else {
      registrar.patch("/dogs/{foundling}", field("sire", abel))
    }

    expect_refused_for(trial(registrar, max, fly), "Abel", share)
  })
}

test "an old dog isn't historic until his mating is closed or expires" {
  expires = each(false, true)
  with_server(() => {
    registrar = log_in("registrar")
    AbelsLine { abel, max, fly, .. } = add_abels_line(registrar)
    set_limits(registrar, `{"historic_after_days":5475,"max_share_percent":100,"approval_days":1}`)
    _ = registrar.patch("/dogs/{abel}", `{"can_breed":true}`)
    mating = ask(registrar, abel, add_dam(registrar)).text_at("mating.id")
    _ = registrar.patch("/dogs/{abel}", `{"can_breed":false}`)
    set_limits(registrar, `{"max_share_percent":10}`)
    expect_refused_for(trial(registrar, max, fly), "Abel", "39/224")

    if expires { wait(day) } else { _ = report(registrar, mating, "2027-03-01", 0) }
    expect trial(registrar, max, fly).text_at("verdict") == "allow"
    expect ask(registrar, max, fly).status() == 201
  })
}

test "a historic dog keeps his share, and isn't over the limit" {
  with_server(() => {
    registrar = log_in("registrar")
    abel = add_abels_line(registrar).abel
    for (days, is_historic) in [("10001", false), ("10000", true), ("null", false)] {
      set_limits(registrar, `{"historic_after_days":` + days + "}")
      shown = registrar.get("/shares/{abel}")
      expect shown.text_at("share.exact") == "3/20" and shown.text_at("credited_births") == "15"
      expect shown.json_at("is_historic") == "{is_historic}"
      expect shown.json_at("is_over_share_limit") == "{not is_historic}"
    }
  })
}

test "the ranking can be of just the historic dogs, or just the others" {
  with_server(() => {
    registrar = log_in("registrar")
    _ = add_abels_line(registrar)
    set_limits(registrar, `{"historic_after_days":5475}`)
    for (query, names) in [
      ("limit=2", "Rex Abel"),
      ("historic=true&limit=1", "Abel"),
      ("historic=false", "Rex"),
    ] {
      ranking = registrar.get("/shares?{query}")
      expect names_in(ranking, "dogs").join(" ") == names and ranking.int_at("births") == 100
    }

    for other in ["maybe", "", "1", "0", "on", "off", "yes", "TRUE", "null"] {
      expect registrar.get("/shares?historic={other}").status() == 400
    }
  })
}

test "a dam becomes historic as the days pass, once she's old enough and her puppy isn't recent" {
  limits =
    each(`{"historic_after_days":11,"recent_days":1}`, `{"historic_after_days":1,"recent_days":2}`)
  with_server(() => {
    registrar = log_in("registrar")
    set_limits(registrar, limits)
    fly = add_dog(registrar, "Fly", :female, "2027-02-19", can_breed: false)
    _ = add_dog(registrar, "Pup", :male, "2027-02-28", dam: fly)

    expect registrar.get("/shares/{fly}").json_at("is_historic") == "false"
    wait(day)
    expect registrar.get("/shares/{fly}").json_at("is_historic") == "true"
  })
}
