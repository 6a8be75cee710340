import server/scenarios { TestClient, anonymous, kill, start }
import ./kennel { add_dam, add_puppies, add_sire }
import ./society {
  add_dog, ask, enter_puppy, field, log_in, member_id, report, set_limits, share_of, sign_up, trial,
  with_server,
}

with scenarios

const new_dog: Str = `{"name":"Rex","sex":"male","born":"2020-05-01"}`

test "the registrar registers a dog, and members can read it after a crash" {
  with_server(() => {
    (registrar, ann) = (log_in("registrar"), sign_up("ann"))
    expect ann.post("/dogs", new_dog).status() == 403
    id = registrar.post("/dogs", new_dog).text_at("id")

    kill()
    start([])
    expect ann.get("/dogs/{id}").text_at("name") == "Rex"
    expect ann.get("/dogs/nobody").status() == 404
    expect anonymous().get("/dogs/{id}").status() == 401
  })
}

test "the registrar corrects a parent, or marks it as unknown" {
  with_server(() => {
    registrar = log_in("registrar")
    ace = add_dog(registrar, "Ace", :male, "2018-01-01")
    bob = add_dog(registrar, "Bob", :male, "2018-01-01")
    pup = add_dog(registrar, "Pup", :female, "2020-01-01", sire: ace)

    expect sign_up("ann").patch("/dogs/{pup}", field("sire", bob)).status() == 403
    expect registrar.patch("/dogs/{pup}", field("sire", bob)).status() == 200
    expect registrar.get("/dogs/{pup}").text_at("sire") == bob
    expect registrar.patch("/dogs/{pup}", `{"sire":null}`).json_at("sire") == "null"
  })
}

test "no correction makes a dog its own ancestor, or breaks a pedigree in another way" {
  with_server(() => {
    registrar = log_in("registrar")
    ace = add_dog(registrar, "Ace", :male, "2016-01-01")
    daughter = add_dog(registrar, "Bea", :female, "2018-01-01", sire: ace)
    grandson = add_dog(registrar, "Cub", :male, "2020-01-01", dam: daughter)
    mistakes: List<(Text, Text, Text)> = [
      (ace, field("sire", ace), "parent_not_older"),
      (ace, field("sire", grandson), "parent_not_older"),
      (
        ace,
        json.object().put("sire", grandson).put("born", "2022-01-01").finish(),
        "parent_not_older",
      ),
      (
        grandson,
        json.object().put("sire", grandson).put("born", "2022-01-01").finish(),
        "parent_not_older",
      ),
      (daughter, field("born", "2020-01-01"), "parent_not_older"),
      (daughter, field("sex", "male"), "wrong_sex"),
      (grandson, field("sire", daughter), "wrong_sex"),
      (grandson, field("sire", "nobody"), "unknown_parent"),
      (grandson, field("born", "2027-03-02"), "born_in_future"),
    ]

    for (id, patch, code) in mistakes {
      before = registrar.get("/dogs/{id}").body
      expect registrar.patch("/dogs/{id}", patch).text_at("error") == code
      expect registrar.get("/dogs/{id}").body == before
    }
  })
}

test "a dog's owner has to be a member" {
  with_server(() => {
    (registrar, _) = (log_in("registrar"), sign_up("ann"))
    fly = add_dam(registrar, "Fly")
    ann = member_id(registrar, "ann")
    expect registrar.patch("/dogs/{fly}", field("owner", ann)).text_at("owner") == ann
    expect registrar.patch("/dogs/{fly}", field("owner", "bo")).text_at("error") == "unknown_owner"
  })
}

test "dogs are found by the start of their names, a page at a time" {
  with_server(() => {
    registrar = log_in("registrar")
    for name in ["Rover", "Ace", "rex"] { _ = add_sire(registrar, name) }

    expect registrar.get("/dogs").int_at("items.size") == 3
    first = registrar.get("/dogs?name=R&limit=1")
    second = registrar.get("/dogs?name=R&limit=1&from={first.text_at("next")}")
    expect first.text_at("items.0.name") == "rex" and second.text_at("items.0.name") == "Rover"
    expect second.json_at("next") == "null"
  })
}

test "correcting a litter's sire moves the whole litter, and no other" {
  with_server(() => {
    registrar = log_in("registrar")
    ace = add_dog(registrar, "Ace", :male, "2018-01-01")
    bob = add_dog(registrar, "Bob", :male, "2018-01-01")
    puppies = ["Fly", "Gem"].map(name => {
      mating = ask(registrar, ace, add_dog(registrar, name, :female, "2018-01-01"))
      report(registrar, mating.text_at("mating.id"), "2027-03-01", 4).text_at("puppies.0")
    })

    corrected = registrar.patch("/dogs/{puppies[0]}/litter", field("sire", bob))
    expect corrected.int_at("puppies.size") == 4
    expect share_of(registrar, ace) == "1/50" and share_of(registrar, bob) == "1/50"
    expect registrar.get("/shares/{ace}").int_at("recent_litters") == 1

    founder = registrar.patch("/dogs/{ace}/litter", field("born", "2017-01-01"))
    expect founder.int_at("puppies.size") == 1
  })
}

data MixedLitter { champ: Text, fly: Text, sire: Text, otto: Text, puppies: List<Text> }

// Champ's daughter Fly has three puppies by Rex, and a fourth by Otto or an unknown sire.
fn add_mixed_litter(registrar: TestClient, is_ottos: Bool = true) -> MixedLitter {
  champ = add_dog(registrar, "Champ", :male, "2010-01-01")
  fly = add_dog(registrar, "Fly", :female, "2018-01-01", champ)
  sire = add_dog(registrar, "Rex", :male, "2018-01-01")
  otto = add_sire(registrar, "Otto")
  sires: List<Text?> = [sire, sire, sire, if is_ottos { some(otto) } else { none }]
  puppies = sires.map(
    father => add_dog(registrar, "Pup", :male, "2026-06-01", father, fly, can_breed: false)
  )
  MixedLitter { champ, fly, sire, otto, puppies }
}

// Returns one field of each of these dogs, as JSON.
fn fields_of(member: TestClient, ids: [Text], name: Str) -> List<Text> {
  ids.map(id => member.get("/dogs/{id}").json_at(name))
}

test "a litter's birthday and dam are corrected for every puppy, and its sire only for his own" {
  is_ottos = each(true, false)
  with_server(() => {
    registrar = log_in("registrar")
    set_limits(registrar, `{"outcross_litters":2}`)
    MixedLitter { champ, fly, sire, otto, puppies } = add_mixed_litter(registrar, is_ottos)
    _ = add_puppies(registrar, 30, champ)
    _ = add_puppies(registrar, 66)
    max = add_sire(registrar, "Max")
    gem = add_dam(registrar, "Gem")
    (path, sires) = ("/dogs/{puppies[1]}/litter", fields_of(registrar, puppies, "sire"))

    expect registrar.patch(path, field("born", "2026-06-02")).json_at("puppies")
      == json.encode(puppies)
    expect fields_of(registrar, puppies, "born").all(born => born == `"2026-06-02"`)
    expect fields_of(registrar, puppies, "sire") == sires
    expect trial(registrar, max, fly).text_at("verdict") == "warn"

    parents = json.object().put("dam", gem).put("sire", max).finish()
    expect registrar.patch(path, parents).json_at("puppies") == json.encode(puppies)
    expect [fly, gem, sire, max, otto].map(dog => share_of(registrar, dog))
      == ["0", "1/50", "0", "3/200", if is_ottos { "1/200" } else { "0" }]
  })
}

test "a correction that changes only a litter's sire lists only his puppies" {
  repeats_the_rest = each(true, false)
  with_server(() => {
    registrar = log_in("registrar")
    MixedLitter { champ, fly, otto, puppies, .. } = add_mixed_litter(registrar)
    patch = if repeats_the_rest {
      json.object().put("sire", champ).put("dam", fly).put("born", "2026-06-01").finish()
    } else {
      field("sire", champ)
    }

    expect registrar.patch("/dogs/{puppies[0]}/litter", patch).int_at("puppies.size") == 3
    expect fields_of(registrar, puppies, "sire")
      == [champ, champ, champ, otto].map(id => json.encode(id))
  })
}

test "a litter that has no known dam is just its sire's puppies that have none" {
  with_server(() => {
    registrar = log_in("registrar")
    (rex, otto) = (add_sire(registrar, "Rex"), add_sire(registrar, "Otto"))
    fly = add_dam(registrar, "Fly")
    litter = List.filled_by(3, _ => enter_puppy(registrar, "2026-06-01", rex, none).text_at("id"))
    _ = enter_puppy(registrar, "2026-06-01", rex, fly)
    sires: List<Text?> = [otto, none]
    others = sires.map(sire => enter_puppy(registrar, "2026-06-01", sire, none).text_at("id"))
    expect registrar.get("/shares/{rex}").int_at("lifetime_litters") == 2

    corrected = registrar.patch("/dogs/{litter[1]}/litter", field("dam", fly))
    expect corrected.status() == 200 and corrected.json_at("puppies") == json.encode(litter)
    expect registrar.get("/shares/{rex}").int_at("lifetime_litters") == 1
    expect share_of(registrar, fly) == "1/50"
    expect fields_of(registrar, others, "dam") == ["null", "null"]
  })
}

test "if one puppy of a litter can't be corrected, none is" {
  with_server(() => {
    registrar = log_in("registrar")
    MixedLitter { puppies, .. } = add_mixed_litter(registrar)
    refused = registrar.patch("/dogs/{puppies[0]}/litter", field("born", "2019-12-01"))
    expect refused.status() == 409 and refused.text_at("error") == "parent_not_older"
    expect fields_of(registrar, puppies, "born").all(born => born == `"2026-06-01"`)
  })
}

test "a dog that was entered by mistake can be removed, unless it has puppies or matings" {
  with_server(() => {
    registrar = log_in("registrar")
    ace = add_dog(registrar, "Ace", :male, "2018-01-01")
    pup = add_dog(registrar, "Pup", :male, "2026-01-01", sire: ace)
    expect registrar.delete("/dogs/{ace}").text_at("error") == "has_puppies"
    expect registrar.delete("/dogs/{pup}").status() == 204 and share_of(registrar, ace) == "0"
    expect registrar.delete("/dogs/{pup}").status() == 404

    _ = ask(registrar, ace, add_dog(registrar, "Fly", :female, "2018-01-01"))
    expect registrar.delete("/dogs/{ace}").text_at("error") == "has_matings"
  })
}
