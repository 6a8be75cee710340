import server/scenarios { TestClient }
import ./kennel { Kennel, add_dam, add_puppies, add_sire, approved_kennel, three_day_approval }
import ./society {
  add_dog, ask, enter_puppy, field, log_in, report, set_limits, share_of, trial, with_server,
}

with scenarios

test "correcting a litter's sire moves the whole litter, and no other" {
  with_server(() => {
    registrar = log_in("registrar")
    ace = add_dog(registrar, "Ace", :male, "2018-01-01")
    bob = add_dog(registrar, "Bob", :male, "2018-01-01")
    puppies = ["Fly", "Gem"].map(name => {
      mating = ask(registrar, ace, add_dog(registrar, name, :female, "2018-01-01"))
      report(registrar, mating.text_at("mating.id"), "2027-03-01", 4).text_at("puppies.0")
    })

    corrected = registrar.patch("/dogs/{puppies[0]}/litter", field("sire", bob))
    expect corrected.int_at("puppies.size") == 4
    expect share_of(registrar, ace) == "1/50" and share_of(registrar, bob) == "1/50"
    expect registrar.get("/shares/{ace}").int_at("recent_litters") == 1

    founder = registrar.patch("/dogs/{ace}/litter", field("born", "2017-01-01"))
    expect founder.int_at("puppies.size") == 1
  })
}

data MixedLitter { champ: Text, fly: Text, rex: Text, otto: Text, puppies: List<Text> }

// Champ's daughter Fly has three puppies by Rex, and a fourth by Otto or an unknown sire.
fn add_mixed_litter(registrar: TestClient, is_ottos: Bool = true) -> MixedLitter {
  champ = add_dog(registrar, "Champ", :male, "2010-01-01")
  fly = add_dog(registrar, "Fly", :female, "2018-01-01", champ)
  rex = add_dog(registrar, "Rex", :male, "2018-01-01")
  otto = add_sire(registrar, "Otto")
  sires: List<Text?> = [rex, rex, rex, if is_ottos { some(otto) } else { none }]
  puppies =
    sires.map(sire => add_dog(registrar, "Pup", :male, "2026-06-01", sire, fly, can_breed: false))
  MixedLitter { champ, fly, rex, otto, puppies }
}

// Returns one field of each of these dogs, as JSON.
fn fields_of(member: TestClient, ids: [Text], name: Str) -> List<Text> {
  ids.map(id => member.get("/dogs/{id}").json_at(name))
}

test "a litter's birthday and dam are corrected for every puppy, and its sire only for his own" {
  is_ottos = each(true, false)
  with_server(() => {
    registrar = log_in("registrar")
    set_limits(registrar, `{"outcross_litters":2}`)
    MixedLitter { champ, fly, rex, otto, puppies } = add_mixed_litter(registrar, is_ottos)
    _ = add_puppies(registrar, 30, champ)
    _ = add_puppies(registrar, 66)
    max = add_sire(registrar, "Max")
    gem = add_dam(registrar, "Gem")
    (path, sires) = ("/dogs/{puppies[1]}/litter", fields_of(registrar, puppies, "sire"))

    expect registrar.patch(path, field("born", "2026-06-02")).json_at("puppies")
      == json.encode(puppies)
    expect fields_of(registrar, puppies, "born").all(born => born == `"2026-06-02"`)
    expect fields_of(registrar, puppies, "sire") == sires
    expect trial(registrar, max, fly).text_at("verdict") == "warn"

    parents = json.object().put("dam", gem).put("sire", max).finish()
    expect registrar.patch(path, parents).json_at("puppies") == json.encode(puppies)
    expect [fly, gem, rex, max, otto].map(dog => share_of(registrar, dog))
      == ["0", "1/50", "0", "3/200", if is_ottos { "1/200" } else { "0" }]
  })
}

test "a correction that changes only a litter's sire lists only his puppies" {
  repeats_the_rest = each(true, false)
  with_server(() => {
    registrar = log_in("registrar")
    MixedLitter { champ, fly, otto, puppies, .. } = add_mixed_litter(registrar)
    patch = if repeats_the_rest {
      json.object().put("sire", champ).put("dam", fly).put("born", "2026-06-01").finish()
    } else {
      field("sire", champ)
    }

    expect registrar.patch("/dogs/{puppies[0]}/litter", patch).int_at("puppies.size") == 3
    expect fields_of(registrar, puppies, "sire")
      == [champ, champ, champ, otto].map(id => json.encode(id))
  })
}

test "a litter that has no known dam is just its sire's puppies that have none" {
  with_server(() => {
    registrar = log_in("registrar")
    (rex, otto) = (add_sire(registrar, "Rex"), add_sire(registrar, "Otto"))
    fly = add_dam(registrar, "Fly")
    litter = List.filled_by(3, _ => enter_puppy(registrar, "2026-06-01", rex, none).text_at("id"))
    _ = enter_puppy(registrar, "2026-06-01", rex, fly)
    sires: List<Text?> = [otto, none]
    others = sires.map(sire => enter_puppy(registrar, "2026-06-01", sire, none).text_at("id"))
    expect registrar.get("/shares/{rex}").int_at("lifetime_litters") == 2

    corrected = registrar.patch("/dogs/{litter[1]}/litter", field("dam", fly))
    expect corrected.status() == 200 and corrected.json_at("puppies") == json.encode(litter)
    expect registrar.get("/shares/{rex}").int_at("lifetime_litters") == 1
    expect share_of(registrar, fly) == "1/50"
    expect fields_of(registrar, others, "dam") == ["null", "null"]
  })
}

test "if one puppy of a litter can't be corrected, none is" {
  with_server(() => {
    registrar = log_in("registrar")
    MixedLitter { puppies, .. } = add_mixed_litter(registrar)
    refused = registrar.patch("/dogs/{puppies[0]}/litter", field("born", "2019-12-01"))
    expect refused.status() == 409 and refused.text_at("error") == "parent_not_older"
    expect fields_of(registrar, puppies, "born").all(born => born == `"2026-06-01"`)
  })
}

test "a litter can still be corrected when its dam is mated again on its birthday" {
  with_server(() => {
    Kennel { registrar, ann, rex, fly, mating, .. } = approved_kennel(three_day_approval)
    puppy = report(ann, mating, "2027-03-01", 1).text_at("puppies.0")
    expect ask(ann, rex, fly).status() == 201
    _ = add_dog(registrar, "Overlooked", :male, "2027-03-01", rex, fly)
    expect registrar.patch("/dogs/{puppy}/litter", `{"sire":null}`).int_at("puppies.size") == 2
  })
}
