import json
import tasks
import server/members
import server/saved_state
import server/scenarios { Reply, TestClient, day, run_command, start, wait }
import ./kennel { Kennel, add_dam, add_sire, approved_kennel, three_day_approval }
import ./main as service
import ./society {
  add_dog, ask, date, enter_puppy, field, log_in, member_id, report, share_of, sign_up, with_server,
}
import ./state { database }

with scenarios

test "a dog that has several faults is refused for the first, in the order of the checks" {
  with_server(() => {
    Kennel { registrar, rex, otto, fly, .. } = approved_kennel()
    gem = add_dam(registrar, "Gem")
    _ = enter_puppy(registrar, "2027-03-01", otto, gem)

    // Rex and Fly have an open mating, and this birthday is tomorrow.
    born = "2027-03-02"
    move_rex = json.object().put("born", born).put("dam", fly).finish()
    for (reply, code) in [
      (enter_puppy(registrar, born, "nobody", fly, owner: "nobody"), "unknown_owner"),
      (enter_puppy(registrar, born, "nobody", fly), "open_mating"),
      (enter_puppy(registrar, born, fly, rex), "open_mating"),
      (registrar.patch("/dogs/{rex}", move_rex), "open_mating"),
      (registrar.patch("/dogs/{rex}/litter", move_rex), "open_mating"),
      (registrar.patch("/dogs/{rex}/litter", field("born", born)), "unreported_mating"),
      (enter_puppy(registrar, born, "nobody", gem), "born_in_future"),
      (enter_puppy(registrar, "2027-02-28", "nobody", gem), "unknown_parent"),
      (enter_puppy(registrar, "2027-02-28", otto, gem), "litter_exists"),
    ] {
      expect reply.text_at("error") == code
    }
  })
}

test "a dog's owner has to be a member" {
  with_server(() => {
    (registrar, _) = (log_in("registrar"), sign_up("ann"))
    fly = add_dam(registrar, "Fly")
    ann = member_id(registrar, "ann")
    expect registrar.patch("/dogs/{fly}", field("owner", ann)).text_at("owner") == ann
    expect registrar.patch("/dogs/{fly}", field("owner", "bo")).text_at("error") == "unknown_owner"
  })
}

test "no correction makes a dog its own ancestor, or breaks a pedigree in another way" {
  with_server(() => {
    registrar = log_in("registrar")
    ace = add_dog(registrar, "Ace", :male, "2016-01-01")
    daughter = add_dog(registrar, "Bea", :female, "2018-01-01", sire: ace)
    grandson = add_dog(registrar, "Cub", :male, "2020-01-01", dam: daughter)
    mistakes: List<(Text, Text, Text)> = [
      (ace, field("sire", ace), "parent_not_older"),
      (ace, field("sire", grandson), "parent_not_older"),
      (
        ace,
        json.object().put("sire", grandson).put("born", "2022-01-01").finish(),
        "parent_not_older",
      ),
      (
        grandson,
        json.object().put("sire", grandson).put("born", "2022-01-01").finish(),
        "parent_not_older",
      ),
      (daughter, field("born", "2020-01-01"), "parent_not_older"),
      (daughter, field("sex", "male"), "wrong_sex"),
      (grandson, field("sire", daughter), "wrong_sex"),
      (grandson, field("sire", "nobody"), "unknown_parent"),
      (grandson, field("born", "2027-03-02"), "born_in_future"),
    ]

    for (id, patch, code) in mistakes {
      before = registrar.get("/dogs/{id}").body
      expect registrar.patch("/dogs/{id}", patch).text_at("error") == code
      expect registrar.get("/dogs/{id}").body == before
    }
  })
}

test "an open mating's puppy can't also be registered by hand" {
  with_server(() => {
    Kennel { registrar, fly, .. } = approved_kennel(three_day_approval)
    wait(day)
    expect enter_puppy(registrar, "2027-03-02", none, fly).text_at("error") == "open_mating"
  })
}

type WayIn = register | correct_dam | correct_birthday | correct_litter | report_late

// Tries to give Fly a puppy with this birthday, without using her newest mating.
fn Kennel.enters_birth(self, way: WayIn, born: Str) -> Bool {
  reply = match way {
    :register => enter_puppy(@registrar, born, @rex, @fly)
    :correct_dam => {
      puppy = add_dog(@registrar, "Pup", :male, born, @rex)
      @registrar.patch("/dogs/{puppy}", field("dam", @fly))
    }
    :correct_birthday | :correct_litter => {
      puppy = add_dog(@registrar, "Pup", :male, "2026-01-01", @rex, @fly)
      path = if way is :correct_litter { "/dogs/{puppy}/litter" } else { "/dogs/{puppy}" }
      @registrar.patch(path, field("born", born))
    }
    :report_late => report(@registrar, @mating, born, 1)
  }

  expect reply.status() < 300 or reply.text_at("error") == "open_mating"
  reply.status() < 300
}

test "a birth can be reported in the dam's open mating or entered another way, and never both" {
  (way, born) = (each(WayIn.all), each("2027-03-03", "2027-03-04", "2027-03-05"))
  with_server(() => {
    kennel = approved_kennel(three_day_approval)
    Kennel { registrar, ann, rex, fly, .. } = kennel
    wait(3 * day)
    expect ask(ann, rex, fly).status() == 201

    // Gem's mating is like Fly's new one, so it shows what could have been reported there.
    gem = add_dam(registrar, "Gem")
    twin = ask(registrar, rex, gem).text_at("mating.id")
    wait(day)
    can_be_reported = report(registrar, twin, born, 1).status() == 201
    expect kennel.enters_birth(way, born) != can_be_reported
  })
}

test "no correction to a sire or a dam stops their litter from being reported" {
  (is_sire, patch) = each(
    (true, `{"sex":"female"}`),
    (false, `{"sex":"male"}`),
    (true, `{"born":"2027-03-02"}`),
    (false, `{"born":"2027-03-02"}`),
  )
  days = each(1, 3)  // After three, the mating has expired, but the registrar can still report it.
  with_server(() => {
    Kennel { registrar, rex, fly, mating, .. } = approved_kennel(three_day_approval)
    wait(days * day)
    refused = registrar.patch("/dogs/{if is_sire { rex } else { fly }}", patch)
    expect refused.status() == 409 and refused.text_at("error") == "unreported_mating"
    expect report(registrar, mating, "2027-03-02", 2).status() == 201
  })
}

test "a sire can be made female once his mating is closed" {
  with_server(() => {
    Kennel { registrar, rex, mating, .. } = approved_kennel(three_day_approval)
    expect report(registrar, mating, "2027-03-01", 0).status() == 201
    expect registrar.patch("/dogs/{rex}", `{"sex":"female"}`).status() == 200
    expect share_of(registrar, rex) == "0"
  })
}

test "a change of sex that races with a request never leaves a mating with two females" {
  with_server(() => {
    registrar = log_in("registrar")
    rex = add_sire(registrar, "Rex")
    fly = add_dam(registrar, "Fly")
    (asked, corrected) = simulate(only: [], () => {
      tasks.all(
        () => ask(registrar, rex, fly).status(),
        () => registrar.patch("/dogs/{rex}", `{"sex":"female"}`).status(),
      )
    })

    expect (asked, corrected) is (201, 409) | (409, 200)
  })
}

data JuneLitter { rex: Text, fly: Text, gem: Text, puppy: Text }

// Rex and Fly have two puppies, who were born on 2026-06-01. Gem has none.
fn add_june_litter(registrar: TestClient) -> JuneLitter {
  rex = add_sire(registrar, "Rex")
  (fly, gem) = (add_dam(registrar, "Fly"), add_dam(registrar, "Gem"))
  puppies = List.filled_by(2, _ => enter_puppy(registrar, "2026-06-01", rex, fly).text_at("id"))
  JuneLitter { rex, fly, gem, puppy: puppies[0] }
}

fn dogs_and_matings(registrar: TestClient) -> Text {
  registrar.get("/dogs").body + registrar.get("/matings").body
}

// The request has to be refused for the litter that has this birthday, and change nothing.
fn expect_clash(registrar: TestClient, birthday: Str, send: fn() -> Reply) {
  before = dogs_and_matings(registrar)
  refused = send()
  expect refused.status() == 409 and refused.text_at("error") == "litter_exists"
  expect refused.text_at("message").contains(birthday) and dogs_and_matings(registrar) == before
}

test "a puppy isn't entered a day before or after another of its dam's, or moved there" {
  born = each("2026-05-31", "2026-06-02")
  with_server(() => {
    registrar = log_in("registrar")
    JuneLitter { rex, fly, gem, puppy } = add_june_litter(registrar)
    sires: List<Text?> = [rex, add_sire(registrar, "Otto"), none]
    for sire in sires {
      expect_clash(registrar, "2026-06-01", () => enter_puppy(registrar, born, sire, fly))
    }

    expect_clash(
      registrar,
      "2026-06-01",
      () => registrar.patch("/dogs/{puppy}", field("born", born)),
    )
    expect registrar.get("/shares/{rex}").int_at("lifetime_litters") == 1

    for other_day in ["2026-05-30", "2026-06-01", "2026-06-03"] {
      expect enter_puppy(registrar, other_day, rex, fly).status() == 201
    }

    expect enter_puppy(registrar, born, rex, gem).status() == 201
    expect enter_puppy(registrar, born, rex, none).status() == 201
  })
}

test "no new birthday or dam puts a puppy or a litter a day from another, but they may be joined" {
  route = each("", "/litter")
  with_server(() => {
    registrar = log_in("registrar")
    JuneLitter { rex, fly, gem, .. } = add_june_litter(registrar)
    path = "/dogs/{enter_puppy(registrar, "2026-06-02", rex, gem).text_at("id")}{route}"
    expect_clash(registrar, "2026-06-01", () => registrar.patch(path, field("dam", fly)))
    expect registrar.patch(path, field("born", "2026-06-03")).status() == 200
    expect registrar.patch(path, field("dam", fly)).status() == 200
    expect_clash(registrar, "2026-06-01", () => registrar.patch(path, field("born", "2026-06-02")))
    expect registrar.patch(path, field("born", "2026-06-01")).status() == 200
    expect registrar.get("/shares/{rex}").int_at("lifetime_litters") == 1
  })
}

test "a litter isn't reported a day after the dam's last, and any other error comes first" {
  with_server(() => {
    registrar = log_in("registrar")
    JuneLitter { rex, fly, gem, .. } = add_june_litter(registrar)
    expect enter_puppy(registrar, "2026-06-02", gem, fly).text_at("error") == "wrong_sex"

    _ = enter_puppy(registrar, "2027-02-28", rex, fly)
    mating = ask(registrar, rex, fly).text_at("mating.id")
    expect_clash(registrar, "2027-02-28", () => report(registrar, mating, "2027-03-01", 2))
    expect enter_puppy(registrar, "2027-03-01", rex, fly).text_at("error") == "open_mating"
    expect report(registrar, mating, "2027-03-01", 0).status() == 201

    _ = enter_puppy(registrar, "2027-03-01", rex, gem)
    hers = ask(registrar, rex, gem).text_at("mating.id")
    expect report(registrar, hers, "2027-03-02", 2).text_at("error") == "born_in_future"
  })
}

test "a puppy that's born between two of its dam's litters is refused for the earlier" {
  with_server(() => {
    registrar = log_in("registrar")
    (rex, fly) = (add_sire(registrar, "Rex"), add_dam(registrar, "Fly"))
    for born in ["2026-06-03", "2026-06-01"] {
      expect enter_puppy(registrar, born, rex, fly).status() == 201
    }

    refused = enter_puppy(registrar, "2026-06-02", rex, fly)
    expect refused.status() == 409 and refused.text_at("error") == "litter_exists"
    expect refused.contains("2026-06-01") and not refused.contains("2026-06-03")
  })
}

test "a message gives a birthday as the studbook does" (born: time.Date) {
  expect "{in_digits(born)}" == "{born}"
}

// Saves what a release without this rule could: a litter whose last puppy has the next birthday.
fn save_split_litter() {
  with saved_state.Store = database.open() {
    members.add_admin_from_env_with(
      "REGISTRAR_NAME",
      "REGISTRAR_PASSWORD",
      database,
      (draft, _) => {
        draft.state.dogs.insert("rex", Dog { name: "Rex", sex: :male, born: date("2020-01-01") })
        draft.state.dogs.insert("fly", Dog { name: "Fly", sex: :female, born: date("2020-01-01") })
        for i, born in ["2026-06-01", "2026-06-01", "2026-06-02"] {
          puppy = Dog { name: "Pup", sex: :male, born: date(born), sire: "rex", dam: "fly" }
          draft.state.dogs.insert("pup{i + 1}", puppy)
        }
      },
    )
  }
}

fn either_release() -> u8 {
  if Env.get("RELEASE") == "present" { return service.main() }
  save_split_litter() catch _ { return 1 }
  0
}

test "a saved litter that has two birthdays counts as two, until the registrar mends it" {
  route = each("", "/litter")
  settings = ["REGISTRAR_NAME=registrar", "REGISTRAR_PASSWORD=registrar password"]
  scenarios.run(either_release, autostart: false, settings: settings, () => {
    expect run_command("").exit_code == 0
    start(["RELEASE=present"])
    (registrar, path) = (log_in("registrar"), "/dogs/pup3{route}")
    expect registrar.get("/shares/rex").int_at("lifetime_litters") == 2
    expect registrar.patch("/dogs/pup3", field("name", "Pip")).status() == 200
    for patch in [`{"sire":null}`, `{"sire":"rex","dam":"fly","born":"2026-06-02"}`] {
      expect registrar.patch(path, patch).status() == 200
    }

    expect enter_puppy(registrar, "2026-06-01", "rex", "fly").text_at("error") == "litter_exists"
    expect registrar.patch(path, field("born", "2026-06-01")).status() == 200
    expect registrar.get("/shares/rex").int_at("lifetime_litters") == 1
  })
}
