import json
import server/members
import server/saved_state
import server/scenarios { Reply, TestClient, run_command, start }
import ./kennel { Kennel, add_dam, add_sire, approved_kennel }
import ./main as service
import ./society { ask, date, enter_puppy, field, log_in, report, with_server }
import ./state { database }

with scenarios

data JuneLitter { rex: Text, fly: Text, gem: Text, puppy: Text }

// Rex and Fly have two puppies, who were born on 2026-06-01. Gem has none.
fn add_june_litter(registrar: TestClient) -> JuneLitter {
  rex = add_sire(registrar, "Rex")
  (fly, gem) = (add_dam(registrar, "Fly"), add_dam(registrar, "Gem"))
  puppies = List.filled_by(2, _ => enter_puppy(registrar, "2026-06-01", rex, fly).text_at("id"))
  JuneLitter { rex, fly, gem, puppy: puppies[0] }
}

fn dogs_and_matings(registrar: TestClient) -> Text {
  registrar.get("/dogs").body + registrar.get("/matings").body
}

// The request has to be refused for the litter that has this birthday, and change nothing.
fn expect_clash(registrar: TestClient, birthday: Str, send: fn() -> Reply) {
  before = dogs_and_matings(registrar)
  refused = send()
  expect refused.status() == 409 and refused.text_at("error") == "litter_exists"
  expect refused.text_at("message").contains(birthday) and dogs_and_matings(registrar) == before
}

test "a puppy isn't entered a day before or after another of its dam's, or moved there" {
  born = each("2026-05-31", "2026-06-02")
  with_server(() => {
    registrar = log_in("registrar")
    JuneLitter { rex, fly, gem, puppy } = add_june_litter(registrar)
    sires: List<Text?> = [rex, add_sire(registrar, "Otto"), none]
    for sire in sires {
      expect_clash(registrar, "2026-06-01", () => enter_puppy(registrar, born, sire, fly))
    }

    expect_clash(
      registrar,
      "2026-06-01",
      () => registrar.patch("/dogs/{puppy}", field("born", born)),
    )
    expect registrar.get("/shares/{rex}").int_at("lifetime_litters") == 1

    for other_day in ["2026-05-30", "2026-06-01", "2026-06-03"] {
      expect enter_puppy(registrar, other_day, rex, fly).status() == 201
    }

    expect enter_puppy(registrar, born, rex, gem).status() == 201
    expect enter_puppy(registrar, born, rex, none).status() == 201
  })
}

test "no new birthday or dam puts a puppy or a litter a day from another, but they may be joined" {
  route = each("", "/litter")
  with_server(() => {
    registrar = log_in("registrar")
    JuneLitter { rex, fly, gem, .. } = add_june_litter(registrar)
    path = "/dogs/{enter_puppy(registrar, "2026-06-02", rex, gem).text_at("id")}{route}"
    expect_clash(registrar, "2026-06-01", () => registrar.patch(path, field("dam", fly)))
    expect registrar.patch(path, field("born", "2026-06-03")).status() == 200
    expect registrar.patch(path, field("dam", fly)).status() == 200
    expect_clash(registrar, "2026-06-01", () => registrar.patch(path, field("born", "2026-06-02")))
    expect registrar.patch(path, field("born", "2026-06-01")).status() == 200
    expect registrar.get("/shares/{rex}").int_at("lifetime_litters") == 1
  })
}

test "a litter isn't reported a day after the dam's last, and any other error comes first" {
  with_server(() => {
    registrar = log_in("registrar")
    JuneLitter { rex, fly, gem, .. } = add_june_litter(registrar)
    expect enter_puppy(registrar, "2026-06-02", gem, fly).text_at("error") == "wrong_sex"

    _ = enter_puppy(registrar, "2027-02-28", rex, fly)
    mating = ask(registrar, rex, fly).text_at("mating.id")
    expect_clash(registrar, "2027-02-28", () => report(registrar, mating, "2027-03-01", 2))
    expect enter_puppy(registrar, "2027-03-01", rex, fly).text_at("error") == "open_mating"
    expect report(registrar, mating, "2027-03-01", 0).status() == 201

    _ = enter_puppy(registrar, "2027-03-01", rex, gem)
    hers = ask(registrar, rex, gem).text_at("mating.id")
    expect report(registrar, hers, "2027-03-02", 2).text_at("error") == "born_in_future"
  })
}

test "a dog that has several faults is refused for the first, in the order of the checks" {
  with_server(() => {
    Kennel { registrar, rex, otto, fly, .. } = approved_kennel()
    gem = add_dam(registrar, "Gem")
    _ = enter_puppy(registrar, "2027-03-01", otto, gem)

    // Rex and Fly have an open mating, and this birthday is tomorrow.
    born = "2027-03-02"
    move_rex = json.object().put("born", born).put("dam", fly).finish()
    for (reply, code) in [
      (enter_puppy(registrar, born, "nobody", fly, owner: "nobody"), "unknown_owner"),
      (enter_puppy(registrar, born, "nobody", fly), "open_mating"),
      (enter_puppy(registrar, born, fly, rex), "open_mating"),
      (registrar.patch("/dogs/{rex}", move_rex), "open_mating"),
      (registrar.patch("/dogs/{rex}/litter", move_rex), "open_mating"),
      (registrar.patch("/dogs/{rex}/litter", field("born", born)), "unreported_mating"),
      (enter_puppy(registrar, born, "nobody", gem), "born_in_future"),
      (enter_puppy(registrar, "2027-02-28", "nobody", gem), "unknown_parent"),
      (enter_puppy(registrar, "2027-02-28", otto, gem), "litter_exists"),
    ] {
      expect reply.text_at("error") == code
    }
  })
}

test "a puppy that's born between two of its dam's litters is refused for the earlier" {
  with_server(() => {
    registrar = log_in("registrar")
    (rex, fly) = (add_sire(registrar, "Rex"), add_dam(registrar, "Fly"))
    for born in ["2026-06-03", "2026-06-01"] {
      expect enter_puppy(registrar, born, rex, fly).status() == 201
    }

    refused = enter_puppy(registrar, "2026-06-02", rex, fly)
    expect refused.status() == 409 and refused.text_at("error") == "litter_exists"
    expect refused.contains("2026-06-01") and not refused.contains("2026-06-03")
  })
}

test "a message gives a birthday as the studbook does" (day: time.Date) {
  expect "{in_digits(day)}" == "{day}"
}

// Saves what a release without this rule could: a litter whose last puppy has the next birthday.
fn save_split_litter() {
  with saved_state.Store = database.open() {
    members.add_admin_from_env_with(
      "REGISTRAR_NAME",
      "REGISTRAR_PASSWORD",
      database,
      (draft, _) => {
        draft.state.dogs.insert("rex", Dog { name: "Rex", sex: :male, born: date("2020-01-01") })
        draft.state.dogs.insert("fly", Dog { name: "Fly", sex: :female, born: date("2020-01-01") })
        for i, born in ["2026-06-01", "2026-06-01", "2026-06-02"] {
          puppy = Dog { name: "Pup", sex: :male, born: date(born), sire: "rex", dam: "fly" }
          draft.state.dogs.insert("pup{i + 1}", puppy)
        }
      },
    )
  }
}

fn either_release() -> u8 {
  if Env.get("RELEASE") == "present" { return service.main() }
  save_split_litter() catch _ { return 1 }
  0
}

test "a saved litter that has two birthdays counts as two, until the registrar mends it" {
  route = each("", "/litter")
  settings = ["REGISTRAR_NAME=registrar", "REGISTRAR_PASSWORD=registrar password"]
  scenarios.run(either_release, autostart: false, settings: settings, () => {
    expect run_command("").exit_code == 0
    start(["RELEASE=present"])
    (registrar, path) = (log_in("registrar"), "/dogs/pup3{route}")
    expect registrar.get("/shares/rex").int_at("lifetime_litters") == 2
    expect registrar.patch("/dogs/pup3", field("name", "Pip")).status() == 200
    for patch in [`{"sire":null}`, `{"sire":"rex","dam":"fly","born":"2026-06-02"}`] {
      expect registrar.patch(path, patch).status() == 200
    }

    expect enter_puppy(registrar, "2026-06-01", "rex", "fly").text_at("error") == "litter_exists"
    expect registrar.patch(path, field("born", "2026-06-01")).status() == 200
    expect registrar.get("/shares/rex").int_at("lifetime_litters") == 1
  })
}
