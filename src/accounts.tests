// Replacing the registrar.
import server/scenarios { TestClient, start }
import ./kennel { add_dam, add_sire }
import ./society { ask, extend, list_members, report, sign_up, with_server }

with scenarios

fn restart_as(name: Str, password: Str = "password") {
  start(["REGISTRAR_NAME={name}", "REGISTRAR_PASSWORD={name} {password}"])
}

fn change_limits(member: TestClient) -> Int {
  member.patch("/limits", `{"max_recent_litters":6}`).status()
}

test "a start under a new name replaces the registrar, and one under an account's name doesn't" {
  with_server(() => {
    (registrar, ann) = (society.log_in("registrar"), sign_up("ann"))
    rex = add_sire(registrar, "Rex")
    fly = add_dam(registrar, "Fly", owner: ann)
    mating = ask(ann, rex, fly).text_at("mating.id")
    (dogs, matings) = (registrar.get("/dogs").body, registrar.get("/matings").body)

    restart_as("keeper")
    keeper = society.log_in("keeper")
    for name in ["keeper", "registrar", "ann"] {
      if name != "keeper" { restart_as(name) }
      expect change_limits(keeper) == 200 and change_limits(ann) == 403
      expect keeper.get("/dogs").body == dogs and keeper.get("/matings").body == matings
      for replaced in [registrar, society.log_in("registrar")] {
        expect change_limits(replaced) == 403
        expect replaced.post("/dogs", `{"name":"Max","sex":"male","born":"2020-01-01"}`).status()
          == 403
        expect replaced.get("/members").status() == 403
        expect replaced.get("/matings/{mating}").status() == 404
        expect replaced.get("/dogs").body == dogs
      }
    }
  })
}

test "a replaced registrar is an ordinary breeder for her own dams" {
  with_server(() => {
    (replaced, ann) = (society.log_in("registrar"), sign_up("ann"))
    rex = add_sire(replaced, "Rex")
    (fly, gem) = (add_dam(replaced, "Fly", owner: replaced), add_dam(replaced, "Gem", owner: ann))

    restart_as("keeper")
    refused = ask(replaced, rex, gem)
    expect refused.status() == 403 and refused.text_at("error") == "not_owner"
    approval = ask(replaced, rex, fly)
    mating = approval.text_at("mating.id")
    expect approval.status() == 201 and extend(replaced, mating, 30).status() == 200

    early = report(replaced, mating, "2027-03-01", 1)
    expect early.status() == 409 and early.text_at("error") == "too_soon"
    expect report(society.log_in("keeper"), mating, "2027-03-01", 1).status() == 201
  })
}

// Returns the name of each member who has any role.
fn registrars(registrar: TestClient) -> List<Text> {
  list_members(registrar).filter(member => member.role != 0).map(member => member.name)
}

type Person = registrar | keeper | ann | bo
type Step = joins(Person) | starts_as(Person)

test "the only registrar is the last account that a start made" (steps: [Step; 5]) {
  with_server(() => {
    var tokens = Map<Text, TestClient>(), newest: Text = "registrar"
    tokens["registrar"] = society.log_in("registrar")
    for step in steps {
      match step {
        :joins(person) => if not tokens.has(person.name) {
          tokens[person.name] = sign_up(person.name)
        }
        :starts_as(person) if tokens.has(person.name) => {
          restart_as(person.name.upper_ascii(), "new password")
          expect society.log_in(person.name).get("/limits").status() == 200
        }
        :starts_as(person) => {
          restart_as(person.name)
          tokens[person.name] = society.log_in(person.name)
          newest = person.name
        }
      }

      expect registrars(tokens.get(newest) else panic("they logged in")) == [newest]
      for name, member in tokens {
        expect change_limits(member) == if name == newest { 200 } else { 403 }
      }
    }
  })
}

test "whatever fails during a replacement, there's exactly one registrar" {
  with_server(() => {
    first = society.log_in("registrar")
    simulate(() => restart_as("keeper"))
    name = if change_limits(first) == 200 { "registrar" } else { "keeper" }
    expect registrars(society.log_in(name)).join(" ") == name

    restart_as("keeper")
    expect registrars(society.log_in("keeper")) == ["keeper"] and change_limits(first) == 403
  })
}

test "a replaced registrar can't see another's mating by repeating the request for it" {
  with_server(() => {
    registrar = society.log_in("registrar")
    rex = add_sire(registrar, "Rex")
    fly = add_dam(registrar, "Fly")
    repeating = registrar.with_header("idempotency-key", "rex-with-fly")
    expect ask(repeating, rex, fly).status() == 201

    restart_as("keeper")
    repeat = ask(repeating, rex, fly)
    expect repeat.status() == 409 and repeat.text_at("error") == "role_lowered"
  })
}

test "a start whose password is too short replaces nobody, and can be tried again" {
  with_server(() => {
    start(["REGISTRAR_NAME=keeper", "REGISTRAR_PASSWORD=short"])
    expect registrars(society.log_in("registrar")) == ["registrar"]

    restart_as("keeper")
    expect registrars(society.log_in("keeper")) == ["keeper"]
  })
}
