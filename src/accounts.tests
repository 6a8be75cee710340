// Replacing the registrar.
import server/scenarios { TestClient, start }
import ./society { add_dog, ask, member_id, sign_up, with_server }

with scenarios

fn restart_as(name: Str, password: Str = "password") {
  start(["REGISTRAR_NAME={name}", "REGISTRAR_PASSWORD={name} {password}"])
}

fn change_limits(member: TestClient) -> Int {
  member.patch("/limits", `{"max_recent_litters":6}`).status()
}

test "a start under a new name replaces the registrar, and one under an account's name doesn't" {
  with_server(() => {
    (registrar, ann) = (society.log_in("registrar"), sign_up("ann"))
    rex = add_dog(registrar, "Rex", :male, "2020-01-01")
    fly = add_dog(registrar, "Fly", :female, "2020-01-01", owner: member_id(registrar, "ann"))
    mating = ask(ann, rex, fly).text_at("mating.id")
    (dogs, matings) = (registrar.get("/dogs").body, registrar.get("/matings").body)

    restart_as("keeper")
    keeper = society.log_in("keeper")
    for name in ["keeper", "registrar", "ann"] {
      if name != "keeper" { restart_as(name) }
      expect change_limits(keeper) == 200 and change_limits(ann) == 403
      expect keeper.get("/dogs").body == dogs and keeper.get("/matings").body == matings
      for replaced in [registrar, society.log_in("registrar")] {
        expect change_limits(replaced) == 403
        expect replaced.post("/dogs", `{"name":"Max","sex":"male","born":"2020-01-01"}`).status()
          == 403
        expect replaced.get("/members").status() == 403
        expect replaced.get("/matings/{mating}").status() == 404
        expect replaced.get("/dogs").body == dogs
      }
    }
  })
}
