import server/scenarios { anonymous, kill, start }
import ./kennel { add_sire }
import ./society { add_dog, ask, field, log_in, share_of, sign_up, with_server }

with scenarios

const new_dog: Str = `{"name":"Rex","sex":"male","born":"2020-05-01"}`

test "the registrar registers a dog, and members can read it after a crash" {
  with_server(() => {
    (registrar, ann) = (log_in("registrar"), sign_up("ann"))
    expect ann.post("/dogs", new_dog).status() == 403
    id = registrar.post("/dogs", new_dog).text_at("id")

    kill()
    start([])
    expect ann.get("/dogs/{id}").text_at("name") == "Rex"
    expect ann.get("/dogs/nobody").status() == 404
    expect anonymous().get("/dogs/{id}").status() == 401
  })
}

test "the registrar corrects a parent, or marks it as unknown" {
  with_server(() => {
    registrar = log_in("registrar")
    ace = add_dog(registrar, "Ace", :male, "2018-01-01")
    bob = add_dog(registrar, "Bob", :male, "2018-01-01")
    pup = add_dog(registrar, "Pup", :female, "2020-01-01", sire: ace)

    expect sign_up("ann").patch("/dogs/{pup}", field("sire", bob)).status() == 403
    expect registrar.patch("/dogs/{pup}", field("sire", bob)).status() == 200
    expect registrar.get("/dogs/{pup}").text_at("sire") == bob
    expect registrar.patch("/dogs/{pup}", `{"sire":null}`).json_at("sire") == "null"
  })
}

test "dogs are found by the start of their names, a page at a time" {
  with_server(() => {
    registrar = log_in("registrar")
    for name in ["Rover", "Ace", "rex"] { _ = add_sire(registrar, name) }

    expect registrar.get("/dogs").int_at("items.size") == 3
    first = registrar.get("/dogs?name=R&limit=1")
    second = registrar.get("/dogs?name=R&limit=1&from={first.text_at("next")}")
    expect first.text_at("items.0.name") == "rex" and second.text_at("items.0.name") == "Rover"
    expect second.json_at("next") == "null"
  })
}

test "a dog that was entered by mistake can be removed, unless it has puppies or matings" {
  with_server(() => {
    registrar = log_in("registrar")
    ace = add_dog(registrar, "Ace", :male, "2018-01-01")
    pup = add_dog(registrar, "Pup", :male, "2026-01-01", sire: ace)
    expect registrar.delete("/dogs/{ace}").text_at("error") == "has_puppies"
    expect registrar.delete("/dogs/{pup}").status() == 204 and share_of(registrar, ace) == "0"
    expect registrar.delete("/dogs/{pup}").status() == 404

    _ = ask(registrar, ace, add_dog(registrar, "Fly", :female, "2018-01-01"))
    expect registrar.delete("/dogs/{ace}").text_at("error") == "has_matings"
  })
}
