import server/scenarios { anonymous, kill, start }
import ./society { log_in, sign_up, with_server }

with scenarios

const rex: Str = `{"name":"Rex","sex":"male","born":"2020-05-01"}`

test "the registrar registers a dog, and members can read it after a crash" {
  with_server(() => {
    (registrar, ann) = (log_in("registrar"), sign_up("ann"))
    expect ann.post("/dogs", rex).status() == 403
    id = registrar.post("/dogs", rex).text_at("id")

    kill()
    start([])
    expect ann.get("/dogs/{id}").text_at("name") == "Rex"
    expect ann.get("/dogs/nobody").status() == 404
    expect anonymous().get("/dogs/{id}").status() == 401
  })
}
