// Runs the built server with a few dogs. slow/full_studbook.stet has the largest studbook.
import exec
import json
import ./built { call, start }

fn main() {
  var server = start("registrar")
  api = built.log_in("registrar")
  parents = ["male", "female"].map(sex => {
    dog = json.object()
      .put("name", "Dog")
      .put("sex", sex)
      .put("born", "2020-01-01")
      .put("can_breed", true)
    json.parse(call(api, "POST", "/dogs", dog.finish(), 201)).at("id").text()
  })

  pair = json.object().put("sire", parents[0]).put("dam", parents[1]).finish()
  mating = json.parse(call(api, "POST", "/matings", pair, 201)).at("mating").at("id").text()
  extended = call(api, "POST", "/matings/{mating}/extend", `{"days":60}`, 200)

  // It's all really on the disk, and outlasts a change of registrar.
  _ = exec.stop(server, :kill, 0s)
  server = start("keeper")
  _ = call(api, "GET", "/matings/{mating}", "", 404)
  if call(built.log_in("keeper"), "GET", "/matings/{mating}", "", 200) != extended {
    panic("the mating has changed")
  }

  built.stop(server)
}
