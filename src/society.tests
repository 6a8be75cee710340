// Helpers for the scenes, which run the real server on a simulated network, disk and clock. Each
// scene starts on 2027-03-01.
import json
import time
import server/members
import server/scenarios { Reply, TestClient, anonymous, as_user }
import ./breeding { Puppy, Report }
import ./dogs { Dog, Sex }
import ./main as service

pub fn with_server(scene: fn()) {
  settings = ["REGISTRAR_NAME=registrar", "REGISTRAR_PASSWORD=registrar password"]
  scenarios.run(service.main, settings: settings, scene)
}

pub fn sign_up(name: Str) -> TestClient { enter("/join", name) }
pub fn log_in(name: Str) -> TestClient { enter("/login", name) }

fn enter(path: Str, name: Str) -> TestClient {
  as_user(name).with_login(anonymous().post(path, "name={name}&password={name}+password", :form))
}

pub fn member_id(registrar: TestClient, name: Str) -> Text {
  listed = json.try_decode<List<members.Member>>(registrar.get("/members").json_at("items"))
    else panic("that isn't a list of members")
  listed.first_where(member => member.name == name)?.id else panic("they haven't joined")
}

// Registers a dog that can breed, and returns its id.
pub fn add_dog(
  registrar: TestClient,
  name: Str,
  sex: Sex,
  born: Str,
  sire: Text? = none,
  dam: Text? = none,
  owner: Text? = none,
) -> Text {
  dog = Dog { name, sex, born: date(born), sire, dam, owner, can_breed: true }
  registrar.post("/dogs", json.encode(dog)).text_at("id")
}

pub fn date(text: Str) -> time.Date { time.Date.read(text) else panic("that isn't a date") }

// Returns a JSON object that has one member.
pub fn field(name: Str, value: Str) -> Text { json.object().put(name, value).finish() }

pub fn set_limits(registrar: TestClient, patch: Str) {
  expect registrar.patch("/limits", patch).status() == 200
}

pub fn share_of(member: TestClient, dog: Str) -> Text {
  member.get("/shares/{dog}").text_at("share.exact")
}

pub fn ask(breeder: TestClient, sire: Str, dam: Str) -> Reply {
  breeder.post("/matings", json.object().put("sire", sire).put("dam", dam).finish())
}

pub fn report(breeder: TestClient, mating: Str, born: Str, size: Size) -> Reply {
  litter = Report {
    born: date(born),
    puppies: List.filled(size, Puppy { name: "Pup", sex: :male }),
  }

  breeder.post("/matings/{mating}/litter", json.encode(litter))
}
