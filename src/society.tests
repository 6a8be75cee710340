// Helpers for the scenes, which run the real server on a simulated network, disk and clock. Each
// scene starts on 2027-03-01.
import json
import time
import server/members
import server/scenarios { Reply, TestClient, anonymous, as_user }
import ./dogs { Dog, Sex }
import ./main as service
import ./reports { Puppy, Report }

pub fn with_server(scene: fn()) {
  settings = ["REGISTRAR_NAME=registrar", "REGISTRAR_PASSWORD=registrar password"]
  scenarios.run(service.main, settings: settings, scene)
}

pub fn sign_up(name: Str) -> TestClient { enter("/join", name) }
pub fn log_in(name: Str) -> TestClient { enter("/login", name) }

fn enter(path: Str, name: Str) -> TestClient {
  as_user(name).with_login(anonymous().post(path, "name={name}&password={name}+password", :form))
}

pub fn list_members(registrar: TestClient) -> List<members.Member> {
  json.try_decode<List<members.Member>>(registrar.get("/members").json_at("items"))
    else panic("that isn't a list of members")
}

pub fn member_id(registrar: TestClient, name: Str) -> Text {
  listed = list_members(registrar)
  listed.first_where(member => member.name == name)?.id else panic("they haven't joined")
}

// Registers a dog, and returns its id.
pub fn add_dog(
  registrar: TestClient,
  name: Str,
  sex: Sex,
  born: Str,
  sire: Text? = none,
  dam: Text? = none,
  owner: Text? = none,
  can_breed: Bool = true,
) -> Text {
  dog = Dog { name, sex, born: date(born), sire, dam, owner, can_breed }
  registrar.post("/dogs", json.encode(dog)).text_at("id")
}

// Tries to register a dog that can't breed.
pub fn enter_puppy(
  registrar: TestClient,
  born: Str,
  sire: Text?,
  dam: Text?,
  owner: Text? = none,
) -> Reply {
  puppy = Dog { name: "Pup", sex: :male, born: date(born), sire, dam, owner }
  registrar.post("/dogs", json.encode(puppy))
}

pub fn date(text: Str) -> time.Date { time.Date.read(text) else panic("that isn't a date") }

// Returns a JSON object that has one member.
pub fn field(name: Str, value: Str) -> Text { json.object().put(name, value).finish() }

pub fn set_limits(registrar: TestClient, patch: Str) {
  expect registrar.patch("/limits", patch).status() == 200
}

pub fn share_of(member: TestClient, dog: Str) -> Text {
  member.get("/shares/{dog}").text_at("share.exact")
}

pub fn ask(breeder: TestClient, sire: Str, dam: Str) -> Reply {
  breeder.post("/matings", json.object().put("sire", sire).put("dam", dam).finish())
}

pub fn extend(breeder: TestClient, mating: Str, days: Int) -> Reply {
  breeder.post("/matings/{mating}/extend", json.object().put("days", days).finish())
}

pub fn trial(member: TestClient, sire: Str, dam: Str) -> Reply {
  member.get("/trial-mating?sire={sire}&dam={dam}")
}

// Returns the name of each dog in one of a reply's lists.
pub fn names_in(reply: Reply, list: Str) -> List<Text> {
  List.filled_by(reply.int_at("{list}.size"), i => reply.text_at("{list}.{i}.name"))
}

pub fn moment_at(reply: Reply, path: Str) -> Moment {
  json.try_decode<Moment>(reply.json_at(path)) else panic("that isn't a time")
}

// Returns the names of the males that a decision suggests.
pub fn suggested(reply: Reply) -> List<Text> { names_in(reply, "suggestions") }

// The mating has to be refused for the share of this dog, and have no other reason.
pub fn expect_refused_for(reply: Reply, name: Str, share: Str) {
  expect reply.text_at("verdict") == "refuse" and names_in(reply, "reasons").join(" ") == name
  expect reply.text_at("reasons.0.share_after.exact") == share
}

pub fn report(breeder: TestClient, mating: Str, born: Str, size: Size) -> Reply {
  litter = Report {
    born: date(born),
    puppies: List.filled(size, Puppy { name: "Pup", sex: :male }),
  }

  breeder.post("/matings/{mating}/litter", json.encode(litter))
}
