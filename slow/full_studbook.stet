// Runs the built server on real sockets and files, with the largest studbook that it allows. Every
// dog can breed and descends from most of the earlier ones, which makes a pass over them slow.
import exec
import json { Json }
import tasks
import time
import web
import ../test/built { call, start }

data Saved is Json { id: Text }
data Approval is Json { mating: Saved }
data Pair is Json { sire: Text, dam: Text }
data Dog is Json { name: Text, sex: Text, born: Text, sire: Text?, dam: Text?, can_breed: Bool }

const generations = 50
const dogs_per_generation = 2_000
const largest_litter = 50
const open_matings = 100
const historic_dogs = 10_000

// Males are at the even positions.
fn add_generation(api: web.Client, year: Int, size: Int, parents: [Text]) -> List<Text> {
  tasks.map_index(size, max_tasks: 64, i => {
    dog = Dog {
      name: "Dog {i} of {year}",
      sex: if i % 2 == 0 { "male" } else { "female" },
      born: "{year}-01-01",
      sire: copy parents.get(i * 37 % 997 * 2),
      dam: copy parents.get(i * 61 % 991 * 2 + 1),
      can_breed: true,
    }

    api.post_json<Saved>("/dogs", json.encode(dog)).id
  })
}

// Turns on both settings for a closed breed, under a limit that many of the dam's ancestors are
// over.
fn try_closed_breed(api: web.Client, oldest: [Text], youngest: [Text]) {
  _ = tasks.map(oldest, max_tasks: 64, dog => {
    api.request("/dogs/{dog}", web.Request {
      method: "PATCH",
      body: :bytes("application/json", `{"can_breed":false}`.bytes),
    })
  })

  trial: Url = "/trial-mating?sire={youngest[0]}&dam={youngest[1]}"
  _ = call(
    api,
    "PATCH",
    "/limits",
    `{"historic_after_days":5475,"outcross_litters":1,"recent_days":1825}`,
    200,
  )
  _ = call(api, "GET", trial, "", 200)
  historic = json.parse(call(api, "GET", "/shares?historic=true&limit=200", "", 200))
  if not historic.at("dogs").item(199).at("is_historic").bool() { panic("that dog isn't historic") }

  _ = call(api, "PATCH", "/limits", `{"max_share_percent":0.05}`, 200)
  _ = call(api, "GET", trial, "", 200)
  _ = call(api, "PATCH", "/dogs/{youngest[2]}", `{"sire":null,"dam":null}`, 200)
  pair = json.encode(Pair { sire: youngest[2], dam: youngest[1] })
  approval = json.parse(call(api, "POST", "/matings", pair, 201))
  if not approval.at("mating").at("outcross").bool() { panic("that isn't marked as an outcross") }

  _ = call(
    api,
    "POST",
    "/matings/{approval.at("mating").at("id").text()}/litter",
    `{"puppies":[]}`,
    201,
  )
  _ = call(api, "PATCH", "/limits", `{"max_share_percent":10,"recent_days":36500}`, 200)
}

// Gives a puppy's litter two sires, and then moves it to the day before.
fn try_corrections(api: web.Client, puppy: Str, born: Moment) {
  day_before = json.object().put("born", "{time.date(born - 24h)}").finish()
  _ = call(api, "PATCH", "/dogs/{puppy}", `{"sire":null}`, 200)
  _ = call(api, "PATCH", "/dogs/{puppy}", day_before, 409)
  moved = json.parse(call(api, "PATCH", "/dogs/{puppy}/litter", day_before, 200))
  if moved.at("puppies").decode<List<Text>>().size != largest_litter {
    panic("the litter was split")
  }
}

fn main() {
  var server = start("registrar")
  api = built.log_in("registrar")

  var youngest = List<Text>(), oldest = List<Text>()
  this_year = time.date(Clock.now()).year
  for age in reverse 1..=generations {
    // This leaves room for one more litter.
    size = dogs_per_generation - if age == 1 { largest_litter } else { 0 }
    youngest = add_generation(api, this_year - age, size, youngest)
    if oldest.size < historic_dogs { oldest.extend(youngest) }
  }

  for i in 0..open_matings {
    other = Pair { sire: youngest[2 * i + 4], dam: youngest[2 * i + 5] }
    _ = api.post_json<Approval>("/matings", json.encode(other))
  }

  pair = json.encode(Pair { sire: youngest[0], dam: youngest[1] })
  _ = call(api, "GET", "/dogs?limit=200", "", 200)
  _ = call(api, "GET", "/shares?limit=200", "", 200)
  _ = call(api, "GET", "/trial-mating?sire={youngest[0]}&dam={youngest[1]}", "", 200)

  // This limit is about an average dog's share, so each one's worst outcome has to be found.
  _ = call(api, "PATCH", "/limits", `{"max_share_percent":0.05}`, 200)
  _ = call(api, "GET", "/trial-mating?sire={youngest[0]}&dam={youngest[1]}", "", 200)
  if json.parse(call(api, "POST", "/matings", pair, 409)).at("verdict").text() != "refuse" {
    panic("that's the wrong verdict")
  }

  // With this limit, thousands of ancestors are overused and no male is eligible.
  _ = call(api, "PATCH", "/limits", `{"max_share_percent":0.01,"recent_days":36500}`, 200)
  refusal = json.parse(call(api, "POST", "/matings", pair, 409))
  if refusal.at("reasons_left_out").int() < 1_000 { panic("too few ancestors are overused") }

  // A dam who's related to no dog blocks nobody herself, so the males are ruled out a few at a
  // time.
  _ = call(api, "PATCH", "/dogs/{youngest[3]}", `{"sire":null,"dam":null}`, 200)
  outcross = json.encode(Pair { sire: youngest[0], dam: youngest[3] })
  searched = json.parse(call(api, "POST", "/matings", outcross, 409))
  if not searched.at("suggestions_cut_short").bool() { panic("the search wasn't cut short") }

  _ = call(api, "PATCH", "/limits", `{"max_share_percent":10}`, 200)
  try_closed_breed(api, oldest, youngest)

  mating = json.parse(call(api, "POST", "/matings", pair, 201)).at("mating").at("id").text()
  _ = call(api, "POST", "/matings/{mating}/extend", `{"days":60}`, 200)
  puppy = json.object().put("name", "🐕".repeat(200)).put("sex", "male").finish()
  puppies = List.filled(largest_litter, puppy).join(",")
  born = Clock.now()
  litter = "\{\"born\":\"{time.date(born)}\",\"puppies\":[{puppies}]}"
  reported = json.parse(call(api, "POST", "/matings/{mating}/litter", litter, 201))
  try_corrections(api, reported.at("puppies").item(0).text(), born)
  _ = call(api, "POST", "/dogs", `{"name":"One too many","sex":"male","born":"2020-01-01"}`, 409)

  // It's all really on the disk, and outlasts a change of registrar.
  share = call(api, "GET", "/shares/{youngest[0]}", "", 200)
  _ = exec.stop(server, :kill, 0s)
  server = start("keeper")
  _ = call(api, "GET", "/members", "", 403)
  if call(api, "GET", "/shares/{youngest[0]}", "", 200) != share { panic("a share has changed") }

  built.stop(server)
}
