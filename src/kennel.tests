// The dogs and families that scenes start from. Each `add_` function registers its dogs through the
// server, and returns their ids.
import time
import server/scenarios { Reply, TestClient, day, wait }
import ./society { add_dog, ask, log_in, member_id, moment_at, set_limits, sign_up }

// He can breed, is related to no other dog, and is too old to be a recent birth.
pub fn add_sire(registrar: TestClient, name: Str, owner: TestClient? = none) -> Text {
  add_dog(
    registrar,
    name,
    :male,
    "2020-01-01",
    owner: owner.map(it => member_id(registrar, it.name)),
  )
}

// The same, for a female.
pub fn add_dam(registrar: TestClient, name: Str = "Fly", owner: TestClient? = none) -> Text {
  add_dog(
    registrar,
    name,
    :female,
    "2020-01-01",
    owner: owner.map(it => member_id(registrar, it.name)),
  )
}

// Registers recent births that share a birthday and can't breed, and returns their ids.
pub fn add_puppies(registrar: TestClient, count: Size, sire: Text? = none) -> List<Text> {
  List.filled_by(count, _ => add_dog(registrar, "Pup", :male, "2026-01-01", sire, can_breed: false))
}

// Registers the recent births, and returns Rex, who sired some of them in one litter.
pub fn add_popular_rex(registrar: TestClient, his_puppies: Size, births: Size = 100) -> Text {
  rex = add_dog(registrar, "Rex", :male, "2010-01-01")
  _ = add_puppies(registrar, his_puppies, rex)
  _ = add_puppies(registrar, births - his_puppies)
  rex
}

// Adds a line of males below a dog who was born in 2010, and returns the last.
pub fn add_heir(registrar: TestClient, founder: Str, generations: Size) -> Text {
  var heir: Text = founder
  for i in 1..=generations {
    heir = add_dog(registrar, "Heir {i}", :male, "{2010 + i}-01-01", heir)
  }

  heir
}

pub data Kennel {
  registrar: TestClient,
  ann: TestClient,
  rex: Text,
  otto: Text,
  fly: Text,
  mating: Text,
  approved_at: Moment,
}

// Under these limits an approval soon expires, and a breeder needn't wait to report its litter.
pub const three_day_approval: Str = `{"approval_days":3,"min_gestation_days":0}`

// Ann owns Fly, and has been approved to mate her to Rex, after any change to the `limits`. By
// default, that expires on day 120.
pub fn approved_kennel(limits: Str? = none) -> Kennel {
  (registrar, ann) = (log_in("registrar"), sign_up("ann"))
  if limits is some(patch) { set_limits(registrar, patch) }
  (rex, otto) = (add_sire(registrar, "Rex"), add_sire(registrar, "Otto"))
  fly = add_dam(registrar, "Fly", owner: ann)
  approval = ask(ann, rex, fly)
  approved_at = moment_at(approval, "mating.approved_at")
  Kennel { registrar, ann, rex, otto, fly, mating: approval.text_at("mating.id"), approved_at }
}

// Days are counted from the approval.
pub fn Kennel.moment(self, days: Int) -> Moment { @approved_at + days * day }
pub fn Kennel.date(self, days: Int) -> Text { "{time.date(@moment(days))}" }

pub fn Kennel.shown(self) -> Reply { @registrar.get("/matings/{@mating}") }

// A session doesn't last as long as an approval, so both members sign in again.
pub fn Kennel.go_to_day(edit self, days: Int) {
  wait(@moment(days) - Clock.now(), jumps: 1)
  @registrar = log_in("registrar")
  @ann = log_in("ann")
}
