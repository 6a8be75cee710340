// Compares the server with a slow model, which follows every line of descent one at a time. The
// model is written from the words of SPEC.md and README.md, and mustn't call the server's code.
import json
import random
import server/scenarios { TestClient, day, wait }
import ./society { add_dog, ask, field, log_in, report, set_limits, with_server }

// One birth. No line here is long enough to halve it to an odd number.
const one = 1 << 30

// Dogs are numbered as they're added, and days are counted from the start of the scene.
data ModelDog { id: Text, is_male: Bool, born: Int, sire: Int?, dam: Int? }
data ModelMating { id: Text, sire: Int, dam: Int, approved: Int, is_reported: Bool = false }
data Birth { sire: Int?, dam: Int? }

data Model {
  dogs: List<ModelDog> = [],
  matings: List<ModelMating> = [],
  today: Int = 0,
  max_percent: Int,
}

const fixed_limits: Str = `{"recent_days":4,"approval_days":2,"expected_litter_size":2,"min_births":8,"max_recent_litters":3,"max_lifetime_litters":5}`

fn Model.part_from(self, ancestor: Int, dog: Int?) -> Int {
  at = dog else return 0
  if at == ancestor { return one }
  (@part_from(ancestor, @dogs[at].sire) + @part_from(ancestor, @dogs[at].dam)) / 2
}

fn Model.credit(self, ancestor: Int, births: [Birth]) -> Int {
  births.sum(birth => (@part_from(ancestor, birth.sire) + @part_from(ancestor, birth.dam)) / 2)
}

fn Model.open_matings(self) -> List<ModelMating> {
  @matings.filter(mating => not mating.is_reported and @today < mating.approved + 2)
}

fn Model.births(self) -> List<Birth> {
  var births =
    @dogs.filter(dog => dog.born > @today - 4).map(dog => Birth { sire: dog.sire, dam: dog.dam })
  for mating in @open_matings() {
    births.grow_by(2, Birth { sire: mating.sire, dam: mating.dam })
  }

  births
}

fn Model.litters(self, sire: Int, days: Int) -> Int {
  puppies = @dogs.filter(dog => dog.sire == sire and dog.born > @today - days)
  Set.of(puppies.map(dog => (dog.born, dog.dam))).size
    + @open_matings().count(mating => mating.sire == sire)
}

// Returns the dogs that get the mating refused, and those that are close enough for a warning.
fn Model.objections(self, sire: Int, dam: Int) -> (Set<Text>, Set<Text>) {
  var refused = Set<Text>(), warned = Set<Text>()
  (recent, lifetime) = (@litters(sire, 4) + 1, @litters(sire, 1_000) + 1)
  if recent > 3 or lifetime > 5 { refused.add(@dogs[sire].id) }
  if recent >= 3 or lifetime >= 4 { warned.add(@dogs[sire].id) }

  births = @births()
  registered = @dogs.count(dog => dog.born > @today - 4)
  (total_before, total_after) = (max(registered, 8), max(registered + 2, 8))
  for at, dog in @dogs {
    per_puppy = @credit(at, [Birth { sire, dam }])
    if per_puppy == 0 { continue }
    after = @credit(at, births) + 2 * per_puppy
    is_harmless = 2 * per_puppy * 100 <= @max_percent * one * (total_after - total_before)
    if after * 100 > @max_percent * one * total_after and not is_harmless { refused.add(dog.id) }
    if after * 125 >= @max_percent * one * total_after { warned.add(dog.id) }
  }

  (refused, warned)
}

fn Model.representation(self, male: Int) -> Int {
  births = @births()
  List
    .filled_by(
      @dogs.size,
      dog => i128(@part_from(dog, male)) * i128(@credit(dog, births)) / i128(one),
    )
    .sum(part => Int(part))
}

fn Model.of_sex(self, is_male: Bool, born_before: Int) -> List<Int> {
  List
    .filled_by(@dogs.size, at => Int(at))
    .filter(at => @dogs[at].is_male == is_male and @dogs[at].born < born_before)
}

fn date_of(day_number: Int) -> Text {
  "{society.date("2027-03-01").plus_days(day_number) else panic("it's a nearby day")}"
}

fn Model.request(edit self, registrar: TestClient, sire: Int, dam: Int) {
  reply = ask(registrar, @dogs[sire].id, @dogs[dam].id)
  if @open_matings().any(mating => mating.dam == dam) {
    expect reply.text_at("error") == "open_mating"
    return
  }

  (refused, warned) = @objections(sire, dam)
  verdict = if not refused.is_empty() {
    "refuse"
  } else if warned.is_empty() {
    "allow"
  } else {
    "warn"
  }

  named = List.filled_by(reply.int_at("reasons.size"), i => reply.text_at("reasons.{i}.dog"))
  expect reply.text_at("verdict") == verdict and Set.of(named) == warned
  expect refused.is_empty() or refused.has(named[0])

  eligible = @of_sex(true, @today + 1).filter(male => {
    @objections(male, dam).0.is_empty()
      and (verdict == "refuse" or @representation(male) < @representation(sire))
  })

  best = eligible.sorted_by(male => (@representation(male), -@dogs[male].born, -male))
  suggested =
    List.filled_by(reply.int_at("suggestions.size"), i => reply.text_at("suggestions.{i}.id"))
  expect suggested == best.first_items(5).map(male => @dogs[male].id)

  if refused.is_empty() {
    @matings.push(ModelMating { id: reply.text_at("mating.id"), sire, dam, approved: @today })
  }
}

fn Model.whelp(edit self, registrar: TestClient, at: Int, size: Size) {
  mating = copy @matings[at]
  reply = report(registrar, mating.id, date_of(@today), size)
  has_whelped = @dogs.any(dog => dog.dam == mating.dam and dog.born == @today)
  is_expected = @open_matings().any(other => {
    other.id != mating.id and other.dam == mating.dam and other.approved < @today
  })

  if mating.is_reported or ((has_whelped or is_expected) and size > 0) {
    expect reply.status() == 409
    return
  }

  @matings[at].is_reported = true
  for i in 0..size {
    (id, is_male) = (reply.text_at("puppies.{i}"), i != 1)
    patch = json.object().put("can_breed", true).put("sex", if is_male { "male" } else { "female" })
    expect registrar.patch("/dogs/{id}", patch.finish()).status() == 200
    @dogs.push(ModelDog { id, is_male, born: @today, sire: mating.sire, dam: mating.dam })
  }
}

fn Model.compare_shares(self, registrar: TestClient) {
  births = @births()
  for at, dog in @dogs {
    shown = registrar.get("/shares/{dog.id}")
    exact = shown.text_at("share.exact")
    (top, bottom) = exact.cut('/')
    (credit, total) = (@credit(at, births), one * max(births.size, 8))
    expect top.to_int() == credit / credit.gcd(total)
    expect (bottom else "1").to_int() == total / credit.gcd(total)
    expect shown.int_at("recent_litters") == @litters(at, 4)
    expect shown.int_at("lifetime_litters") == @litters(at, 1_000)
  }
}

test "verdicts, suggestions and shares agree with the model" (seed: u64) with scenarios {
  set_time_limit(120s)
  with_server(() => {
    registrar = log_in("registrar")
    var rng = random.new(seed)
    var model = Model { max_percent: 15 + rng.below(45) }
    set_limits(registrar, fixed_limits)
    set_limits(registrar, json.object().put("max_share_percent", model.max_percent).finish())
    for born in -12..0 {
      is_male = born % 2 == 0
      sire = if rng.below(3) == 0 { none } else { copy rng.choice(model.of_sex(true, born)) }
      dam = if rng.below(3) == 0 { none } else { copy rng.choice(model.of_sex(false, born)) }
      id = add_dog(
        registrar,
        "Dog",
        if is_male { :male } else { :female },
        date_of(born),
        sire.map(at => model.dogs[at].id),
        dam.map(at => model.dogs[at].id),
      )
      model.dogs.push(ModelDog { id, is_male, born, sire, dam })
    }

    for step in 1..=40 {
      model.take_step(registrar, edit rng)
      if step % 10 == 0 { model.compare_shares(registrar) }
    }
  })
}

fn Model.take_step(edit self, registrar: TestClient, edit rng: random.Rng) {
  match rng.below(9) {
    0 => {
      wait(day + 1m)
      @today += 1
    }
    1 | 2 => if not @matings.is_empty() {
      @whelp(registrar, @matings.size - 1 - rng.below(min(@matings.size, 3)), rng.below(4))
    }
    3 => {
      at = rng.below(@dogs.size)
      sire = copy rng.choice(@of_sex(true, @dogs[at].born)) else return
      expect registrar.patch("/dogs/{@dogs[at].id}", field("sire", @dogs[sire].id)).status() == 200
      @dogs[at].sire = sire
    }
    else => {
      (males, females) = (@of_sex(true, @today), @of_sex(false, @today))
      @request(registrar, males[rng.below(males.size)], females[rng.below(females.size)])
    }
  }
}
