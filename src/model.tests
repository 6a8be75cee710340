// Compares the server with a slow model, which follows every line of descent one at a time. The
// model is written from the words of SPEC.md and README.md, and mustn't call the server's code.
import json { Json }
import random
import server/scenarios { TestClient, day, wait }
import ./society {
  add_dog, ask, date, enter_puppy, extend, field, log_in, member_id, report, set_limits, sign_up,
  with_server,
}

// One birth. No line here is long enough to halve it to an odd number.
const one = 1 << 30

// Dogs are numbered as they're added, and days are counted from the start of the scene.
data ModelDog { id: Text, is_male: Bool, born: Int, sire: Int?, dam: Int?, can_breed: Bool = true }
data ModelBirth { sire: Int?, dam: Int? }

data ModelMating {
  id: Text,
  sire: Int,
  dam: Int,
  approved: Int,
  expires: Int,
  size: Int,
  is_outcross: Bool,
  is_reported: Bool = false,
  is_extended: Bool = false,
}

data ModelLimits {
  recent_days: Int,
  max_recent_litters: Int,
  max_lifetime_litters: Int,
  max_share_percent: Int,
  warn_at_percent_of_limit: Int,
  min_births: Int,
  expected_litter_size: Int,
  approval_days: Int,
  min_gestation_days: Int,
  historic_after_days: Int?,
  outcross_litters: Int,
}

ModelLimits is Json { writes_null = true }

data Model {
  dogs: List<ModelDog> = [],
  matings: List<ModelMating> = [],
  today: Int = 0,
  caps: ModelLimits,
  owner: Text,  // of every dog
}

// These are small enough for a short scene to reach each of them.
fn set_any_limits(registrar: TestClient, edit rng: random.Rng) -> ModelLimits {
  caps = ModelLimits {
    recent_days: 2 + rng.below(9),
    max_recent_litters: 1 + rng.below(4),
    max_lifetime_litters: 2 + rng.below(5),
    max_share_percent: 8 + rng.below(52),
    warn_at_percent_of_limit: 50 + rng.below(51),
    min_births: 1 + rng.below(12),
    expected_litter_size: 1 + rng.below(3),
    approval_days: 1 + rng.below(3),
    min_gestation_days: rng.below(3),
    historic_after_days: if rng.below(4) == 0 { none } else { some(1 + rng.below(14)) },
    outcross_litters: rng.below(4),
  }

  set_limits(registrar, json.encode(caps))
  caps
}

fn Model.part_from(self, ancestor: Int, dog: Int?) -> Int {
  at = dog else return 0
  if at == ancestor { return one }
  (@part_from(ancestor, @dogs[at].sire) + @part_from(ancestor, @dogs[at].dam)) / 2
}

fn Model.credit(self, ancestor: Int, births: [ModelBirth]) -> Int {
  births.sum(birth => (@part_from(ancestor, birth.sire) + @part_from(ancestor, birth.dam)) / 2)
}

fn Model.open_matings(self) -> List<ModelMating> {
  @matings.filter(mating => not mating.is_reported and @today < mating.expires)
}

fn Model.recent_dogs(self) -> List<ModelDog> {
  @dogs.filter(dog => dog.born > @today - @caps.recent_days)
}

fn Model.births(self) -> List<ModelBirth> {
  var births = @recent_dogs().map(dog => ModelBirth { sire: dog.sire, dam: dog.dam })
  for mating in @open_matings() {
    births.grow_by(mating.size, ModelBirth { sire: mating.sire, dam: mating.dam })
  }

  births
}

fn Model.litters(self, sire: Int, days: Int) -> Int {
  puppies = @dogs.filter(dog => dog.sire == sire and dog.born > @today - days)
  Set.of(puppies.map(dog => (dog.born, dog.dam))).size
    + @open_matings().count(mating => mating.sire == sire)
}

fn Model.is_historic(self, at: Int) -> Bool {
  days = @caps.historic_after_days else return false
  is_in_use = @dogs[at].can_breed
    or @recent_dogs().any(puppy => puppy.sire == at or puppy.dam == at)
    or @open_matings().any(mating => mating.sire == at or mating.dam == at)
  @today - @dogs[at].born >= days and not is_in_use
}

// Returns the credit and the total of the outcome that gives an ancestor his highest share, having
// tried every number of puppies for every open mating.
fn Model.highest_share(self, ancestor: Int, sire: Int, dam: Int) -> (Int, Int) {
  var certain = @recent_dogs().map(dog => ModelBirth { sire: dog.sire, dam: dog.dam })
  certain.grow_by(@caps.expected_litter_size, ModelBirth { sire, dam })

  var outcomes = Set<(Int, Int)>.of([(@credit(ancestor, certain), certain.size)])
  for mating in @open_matings() {
    part = @credit(ancestor, [ModelBirth { sire: mating.sire, dam: mating.dam }])
    for (credit, births) in outcomes.keys() {
      for puppies in 1..=mating.size { outcomes.add((credit + puppies * part, births + puppies)) }
    }
  }

  var highest = (0, 1)
  for (credit, births) in outcomes {
    total = max(births, @caps.min_births)
    if credit * highest.1 > highest.0 * total { highest = (credit, total) }
  }

  highest
}

fn exact_text(credit: Int, total: Int) -> Text {
  common = credit.gcd(total)
  if common == total { "{credit / common}" } else { "{credit / common}/{total / common}" }
}

fn Model.excuses(self, at: Int, sire: Int, dam: Int) -> Bool {
  birthdays = Set.of(@dogs.filter(puppy => puppy.dam == dam).map(puppy => puppy.born))
  birthdays.size < @caps.outcross_litters
    and at != dam
    and @part_from(at, dam) > 0
    and @part_from(at, sire) * 100 <= @caps.max_share_percent * one
}

// Returns the dogs that get the mating refused, those that are close enough for a warning, and
// those that are excused.
fn Model.objections(self, sire: Int, dam: Int) -> (Set<Text>, Set<Text>, Set<Text>) {
  var refused = Set<Text>(), warned = Set<Text>(), excused = Set<Text>()
  (size, warn_at) = (@caps.expected_litter_size, @caps.warn_at_percent_of_limit)
  for (days, most) in [
    (@caps.recent_days, @caps.max_recent_litters),
    (1_000, @caps.max_lifetime_litters),
  ] {
    litters = @litters(sire, days) + 1
    if litters > most { refused.add(@dogs[sire].id) }
    if litters * 100 >= most * warn_at { warned.add(@dogs[sire].id) }
  }

  percent = @caps.max_share_percent
  total_before = max(@recent_dogs().size, @caps.min_births)
  total_after = max(@recent_dogs().size + size, @caps.min_births)
  for at, dog in @dogs {
    added = size * @credit(at, [ModelBirth { sire, dam }])
    if added == 0 or @is_historic(at) { continue }
    (after, total) = @highest_share(at, sire, dam)
    is_harmless = added * 100 <= percent * one * (total_after - total_before)
    if after * 100 > percent * one * total and not is_harmless {
      if @excuses(at, sire, dam) { excused.add(dog.id) } else { refused.add(dog.id) }
    }

    if after * 10_000 >= warn_at * percent * one * total { warned.add(dog.id) }
  }

  (refused, warned, excused)
}

fn Model.verdict(self, sire: Int, dam: Int) -> Str {
  (refused, warned, _) = @objections(sire, dam)
  if not refused.is_empty() { return "refuse" }
  if warned.is_empty() { "allow" } else { "warn" }
}

fn Model.representation(self, male: Int) -> Int {
  births = @births()
  List
    .filled_by(
      @dogs.size,
      dog => i128(@part_from(dog, male)) * i128(@credit(dog, births)) / i128(one),
    )
    .sum(part => Int(part))
}

fn Model.parents(self, dog: Int) -> List<Int> {
  [@dogs[dog].sire, @dogs[dog].dam].filter_map(parent => parent)
}

fn Model.is_close_kin(self, male: Int, dam: Int) -> Bool {
  is_father = @dogs[dam].sire == male
  is_grandfather = @parents(dam).any(parent => @dogs[parent].sire == male)
  is_son = @dogs[male].dam == dam
  is_grandson = @parents(male).any(parent => @dogs[parent].dam == dam)
  is_brother = @parents(male).any(parent => @parents(dam).has(parent))
  is_father or is_grandfather or is_son or is_grandson or is_brother
}

fn Model.of_sex(self, is_male: Bool, born_before: Int) -> List<Int> {
  List
    .filled_by(@dogs.size, at => Int(at))
    .filter(at => @dogs[at].is_male == is_male and @dogs[at].born < born_before)
}

fn date_of(day_number: Int) -> Text {
  "{date("2027-03-01").plus_days(day_number) else panic("it's a nearby day")}"
}

fn Model.request(edit self, registrar: TestClient, sire: Int, dam: Int) {
  reply = ask(registrar, @dogs[sire].id, @dogs[dam].id)
  if not @dogs[sire].can_breed or not @dogs[dam].can_breed {
    expect reply.text_at("error") == "cannot_breed"
    return
  }

  if @open_matings().any(mating => mating.dam == dam) {
    expect reply.text_at("error") == "open_mating"
    return
  }

  (refused, warned, excused) = @objections(sire, dam)
  verdict = @verdict(sire, dam)
  named = List.filled_by(reply.int_at("reasons.size"), i => reply.text_at("reasons.{i}.dog"))
  expect reply.text_at("verdict") == verdict and Set.of(named) == warned
  expect refused.is_empty() or refused.has(named[0])
  for i, id in named {
    expect reply.json_at("reasons.{i}.outcross") == "{excused.has(id)}"
    if reply.text_at("reasons.{i}.limit") != "share" { continue }
    ancestor = @dogs.find_where(dog => dog.id == id) else panic("the model has every dog")
    (credit, total) = @highest_share(ancestor, sire, dam)
    expect reply.text_at("reasons.{i}.share_after.exact") == exact_text(credit, one * total)
  }

  eligible = @of_sex(true, @today + 1).filter(male => {
    @dogs[male].can_breed
      and not @is_close_kin(male, dam)
      and @objections(male, dam).0.is_empty()
      and (verdict == "refuse" or @representation(male) < @representation(sire))
  })

  best = eligible.sorted_by(male => (@representation(male), -@dogs[male].born, -male))
  suggested =
    List.filled_by(reply.int_at("suggestions.size"), i => reply.text_at("suggestions.{i}.id"))
  expect suggested == best.first_items(5).map(male => @dogs[male].id)
  for i, male in best.first_items(5) {
    expect reply.text_at("suggestions.{i}.verdict") == @verdict(male, dam)
  }

  expect reply.status() == if refused.is_empty() { 201 } else { 409 }
  if refused.is_empty() {
    expect reply.json_at("mating.outcross") == "{not excused.is_empty()}"
    @matings.push(ModelMating {
      id: reply.text_at("mating.id"),
      sire,
      dam,
      approved: @today,
      expires: @today + @caps.approval_days,
      size: @caps.expected_litter_size,
      is_outcross: not excused.is_empty(),
    })
  }
}

// Returns the code that an extension is refused with, if it is.
fn Model.bar_to_extending(self, mating: ModelMating, days: Int) -> Str? {
  if mating.is_reported { return "already_reported" }
  if mating.is_extended { return "already_extended" }
  if mating.expires + days <= @today { return "expired" }
  if not @dogs[mating.sire].can_breed or not @dogs[mating.dam].can_breed { return "cannot_breed" }
  if @open_matings().any(other => other.id != mating.id and other.dam == mating.dam) {
    return "open_mating"
  }

  if @today < mating.expires { return none }
  if @dogs.any(puppy => puppy.dam == mating.dam and puppy.born >= mating.approved) {
    return "litter_exists"
  }

  at_its_size = Model { ..self, caps: ModelLimits { ..@caps, expected_litter_size: mating.size } }
  (refused, _, excused) = at_its_size.objections(mating.sire, mating.dam)
  if refused.is_empty() and (mating.is_outcross or excused.is_empty()) {
    none
  } else {
    "over_limit"
  }
}

fn Model.extend(edit self, breeder: TestClient, at: Int, days: Int) {
  reply = extend(breeder, @matings[at].id, days)
  if @bar_to_extending(@matings[at], days) is some(code) {
    expect reply.status() == 409 and reply.text_at("error") == code
    return
  }

  expect reply.status() == 200 and reply.int_at("extended_days") == days
  @matings[at].expires += days
  @matings[at].is_extended = true
}

// The breeder reports the litter, and turns to the registrar if she's too late or it's too soon.
fn Model.whelp(
  edit self,
  registrar: TestClient,
  breeder: TestClient,
  at: Int,
  born: Int,
  size: Size,
) {
  ModelMating { id: mating_id, sire, dam, approved, expires, is_reported, .. } = copy @matings[at]
  var reply = report(breeder, mating_id, date_of(born), size)
  is_too_soon = size > 0 and born - approved < @caps.min_gestation_days
  if not is_reported and (@today >= expires or is_too_soon) {
    expect reply.text_at("error") == if @today >= expires { "expired" } else { "too_soon" }
    reply = report(registrar, mating_id, date_of(born), size)
  }

  has_whelped =
    @dogs.any(dog => dog.dam == dam and dog.born == born) or @whelped_a_day_from(dam, born)
  is_expected = @open_matings().any(other => {
    other.id != mating_id and other.dam == dam and other.approved <= born
  })

  is_too_young = @dogs[sire].born >= born or @dogs[dam].born >= born
  if is_reported or ((has_whelped or is_expected or is_too_young) and size > 0) {
    expect reply.status() == 409
    return
  }

  expect reply.status() == 201
  @matings[at].is_reported = true
  for i in 0..size {
    id = reply.text_at("puppies.{i}")
    @dogs.push(ModelDog { id, is_male: true, born, sire, dam, can_breed: false })

    // The third puppy stays as it was reported, and so can't breed.
    if i < 2 {
      @set_dog(registrar, @dogs.size - 1, is_male: i == 0, can_breed: true)
    }
  }
}

// Whether each dog could have been born as it's recorded, and bred as it has.
fn Model.is_possible(self) -> Bool {
  @dogs.all(
    puppy => @is_parent(puppy.sire, true, puppy.born) and @is_parent(puppy.dam, false, puppy.born)
  )
    and @matings.all(mating => {
      mating.is_reported
        or (@is_parent(mating.sire, true, mating.approved + 1)
          and @is_parent(mating.dam, false, mating.approved + 1))
    })
}

// Whether this dog would be a new litter that an open mating already stands for.
fn Model.is_expected(self, dog: ModelDog) -> Bool {
  @open_matings().any(mating => dog.dam == mating.dam and dog.born >= mating.approved)
    and not @dogs.any(other => other.dam == dog.dam and other.born == dog.born)
}

fn Model.whelped_a_day_from(self, dam: Int?, born: Int) -> Bool {
  dam is not none and @dogs.any(dog => dog.dam == dam and [born - 1, born + 1].has(dog.born))
}

fn Model.is_parent(self, parent: Int?, is_male: Bool, born_before: Int) -> Bool {
  dog = @dogs[parent else return true]
  dog.is_male == is_male and dog.born < born_before
}

// Sends a correction, which gives `corrected` if that's possible, and otherwise changes nothing.
fn Model.correct(
  edit self,
  registrar: TestClient,
  path: Str,
  patch: Str,
  at: Int,
  corrected: Model,
) {
  var is_possible = corrected.is_possible() and not @is_expected(corrected.dogs[at])
  for position, dog in corrected.dogs {
    has_moved = (dog.born, dog.dam) != (@dogs[position].born, @dogs[position].dam)
    if has_moved and corrected.whelped_a_day_from(dog.dam, dog.born) { is_possible = false }
  }

  expect registrar.patch(path, patch).status() == if is_possible { 200 } else { 409 }
  if is_possible { @dogs = corrected.dogs }
}

fn Model.set_dog(edit self, registrar: TestClient, at: Int, is_male: Bool, can_breed: Bool) {
  var corrected = copy self
  corrected.dogs[at] = ModelDog { ..@dogs[at], is_male, can_breed }
  patch =
    json.object().put("sex", if is_male { "male" } else { "female" }).put("can_breed", can_breed)
  @correct(registrar, "/dogs/{@dogs[at].id}", patch.finish(), at, corrected)
}

// Half of the time, this is a dog of the latest mating, or else the newest dog.
fn Model.pick_dog(self, edit rng: random.Rng) -> Int {
  match (rng.below(6), @matings.last()) {
    (0, some(mating)) => mating.sire
    (1, some(mating)) => mating.dam
    (0..=2, _) => @dogs.size - 1
    else => rng.below(@dogs.size)
  }
}

fn Model.correct_dog(edit self, registrar: TestClient, edit rng: random.Rng) {
  at = @pick_dog(edit rng)
  ModelDog { is_male, can_breed, .. } = copy @dogs[at]
  changes_sex = rng.below(2) == 0
  @set_dog(registrar, at, is_male != changes_sex, can_breed == changes_sex)
}

// Corrects the sire, the dam or the birthday of one dog, or of its whole litter.
fn Model.correct_birth(edit self, registrar: TestClient, at: Int, edit rng: random.Rng) {
  dog = copy @dogs[at]
  var born = dog.born, sire = dog.sire, dam = dog.dam
  patch = match rng.below(3) {
    0 => {
      sire = @pick_parent(true, born, edit rng)
      `{"sire":` + json.encode(sire.map(parent => @dogs[parent].id)) + "}"
    }
    1 => {
      dam = @pick_parent(false, born, edit rng)
      `{"dam":` + json.encode(dam.map(parent => @dogs[parent].id)) + "}"
    }
    else => {
      born = if rng.below(4) == 0 { @today } else { min(born - 3 + rng.below(7), @today) }
      field("born", date_of(born))
    }
  }

  is_whole_litter = rng.below(2) == 0
  var corrected = copy self
  for position, other in @dogs {
    is_littermate = (other.born, other.dam) == (dog.born, dog.dam)
      and (dog.dam is not none or (dog.sire is not none and other.sire == dog.sire))
    if position == at or (is_whole_litter and is_littermate) {
      corrected.dogs[position] = ModelDog { ..other, born, dam }
      if other.sire == dog.sire { corrected.dogs[position].sire = sire }
    }
  }

  path = if is_whole_litter { "/dogs/{dog.id}/litter" } else { "/dogs/{dog.id}" }
  @correct(registrar, path, patch, at, corrected)
}

// Registers another puppy of some dog's dam, by any sire, on or near that dog's birthday.
fn Model.add_sibling(edit self, registrar: TestClient, edit rng: random.Rng) {
  ModelDog { born: birthday, dam, .. } = copy @dogs[@pick_dog(edit rng)]
  born = if rng.below(2) == 0 { birthday } else { min(birthday - 2 + rng.below(5), @today) }
  sire = @pick_parent(true, born, edit rng)
  puppy = ModelDog { id: "", is_male: true, born, sire, dam, can_breed: false }
  is_possible = Model { ..self, dogs: @dogs + [puppy] }.is_possible()
    and not @is_expected(puppy)
    and not @whelped_a_day_from(dam, born)

  reply = enter_puppy(
    registrar,
    date_of(born),
    sire.map(at => @dogs[at].id),
    dam.map(at => @dogs[at].id),
    @owner,
  )
  expect reply.status() == if is_possible { 201 } else { 409 }
  if is_possible { @dogs.push(ModelDog { ..puppy, id: reply.text_at("id") }) }
}

// This is usually a possible parent, but may be an unknown one or any dog at all.
fn Model.pick_parent(self, is_male: Bool, born: Int, edit rng: random.Rng) -> Int? {
  match rng.below(6) {
    0 => none
    1 => rng.below(@dogs.size)
    else => copy rng.choice(@of_sex(is_male, born))
  }
}

// Only the newest dog is ever removed, so that the others keep their numbers.
fn Model.remove_newest(edit self, registrar: TestClient) {
  at = @dogs.size - 1
  if at == 0 { return }
  is_needed = @dogs.any(dog => dog.sire == at or dog.dam == at)
    or @matings.any(mating => mating.sire == at or mating.dam == at)
  expect registrar.delete("/dogs/{@dogs[at].id}").status() == if is_needed { 409 } else { 204 }
  if not is_needed { @dogs.truncate(at) }
}

fn Model.compare_shares(self, registrar: TestClient) {
  births = @births()
  expect registrar.get("/shares?limit=1").int_at("births") == births.size
  for at, dog in @dogs {
    shown = registrar.get("/shares/{dog.id}")
    (credit, total) = (@credit(at, births), one * max(births.size, @caps.min_births))
    expect shown.text_at("share.exact") == exact_text(credit, total)
    expect shown.json_at("is_historic") == "{@is_historic(at)}"
    expect shown.json_at("is_over_share_limit")
      == "{not @is_historic(at) and credit * 100 > @caps.max_share_percent * total}"
    expect shown.int_at("recent_litters") == @litters(at, @caps.recent_days)
    expect shown.int_at("lifetime_litters") == @litters(at, 1_000)
  }
}

test "verdicts, suggestions and shares agree with the model" (seed: u64) with scenarios {
  set_time_limit(120s)
  with_server(() => {
    (registrar, breeder) = (log_in("registrar"), sign_up("ann"))
    owner = member_id(registrar, "ann")
    var rng = random.new(seed)
    var model = Model { caps: set_any_limits(registrar, edit rng), owner }
    for born in -16..0 {
      is_male = born % 2 == 0
      sire = if rng.below(3) == 0 { none } else { copy rng.choice(model.of_sex(true, born)) }
      dams = model.of_sex(false, born).filter(female => not model.whelped_a_day_from(female, born))
      dam = if rng.below(3) == 0 { none } else { copy rng.choice(dams) }
      can_breed = born >= -12
      id = add_dog(
        registrar,
        "Dog",
        if is_male { :male } else { :female },
        date_of(born),
        sire.map(at => model.dogs[at].id),
        dam.map(at => model.dogs[at].id),
        owner,
        can_breed,
      )
      model.dogs.push(ModelDog { id, is_male, born, sire, dam, can_breed })
    }

    for step in 1..=80 {
      model.take_step(registrar, breeder, edit rng)
      if step % 10 == 0 { model.compare_shares(registrar) }
    }
  })
}

fn Model.take_step(edit self, registrar: TestClient, breeder: TestClient, edit rng: random.Rng) {
  match rng.below(22) {
    0 | 1 => {
      wait(day + 1m)
      @today += 1
    }
    2..=4 => if not @matings.is_empty() {
      at = @matings.size - 1 - rng.below(min(@matings.size, 3))
      born = @today - rng.below(@today - @matings[at].approved + 1)
      @whelp(registrar, breeder, at, born, rng.below(4))
    }
    5 | 6 => @correct_birth(registrar, @pick_dog(edit rng), edit rng)
    7 => @correct_dog(registrar, edit rng)
    8 => @caps = set_any_limits(registrar, edit rng)
    9 => @remove_newest(registrar)
    10..=12 => if not @matings.is_empty() {
      @extend(breeder, rng.below(@matings.size), 1 + rng.below(4))
    }
    13..=15 => {
      @add_sibling(registrar, edit rng)
      @correct_birth(registrar, @dogs.size - 1, edit rng)
    }
    else => {
      sire = copy rng.choice(@of_sex(true, @today + 1)) else return
      dam = copy rng.choice(@of_sex(false, @today + 1)) else return
      @request(registrar, sire, dam)
    }
  }
}
