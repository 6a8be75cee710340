// Requesting a mating, extending its approval, and reporting its litter.
import error
import json { Json }
import time
import server/saved_state { Tx }
import ./access { Member }
import ./assessment { Assessment }
import ./census { Census }
import ./dogs { Dog, Name, Sex, Studbook }
import ./limits { Limits, max_litter_size }
import ./matings { ExtensionDays, Mating }
import ./state { State, registrar_role }

// A pair of dogs, as positions in a census, and what the limits say about mating them.
pub data Proposal { breed: Census, sire: Size, dam: Size, outcome: Assessment }

pub fn Proposal.new(take breed: Census, caps: Limits, sire_id: Str, dam_id: Str) -> Proposal {
  sire = breed.position(sire_id) else panic("a census has every dog")
  dam = breed.position(dam_id) else panic("a census has every dog")
  Proposal { outcome: assessment.assess(breed.tally, caps, sire, dam), breed, sire, dam }
}

pub fn propose(state: State, sire_id: Str, dam_id: Str, now: Moment) -> Proposal {
  claim succeeds == may_be_proposed(state, sire_id, dam_id, now)
  claim if succeeds { result.is_for(state, state.limits, sire_id, dam_id, now) }
  claim if succeeds {
    identical(result.breed, Census(state, now))
      and identical(
        result.outcome,
        assessment.assess(result.breed.tally, result.breed.limits, result.sire, result.dam),
      )
  }

  check_can_mate(state, sire_id, dam_id, now)

  Proposal(Census(state, now), state.limits, sire_id, dam_id)
}

// Any male and female that can breed get a verdict, unless she has an open mating.
spec fn may_be_proposed(state: State, sire_id: Text, dam_id: Text, now: Moment) -> Bool {
  can_both_breed(state, sire_id, dam_id)
    and not matings.is_engaged(state.matings, dam_id, now, none)
}

pub spec fn can_both_breed(state: State, sire_id: Text, dam_id: Text) -> Bool {
  state.dogs.row(sire_id) is some(sire)
    and sire.sex == :male
    and sire.can_breed
    and state.dogs.row(dam_id) is some(dam)
    and dam.sex == :female
    and dam.can_breed
}

// The verdict is on this pair, and on the counts of the stored data.
pub spec fn Proposal.is_for(
  self,
  state: State,
  caps: Limits,
  sire_id: Text,
  dam_id: Text,
  now: Moment,
) -> Bool {
  @breed.is_of(state, now)
    and @breed.entries.get(@sire)?.id == sire_id
    and @breed.entries.get(@dam)?.id == dam_id
    and @outcome.is_of(@breed.tally, caps, @sire, @dam)
    and assessment.are_worst(@outcome.worst, @breed.tally, caps)
}

// This is for claims, which say by it that a mating passes the same test as a request does, and
// is marked as an outcross just if that excuses a dog.
pub fn would_approve(state: State, mating: Mating, now: Moment) -> Bool {
  proposal = propose(state, mating.sire, mating.dam, now) catch _ { return false }
  proposal.outcome.verdict != :refuse and mating.outcross == proposal.outcome.is_outcross()
}

// Refuses a pair unless both can breed, and the dam has no open mating other than `except`.
pub fn check_can_mate(state: State, sire: Str, dam: Str, now: Moment, except: Text? = none) {
  check_can_breed(state, sire, :male)
  check_can_breed(state, dam, :female)
  if matings.find_open(state.matings, dam, now, except) is not none {
    fail error.conflict("the dam already has an open mating", code: "open_mating")
  }
}

fn check_can_breed(state: State, id: Str, sex: Sex) {
  dog = state.dogs.get(id) else fail dogs.unknown_parent()
  if dog.sex != sex { fail dogs.wrong_sex() }
  if not dog.can_breed {
    fail error.conflict("the registrar hasn't cleared the {sex} for breeding", code: "cannot_breed")
  }
}

// Saves the mating under `id`, unless it's refused.
pub fn request(edit state: State, id: Str, sire: Str, dam: Str, now: Moment) -> Proposal {
  claim succeeds == may_be_proposed(old state, sire, dam, now)
  claim if succeeds { result.is_for(old state, old state.limits, sire, dam, now) }
  claim if fails or result.outcome.verdict == :refuse { identical(state, old state) }

  // What's saved is the pair and the size that were judged.
  claim if succeeds and result.outcome.verdict != :refuse {
    state.matings.row(id) is some(saved)
      and saved.sire == sire
      and saved.dam == dam
      and saved.expected_puppies == old state.limits.expected_litter_size
      and saved.outcross == result.outcome.is_outcross()
  }

  proposal = propose(state, sire, dam, now)
  if proposal.outcome.verdict != :refuse {
    state.matings.insert(id, Mating {
      sire,
      dam,
      approved_at: now,
      expires_at: now + 24h * state.limits.approval_days,
      expected_puppies: state.limits.expected_litter_size,
      outcross: proposal.outcome.is_outcross(),
    })
  }

  proposal
}

pub data Puppy { name: Name, sex: Sex }
pub type Puppies = List<Puppy> where it.size <= max_litter_size

// A mating that came to nothing is reported with no puppies, and needs no date.
pub data Report { born: time.Date? = none, puppies: Puppies }
pub Report is Json

// Closes the mating and registers its puppies, which count in its place. Returns their ids.
pub fn report(edit state: State, edit tx: Tx, id: Str, litter: Report) -> List<Text> {
  claim if dogs.is_sound(old state.dogs) { dogs.is_sound(state.dogs) }
  claim if matings.have_parents(old state.matings, old state.dogs) {
    matings.have_parents(state.matings, state.dogs)
  }

  claim if succeeds { dogs.keeps_litters_apart(old state.dogs, state.dogs) }

  // The mating is closed, and the studbook gains as many of its puppies as were reported.
  claim if succeeds {
    (old state.matings).row(id) is some(approved)
      and approved.reported_puppies is none
      and state.matings.row(id) == Mating { ..approved, reported_puppies: litter.puppies.size }
      and state.dogs.size() == old state.dogs.size() + litter.puppies.size
      and adds_only_puppies(old state, state.dogs, approved, old tx.role)
  }

  member = Member { id: tx.user_id, role: tx.role }
  mating = member.find_mating(state, id)
  match mating.status(tx.now) {
    :open => {}
    :reported => fail matings.already_reported()
    // Its place may have gone to another mating. But puppies that were born still have to count.
    :expired => if not member.is_registrar() {
      fail error.conflict("only the registrar can report an expired mating", code: "expired")
    }
  }

  state.matings.put(id, Mating { ..mating, reported_puppies: litter.puppies.size })

  puppies = newborn(state, member, mating, litter, tx.now)
  var ids = List<Text>()
  for done, puppy in puppies {
    invariant state.dogs.size() == old state.dogs.size() + done
    invariant adds_only_puppies(old state, state.dogs, mating, member.role)
    invariant every key: Text {
      state.dogs.row(key) == (old state.dogs).row(key)
        or (done > 0 and state.dogs.row(key)?.born == litter.born)
    }

    puppy_id = tx.new_id()
    if state.dogs.has(puppy_id) { panic("a new id isn't in use") }
    dogs.enter(edit state.dogs, puppy_id, puppy, time.date(tx.now))
    ids.push(puppy_id)
  }

  if puppies.first() is some(puppy) { dogs.check_one_birthday(state.dogs, puppy) }
  ids
}

fn newborn(state: State, member: Member, mating: Mating, litter: Report, now: Moment) -> List<Dog> {
  claim if succeeds {
    result.size == litter.puppies.size and every puppy in result {
      is_puppy(puppy, mating, state, member.role) and litter.born == puppy.born
    }
  }

  if litter.puppies.is_empty() { return [] }

  // An earlier date could keep the litter out of the recent births.
  born = error.check_field("born", litter.born, "is needed if there are puppies")
  gestation = time.days_between(time.date(mating.approved_at), born)
  if gestation < 0 {
    fail error.bad_request("a litter can't be born before its approval", code: "born_too_early")
  }

  if gestation < state.limits.min_gestation_days and not member.is_registrar() {
    fail error.conflict(
      "only the registrar can report a litter that's born this soon after its approval",
      code: "too_soon",
    )
  }

  matings.check_not_expected(state.matings, state.dogs, mating.dam, born, now)
  if dogs.whelping_days(state.dogs, mating.dam).has(born) {
    fail error.conflict("the dam already has a litter born on that day", code: "litter_exists")
  }

  dam = state.dogs.get(mating.dam) else panic("a mated dog stays in the studbook")
  litter.puppies.map(puppy => {
    Dog {
      name: puppy.name,
      sex: puppy.sex,
      born,
      sire: mating.sire,
      dam: mating.dam,
      owner: dam.owner,
    }
  })
}

spec fn adds_only_puppies(before: State, after: Studbook, mating: Mating, role: Int) -> Bool {
  every id: Text {
    after.row(id) == before.dogs.row(id)
      or (before.dogs.row(id) is none
        and after.row(id) is some(dog)
        and is_puppy(dog, mating, before, role))
  }
}

// `role` is that of the member who reports it.
spec fn is_puppy(dog: Dog, mating: Mating, state: State, role: Int) -> Bool {
  least_days = if role >= registrar_role { 0 } else { state.limits.min_gestation_days }
  dog.sire == some(mating.sire)
    and dog.dam == some(mating.dam)
    and dog.born.day_number() >= time.date(mating.approved_at).day_number() + least_days
    and state.dogs.row(mating.dam) is some(dam)
    and dog.owner == dam.owner
    and not dog.can_breed
}
