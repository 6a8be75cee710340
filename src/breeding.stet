// Requesting a mating.
import error
import ./assessment { Assessment }
import ./census { Census }
import ./dogs { Sex }
import ./matings { Mating }
import ./state { State }

// A pair of dogs, as positions in a census, and what the limits say about mating them.
pub data Proposal { breed: Census, sire: Size, dam: Size, outcome: Assessment }

pub fn propose(state: State, sire_id: Str, dam_id: Str, now: Moment) -> Proposal {
  check_can_breed(state, sire_id, :male)
  check_can_breed(state, dam_id, :female)
  if matings.open_for(state.matings, dam_id, now) is not none {
    fail error.conflict("the dam already has an open mating", code: "open_mating")
  }

  breed = Census(state, now)
  sire = breed.position(sire_id) else panic("a census has every dog")
  dam = breed.position(dam_id) else panic("a census has every dog")
  Proposal { outcome: assessment.assess(breed.tally, breed.limits, sire, dam), breed, sire, dam }
}

fn check_can_breed(state: State, id: Str, sex: Sex) {
  dog = state.dogs.get(id) else fail dogs.unknown_parent()
  if dog.sex != sex { fail dogs.wrong_sex() }
  if not dog.can_breed {
    fail error.conflict("the registrar hasn't cleared the {sex} for breeding", code: "cannot_breed")
  }
}

// Saves the mating under `id`, unless it's refused.
pub fn request(edit state: State, id: Str, sire: Str, dam: Str, now: Moment) -> Proposal {
  claim if succeeds and result.outcome.verdict == :refuse { identical(state, old state) }

  proposal = propose(state, sire, dam, now)
  if proposal.outcome.verdict != :refuse {
    state.matings.insert(id, Mating {
      sire,
      dam,
      approved_at: now,
      expires_at: now + 24h * state.limits.approval_days,
      expected_puppies: state.limits.expected_litter_size,
    })
  }

  proposal
}
