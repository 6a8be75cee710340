// Trying or requesting a mating.
part specs/requests

import error
import ./access
import ./assessment { Assessment }
import ./census { Census }
import ./dogs { Sex }
import ./limits { Limits }
import ./matings { Mating }
import ./state { State }

// A pair of dogs, as positions in a census, and what the limits say about mating them.
pub data Proposal { breed: Census, sire: Size, dam: Size, assessment: Assessment }

pub fn Proposal.new(take breed: Census, caps: Limits, sire_id: Str, dam_id: Str) -> Proposal {
  sire = breed.position(sire_id) else panic("a census has every dog")
  dam = breed.position(dam_id) else panic("a census has every dog")
  Proposal { assessment: assessment.assess(breed.tally, caps, sire, dam), breed, sire, dam }
}

pub fn propose(state: State, sire_id: Str, dam_id: Str, now: Moment) -> Proposal {
  claim succeeds == may_be_proposed(state, sire_id, dam_id, now)
  claim if succeeds { result.is_for(state, state.limits, sire_id, dam_id, now) }
  claim if succeeds {
    identical(result.breed, Census(state, now))
      and identical(
        result.assessment,
        assessment.assess(result.breed.tally, result.breed.limits, result.sire, result.dam),
      )
  }

  check_can_mate(state, sire_id, dam_id, now)
  Proposal(Census(state, now), state.limits, sire_id, dam_id)
}

// Refuses a pair unless both can breed, and the dam has no open mating other than `except`.
pub fn check_can_mate(state: State, sire: Str, dam: Str, now: Moment, except: Text? = none) {
  check_can_breed(state, sire, :male)
  check_can_breed(state, dam, :female)
  if matings.find_open(state.matings, dam, now, except) is not none {
    fail error.conflict("the dam already has an open mating", code: "open_mating")
  }
}

fn check_can_breed(state: State, id: Str, sex: Sex) {
  dog = state.dogs.get(id) else fail dogs.unknown_parent()
  if dog.sex != sex { fail dogs.wrong_sex() }
  if not dog.can_breed {
    fail error.conflict("the registrar hasn't cleared the {sex} for breeding", code: "cannot_breed")
  }
}

// Saves the mating under `id`, unless it's refused.
pub fn request(edit state: State, id: Str, sire: Str, dam: Str, now: Moment) -> Proposal {
  claim succeeds == may_be_proposed(old state, sire, dam, now)
  claim if succeeds { result.is_for(old state, old state.limits, sire, dam, now) }
  claim if fails or result.assessment.verdict == :refuse { identical(state, old state) }

  // What's saved is the pair and the size that were judged.
  claim if succeeds and result.assessment.verdict != :refuse {
    state.matings.row(id) is some(saved)
      and saved.sire == sire
      and saved.dam == dam
      and saved.expected_puppies == old state.limits.expected_litter_size
      and saved.outcross == result.assessment.is_outcross()
  }

  proposal = propose(state, sire, dam, now)
  if proposal.assessment.verdict != :refuse {
    state.matings.insert(id, Mating {
      sire,
      dam,
      approved_at: now,
      expires_at: now + 24h * state.limits.approval_days,
      expected_puppies: state.limits.expected_litter_size,
      outcross: proposal.assessment.is_outcross(),
    })
  }

  proposal
}
