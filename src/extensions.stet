// Extending a mating's approval, which reopens it if it has expired.
part specs/extensions

import error
import ./access { Member }
import ./census { Census }
import ./limits { Limits }
import ./matings { ExtensionDays, Mating }
import ./requests { Proposal }
import ./state { State, registrar_role }

// Moves the mating's expiry later, and returns the mating.
pub fn extend_mating(
  edit state: State,
  member: Member,
  id: Str,
  days: ExtensionDays,
  now: Moment,
) -> Mating {
  claim succeeds == may_be_extended(old state, member, id, days, now)
  claim if fails { identical(state, old state) }
  claim if succeeds {
    (old state.matings).row(id) is some(approved)
      and result
        == Mating { ..approved, expires_at: approved.expires_at + 24h * days, extended_days: days }
      and state.matings.row(id) == result
  }

  mating = member.find_mating(state, id)
  if mating.status(now) is :reported { fail matings.already_reported() }
  if mating.extended_days > 0 {
    fail error.conflict("this mating has been extended before", code: "already_extended")
  }

  extended = mating.extended_by(days)
  if extended.status(now) is :expired {
    fail error.conflict("the new expiry wouldn't be in the future", code: "expired")
  }

  requests.check_can_mate(state, mating.sire, mating.dam, now, except: id)
  if mating.status(now) is :expired { check_can_reopen(state, mating, now) }

  state.matings.put(id, extended)
  extended
}

// An expired mating has stopped counting, so its litter may have been entered another way, or its
// place may have gone to another mating.
fn check_can_reopen(state: State, mating: Mating, now: Moment) {
  claim succeeds == would_reopen(state, mating, now)

  if mating.has_dam_whelped_since_approval(state.dogs) {
    fail error.conflict(
      "this mating has expired, and its dam has had a litter on or after the day of its approval",
      code: "litter_exists",
    )
  }

  judged = propose_again(state, mating, now).assessment
  if judged.verdict == :refuse {
    fail error.conflict(
      "this mating has expired, and reopening it would go over a limit",
      code: "over_limit",
    )
  }

  if judged.is_outcross() and not mating.outcross {
    fail error.conflict(
      "this mating has expired, and would now pass only as an outcross, which needs a new request",
      code: "over_limit",
    )
  }
}

// A mating keeps its expected size, so that's the size that it's judged at.
fn propose_again(state: State, mating: Mating, now: Moment) -> Proposal {
  claim result.is_for(
    state,
    Limits { ..state.limits, expected_litter_size: mating.expected_puppies },
    mating.sire,
    mating.dam,
    now,
  )

  caps = Limits { ..state.limits, expected_litter_size: mating.expected_puppies }
  Proposal(Census(state, now), caps, mating.sire, mating.dam)
}
