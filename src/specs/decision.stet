// What's claimed of a decision's suggestions. No route runs any of this.
part of decision

spec fn OtherSire.is_eligible(self, breed: Census, dam: Size) -> Bool {
  @verdict != :refuse and any male: Size {
    breed.entries.get(male) is some(entry)
      and entry.id == @id
      and entry.dog.sex == :male
      and entry.dog.can_breed
      and not breed.tally.tree.are_close_kin(male, dam)
      and if assessment.assess(breed.tally, breed.limits, male, dam) returns full {
        @verdict == full.verdict
      }
  }
}

// A breeder who had asked for a suggested male instead would have been approved.
pub fn suggestions_would_be_approved(
  state: State,
  sire: Str,
  dam: Str,
  now: Moment,
  at: Int,
) -> Bool fails nothing {
  claim result

  proposal = requests.propose(state, sire, dam, now) catch _ { return true }
  decision = Decision(proposal)
  other = decision.suggestions.get(at) else return true
  prove state.dogs.row(other.id) is some(male) and male.sex == :male and male.can_breed
  instead = requests.propose(state, other.id, dam, now) catch _ { return false }
  prove instead.dam == proposal.dam
  instead.assessment.verdict == other.verdict and other.verdict != :refuse
}

// A breeder is never pointed to her dam's close kin.
pub fn suggested_male(state: State, sire: Str, dam: Str, now: Moment, at: Int) -> Text? {
  claim if result is some(male) { not dogs.are_close_kin(state.dogs, male, dam) }

  proposal = requests.propose(state, sire, dam, now) catch _ { return none }
  decision = Decision(proposal)
  other = try decision.suggestions.get(at)
  proof census.finds_close_kin(
    proposal.breed,
    state,
    now,
    proposal.breed.position(other.id) else 0,
    proposal.dam,
  )
  other.id
}
