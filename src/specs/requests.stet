// The terms that claims about a request use. No route runs any of this.
part of requests

// Any male and female that can breed get a verdict, unless she has an open mating.
spec fn may_be_proposed(state: State, sire_id: Text, dam_id: Text, now: Moment) -> Bool {
  can_both_breed(state, sire_id, dam_id)
    and not matings.is_engaged(state.matings, dam_id, now, none)
}

pub spec fn can_both_breed(state: State, sire_id: Text, dam_id: Text) -> Bool {
  state.dogs.row(sire_id) is some(sire)
    and sire.sex == :male
    and sire.can_breed
    and state.dogs.row(dam_id) is some(dam)
    and dam.sex == :female
    and dam.can_breed
}

// The verdict is on this pair, and on the counts of the stored data.
pub spec fn Proposal.is_for(
  self,
  state: State,
  caps: Limits,
  sire_id: Text,
  dam_id: Text,
  now: Moment,
) -> Bool {
  @breed.is_of(state, now)
    and @breed.entries.get(@sire)?.id == sire_id
    and @breed.entries.get(@dam)?.id == dam_id
    and @assessment.is_of(@breed.tally, caps, @sire, @dam)
    and assessment.are_worst(@assessment.worst, @breed.tally, caps)
}

// The mating passes the same test as a request does, and is marked as an outcross just if that
// excuses a dog.
pub fn would_approve(state: State, mating: Mating, now: Moment) -> Bool {
  proposal = propose(state, mating.sire, mating.dam, now) catch _ { return false }
  proposal.assessment.verdict != :refuse and mating.outcross == proposal.assessment.is_outcross()
}
