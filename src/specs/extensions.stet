// The terms that claims about an extension use. No route runs any of this.
part of extensions

spec fn may_be_extended(state: State, member: Member, id: Text, days: Int, now: Moment) -> Bool {
  state.matings.row(id) is some(mating)
    and (member.role >= registrar_role or state.dogs.row(mating.dam)?.owner == some(member.id))
    and mating.reported_puppies is none
    and mating.extended_days == 0
    and now < mating.expires_at + 24h * days
    and requests.can_both_breed(state, mating.sire, mating.dam)
    and not matings.is_engaged(state.matings, mating.dam, now, id)
    and (now < mating.expires_at or would_reopen(state, mating, now))
}

// An expired mating's dam hasn't whelped, the limits wouldn't refuse it, and they'd excuse no dog
// unless it's marked as an outcross.
pub fn would_reopen(state: State, mating: Mating, now: Moment) -> Bool {
  if mating.has_dam_whelped_since_approval(state.dogs) { return false }
  judged = propose_again(state, mating, now).assessment
  judged.verdict != :refuse and (mating.outcross or not judged.is_outcross())
}
