// What a breeder is told about a proposed mating.
import json { Json }
import ./assessment { Finding, Verdict }
import ./breeding { Proposal }
import ./census { Census }
import ./dogs
import ./fraction { FourPlaces }
import ./share_routes { Share }
import ./state { State }
import ./suggestions { Suggestion }

// A tight limit on a deep pedigree can find thousands of overused ancestors.
const max_reasons = 50

pub type Limit = share | recent_litters | lifetime_litters

pub data Reason {
  verdict: Verdict,
  limit: Limit,
  dog: Text,
  name: Text,
  message: Text,
  outcross: Bool = false,
  litters_after: Int? = none,
  share_now: Share? = none,
  share_after: Share? = none,
}

pub data OtherSire { id: Text, name: Text, verdict: Verdict, representation: FourPlaces }

// Only `new` makes one, so its verdict and its suggestions are always about the same data.
pub type Decision {
  verdict: Verdict,
  reasons: List<Reason>,
  reasons_left_out: Int,
  suggestions: List<OtherSire>,
  suggestions_cut_short: Bool,
}

pub Decision is Json

pub fn Decision.new(proposal: Proposal) -> Decision {
  proved require assessment.are_worst(
    proposal.outcome.worst, proposal.breed.tally, proposal.breed.limits,
  )
  claim result.verdict == proposal.outcome.verdict
  claim every other in result.suggestions { other.is_eligible(proposal.breed, proposal.dam) }

  Proposal { breed, sire, dam, outcome } = proposal
  to_beat = if outcome.verdict is :refuse { none } else { some(sire) }
  males = breed.breeding_males()
  search = suggestions.suggest(breed.tally, breed.limits, outcome.worst, males, dam, to_beat)

  var findings = copy outcome.findings
  findings.sort_with(is_graver)
  gravest = findings.first_items(max_reasons)
  Decision {
    verdict: outcome.verdict,
    reasons: gravest.map(finding => explain(breed, finding)),
    reasons_left_out: findings.size - gravest.size,
    suggestions: search.found.map(found => OtherSire(breed, found)),
    suggestions_cut_short: search.is_cut_short,
  }
}

fn OtherSire.new(breed: Census, found: Suggestion) -> OtherSire {
  entry = breed.entries[found.male]
  OtherSire {
    id: entry.id,
    name: entry.dog.name,
    verdict: found.verdict,
    representation: found.representation.percent(),
  }
}

spec fn OtherSire.is_eligible(self, breed: Census, dam: Size) -> Bool {
  @verdict != :refuse and any male: Size {
    breed.entries.get(male) is some(entry)
      and entry.id == @id
      and entry.dog.sex == :male
      and entry.dog.can_breed
      and not breed.tally.tree.are_close_kin(male, dam)
      and if assessment.assess(breed.tally, breed.limits, male, dam) returns full {
        @verdict == full.verdict
      }
  }
}

// A breeder who had asked for a suggested male instead would have been approved.
pub fn suggestions_would_be_approved(
  state: State,
  sire: Str,
  dam: Str,
  now: Moment,
  at: Int,
) -> Bool fails nothing {
  claim result

  proposal = breeding.propose(state, sire, dam, now) catch _ { return true }
  decision = Decision(proposal)
  other = decision.suggestions.get(at) else return true
  prove state.dogs.row(other.id) is some(male) and male.sex == :male and male.can_breed
  instead = breeding.propose(state, other.id, dam, now) catch _ { return false }
  prove instead.dam == proposal.dam
  instead.outcome.verdict == other.verdict and other.verdict != :refuse
}

// This is for its claim, that a breeder is never pointed to her dam's close kin.
pub fn suggested_male(state: State, sire: Str, dam: Str, now: Moment, at: Int) -> Text? {
  claim if result is some(male) { not dogs.are_close_kin(state.dogs, male, dam) }

  proposal = breeding.propose(state, sire, dam, now) catch _ { return none }
  decision = Decision(proposal)
  other = try decision.suggestions.get(at)
  proof census.finds_close_kin(
    proposal.breed,
    state,
    now,
    proposal.breed.position(other.id) else 0,
    proposal.dam,
  )
  other.id
}

// Refusals come before warnings, and within each the sire's litters and then the largest shares.
fn is_graver(a: Finding, b: Finding) -> Bool {
  if a.verdict != b.verdict { return a.verdict is :refuse }
  :share(other) = b.concern else return false
  if a.concern is :share(share) { share.exceeds(other) } else { true }
}

fn explain(breed: Census, finding: Finding) -> Reason {
  (entry, caps) = (breed.entries[finding.dog], breed.limits)
  (verdict, dog, name) = (finding.verdict, entry.id, entry.dog.name)
  match finding.concern {
    :recent_litters(count) => {
      message = "{name} would have {count.with_noun("recent litter", "recent litters")}, and the limit is {caps.max_recent_litters}."
      Reason { verdict, limit: :recent_litters, dog, name, message, litters_after: count }
    }
    :lifetime_litters(count) => {
      message = "{name} would have {count.with_noun("litter", "litters")} in all, and the limit is {caps.max_lifetime_litters}."
      Reason { verdict, limit: :lifetime_litters, dog, name, message, litters_after: count }
    }
    :share(after) => {
      share_now = Share(breed.tally.share(finding.dog, caps.min_births))
      percent = after.percent().text().without_trailing_zeros()
      most = caps.max_share_percent.text().without_trailing_zeros()
      var message = "{name} would have {percent}% of recent births, and the limit is {most}%."
      if finding.is_excused { message += " {name} doesn't bar an outcross." }
      Reason {
        verdict,
        limit: :share,
        dog,
        name,
        message,
        outcross: finding.is_excused,
        share_now,
        share_after: Share(after),
      }
    }
  }
}
