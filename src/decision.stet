// What a breeder is told about a proposed mating.
part specs/decision

import json { Json }
import ./assessment { Finding, Verdict }
import ./census { Census }
import ./dogs
import ./fraction { FourPlaces }
import ./requests { Proposal }
import ./share_routes { Share }
import ./state { State }
import ./suggestions { Suggestion }

// A tight limit on a deep pedigree can find thousands of overused ancestors.
const max_reasons = 50

pub type Limit = share | recent_litters | lifetime_litters

pub data Reason {
  verdict: Verdict,
  limit: Limit,
  dog: Text,
  name: Text,
  message: Text,
  outcross: Bool = false,
  litters_after: Int? = none,
  share_now: Share? = none,
  share_after: Share? = none,
}

pub data OtherSire { id: Text, name: Text, verdict: Verdict, representation: FourPlaces }

// Only `new` makes one, so its verdict and its suggestions are always about the same data.
pub type Decision {
  verdict: Verdict,
  reasons: List<Reason>,
  reasons_left_out: Int,
  suggestions: List<OtherSire>,
  suggestions_cut_short: Bool,
}

pub Decision is Json

pub fn Decision.new(proposal: Proposal) -> Decision {
  proved require assessment.are_worst(
    proposal.assessment.worst, proposal.breed.tally, proposal.breed.limits,
  )
  claim result.verdict == proposal.assessment.verdict
  claim every other in result.suggestions { other.is_eligible(proposal.breed, proposal.dam) }

  Proposal { breed, sire, dam, assessment: judged } = proposal
  to_beat = if judged.verdict is :refuse { none } else { some(sire) }
  males = breed.breeding_males()
  search = suggestions.suggest(breed.tally, breed.limits, judged.worst, males, dam, to_beat)

  var findings = copy judged.findings
  findings.sort_with(is_graver)
  gravest = findings.first_items(max_reasons)
  Decision {
    verdict: judged.verdict,
    reasons: gravest.map(finding => explain(breed, finding)),
    reasons_left_out: findings.size - gravest.size,
    suggestions: search.found.map(found => OtherSire(breed, found)),
    suggestions_cut_short: search.is_cut_short,
  }
}

fn OtherSire.new(breed: Census, found: Suggestion) -> OtherSire {
  entry = breed.entries[found.male]
  OtherSire {
    id: entry.id,
    name: entry.dog.name,
    verdict: found.verdict,
    representation: found.representation.percent(),
  }
}

// Refusals come before warnings, and within each the sire's litters and then the largest shares.
fn is_graver(a: Finding, b: Finding) -> Bool {
  if a.verdict != b.verdict { return a.verdict is :refuse }
  :share(other) = b.concern else return false
  if a.concern is :share(share) { share.exceeds(other) } else { true }
}

fn explain(breed: Census, finding: Finding) -> Reason {
  (entry, caps) = (breed.entries[finding.dog], breed.limits)
  (verdict, dog, name) = (finding.verdict, entry.id, entry.dog.name)
  match finding.concern {
    :recent_litters(count) => {
      message = "{name} would have {count.with_noun("recent litter", "recent litters")}, and the limit is {caps.max_recent_litters}."
      Reason { verdict, limit: :recent_litters, dog, name, message, litters_after: count }
    }
    :lifetime_litters(count) => {
      message = "{name} would have {count.with_noun("litter", "litters")} in all, and the limit is {caps.max_lifetime_litters}."
      Reason { verdict, limit: :lifetime_litters, dog, name, message, litters_after: count }
    }
    :share(after) => {
      share_now = Share(breed.tally.share(finding.dog, caps.min_births))
      percent = after.percent().text().without_trailing_zeros()
      most = caps.max_share_percent.text().without_trailing_zeros()
      var message = "{name} would have {percent}% of recent births, and the limit is {most}%."
      if finding.is_excused { message += " {name} doesn't bar an outcross." }
      Reason {
        verdict,
        limit: :share,
        dog,
        name,
        message,
        outcross: finding.is_excused,
        share_now,
        share_after: Share(after),
      }
    }
  }
}
