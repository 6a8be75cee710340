// Whether one more mating is allowed, warned about or refused. specs/assessment.stet defines the
// terms that the claims here use.
part specs/assessment, proofs/assessment

import big { Nat }
import ./fraction { Fraction, whole }
import ./limits { Limits, LitterLimit }
import ./outcomes { Outcome, Stakes, can_happen, credit_in, total_in }
import ./outcross { can_excuse }
import ./pedigree { Ascent, Litter, Parents }
import ./tally { Birth, Tally }

// However many matings are open, no more dogs than this get a pass each. See `start_ascent`.
const max_separate_passes = 200

pub type Verdict = allow | warn | refuse

// A limit, and where the mating would leave a dog against it.
pub type Concern = recent_litters(Size) | lifetime_litters(Size) | share(Fraction)

// An excused dog is one whose refusal has become a warning, because the mating is an outcross.
pub data Finding { dog: Size, concern: Concern, verdict: Verdict, is_excused: Bool = false }

// The two outcomes of the open matings that settle a dog's verdict, whichever pair is requested.
pub data WorstCases { against_limit: Outcome, against_warning: Outcome }

pub data Assessment {
  verdict: Verdict,
  findings: List<Finding>,
  added: List<Nat>,          // each dog's credit for the expected litter
  worst: List<WorstCases?>,  // none for a historic dog, or one who's far from the warning level
}

pub fn assess(counts: Tally, caps: Limits, sire: Size, dam: Size) -> Assessment {
  claim result.is_of(counts, caps, sire, dam)
  claim (result.verdict == :refuse) == has_refusal(result.findings)
  claim blames_or_excuses(result.findings, counts, caps, result.added, sire, dam)
  claim shows_highest_shares(result.findings, counts, caps, result.added)
  claim every finding in result.findings {
    if finding.concern is :share(_) { is_bound(counts, finding.dog) }
  }

  claim are_worst(result.worst, counts, caps)
  claim result.added == litter_credits(counts, caps, Parents { sire, dam })
  claim (result.verdict == :allow)
    == (litter_findings(counts, caps, sire).is_empty()
      and every dog, credit in result.added { not nears_limit(counts, caps, dog, credit.value()) })

  added = litter_credits(counts, caps, Parents { sire, dam })
  ShareFindings { findings: of_shares, worst } = take share_findings(counts, caps, added)
  spec unexcused = of_shares
  judged = excuse(of_shares, counts, caps, sire, dam)
  proof excusing_sorts_the_overused(unexcused, judged, counts, caps, added, sire, dam)
  findings = litter_findings(counts, caps, sire) + judged
  verdict: Verdict = if has_refusal(findings) {
    :refuse
  } else if findings.is_empty() {
    :allow
  } else {
    :warn
  }

  Assessment { verdict, findings, added, worst }
}

pub fn Assessment.is_outcross(self) -> Bool { @findings.any(finding => finding.is_excused) }

pub fn has_refusal(findings: [Finding]) -> Bool {
  findings.any(finding => finding.verdict == :refuse)
}

fn litter_credits(counts: Tally, caps: Limits, parents: Parents) -> List<Nat> {
  counts.tree.credits([Litter { parents, size: caps.expected_litter_size }])
}

pub fn litter_findings(counts: Tally, caps: Limits, sire: Size) -> List<Finding> {
  claim has_refusal(result)
    == (counts.recent_litters[sire] >= caps.max_recent_litters
      or counts.lifetime_litters[sire] >= caps.max_lifetime_litters)
  claim every finding in result { not finding.is_excused and finding.concern is not :share(_) }

  (recent, lifetime) = (counts.recent_litters[sire] + 1, counts.lifetime_litters[sire] + 1)
  [
    Finding {
      dog: sire,
      concern: :recent_litters(recent),
      verdict: litter_verdict(recent, caps.max_recent_litters, caps),
    },
    Finding {
      dog: sire,
      concern: :lifetime_litters(lifetime),
      verdict: litter_verdict(lifetime, caps.max_lifetime_litters, caps),
    },
  ].filter(finding => finding.verdict != :allow)
}

fn litter_verdict(litters: Size, limit: LitterLimit, caps: Limits) -> Verdict {
  if litters > limit { return :refuse }
  if litters * 100 >= limit * caps.warn_at_percent_of_limit { :warn } else { :allow }
}

data ShareFindings { findings: List<Finding>, worst: List<WorstCases?> }

// Judges every dog's share, before any is excused.
fn share_findings(counts: Tally, caps: Limits, added: [Nat]) -> ShareFindings {
  require added.size == counts.credits.size
  claim has_refusal(result.findings)
    == any dog in 0..added.size { overuses(counts, caps, dog, added[dog].value()) }
  claim result.findings.is_empty()
    == every dog, credit in added { not nears_limit(counts, caps, dog, credit.value()) }
  claim names_the_overused(result.findings, counts, caps, added)
  claim shows_highest_shares(result.findings, counts, caps, added)
  claim are_worst(result.worst, counts, caps)
  claim every finding in result.findings {
    finding.dog < added.size
      and finding.concern is :share(_)
      and not finding.is_excused
      and is_bound(counts, finding.dog)
  }

  is_at_risk = at_risk(counts, caps)
  var ascent = start_ascent(counts, is_at_risk)
  var findings = List<Finding>(), worst = List<WorstCases?>.filled(added.size, none)
  for dog, credit in reverse added {
    invariant shows_highest_shares(findings, counts, caps, added)
    invariant every finding in findings {
      dog <= finding.dog < added.size
        and finding.concern is :share(_)
        and finding.verdict != :allow
        and not finding.is_excused
        and is_verdict(finding.verdict, counts, caps, finding.dog, added[finding.dog].value())
    }

    invariant every other in dog..added.size {
      is_verdict(:allow, counts, caps, other, added[other].value())
        or findings.any(it => it.dog == other)
    }

    stakes = trace_stakes(edit ascent, dog, is_at_risk[dog])
    if stakes is some(his) { worst[dog] = WorstCases(his, counts, caps) }
    verdict = share_verdict(counts, caps, dog, worst[dog], credit)
    if verdict != :allow {
      his = stakes else panic("only a dog at risk gets a warning or a refusal")
      highest = his.highest_share(counts, caps, credit)
      findings.push(Finding { dog, concern: :share(highest), verdict })
    }
  }

  findings.reverse()
  ShareFindings { findings, worst }
}

// A dog at risk is judged by his part in each open mating, and there are two ways to find those.
// One is a pass down the pedigree for each such dog. The other is one ascent for them all, which
// carries an amount for each open mating, and so costs up to a pass for each of those.
//
// So the ascent traces the dogs if they outnumber the open matings, or if their own passes would be
// too many in any case. Otherwise it traces no dog.
fn start_ascent(counts: Tally, is_at_risk: [Bool]) -> Ascent {
  are_many = is_at_risk.count(it => it) > min(max_separate_passes, counts.expected.size)
  Ascent(counts.tree, counts.expected, is_at_risk.map(it => it and are_many))
}

// Moves the ascent on to this dog, and returns his stakes if he's at risk.
fn trace_stakes(edit ascent: Ascent, dog: Size, is_at_risk: Bool) -> Stakes? {
  proved require ascent.has_reached(dog + 1)

  var parts = ascent.visit(dog)
  if not is_at_risk { return none }
  if not ascent.is_traced[dog] { parts = ascent.tree.parts_of(ascent.litters, dog) }
  Stakes(dog, parts)
}

fn WorstCases.new(stakes: Stakes, counts: Tally, caps: Limits) -> WorstCases {
  proved require stakes.is_of(counts)

  WorstCases {
    against_limit: stakes.worst_against(counts, caps, caps.max_share()),
    against_warning: stakes.worst_against(counts, caps, caps.warning_share()),
  }
}

// Most dogs would be under the warning level even with all of the requested litter, and with their
// credit for the open matings but none of those births. Returns which ones might not be, leaving
// out historic dogs.
fn at_risk(counts: Tally, caps: Limits) -> List<Bool> {
  claim result.size == counts.credits.size
  claim every dog in 0..result.size {
    if is_bound(counts, dog) { result[dog] or is_safe(counts, caps, dog) } else { not result[dog] }
  }

  least_total = in_parts(counts, total_with(counts, caps, caps.expected_litter_size))
  warning_credit = caps.warning_share().of_rounded_down(least_total)
  whole_litter = in_parts(counts, caps.expected_litter_size)
  List.filled_by(counts.credits.size, dog => {
    not counts.is_historic[dog]
      and counts.credits[dog].add(whole_litter).compare(warning_credit) >= 0
  })
}

// `added` is the dog's credit for the expected litter.
pub fn share_verdict(
  counts: Tally,
  caps: Limits,
  dog: Size,
  cases: WorstCases?,
  added: Nat,
) -> Verdict {
  proved require are_worst_for(cases, counts, caps, dog)
  claim is_verdict(result, counts, caps, dog, added.value())

  if added.is_zero() { return :allow }

  worst = cases else {
    if added.compare(in_parts(counts, caps.expected_litter_size)) > 0 {
      panic("no dog is credited with more than the whole litter")
    }

    proof a_safe_dog_is_allowed(counts, caps, dog, added.value())
    return :allow
  }

  proof worst_cases_decide(counts, caps, dog, worst, added.value())
  if not worst.against_limit.share(counts, added).exceeds(caps.max_share()) {
    return if caps.warning_share().exceeds(worst.against_warning.share(counts, added)) {
      :allow
    } else {
      :warn
    }
  }

  // An overused dog's distant descendants may still breed, as that brings his share back down.
  growth = total_with(counts, caps, caps.expected_litter_size) - total_with(counts, caps, 0)
  is_distant = growth > 0 and not counts.out_of(added, growth).exceeds(caps.max_share())
  if is_distant { :warn } else { :refuse }
}

fn in_parts(counts: Tally, births: Size) -> Nat { counts.tree.parts_per_birth.mul(whole(births)) }

// The births that shares are taken of, if the open matings all come to nothing.
fn total_with(counts: Tally, caps: Limits, puppies: Size) -> Size {
  max(counts.registered_births + puppies, caps.min_births)
}

fn excuse(
  take of_shares: List<Finding>,
  counts: Tally,
  caps: Limits,
  sire: Size,
  dam: Size,
) -> List<Finding> {
  claim are_excused(old of_shares, result, counts, caps, sire, dam)

  if not has_refusal(of_shares) { return of_shares }

  is_excusable = outcross.excusable(counts, caps, sire, dam)
  of_shares.map(finding => {
    if finding.verdict == :refuse and is_excusable[finding.dog] {
      Finding { ..finding, verdict: :warn, is_excused: true }
    } else {
      finding
    }
  })
}

// A refusal's `blocker` is one dog who causes it.
pub data QuickVerdict { verdict: Verdict, blocker: Size? = none }

// Returns the verdict that `assess` would give, without going through the open matings again.
pub fn verdict_for(
  counts: Tally,
  caps: Limits,
  worst: [WorstCases?],
  sire: Size,
  dam: Size,
) -> QuickVerdict {
  proved require are_worst(worst, counts, caps)
  claim if assess(counts, caps, sire, dam) returns full { result.verdict == full.verdict }
  claim (result.verdict == :refuse) == (result.blocker is not none)

  of_litters = litter_findings(counts, caps, sire)
  if has_refusal(of_litters) { return QuickVerdict { verdict: :refuse, blocker: sire } }

  of_shares = share_verdicts(counts, caps, worst, Parents { sire, dam })
  if of_shares.has(:refuse) {
    blocker = find_blocker(of_shares, outcross.excusable(counts, caps, sire, dam))
    return QuickVerdict { verdict: if blocker is none { :warn } else { :refuse }, blocker }
  }

  has_warning = not of_litters.is_empty() or of_shares.has(:warn)
  QuickVerdict { verdict: if has_warning { :warn } else { :allow } }
}

// Whether the dam's half of a litter is enough to overuse a dog who can't be excused, so that no
// sire would do.
pub fn is_dam_blocked(counts: Tally, caps: Limits, worst: [WorstCases?], dam: Size) -> Bool {
  proved require are_worst(worst, counts, caps)

  verdicts = share_verdicts(counts, caps, worst, Parents { dam })
  find_blocker(verdicts, outcross.excusable_for_dam(counts, caps, dam)) is not none
}

fn share_verdicts(
  counts: Tally,
  caps: Limits,
  worst: [WorstCases?],
  parents: Parents,
) -> List<Verdict> {
  proved require are_worst(worst, counts, caps)
  claim result.size == counts.credits.size
    and every dog, credit in litter_credits(counts, caps, parents) {
      is_verdict(result[dog], counts, caps, dog, credit.value())
    }

  added = litter_credits(counts, caps, parents)
  List.filled_by(added.size, dog => share_verdict(counts, caps, dog, worst[dog], added[dog]))
}

fn find_blocker(verdicts: [Verdict], is_excusable: [Bool]) -> Size? {
  for dog, verdict in verdicts {
    if verdict == :refuse and not is_excusable[dog] { return dog }
  }

  none
}
