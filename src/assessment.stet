// Whether one more mating is allowed, warned about or refused.
part proofs/assessment

import big { Nat }
import ./fraction { Fraction, whole }
import ./limits { Limits, LitterLimit }
import ./outcomes { Outcome, Stakes, can_happen, credit_in, total_in }
import ./outcross { can_excuse }
import ./pedigree { Ascent, Litter, Parents }
import ./tally { Birth, Tally }

// Up to this many dogs at risk get a pass over the pedigree each. Any more share one ascent, whose
// cost grows with the open matings instead.
const max_separate_passes = 200

pub type Verdict = allow | warn | refuse

// A limit, and where the mating would leave a dog against it.
pub type Concern = recent_litters(Size) | lifetime_litters(Size) | share(Fraction)

// An excused dog is one whose refusal has become a warning, because the mating is an outcross.
pub data Finding { dog: Size, concern: Concern, verdict: Verdict, is_excused: Bool = false }

// The two outcomes of the open matings that settle a dog's verdict, whichever pair is requested.
pub data WorstCases { against_limit: Outcome, against_warning: Outcome }

pub data Assessment {
  verdict: Verdict,
  findings: List<Finding>,
  added: List<Nat>,          // each dog's credit for the expected litter
  worst: List<WorstCases?>,  // none for a historic dog, or one who's far from the warning level
}

pub fn assess(counts: Tally, caps: Limits, sire: Size, dam: Size) -> Assessment {
  claim result.is_of(counts, caps, sire, dam)
  claim (result.verdict == :refuse) == has_refusal(result.findings)
  claim blames_or_excuses(result.findings, counts, caps, result.added, sire, dam)
  claim shows_highest_shares(result.findings, counts, caps, result.added)
  claim every finding in result.findings {
    if finding.concern is :share(_) { is_bound(counts, finding.dog) }
  }

  claim are_worst(result.worst, counts, caps)
  claim result.added == litter_credits(counts, caps, Parents { sire, dam })
  claim (result.verdict == :allow)
    == (litter_findings(counts, caps, sire).is_empty()
      and every dog, credit in result.added { not nears_limit(counts, caps, dog, credit.value()) })

  added = litter_credits(counts, caps, Parents { sire, dam })
  (of_shares, worst) = share_findings(counts, caps, added)
  spec unexcused = of_shares
  judged = excuse(of_shares, counts, caps, sire, dam)
  proof excusing_sorts_the_overused(unexcused, judged, counts, caps, added, sire, dam)
  findings = litter_findings(counts, caps, sire) + judged
  verdict: Verdict = if has_refusal(findings) {
    :refuse
  } else if findings.is_empty() {
    :allow
  } else {
    :warn
  }

  Assessment { verdict, findings, added, worst }
}

pub fn Assessment.is_outcross(self) -> Bool { @findings.any(finding => finding.is_excused) }

// The mating is refused exactly when the sire has used up a limit on litters, or a litter of the
// expected size would overuse an ancestor who can't be excused. It's an outcross exactly when it
// would overuse one who can.
pub spec fn Assessment.is_of(self, counts: Tally, caps: Limits, sire: Size, dam: Size) -> Bool {
  litter = Litter { parents: Parents { sire, dam }, size: caps.expected_litter_size }
  pedigree.are_exact(counts.tree, [litter], @added)
    and sire < counts.credits.size
    and @is_outcross() == (any dog in 0..@added.size {
      overuses(counts, caps, dog, @added[dog].value()) and can_excuse(counts, caps, sire, dam, dog)
    })
    and (@verdict == :refuse)
      == (counts.recent_litters[sire] >= caps.max_recent_litters
        or counts.lifetime_litters[sire] >= caps.max_lifetime_litters
        or any dog in 0..@added.size {
          overuses(counts, caps, dog, @added[dog].value())
            and not can_excuse(counts, caps, sire, dam, dog)
        })
}

// Each overused dog is excused if he can be, and otherwise blamed for his share. No other dog is
// either.
spec fn blames_or_excuses(
  findings: [Finding],
  counts: Tally,
  caps: Limits,
  added: [Nat],
  sire: Size,
  dam: Size,
) -> Bool {
  every dog in 0..added.size {
    (overuses(counts, caps, dog, added[dog].value())
        and not can_excuse(counts, caps, sire, dam, dog))
      == findings.any(it => it.dog == dog and it.verdict == :refuse and it.concern is :share(_))
  }
    and every dog in 0..added.size {
      (overuses(counts, caps, dog, added[dog].value()) and can_excuse(counts, caps, sire, dam, dog))
        == findings.any(it => it.dog == dog and it.is_excused)
    }
    and every finding in findings {
      if finding.is_excused {
        finding.dog < added.size and finding.verdict == :warn and finding.concern is :share(_)
      }
    }
}

// Each overused dog is blamed for his share, and no other dog is.
spec fn names_the_overused(findings: [Finding], counts: Tally, caps: Limits, added: [Nat]) -> Bool {
  every dog in 0..added.size {
    overuses(counts, caps, dog, added[dog].value())
      == findings.any(it => it.dog == dog and it.verdict == :refuse and it.concern is :share(_))
  }
}

// Each share that's given is the highest that the dog can reach.
spec fn shows_highest_shares(
  findings: [Finding],
  counts: Tally,
  caps: Limits,
  added: [Nat],
) -> Bool {
  every finding in findings {
    if finding.concern is :share(share) {
      added.get(finding.dog) is some(credit)
        and outcomes.is_highest(share, counts, caps, finding.dog, credit.value())
    }
  }
}

pub spec fn are_worst(worst: [WorstCases?], counts: Tally, caps: Limits) -> Bool {
  every dog, cases in worst { are_worst_for(cases, counts, caps, dog) }
}

spec fn are_worst_for(cases: WorstCases?, counts: Tally, caps: Limits, dog: Int) -> Bool {
  opaque

  worst = cases else return not is_bound(counts, dog) or is_safe(counts, caps, dog)
  is_bound(counts, dog)
    and worst.against_limit.is_worst(counts, caps, dog, caps.max_share())
    and worst.against_warning.is_worst(counts, caps, dog, caps.warning_share())
}

spec fn is_safe(counts: Tally, caps: Limits, dog: Int) -> Bool {
  counts.credits.get(dog) is some(credit)
    and not is_near(
      counts,
      caps,
      credit.value() + counts.tree.parts_per_birth.value() * caps.expected_litter_size,
      max(counts.registered_births + caps.expected_litter_size, caps.min_births),
    )
}

fn litter_credits(counts: Tally, caps: Limits, parents: Parents) -> List<Nat> {
  counts.tree.credits([Litter { parents, size: caps.expected_litter_size }])
}

// Returns the verdict that `assess` would give, without going through the open matings again. If
// that's a refusal, it also returns a dog who's the cause.
pub fn verdict_for(
  counts: Tally,
  caps: Limits,
  worst: [WorstCases?],
  sire: Size,
  dam: Size,
) -> (Verdict, Size?) {
  proved require are_worst(worst, counts, caps)
  claim if assess(counts, caps, sire, dam) returns full { result.0 == full.verdict }
  claim (result.0 == :refuse) == (result.1 is not none)

  of_litters = litter_findings(counts, caps, sire)
  if has_refusal(of_litters) { return (:refuse, sire) }

  of_shares = share_verdicts(counts, caps, worst, Parents { sire, dam })
  if of_shares.has(:refuse) {
    blocker = find_blocker(of_shares, outcross.excusable(counts, caps, sire, dam))
    return if blocker is none { (:warn, none) } else { (:refuse, blocker) }
  }

  if of_litters.is_empty() and not of_shares.has(:warn) { (:allow, none) } else { (:warn, none) }
}

// Whether the dam's half of a litter is enough to overuse a dog who can't be excused, so that no
// sire would do.
pub fn is_dam_blocked(counts: Tally, caps: Limits, worst: [WorstCases?], dam: Size) -> Bool {
  proved require are_worst(worst, counts, caps)

  verdicts = share_verdicts(counts, caps, worst, Parents { dam })
  find_blocker(verdicts, outcross.excusable_for_dam(counts, caps, dam)) is not none
}

fn find_blocker(verdicts: [Verdict], is_excusable: [Bool]) -> Size? {
  for dog, verdict in verdicts {
    if verdict == :refuse and not is_excusable[dog] { return dog }
  }

  none
}

// Each refusal that can be excused has become a warning, and nothing else has changed.
spec fn are_excused(
  before: [Finding],
  after: [Finding],
  counts: Tally,
  caps: Limits,
  sire: Size,
  dam: Size,
) -> Bool {
  after.size == before.size and every at, finding in before {
    if finding.verdict == :refuse and can_excuse(counts, caps, sire, dam, finding.dog) {
      after[at] == Finding { ..finding, verdict: :warn, is_excused: true }
    } else {
      after[at] == finding
    }
  }
}

fn excuse(
  take of_shares: List<Finding>,
  counts: Tally,
  caps: Limits,
  sire: Size,
  dam: Size,
) -> List<Finding> {
  claim are_excused(old of_shares, result, counts, caps, sire, dam)

  if not has_refusal(of_shares) { return of_shares }

  is_excusable = outcross.excusable(counts, caps, sire, dam)
  of_shares.map(finding => {
    if finding.verdict == :refuse and is_excusable[finding.dog] {
      Finding { ..finding, verdict: :warn, is_excused: true }
    } else {
      finding
    }
  })
}

fn share_verdicts(
  counts: Tally,
  caps: Limits,
  worst: [WorstCases?],
  parents: Parents,
) -> List<Verdict> {
  proved require are_worst(worst, counts, caps)
  claim result.size == counts.credits.size
    and every dog, credit in litter_credits(counts, caps, parents) {
      is_verdict(result[dog], counts, caps, dog, credit.value())
    }

  added = litter_credits(counts, caps, parents)
  List.filled_by(added.size, dog => share_verdict(counts, caps, dog, worst[dog], added[dog]))
}

pub fn has_refusal(findings: [Finding]) -> Bool {
  findings.any(finding => finding.verdict == :refuse)
}

pub fn litter_findings(counts: Tally, caps: Limits, sire: Size) -> List<Finding> {
  claim has_refusal(result)
    == (counts.recent_litters[sire] >= caps.max_recent_litters
      or counts.lifetime_litters[sire] >= caps.max_lifetime_litters)
  claim every finding in result { not finding.is_excused and finding.concern is not :share(_) }

  (recent, lifetime) = (counts.recent_litters[sire] + 1, counts.lifetime_litters[sire] + 1)
  [
    Finding {
      dog: sire,
      concern: :recent_litters(recent),
      verdict: litter_verdict(recent, caps.max_recent_litters, caps),
    },
    Finding {
      dog: sire,
      concern: :lifetime_litters(lifetime),
      verdict: litter_verdict(lifetime, caps.max_lifetime_litters, caps),
    },
  ].filter(finding => finding.verdict != :allow)
}

fn litter_verdict(litters: Size, limit: LitterLimit, caps: Limits) -> Verdict {
  if litters > limit { return :refuse }
  if litters * 100 >= limit * caps.warn_at_percent_of_limit { :warn } else { :allow }
}

fn share_findings(counts: Tally, caps: Limits, added: [Nat]) -> (List<Finding>, List<WorstCases?>) {
  require added.size == counts.credits.size
  claim has_refusal(result.0)
    == any dog in 0..added.size { overuses(counts, caps, dog, added[dog].value()) }
  claim result.0.is_empty()
    == every dog, credit in added { not nears_limit(counts, caps, dog, credit.value()) }
  claim names_the_overused(result.0, counts, caps, added)
  claim shows_highest_shares(result.0, counts, caps, added)
  claim are_worst(result.1, counts, caps)
  claim every finding in result.0 {
    finding.dog < added.size
      and finding.concern is :share(_)
      and not finding.is_excused
      and is_bound(counts, finding.dog)
  }

  is_at_risk = at_risk(counts, caps)
  are_many = is_at_risk.count(it => it) > min(max_separate_passes, counts.expected.size)
  var ascent = Ascent(counts.tree, counts.expected, is_at_risk.map(it => it and are_many))
  var findings = List<Finding>(), worst = List<WorstCases?>.filled(added.size, none)
  for dog, credit in reverse added {
    invariant shows_highest_shares(findings, counts, caps, added)
    invariant every finding in findings {
      dog <= finding.dog < added.size
        and finding.concern is :share(_)
        and finding.verdict != :allow
        and not finding.is_excused
        and is_verdict(finding.verdict, counts, caps, finding.dog, added[finding.dog].value())
    }

    invariant every other in dog..added.size {
      is_verdict(:allow, counts, caps, other, added[other].value())
        or findings.any(it => it.dog == other)
    }

    var parts = ascent.visit(dog)
    if is_at_risk[dog] and not ascent.is_traced[dog] {
      parts = counts.tree.parts_of(counts.expected, dog)
    }

    stakes = if is_at_risk[dog] { some(Stakes(dog, parts)) } else { none }
    if stakes is some(his) {
      worst[dog] = WorstCases {
        against_limit: his.worst_against(counts, caps, caps.max_share()),
        against_warning: his.worst_against(counts, caps, caps.warning_share()),
      }
    }

    verdict = share_verdict(counts, caps, dog, worst[dog], credit)
    if verdict != :allow {
      his = stakes else panic("only a dog at risk gets a warning or a refusal")
      highest = his.highest_share(counts, caps, credit)
      findings.push(Finding { dog, concern: :share(highest), verdict })
    }
  }

  findings.reverse()
  (findings, worst)
}

// Most dogs would be under the warning level even with all of the requested litter, and with their
// credit for the open matings but none of those births. Returns which ones might not be, leaving
// out historic dogs.
fn at_risk(counts: Tally, caps: Limits) -> List<Bool> {
  claim result.size == counts.credits.size
  claim every dog in 0..result.size {
    if is_bound(counts, dog) { result[dog] or is_safe(counts, caps, dog) } else { not result[dog] }
  }

  least_total = in_parts(counts, total_with(counts, caps, caps.expected_litter_size))
  warning_credit = caps.warning_share().of_rounded_down(least_total)
  whole_litter = in_parts(counts, caps.expected_litter_size)
  List.filled_by(counts.credits.size, dog => {
    not counts.is_historic[dog]
      and counts.credits[dog].add(whole_litter).compare(warning_credit) >= 0
  })
}

fn in_parts(counts: Tally, births: Size) -> Nat { counts.tree.parts_per_birth.mul(whole(births)) }

// `added` is the dog's credit for the expected litter.
pub fn share_verdict(
  counts: Tally,
  caps: Limits,
  dog: Size,
  cases: WorstCases?,
  added: Nat,
) -> Verdict {
  proved require are_worst_for(cases, counts, caps, dog)
  claim is_verdict(result, counts, caps, dog, added.value())

  if added.is_zero() { return :allow }

  worst = cases else {
    if added.compare(in_parts(counts, caps.expected_litter_size)) > 0 {
      panic("no dog is credited with more than the whole litter")
    }

    proof a_safe_dog_is_allowed(counts, caps, dog, added.value())
    return :allow
  }

  proof worst_cases_decide(counts, caps, dog, worst, added.value())
  if not worst.against_limit.share(counts, added).exceeds(caps.max_share()) {
    return if caps.warning_share().exceeds(worst.against_warning.share(counts, added)) {
      :allow
    } else {
      :warn
    }
  }

  // An overused dog's distant descendants may still breed, as that brings his share back down.
  growth = total_with(counts, caps, caps.expected_litter_size) - total_with(counts, caps, 0)
  is_distant = growth > 0 and not counts.out_of(added, growth).exceeds(caps.max_share())
  if is_distant { :warn } else { :refuse }
}

// The births that shares are taken of, if the open matings all come to nothing.
fn total_with(counts: Tally, caps: Limits, puppies: Size) -> Size {
  max(counts.registered_births + puppies, caps.min_births)
}

pub spec fn is_verdict(
  verdict: Verdict,
  counts: Tally,
  caps: Limits,
  dog: Int,
  added: Int,
) -> Bool {
  (verdict == :refuse) == overuses(counts, caps, dog, added)
    and (verdict != :allow) == nears_limit(counts, caps, dog, added)
}

// The share limit binds every dog that isn't historic.
spec fn is_bound(counts: Tally, dog: Int) -> Bool { counts.is_historic.get(dog) != true }

// A litter overuses an ancestor if some outcome leaves him over the limit, and the litter itself
// owes him more than the limit's part of what it adds to the registered total.
pub spec fn overuses(counts: Tally, caps: Limits, dog: Int, added: Int) -> Bool {
  opaque

  births_before = max(counts.registered_births, caps.min_births)
  births_after = max(counts.registered_births + caps.expected_litter_size, caps.min_births)
  is_bound(counts, dog)
    and can_go_over(counts, caps, dog, added)
    and is_over(counts, caps, added, births_after - births_before)
}

spec fn can_go_over(counts: Tally, caps: Limits, dog: Int, added: Int) -> Bool {
  opaque

  any born: List<Size> {
    can_happen(counts, born)
      and is_over(counts, caps, credit_in(counts, dog, born) + added, total_in(counts, caps, born))
  }
}

// He has a part in the litter, and some outcome leaves him at the warning level or above it.
pub spec fn nears_limit(counts: Tally, caps: Limits, dog: Int, added: Int) -> Bool {
  opaque

  is_bound(counts, dog) and added > 0 and any born: List<Size> {
    can_happen(counts, born)
      and is_near(counts, caps, credit_in(counts, dog, born) + added, total_in(counts, caps, born))
  }
}

spec fn is_near(counts: Tally, caps: Limits, credit: Int, births: Int) -> Bool {
  credit * 1_000_000
    >= caps.max_share_percent.units * caps.warn_at_percent_of_limit
      * (counts.tree.parts_per_birth.value() * births)
}

spec fn is_over(counts: Tally, caps: Limits, credit: Int, births: Int) -> Bool {
  credit * 10_000 > caps.max_share_percent.units * (counts.tree.parts_per_birth.value() * births)
}

// The harm: an approved litter is what takes a dog over the limit, in some outcome of the others.
pub proof fn no_approval_crosses_the_limit(
  counts: Tally,
  caps: Limits,
  dog: Size,
  added: Int,
  born: List<Size>,
) {
  require is_bound(counts, dog), not overuses(counts, caps, dog, added), can_happen(counts, born)
  require not is_over(
    counts,
    caps,
    credit_in(counts, dog, born),
    max(counts.registered_births + born.sum(), caps.min_births),
  )
  claim not is_over(
    counts,
    caps,
    credit_in(counts, dog, born) + added,
    total_in(counts, caps, born),
  )
}

// So where one does, he's historic, or it's marked as an outcross and really is one.
pub proof fn only_an_outcross_crosses_the_limit(
  judged: Assessment,
  counts: Tally,
  caps: Limits,
  sire: Size,
  dam: Size,
  dog: Size,
  born: List<Size>,
) {
  require judged.is_of(counts, caps, sire, dam), judged.verdict != :refuse
  require dog < judged.added.size, can_happen(counts, born)
  require not is_over(
    counts,
    caps,
    credit_in(counts, dog, born),
    max(counts.registered_births + born.sum(), caps.min_births),
  )
  require is_over(
    counts,
    caps,
    credit_in(counts, dog, born) + judged.added[dog].value(),
    total_in(counts, caps, born),
  )
  claim counts.is_historic[dog]
    or (judged.is_outcross() and can_excuse(counts, caps, sire, dam, dog) and dog != dam)

  pedigree.ancestors_come_first(counts.tree, dog, dam)
  if is_bound(counts, dog) and not overuses(counts, caps, dog, judged.added[dog].value()) {
    no_approval_crosses_the_limit(counts, caps, dog, judged.added[dog].value(), born)
  }
}

// Another harm: a breeder gets a stud approved by opening some other mating first.
pub proof fn opening_a_mating_makes_no_room(
  before: Tally,
  after: Tally,
  opened: Size,
  recent: [Birth],
  all: [Birth],
  retired: [Size],
  caps: Limits,
  dog: Size,
  added: Int,
) {
  require opened < after.expected.size and after.expected.without(opened) == before.expected
  require identical(after.tree, before.tree), after.registered_births == before.registered_births
  require after.registered_credits == before.registered_credits
  require before.is_of(recent, all, before.expected, retired)
  require after.is_of(recent, all, after.expected, retired)
  claim if overuses(before, caps, dog, added) { overuses(after, caps, dog, added) }
  claim every pair: (Size, Size) {
    if can_excuse(after, caps, pair.0, pair.1, dog) {
      can_excuse(before, caps, pair.0, pair.1, dog)
    }
  }

  prove every born: List<Size> {
    if can_happen(before, born)
        and is_over(
          before,
          caps,
          credit_in(before, dog, born) + added,
          total_in(before, caps, born),
        ) {
      can_go_over(after, caps, dog, added)
    }
  } by {
    same = born[..opened] + [0] + born[opened..]
    outcomes.a_mating_may_come_to_nothing(before, after, opened, dog, born, same)
    prove is_over(after, caps, credit_in(after, dog, same) + added, total_in(after, caps, same))
  }
}

// The opposite harm: a breeder is refused because of a dog that isn't in the litter's pedigree.
pub proof fn only_ancestors_are_overused(counts: Tally, caps: Limits, dog: Size) {
  claim not overuses(counts, caps, dog, 0)
}
