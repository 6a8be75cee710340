// Whether one more mating is allowed, warned about or refused.
import big { Nat }
import ./fraction { Fraction }
import ./limits { Limits, LitterLimit }
import ./pedigree { Litter, Parents }
import ./tally { Tally }

pub type Verdict = allow | warn | refuse

// A limit, and where the mating would leave a dog against it.
pub type Concern = recent_litters(Size) | lifetime_litters(Size) | share(Fraction)
pub data Finding { dog: Size, concern: Concern, verdict: Verdict }

// `added` is each dog's credit for the expected litter.
pub data Assessment { verdict: Verdict, findings: List<Finding>, added: List<Nat> }

pub fn assess(counts: Tally, caps: Limits, sire: Size, dam: Size) -> Assessment {
  claim result.is_of(counts, caps, sire, dam)
  claim (result.verdict == :refuse) == has_refusal(result.findings)
  claim names_the_overused(result.findings, counts, caps, result.added)

  litter = Litter { parents: Parents { sire, dam }, size: caps.expected_litter_size }
  added = counts.tree.credits([litter])
  findings = litter_findings(counts, caps, sire) + share_findings(counts, caps, added)
  verdict: Verdict = if has_refusal(findings) {
    :refuse
  } else if findings.is_empty() {
    :allow
  } else {
    :warn
  }

  Assessment { verdict, findings, added }
}

// The mating is refused exactly when the sire has used up a limit on litters, or a litter of the
// expected size would overuse one of its ancestors.
pub spec fn Assessment.is_of(self, counts: Tally, caps: Limits, sire: Size, dam: Size) -> Bool {
  litter = Litter { parents: Parents { sire, dam }, size: caps.expected_litter_size }
  pedigree.are_exact(counts.tree, [litter], @added)
    and sire < counts.credits.size
    and (@verdict == :refuse)
      == (counts.recent_litters[sire] >= caps.max_recent_litters
        or counts.lifetime_litters[sire] >= caps.max_lifetime_litters
        or any dog in 0..@added.size { overuses(counts, caps, dog, @added[dog].value()) })
}

// Each overused dog is blamed for his share, and no other dog is.
spec fn names_the_overused(findings: [Finding], counts: Tally, caps: Limits, added: [Nat]) -> Bool {
  every dog in 0..added.size {
    overuses(counts, caps, dog, added[dog].value())
      == findings.any(it => it.dog == dog and it.verdict == :refuse and it.concern is :share(_))
  }
}

// Whether the dam's half of a litter is enough to overuse a dog, so that no sire would do.
pub fn is_dam_blocked(counts: Tally, caps: Limits, dam: Size) -> Bool {
  litter = Litter { parents: Parents { dam }, size: caps.expected_litter_size }
  has_refusal(share_findings(counts, caps, counts.tree.credits([litter])))
}

pub fn has_refusal(findings: [Finding]) -> Bool {
  findings.any(finding => finding.verdict == :refuse)
}

pub fn litter_findings(counts: Tally, caps: Limits, sire: Size) -> List<Finding> {
  claim has_refusal(result)
    == (counts.recent_litters[sire] >= caps.max_recent_litters
      or counts.lifetime_litters[sire] >= caps.max_lifetime_litters)

  (recent, lifetime) = (counts.recent_litters[sire] + 1, counts.lifetime_litters[sire] + 1)
  [
    Finding {
      dog: sire,
      concern: :recent_litters(recent),
      verdict: litter_verdict(recent, caps.max_recent_litters, caps),
    },
    Finding {
      dog: sire,
      concern: :lifetime_litters(lifetime),
      verdict: litter_verdict(lifetime, caps.max_lifetime_litters, caps),
    },
  ].filter(finding => finding.verdict != :allow)
}

fn litter_verdict(litters: Size, limit: LitterLimit, caps: Limits) -> Verdict {
  if litters > limit { return :refuse }
  if litters * 100 >= limit * caps.warn_at_percent_of_limit { :warn } else { :allow }
}

fn share_findings(counts: Tally, caps: Limits, added: [Nat]) -> List<Finding> {
  claim has_refusal(result)
    == any dog in 0..added.size { overuses(counts, caps, dog, added[dog].value()) }
  claim names_the_overused(result, counts, caps, added)

  var findings = List<Finding>()
  for dog, credit in added {
    invariant every finding in findings { finding.dog < dog }

    verdict = share_verdict(counts, caps, dog, credit)
    if verdict != :allow {
      findings.push(Finding {
        dog,
        concern: :share(share_after(counts, caps, dog, credit)),
        verdict,
      })
    }
  }

  findings
}

// `added` is the dog's credit for the expected litter.
pub fn share_verdict(counts: Tally, caps: Limits, dog: Size, added: Nat) -> Verdict {
  claim (result == :refuse) == overuses(counts, caps, dog, added.value())

  if added.is_zero() { return :allow }

  after = share_after(counts, caps, dog, added)
  if not after.exceeds(caps.max_share()) {
    return if caps.warning_share().exceeds(after) { :allow } else { :warn }
  }

  // An overused dog's distant descendants may still breed, as that brings his share back down.
  growth = total_with(counts, caps, caps.expected_litter_size) - total_with(counts, caps, 0)
  is_distant = growth > 0 and not counts.out_of(added, growth).exceeds(caps.max_share())
  if is_distant { :warn } else { :refuse }
}

fn share_after(counts: Tally, caps: Limits, dog: Size, added: Nat) -> Fraction {
  counts.out_of(counts.credits[dog].add(added), total_with(counts, caps, caps.expected_litter_size))
}

// The births that a verdict takes shares of. Open matings are left out, since they may come to
// nothing, and a breeder could otherwise open some just to make room for an overused stud.
fn total_with(counts: Tally, caps: Limits, puppies: Size) -> Size {
  max(counts.registered_births + puppies, caps.min_births)
}

// A litter overuses an ancestor if it leaves him over the limit, and itself owes him more than the
// limit's part of what it adds to the total.
pub spec fn overuses(counts: Tally, caps: Limits, dog: Int, added: Int) -> Bool {
  credit = counts.credits.get(dog)?.value() else 0
  births_before = max(counts.registered_births, caps.min_births)
  births_after = max(counts.registered_births + caps.expected_litter_size, caps.min_births)
  is_over(counts, caps, credit + added, births_after)
    and is_over(counts, caps, added, births_after - births_before)
}

spec fn is_over(counts: Tally, caps: Limits, credit: Int, births: Int) -> Bool {
  credit * 10_000 > caps.max_share_percent.units * (counts.tree.parts_per_birth.value() * births)
}

// The harm: an approved litter is what takes a dog over the limit, at once or after other matings
// have come to nothing. Whichever of them are left, he has no more `credit` than he has now, and
// there are no fewer `births` than the registered ones.
pub proof fn no_approval_crosses_the_limit(
  counts: Tally,
  caps: Limits,
  dog: Size,
  added: Int,
  credit: Int,
  births: Int,
) {
  require dog < counts.credits.size, not overuses(counts, caps, dog, added)
  require credit <= counts.credits[dog].value(), births >= counts.registered_births
  require not is_over(counts, caps, credit, max(births, caps.min_births))
  claim not is_over(
    counts,
    caps,
    credit + added,
    max(births + caps.expected_litter_size, caps.min_births),
  )
}

// The other harm: a breeder is refused because of a dog that isn't in the litter's pedigree.
pub proof fn only_ancestors_are_overused(counts: Tally, caps: Limits, dog: Size) {
  claim not overuses(counts, caps, dog, 0)
}
