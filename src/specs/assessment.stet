// What a verdict means, and the harms that it's proved never to do.
part of assessment

// The mating is refused exactly when the sire has used up a limit on litters, or a litter of the
// expected size would overuse an ancestor who can't be excused. It's an outcross exactly when it
// would overuse one who can.
pub spec fn Assessment.is_of(self, counts: Tally, caps: Limits, sire: Size, dam: Size) -> Bool {
  litter = Litter { parents: Parents { sire, dam }, size: caps.expected_litter_size }
  pedigree.are_exact(counts.tree, [litter], @added)
    and sire < counts.credits.size
    and @is_outcross() == (any dog in 0..@added.size {
      overuses(counts, caps, dog, @added[dog].value()) and can_excuse(counts, caps, sire, dam, dog)
    })
    and (@verdict == :refuse)
      == (counts.recent_litters[sire] >= caps.max_recent_litters
        or counts.lifetime_litters[sire] >= caps.max_lifetime_litters
        or any dog in 0..@added.size {
          overuses(counts, caps, dog, @added[dog].value())
            and not can_excuse(counts, caps, sire, dam, dog)
        })
}

pub spec fn is_verdict(
  verdict: Verdict,
  counts: Tally,
  caps: Limits,
  dog: Int,
  added: Int,
) -> Bool {
  (verdict == :refuse) == overuses(counts, caps, dog, added)
    and (verdict != :allow) == nears_limit(counts, caps, dog, added)
}

// The share limit binds every dog that isn't historic.
spec fn is_bound(counts: Tally, dog: Int) -> Bool { counts.is_historic.get(dog) != true }

// A litter overuses an ancestor if some outcome leaves him over the limit, and the litter itself
// owes him more than the limit's part of what it adds to the registered total.
pub spec fn overuses(counts: Tally, caps: Limits, dog: Int, added: Int) -> Bool {
  opaque

  births_before = max(counts.registered_births, caps.min_births)
  births_after = max(counts.registered_births + caps.expected_litter_size, caps.min_births)
  is_bound(counts, dog)
    and can_go_over(counts, caps, dog, added)
    and is_over(counts, caps, added, births_after - births_before)
}

spec fn can_go_over(counts: Tally, caps: Limits, dog: Int, added: Int) -> Bool {
  opaque

  any born: List<Size> {
    can_happen(counts, born)
      and is_over(counts, caps, credit_in(counts, dog, born) + added, total_in(counts, caps, born))
  }
}

// He has a part in the litter, and some outcome leaves him at the warning level or above it.
pub spec fn nears_limit(counts: Tally, caps: Limits, dog: Int, added: Int) -> Bool {
  opaque

  is_bound(counts, dog) and added > 0 and any born: List<Size> {
    can_happen(counts, born)
      and is_near(counts, caps, credit_in(counts, dog, born) + added, total_in(counts, caps, born))
  }
}

spec fn is_near(counts: Tally, caps: Limits, credit: Int, births: Int) -> Bool {
  credit * 1_000_000
    >= caps.max_share_percent.units * caps.warn_at_percent_of_limit
      * (counts.tree.parts_per_birth.value() * births)
}

spec fn is_over(counts: Tally, caps: Limits, credit: Int, births: Int) -> Bool {
  credit * 10_000 > caps.max_share_percent.units * (counts.tree.parts_per_birth.value() * births)
}

// Each overused dog is excused if he can be, and otherwise blamed for his share. No other dog is
// either.
spec fn blames_or_excuses(
  findings: [Finding],
  counts: Tally,
  caps: Limits,
  added: [Nat],
  sire: Size,
  dam: Size,
) -> Bool {
  every dog in 0..added.size {
    (overuses(counts, caps, dog, added[dog].value())
        and not can_excuse(counts, caps, sire, dam, dog))
      == findings.any(it => it.dog == dog and it.verdict == :refuse and it.concern is :share(_))
  }
    and every dog in 0..added.size {
      (overuses(counts, caps, dog, added[dog].value()) and can_excuse(counts, caps, sire, dam, dog))
        == findings.any(it => it.dog == dog and it.is_excused)
    }
    and every finding in findings {
      if finding.is_excused {
        finding.dog < added.size and finding.verdict == :warn and finding.concern is :share(_)
      }
    }
}

// Each overused dog is blamed for his share, and no other dog is.
spec fn names_the_overused(findings: [Finding], counts: Tally, caps: Limits, added: [Nat]) -> Bool {
  every dog in 0..added.size {
    overuses(counts, caps, dog, added[dog].value())
      == findings.any(it => it.dog == dog and it.verdict == :refuse and it.concern is :share(_))
  }
}

// Each share that's given is the highest that the dog can reach.
spec fn shows_highest_shares(
  findings: [Finding],
  counts: Tally,
  caps: Limits,
  added: [Nat],
) -> Bool {
  every finding in findings {
    if finding.concern is :share(share) {
      added.get(finding.dog) is some(credit)
        and outcomes.is_highest(share, counts, caps, finding.dog, credit.value())
    }
  }
}

// Each refusal that can be excused has become a warning, and nothing else has changed.
spec fn are_excused(
  before: [Finding],
  after: [Finding],
  counts: Tally,
  caps: Limits,
  sire: Size,
  dam: Size,
) -> Bool {
  after.size == before.size and every at, finding in before {
    if finding.verdict == :refuse and can_excuse(counts, caps, sire, dam, finding.dog) {
      after[at] == Finding { ..finding, verdict: :warn, is_excused: true }
    } else {
      after[at] == finding
    }
  }
}

pub spec fn are_worst(worst: [WorstCases?], counts: Tally, caps: Limits) -> Bool {
  every dog, cases in worst { are_worst_for(cases, counts, caps, dog) }
}

spec fn are_worst_for(cases: WorstCases?, counts: Tally, caps: Limits, dog: Int) -> Bool {
  opaque

  worst = cases else return not is_bound(counts, dog) or is_safe(counts, caps, dog)
  is_bound(counts, dog)
    and worst.against_limit.is_worst(counts, caps, dog, caps.max_share())
    and worst.against_warning.is_worst(counts, caps, dog, caps.warning_share())
}

spec fn is_safe(counts: Tally, caps: Limits, dog: Int) -> Bool {
  counts.credits.get(dog) is some(credit)
    and not is_near(
      counts,
      caps,
      credit.value() + counts.tree.parts_per_birth.value() * caps.expected_litter_size,
      max(counts.registered_births + caps.expected_litter_size, caps.min_births),
    )
}

// The harm: an approved litter is what takes a dog over the limit, in some outcome of the others.
pub proof fn no_approval_crosses_the_limit(
  counts: Tally,
  caps: Limits,
  dog: Size,
  added: Int,
  born: List<Size>,
) {
  require is_bound(counts, dog), not overuses(counts, caps, dog, added), can_happen(counts, born)
  require not is_over(
    counts,
    caps,
    credit_in(counts, dog, born),
    max(counts.registered_births + born.sum(), caps.min_births),
  )
  claim not is_over(
    counts,
    caps,
    credit_in(counts, dog, born) + added,
    total_in(counts, caps, born),
  )
}

// So where one does, he's historic, or it's marked as an outcross and really is one.
pub proof fn only_an_outcross_crosses_the_limit(
  judged: Assessment,
  counts: Tally,
  caps: Limits,
  sire: Size,
  dam: Size,
  dog: Size,
  born: List<Size>,
) {
  require judged.is_of(counts, caps, sire, dam), judged.verdict != :refuse
  require dog < judged.added.size, can_happen(counts, born)
  require not is_over(
    counts,
    caps,
    credit_in(counts, dog, born),
    max(counts.registered_births + born.sum(), caps.min_births),
  )
  require is_over(
    counts,
    caps,
    credit_in(counts, dog, born) + judged.added[dog].value(),
    total_in(counts, caps, born),
  )
  claim counts.is_historic[dog]
    or (judged.is_outcross() and can_excuse(counts, caps, sire, dam, dog) and dog != dam)

  pedigree.ancestors_come_first(counts.tree, dog, dam)
  if is_bound(counts, dog) and not overuses(counts, caps, dog, judged.added[dog].value()) {
    no_approval_crosses_the_limit(counts, caps, dog, judged.added[dog].value(), born)
  }
}

// Another harm: a breeder gets a stud approved by opening some other mating first.
pub proof fn opening_a_mating_makes_no_room(
  before: Tally,
  after: Tally,
  opened: Size,
  recent: [Birth],
  all: [Birth],
  retired: [Size],
  caps: Limits,
  dog: Size,
  added: Int,
) {
  require opened < after.expected.size and after.expected.without(opened) == before.expected
  require identical(after.tree, before.tree), after.registered_births == before.registered_births
  require after.registered_credits == before.registered_credits
  require before.is_of(recent, all, before.expected, retired)
  require after.is_of(recent, all, after.expected, retired)
  claim if overuses(before, caps, dog, added) { overuses(after, caps, dog, added) }
  claim every pair: (Size, Size) {
    if can_excuse(after, caps, pair.0, pair.1, dog) {
      can_excuse(before, caps, pair.0, pair.1, dog)
    }
  }

  prove every born: List<Size> {
    if can_happen(before, born)
        and is_over(
          before,
          caps,
          credit_in(before, dog, born) + added,
          total_in(before, caps, born),
        ) {
      can_go_over(after, caps, dog, added)
    }
  } by {
    same = born[..opened] + [0] + born[opened..]
    outcomes.a_mating_may_come_to_nothing(before, after, opened, dog, born, same)
    prove is_over(after, caps, credit_in(after, dog, same) + added, total_in(after, caps, same))
  }
}

// The opposite harm: a breeder is refused because of a dog that isn't in the litter's pedigree.
pub proof fn only_ancestors_are_overused(counts: Tally, caps: Limits, dog: Size) {
  claim not overuses(counts, caps, dog, 0)
}
