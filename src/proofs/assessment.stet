// Why a verdict needn't look at every outcome, and which dogs it ends up blaming.
part of assessment

proof fn a_safe_dog_is_allowed(counts: Tally, caps: Limits, dog: Size, added: Int) {
  require not is_bound(counts, dog) or is_safe(counts, caps, dog)
  require added <= counts.tree.parts_per_birth.value() * caps.expected_litter_size
  claim is_verdict(:allow, counts, caps, dog, added)

  prove every born: List<Size> {
    if is_bound(counts, dog) and can_happen(counts, born) {
      not is_near(counts, caps, credit_in(counts, dog, born) + added, total_in(counts, caps, born))
        and not is_over(
          counts,
          caps,
          credit_in(counts, dog, born) + added,
          total_in(counts, caps, born),
        )
    }
  } by {
    outcomes.no_outcome_adds_credit(counts, dog, born)
    over_is_near(counts, caps, credit_in(counts, dog, born) + added, total_in(counts, caps, born))
  }
}

proof fn worst_cases_decide(counts: Tally, caps: Limits, dog: Size, worst: WorstCases, added: Int) {
  require are_worst_for(worst, counts, caps, dog), added > 0
  claim can_go_over(counts, caps, dog, added)
    == is_over(counts, caps, worst.against_limit.credit.value() + added, worst.against_limit.total)
  claim nears_limit(counts, caps, dog, added) == is_near(
    counts,
    caps,
    worst.against_warning.credit.value() + added,
    worst.against_warning.total,
  )
  claim if can_go_over(counts, caps, dog, added) { nears_limit(counts, caps, dog, added) }

  outcomes.worst_decides(counts, caps, dog, caps.max_share(), worst.against_limit, added)
  outcomes.worst_decides(counts, caps, dog, caps.warning_share(), worst.against_warning, added)
}

proof fn over_is_near(counts: Tally, caps: Limits, credit: Int, births: Int) {
  require births >= 0
  claim if is_over(counts, caps, credit, births) { is_near(counts, caps, credit, births) }
}

proof fn excusing_sorts_the_overused(
  before: [Finding],
  after: [Finding],
  counts: Tally,
  caps: Limits,
  added: [Nat],
  sire: Size,
  dam: Size,
) {
  require names_the_overused(before, counts, caps, added)
  require every finding in before {
    finding.dog < added.size and finding.concern is :share(_) and not finding.is_excused
  }

  require are_excused(before, after, counts, caps, sire, dam)
  claim blames_or_excuses(after, counts, caps, added, sire, dam)
  claim has_refusal(after) == any dog in 0..added.size {
    overuses(counts, caps, dog, added[dog].value()) and not can_excuse(counts, caps, sire, dam, dog)
  }

  claim after.any(finding => finding.is_excused) == any dog in 0..added.size {
    overuses(counts, caps, dog, added[dog].value()) and can_excuse(counts, caps, sire, dam, dog)
  }
}
