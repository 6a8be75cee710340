// Other males that a dam could go to.
import ./assessment { QuickVerdict, Verdict, WorstCases }
import ./fraction { Fraction, whole }
import ./limits { Limits }
import ./outcross
import ./tally { Tally }
import ./pedigree { Parents }

const max_suggestions = 5

// Each male who turns out to be refused costs a visit to every dog. A search stops after this many
// such visits, so that advice can't cost a breeder her verdict.
const max_wasted_visits = 500_000

// A male's `representation` is his own share, plus half of each parent's, a quarter of each
// grandparent's and so on. So a champion's unused son doesn't pass for a rare line.
pub data Suggestion { male: Size, verdict: Verdict, representation: Fraction }

// A search that's cut short has found the best males, but there may be more after them.
pub data Search { found: List<Suggestion> = [], is_cut_short: Bool = false }

// Finds the least represented of `males` whose mating with the dam wouldn't be refused, leaving
// out her close kin. If there's a sire `to_beat`, they're all less represented than he is.
pub fn suggest(
  counts: Tally,
  caps: Limits,
  worst: [WorstCases?],
  males: [Size],
  dam: Size,
  to_beat: Size?,
) -> Search {
  proved require assessment.are_worst(worst, counts, caps)
  claim every found in result.found {
    males.has(found.male)
      and not counts.tree.are_close_kin(found.male, dam)
      and found.verdict != :refuse
      and if assessment.assess(counts, caps, found.male, dam) returns full {
        found.verdict == full.verdict
      }
  }

  if assessment.is_dam_blocked(counts, caps, worst, dam) { return Search {} }

  parts = counts.tree.parts_per_birth
  scores = counts.tree.pass_downward(counts.credits)
  var ranked = males.filter(male => {
    not assessment.has_refusal(assessment.litter_findings(counts, caps, male))
      and not counts.tree.are_close_kin(male, dam)
      and (if to_beat is some(sire) { scores[male].compare(scores[sire]) < 0 } else { true })
  })

  // The best come last, and among equals that's the youngest.
  ranked.sort_with((a, b) => scores[a].compare(scores[b]) > 0)

  all_parts = parts.mul(parts).mul(whole(max(counts.births, caps.min_births)))
  var chosen = List<Suggestion>(), wasted_visits = 0
  while chosen.size < max_suggestions {
    invariant every candidate in ranked {
      males.has(candidate) and not counts.tree.are_close_kin(candidate, dam)
    }

    male = ranked.pop() else break
    if wasted_visits >= max_wasted_visits { return Search { found: chosen, is_cut_short: true } }

    QuickVerdict { verdict, blocker } = assessment.verdict_for(counts, caps, worst, male, dam)
    if blocker is some(ancestor) {
      drop_blocked(edit ranked, counts, caps, worst, dam, ancestor)
      wasted_visits += counts.credits.size
    } else {
      representation = Fraction { numerator: scores[male], denominator: all_parts }
      chosen.push(Suggestion { male, verdict, representation })
    }
  }

  Search { found: chosen }
}

// An ancestor who blocks one male tends to block hundreds. This finds them all in one pass over
// the pedigree, where assessing them would take a pass each.
fn drop_blocked(
  edit males: List<Size>,
  counts: Tally,
  caps: Limits,
  worst: [WorstCases?],
  dam: Size,
  ancestor: Size,
) {
  proved require assessment.are_worst(worst, counts, caps)
  claim every male in males { (old males).has(male) }

  // `outcross.excusable` is about one male and every ancestor, and takes a pass for each male. So
  // this makes its two tests for one ancestor and every male.
  can_dam_excuse = outcross.excusable_for_dam(counts, caps, dam)[ancestor]
  (owed, most) = (counts.tree.owed_to(ancestor), outcross.max_owed(counts, caps))
  puppies = whole(caps.expected_litter_size)
  var kept = List<Size>()
  for male in males {
    added = pedigree.half(owed[male].add(owed[dam])).mul(puppies)
    verdict = assessment.share_verdict(counts, caps, ancestor, worst[ancestor], added)
    is_excused = can_dam_excuse and owed[male].compare(most) <= 0
    if verdict != :refuse or is_excused { kept.push(male) }
  }

  males = kept
}
