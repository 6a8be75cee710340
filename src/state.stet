// The stored data, and the rules that every change to it has to follow.
import time
import server/saved_state { Tx }
import server/store
import ./dogs { Dog, Studbook }
import ./extensions
import ./limits { Limits }
import ./matings { Mating, Matings, max_extension_days }
import ./requests

// Everyone else who joins has role 0.
pub const registrar_role = 1

// This only keeps one breeder from filling the server. It doesn't bind the registrar, or an owner
// could use it to bar a dam for good.
const max_matings_per_dam = 1_000

// Each decision reads the whole studbook. slow/full_studbook.stet tries one of this size.
const max_dogs = 100_000

pub type State {
  pub dogs: Studbook = store.Table(),
  pub matings: Matings = store.Table(),
  pub limits: Limits = Limits {},
}

pub State is store.Tables

pub const database = saved_state.Database<State>.new()

pub State is saved_state.Stored {
  keeps_members = true

  fn rules(before: State, after: State, edit tx: Tx) {
    // A new table won't compile until it's listed here.
    State { dogs: book, matings: approvals, limits: _ } = after
    is_registrar = tx.role >= registrar_role

    only_registrar_corrects = book.all_old_rows(before.dogs, _ => is_registrar)
    kept_corrections = tx.keeps_rule("only the registrar corrects a dog", only_registrar_corrects)
    proved require kept_corrections
    kept_limits =
      tx.keeps_rule("only the registrar sets limits", is_registrar or after.limits == before.limits)
    proved require kept_limits

    only_for_own_dam = approvals.all_changes(before.matings, (_, _, changed) => {
      changed is some(mating)
        and (is_registrar or (book.get(mating.dam) is some(dam) and dam.owner == some(tx.user_id)))
    })

    kept_own_dam =
      tx.keeps_rule("only the registrar or the dam's owner records a mating", only_for_own_dam)
    proved require kept_own_dam

    report_is_final =
      approvals.all_old_rows(before.matings, mating => mating.reported_puppies is none)
    kept_reports = tx.keeps_rule("a mating is reported only once", report_is_final)
    proved require kept_reports

    terms_are_fixed = approvals.all_changes(before.matings, (_, was, changed) => {
      approved = was else return true
      changed is some(mating)
        and (Mating { ..mating, reported_puppies: approved.reported_puppies } == approved
          or is_extension(approved, mating, tx.now))
    })

    kept_terms = tx.keeps_rule("a mating keeps its terms, but for one extension", terms_are_fixed)
    proved require kept_terms

    on_set_terms = approvals.all_changes(before.matings, (_, was, changed) => {
      if was is none and changed is some(mating) {
        has_set_terms(mating, before, tx.now)
      } else {
        true
      }
    })

    kept_set_terms = tx.keeps_rule("a new mating is on the registrar's terms", on_set_terms)
    proved require kept_set_terms

    in_time = is_registrar or approvals.all_changes(before.matings, (_, was, changed) => {
      approved = was else return true
      tx.now < approved.expires_at or changed?.reported_puppies is none
    })

    kept_in_time = tx.keeps_rule("only the registrar reports an expired mating", in_time)
    proved require kept_in_time

    only_puppies = is_registrar or book.all_changes(before.dogs, (_, _, changed) => {
      changed is some(dog)
        and dog.owner == some(tx.user_id)
        and is_reported_puppy(dog, before, after)
    })

    kept_puppies = tx.keeps_rule("a breeder adds only the puppies that she reports", only_puppies)
    proved require kept_puppies

    reported = approvals.total_change(before.matings, mating => mating.reported_puppies else 0)
    adds_up = is_registrar or i128(book.size() - before.dogs.size()) == reported
    kept_litter_size = tx.keeps_rule("a breeder adds as many dogs as she reports", adds_up)
    proved require kept_litter_size

    within_quota = is_registrar
      or approvals.all_new_values(
        before.matings,
        mating => mating.dam,
        dam => approvals.count_by(it => it.parent, dam) <= max_matings_per_dam,
      )
    tx.guard_rule(
      "a dam's matings are within their quota",
      within_quota,
      message: "This dam has too many matings on record, so only the registrar can request another.",
    )

    tx.guard_rule(
      "the studbook is within its quota",
      book.size() <= max_dogs,
      message: "The studbook is full.",
    )

    if not tx.skips_proof {
      proved require if dogs.is_sound(before.dogs) { dogs.is_sound(book) }
      proved require if matings.have_parents(before.matings, before.dogs) {
        matings.have_parents(approvals, book)
      }

      // The harm: a litter that's born across midnight counts as two.
      proved require dogs.keeps_litters_apart(before.dogs, book)

      // A new mating is one that's approved on the data as it was, and nothing else changes with
      // it. This is only proved, since testing it would take a second census.
      proved require every id: Text {
        if before.matings.row(id) is none and approvals.row(id) is some(mating) {
          requests.would_approve(before, mating, tx.now)
            and approvals.differs_only_at(before.matings, id)
            and identical(book, before.dogs)
            and after.limits == before.limits
        }
      }

      // Nothing else changes with an extension either, and an expired mating is judged again.
      proved require every id: Text {
        if before.matings.row(id) is some(approved)
            and approvals.row(id) is some(mating)
            and mating.expires_at != approved.expires_at {
          (tx.now < approved.expires_at or extensions.would_reopen(before, approved, tx.now))
            and approvals.differs_only_at(before.matings, id)
            and identical(book, before.dogs)
            and after.limits == before.limits
        }
      }

      // The harm: a mating starts to count again, beside a litter that its dam has had since.
      proved require every id: Text {
        if before.matings.row(id) is some(approved)
            and approvals.row(id) is some(mating)
            and not matings.counts_at(approved, tx.now)
            and matings.counts_at(mating, tx.now) {
          not matings.dam_has_whelped(mating, book)
        }
      }

      // The harm: a dam is expected to have two litters at once.
      proved require if matings.one_open_per_dam(before.matings, tx.now) {
        matings.one_open_per_dam(approvals, tx.now)
      }
    }
  }
}

fn has_set_terms(mating: Mating, before: State, now: Moment) -> Bool {
  before.dogs.get(mating.sire)?.can_breed == true
    and before.dogs.get(mating.dam)?.can_breed == true
    and mating.approved_at == now
    and mating.expires_at == now + 24h * before.limits.approval_days
    and mating.expected_puppies == before.limits.expected_litter_size
    and mating.reported_puppies is none
    and mating.extended_days == 0
}

// Whether this is a mating's first extension, which leaves it open and changes only its expiry.
fn is_extension(approved: Mating, mating: Mating, now: Moment) -> Bool {
  1 <= mating.extended_days <= max_extension_days
    and mating.expires_at == approved.expires_at + 24h * mating.extended_days
    and mating.status(now) is :open
    and Mating { ..mating, expires_at: approved.expires_at, extended_days: 0 } == approved
}

// Whether this is a puppy, not yet cleared for breeding, of a mating that the change has reported,
// and was born long enough after its approval.
pub fn is_reported_puppy(dog: Dog, before: State, after: State) -> Bool {
  dam = dog.dam else return false
  not dog.can_breed and before.matings.all_with_key(it => it.parent, dam).keys().any(id => {
    before.matings.get(id) is some(mating)
      and mating.reported_puppies is none
      and after.matings.get(id)?.reported_puppies is not none
      and dog.sire == some(mating.sire)
      and dam == mating.dam
      and time.days_between(time.date(mating.approved_at), dog.born)
        >= before.limits.min_gestation_days
  })
}

pub proof fn a_new_studbook_is_sound() {
  claim dogs.is_sound(State {}.dogs) and matings.have_parents(State {}.matings, State {}.dogs)
}
