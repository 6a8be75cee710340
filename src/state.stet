// The stored data, and the rules that every change to it has to follow.
import time
import server/saved_state { Tx }
import server/store
import ./dogs { Dog, Studbook }
import ./extensions
import ./limits { Limits }
import ./matings { Mating, Matings, max_extension_days }
import ./requests

// Everyone else who joins has role 0.
pub const registrar_role = 1

// This only keeps one breeder from filling the server. It doesn't bind the registrar, or an owner
// could use it to bar a dam for good.
const max_matings_per_dam = 1_000

// Each decision reads the whole studbook. slow/full_studbook.stet tries one of this size.
const max_dogs = 100_000

pub type State {
  pub dogs: Studbook = store.Table(),
  pub matings: Matings = store.Table(),
  pub limits: Limits = Limits {},
}

pub State is store.Tables

pub const database = saved_state.Database<State>.new()

pub State is saved_state.Stored {
  keeps_members = true

  // A rule that's given to `keeps_rule` is both tested on every change and proved of every route.
  // One under `not tx.skips_proof` is only proved. The numbers in comments are those in NOTES.md.
  fn rules(before: State, after: State, edit tx: Tx) {
    // A new table won't compile until it's listed here.
    State { dogs: _, matings: _, limits: _ } = after

    dog_rules(before, after, edit tx)
    mating_rules(before, after, edit tx)
    report_rules(before, after, edit tx)
    limit_rules(before, after, edit tx)
    quota_rules(before, after, edit tx)

    // This function needs a `proved require` of its own, to pass its helpers' on to the routes.
    if not tx.skips_proof {
      // Rule 5. Every dog and every mating keeps parents that it could really have.
      proved require if dogs.is_sound(before.dogs) { dogs.is_sound(after.dogs) }
      proved require if matings.have_parents(before.matings, before.dogs) {
        matings.have_parents(after.matings, after.dogs)
      }
    }
  }
}

fn dog_rules(before: State, after: State, edit tx: Tx) {
  // Rule 6.
  only_registrar_corrects = tx.keeps_rule(
    "only the registrar corrects a dog",
    after.dogs.all_old_rows(before.dogs, _ => is_registrar(tx)),
  )
  proved require only_registrar_corrects

  if not tx.skips_proof {
    // Rule 3. The harm: a litter that's born across midnight counts as two.
    proved require dogs.keeps_litters_apart(before.dogs, after.dogs)
  }
}

fn mating_rules(before: State, after: State, edit tx: Tx) {
  // Rule 6.
  only_for_own_dam = tx.keeps_rule(
    "only the registrar or the dam's owner records a mating",
    after.matings.all_changes(before.matings, (_, _, changed) => {
      mating = changed else return false
      is_registrar(tx)
        or (after.dogs.get(mating.dam) is some(dam) and dam.owner == some(tx.user_id))
    }),
  )
  proved require only_for_own_dam

  // Rules 1 and 3, since a mating's size and expiry say how much it counts, and for how long.
  on_set_terms = tx.keeps_rule(
    "a new mating is on the registrar's terms",
    after.matings.all_changes(before.matings, (_, was, changed) => {
      if was is none and changed is some(mating) {
        has_set_terms(mating, before, tx.now)
      } else {
        true
      }
    }),
  )
  proved require on_set_terms

  // Rules 10 and 11.
  terms_are_fixed = tx.keeps_rule(
    "a mating keeps its terms, but for one extension",
    after.matings.all_changes(before.matings, (_, was, changed) => {
      approved = was else return true
      changed is some(mating)
        and (Mating { ..mating, reported_puppies: approved.reported_puppies } == approved
          or is_extension(approved, mating, tx.now))
    }),
  )
  proved require terms_are_fixed

  if not tx.skips_proof {
    // Rule 3. The harm: a mating starts to count again, beside a litter that its dam has had since.
    proved require every id: Text {
      if before.matings.row(id) is some(approved)
          and after.matings.row(id) is some(mating)
          and not matings.counts_at(approved, tx.now)
          and matings.counts_at(mating, tx.now) {
        not matings.dam_has_whelped(mating, after.dogs)
      }
    }

    // The harm: a dam is expected to have two litters at once.
    proved require if matings.one_open_per_dam(before.matings, tx.now) {
      matings.one_open_per_dam(after.matings, tx.now)
    }
  }
}

fn report_rules(before: State, after: State, edit tx: Tx) {
  // Rule 3.
  report_is_final = tx.keeps_rule(
    "a mating is reported only once",
    after.matings.all_old_rows(before.matings, mating => mating.reported_puppies is none),
  )
  proved require report_is_final

  in_time = tx.keeps_rule(
    "only the registrar reports an expired mating",
    is_registrar(tx) or after.matings.all_changes(before.matings, (_, was, changed) => {
      approved = was else return true
      tx.now < approved.expires_at or changed?.reported_puppies is none
    }),
  )
  proved require in_time

  // Rules 6 and 8.
  only_puppies = tx.keeps_rule(
    "a breeder adds only the puppies that she reports",
    is_registrar(tx) or after.dogs.all_changes(before.dogs, (_, _, changed) => {
      changed is some(dog)
        and dog.owner == some(tx.user_id)
        and is_reported_puppy(dog, before, after)
    }),
  )
  proved require only_puppies

  // Rule 6.
  reported = after.matings.total_change(before.matings, mating => mating.reported_puppies else 0)
  adds_up = tx.keeps_rule(
    "a breeder adds as many dogs as she reports",
    is_registrar(tx) or i128(after.dogs.size() - before.dogs.size()) == reported,
  )
  proved require adds_up
}

fn limit_rules(before: State, after: State, edit tx: Tx) {
  // Rule 6.
  only_registrar_sets = tx.keeps_rule(
    "only the registrar sets limits",
    is_registrar(tx) or after.limits == before.limits,
  )
  proved require only_registrar_sets

  if not tx.skips_proof {
    // Rules 1 and 10. A new mating is one that's approved on the data as it was, and nothing else
    // changes with it. This is only proved, since testing it would take a second census.
    proved require every id: Text {
      if before.matings.row(id) is none and after.matings.row(id) is some(mating) {
        requests.would_approve(before, mating, tx.now)
          and after.matings.differs_only_at(before.matings, id)
          and identical(after.dogs, before.dogs)
          and after.limits == before.limits
      }
    }

    // Rules 1, 10 and 11. An expired mating is judged again, and nothing else changes with an
    // extension either.
    proved require every id: Text {
      if before.matings.row(id) is some(approved)
          and after.matings.row(id) is some(mating)
          and mating.expires_at != approved.expires_at {
        (tx.now < approved.expires_at or extensions.would_reopen(before, approved, tx.now))
          and after.matings.differs_only_at(before.matings, id)
          and identical(after.dogs, before.dogs)
          and after.limits == before.limits
      }
    }
  }
}

// An honest request can break these, so each has a message and neither is proved.
fn quota_rules(before: State, after: State, edit tx: Tx) {
  within_quota = is_registrar(tx)
    or after.matings.all_new_values(
      before.matings,
      mating => mating.dam,
      dam => after.matings.count_by(it => it.parent, dam) <= max_matings_per_dam,
    )
  tx.guard_rule(
    "a dam's matings are within their quota",
    within_quota,
    message: "This dam has too many matings on record, so only the registrar can request another.",
  )

  tx.guard_rule(
    "the studbook is within its quota",
    after.dogs.size() <= max_dogs,
    message: "The studbook is full.",
  )
}

fn is_registrar(tx: Tx) -> Bool { tx.role >= registrar_role }

fn has_set_terms(mating: Mating, before: State, now: Moment) -> Bool {
  before.dogs.get(mating.sire)?.can_breed == true
    and before.dogs.get(mating.dam)?.can_breed == true
    and mating.approved_at == now
    and mating.expires_at == now + 24h * before.limits.approval_days
    and mating.expected_puppies == before.limits.expected_litter_size
    and mating.reported_puppies is none
    and mating.extended_days == 0
}

// Whether this is a mating's first extension, which leaves it open and changes only its expiry.
fn is_extension(approved: Mating, mating: Mating, now: Moment) -> Bool {
  1 <= mating.extended_days <= max_extension_days
    and mating.expires_at == approved.expires_at + 24h * mating.extended_days
    and mating.status(now) is :open
    and Mating { ..mating, expires_at: approved.expires_at, extended_days: 0 } == approved
}

// Whether this is a puppy, not yet cleared for breeding, of a mating that the change has reported,
// and was born long enough after its approval.
pub fn is_reported_puppy(dog: Dog, before: State, after: State) -> Bool {
  dam = dog.dam else return false
  not dog.can_breed and before.matings.all_with_key(it => it.parent, dam).keys().any(id => {
    before.matings.get(id) is some(mating)
      and mating.reported_puppies is none
      and after.matings.get(id)?.reported_puppies is not none
      and dog.sire == some(mating.sire)
      and dam == mating.dam
      and time.days_between(time.date(mating.approved_at), dog.born)
        >= before.limits.min_gestation_days
  })
}

pub proof fn a_new_studbook_is_sound() {
  claim dogs.is_sound(State {}.dogs) and matings.have_parents(State {}.matings, State {}.dogs)
}
