// The stored data, and the rules that every change to it has to follow.
import server/saved_state { Tx }
import server/store
import ./dogs { Studbook }
import ./limits { Limits }
import ./matings { Matings }

// Everyone else who joins has role 0.
pub const registrar_role = 1

// This only keeps one breeder from filling the server.
const max_matings_per_dam = 1_000

// Each decision reads the whole studbook. test/run.stet tries one of this size.
const max_dogs = 100_000

pub type State {
  pub dogs: Studbook = store.Table(),
  pub matings: Matings = store.Table(),
  pub limits: Limits = Limits {},
}

pub State is store.Tables

pub const database = saved_state.Database<State>.new()

pub State is saved_state.Stored {
  keeps_members = true

  fn rules(before: State, after: State, edit tx: Tx) {
    // A new table won't compile until it's listed here.
    State { dogs: book, matings: approvals, limits: _ } = after
    is_registrar = tx.role >= registrar_role

    only_registrar_corrects = book.all_old_rows(before.dogs, _ => is_registrar)
    kept_corrections = tx.keeps_rule("only the registrar corrects a dog", only_registrar_corrects)
    proved require kept_corrections
    kept_limits =
      tx.keeps_rule("only the registrar sets limits", is_registrar or after.limits == before.limits)
    proved require kept_limits

    only_for_own_dam = approvals.all_changes(before.matings, (_, _, changed) => {
      changed is some(mating)
        and (is_registrar or (book.get(mating.dam) is some(dam) and dam.owner == some(tx.user_id)))
    })

    kept_own_dam =
      tx.keeps_rule("only the registrar or the dam's owner records a mating", only_for_own_dam)
    proved require kept_own_dam

    report_is_final =
      approvals.all_old_rows(before.matings, mating => mating.reported_puppies is none)
    kept_reports = tx.keeps_rule("a mating is reported only once", report_is_final)
    proved require kept_reports

    within_quota = approvals.all_new_values(
      before.matings,
      mating => mating.dam,
      dam => approvals.count_by(it => it.parent, dam) <= max_matings_per_dam,
    )
    tx.guard_rule(
      "a dam's matings are within their quota",
      within_quota,
      message: "This dam has too many matings on record.",
    )

    tx.guard_rule(
      "the studbook is within its quota",
      book.size() <= max_dogs,
      message: "The studbook is full.",
    )

    if not tx.skips_proof {
      proved require if dogs.is_sound(before.dogs) { dogs.is_sound(book) }
      proved require if matings.have_parents(before.matings, before.dogs) {
        matings.have_parents(approvals, book)
      }
    }
  }
}

pub proof fn a_new_studbook_is_sound() {
  claim dogs.is_sound(State {}.dogs) and matings.have_parents(State {}.matings, State {}.dogs)
}
