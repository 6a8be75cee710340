// The stored data, and the rules that every change to it has to follow.
import server/saved_state { Tx }
import server/store
import ./dogs { Studbook }
import ./limits { Limits }

// Everyone else who joins has role 0.
pub const registrar_role = 1

pub type State { pub dogs: Studbook = store.Table(), pub limits: Limits = Limits {} }
pub State is store.Tables

pub const database = saved_state.Database<State>.new()

pub State is saved_state.Stored {
  keeps_members = true

  fn rules(before: State, after: State, edit tx: Tx) {
    // A new table won't compile until it's listed here.
    State { dogs: book, limits: _ } = after
    is_registrar = tx.role >= registrar_role

    only_registrar_corrects = book.all_old_rows(before.dogs, _ => is_registrar)
    tx.guard_rule("only the registrar corrects a dog", only_registrar_corrects)
    tx.guard_rule("only the registrar sets limits", is_registrar or after.limits == before.limits)

    if not tx.skips_proof {
      proved require if dogs.is_sound(before.dogs) { dogs.is_sound(book) }
    }
  }
}

pub proof fn a_new_studbook_is_sound() { claim dogs.is_sound(State {}.dogs) }
