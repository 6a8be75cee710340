// Who may request, see, extend and report a dam's matings.
import error
import ./matings { Mating }
import ./state { State, registrar_role }

pub data Member { id: Text, role: Int }

pub fn Member.is_registrar(self) -> Bool { @role >= registrar_role }

// This goes by who owns her now, so her matings go with her when she's sold.
pub fn Member.may_act_for(self, state: State, dam: Str) -> Bool {
  @is_registrar() or (state.dogs.get(dam) is some(dog) and dog.owner == some(@id))
}

// Someone else's mating gets 404, as if it didn't exist.
pub fn Member.find_mating(self, state: State, id: Str) -> Mating {
  claim succeeds
    == (state.matings.row(id) is some(stored)
      and (@role >= registrar_role or state.dogs.row(stored.dam)?.owner == some(@id)))
  claim if succeeds { state.matings.row(id) == result }

  mating = error.found(state.matings.get(id))
  if not @may_act_for(state, mating.dam) { fail error.not_found() }
  mating
}
