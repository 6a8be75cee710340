// The studbook's routes. Every member may read it, and the registrar keeps it.
import error
import format { Flat }
import json { Json }
import time
import unicode
import server/http { Created, Request, Response, SignedIn, Staff }
import server/saved_state { Tx }
import server/verbs { Verbs }
import ./dogs { Dog, Studbook }
import ./matings
import ./paging { Page, PageSize }
import ./state { State, database }

pub fn add_routes(edit router: http.Router<Text>) {
  // allow(mass-assignment): the registrar sets every field of a dog.
  router.write("POST /dogs", register)
  router.read("GET /dogs", list)
  router.read("GET /dogs/:id", show)

  router.write("PATCH /dogs/:id", correct)
  router.write("PATCH /dogs/:id/litter", correct_litter)
  router.write("DELETE /dogs/:id", remove)
}

data DogReply is Json { id: Text, dog: Flat<Dog> }

fn register(registrar: Staff<Text>, request: Request, dog: Dog) -> Response {
  database.write(request, registrar, (state, tx) => {
    id = tx.new_id()
    save(edit state, tx, id, dog)
    dogs.check_one_birthday(state.dogs, dog)
    Created(DogReply { id, dog: Flat(dog) }).respond()
  })
}

// `name` is the start of a name, in either case.
data Search is http.Query { name: Text = "", from: Text = "", limit: PageSize = paging.usual_size }

fn list(_: SignedIn<Text>, request: Request, search: Search) -> Page<DogReply> {
  database.read(request, state => {
    rows = state.dogs.all_by(it => it.name).with_prefix(unicode.name_key(search.name))
    page = rows.page(search.from, search.limit, (id, dog) => DogReply { id, dog: Flat(dog) })
    Page { items: page.items, next: page.next }
  })
}

fn show(_: SignedIn<Text>, id: Str) -> DogReply {
  DogReply { id, dog: Flat(error.found(database.state().dogs.get(id))) }
}

fn correct(registrar: Staff<Text>, request: Request, id: Str, patch: http.Patch<Dog>) -> Response {
  database.write(request, registrar, (state, tx) => {
    was = error.found(state.dogs.get(id))

    // allow(mass-assignment): the registrar may correct any field.
    dog = patch.applied_to(was)
    save(edit state, tx, id, dog)
    dogs.check_one_birthday(state.dogs, dog, was)
    http.json_of(200, DogReply { id, dog: Flat(dog) })
  })
}

data Birth is Json { born: time.Date, sire: Text?, dam: Text? }
data Corrected is Json { puppies: List<Text> }

fn correct_litter(
  registrar: Staff<Text>,
  request: Request,
  id: Str,
  patch: http.Patch<Birth>,
) -> Response {
  database.write(request, registrar, (state, tx) => {
    dog = error.found(state.dogs.get(id))
    birth = patch.applied_to(Birth { born: dog.born, sire: dog.sire, dam: dog.dam })
    http.json_of(200, Corrected { puppies: set_litter(edit state, tx, id, dog, birth) })
  })
}

// Corrects the birth of a dog and its littermates, and returns their ids.
fn set_litter(edit state: State, tx: Tx, id: Str, dog: Dog, birth: Birth) -> List<Text> {
  proved require state.dogs.row(id) == dog
  claim if succeeds and dog.dam is not none {
    moves_whole_litter(old state.dogs, state.dogs, dog, birth)
  }

  puppies = if dog.dam is some(dam) and (birth.born != dog.born or birth.dam != dog.dam) {
    dogs.whelped_on(state.dogs, dam, dog.born)
  } else {
    dogs.full_littermates(state.dogs, id, dog)
  }

  set_births(edit state, tx, puppies, dog.sire, birth)
  dogs.check_one_birthday(state.dogs, birth.given_to(dog, dog.sire), was: dog)
  puppies
}

// Each puppy that shared the named dog's dam and birthday has the new ones. Only those that shared
// its sire have the new sire, and no other dog changes.
spec fn moves_whole_litter(before: Studbook, after: Studbook, named: Dog, birth: Birth) -> Bool {
  every id: Text {
    if before.row(id) is some(puppy) and puppy.dam == named.dam and puppy.born == named.born {
      after.row(id) == Dog {
        ..puppy,
        born: birth.born,
        dam: birth.dam,
        sire: if puppy.sire == named.sire { birth.sire } else { puppy.sire },
      }
    } else {
      after.row(id) == before.row(id)
    }
  }
}

// Only the puppies of `old_sire` get the birth's sire.
fn Birth.given_to(self, puppy: Dog, old_sire: Text?) -> Dog {
  Dog {
    ..puppy,
    born: @born,
    dam: @dam,
    sire: if puppy.sire == old_sire { @sire } else { puppy.sire },
  }
}

fn set_births(edit state: State, tx: Tx, ids: [Text], old_sire: Text?, birth: Birth) {
  claim if dogs.is_sound(old state.dogs) { dogs.is_sound(state.dogs) }
  claim if matings.have_parents(state.matings, old state.dogs) {
    matings.have_parents(state.matings, state.dogs)
  }

  for done, id in ids {
    invariant every other: Text {
      if ids[..done].has(other) and (old state.dogs).row(other) is some(was) {
        state.dogs.row(other) == birth.given_to(was, old_sire)
      } else {
        state.dogs.row(other) == (old state.dogs).row(other)
      }
    }

    puppy = state.dogs.get(id) else panic("a littermate is in the studbook")
    save(edit state, tx, id, birth.given_to(puppy, old_sire))
  }
}

fn remove(registrar: Staff<Text>, request: Request, id: Str) -> Response {
  database.write(request, registrar, (state, _) => {
    if not state.dogs.has(id) { fail error.not_found() }
    if state.matings.count_by(it => it.parent, id) > 0 {
      fail error.conflict("this dog has a mating on record", code: "has_matings")
    }

    dogs.remove(edit state.dogs, id)
    http.empty(204)
  })
}

fn save(edit state: State, tx: Tx, id: Str, dog: Dog) {
  if dog.owner is some(owner) and tx.members.get(owner) is none {
    fail error.bad_request("the owner isn't a member", code: "unknown_owner")
  }

  if dog.dam is some(dam) {
    matings.check_not_expected(state.matings, state.dogs, dam, dog.born, tx.now)
  }

  matings.check_correction(state.matings, id, dog)
  dogs.enter(edit state.dogs, id, dog, time.date(tx.now))
}
