// The studbook's routes. Every member may read it, and the registrar keeps it.
import error
import format { Flat }
import json { Json }
import unicode
import server/http { Created, Request, Response, SignedIn, Staff }
import server/verbs { Verbs }
import ./dogs { Dog }
import ./litters
import ./paging { Page, PageSize }
import ./registration
import ./state { database }

pub fn add_routes(edit router: http.Router<Text>) {
  // allow(mass-assignment): the registrar sets every field of a dog.
  router.write("POST /dogs", register)
  router.read("GET /dogs", list)
  router.read("GET /dogs/:id", show)

  router.write("PATCH /dogs/:id", correct)
  router.write("PATCH /dogs/:id/litter", correct_litter)
  router.write("DELETE /dogs/:id", remove)
}

data DogReply is Json { id: Text, dog: Flat<Dog> }

fn register(registrar: Staff<Text>, request: Request, dog: Dog) -> Response {
  database.write(request, registrar, (state, tx) => {
    id = tx.new_id()
    registration.save_dog(edit state, tx, id, dog)
    Created(DogReply { id, dog: Flat(dog) }).respond()
  })
}

// `name` is the start of a name, in either case.
data Search is http.Query { name: Text = "", from: Text = "", limit: PageSize = paging.usual_size }

fn list(_: SignedIn<Text>, request: Request, search: Search) -> Page<DogReply> {
  database.read(request, state => {
    rows = state.dogs.all_by(it => it.name).with_prefix(unicode.name_key(search.name))
    page = rows.page(search.from, search.limit, (id, dog) => DogReply { id, dog: Flat(dog) })
    Page { items: page.items, next: page.next }
  })
}

fn show(_: SignedIn<Text>, id: Str) -> DogReply {
  DogReply { id, dog: Flat(error.found(database.state().dogs.get(id))) }
}

fn correct(registrar: Staff<Text>, request: Request, id: Str, patch: http.Patch<Dog>) -> Response {
  database.write(request, registrar, (state, tx) => {
    // allow(mass-assignment): the registrar may correct any field.
    dog = patch.applied_to(error.found(state.dogs.get(id)))
    registration.save_dog(edit state, tx, id, dog)
    http.json_of(200, DogReply { id, dog: Flat(dog) })
  })
}

data Corrected is Json { puppies: List<Text> }

fn correct_litter(
  registrar: Staff<Text>,
  request: Request,
  id: Str,
  patch: http.Patch<litters.Details>,
) -> Response {
  database.write(request, registrar, (state, tx) => {
    dog = error.found(state.dogs.get(id))
    details = patch.applied_to(litters.Details { born: dog.born, sire: dog.sire, dam: dog.dam })
    http.json_of(200, Corrected { puppies: litters.correct(edit state, id, dog, details, tx.now) })
  })
}

fn remove(registrar: Staff<Text>, request: Request, id: Str) -> Response {
  database.write(request, registrar, (state, _) => {
    if not state.dogs.has(id) { fail error.not_found() }
    if state.matings.count_by(it => it.parent, id) > 0 {
      fail error.conflict("this dog has a mating on record", code: "has_matings")
    }

    dogs.remove(edit state.dogs, id)
    http.empty(204)
  })
}
