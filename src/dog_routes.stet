// The studbook's routes. Every member may read it, and the registrar keeps it.
import error
import format { Flat }
import json { Json }
import time
import server/http { Created, Request, Response, SignedIn, Staff }
import server/verbs { Verbs }
import ./dogs { Dog }
import ./state { database }

pub fn add_routes(edit router: http.Router<Text>) {
  // allow(mass-assignment): the registrar sets every field of a dog.
  router.write("POST /dogs", register)
  router.read("GET /dogs/:id", show)

  router.write("PATCH /dogs/:id", correct)
}

data DogReply is Json { id: Text, dog: Flat<Dog> }

fn register(registrar: Staff<Text>, request: Request, dog: Dog) -> Response {
  database.write(request, registrar, (state, tx) => {
    id = tx.new_id()
    dogs.enter(edit state.dogs, id, dog, time.date(tx.now))
    Created(DogReply { id, dog: Flat(dog) }).respond()
  })
}

fn show(_: SignedIn<Text>, id: Str) -> DogReply {
  DogReply { id, dog: Flat(error.found(database.state().dogs.get(id))) }
}

fn correct(registrar: Staff<Text>, request: Request, id: Str, patch: http.Patch<Dog>) -> Response {
  database.write(request, registrar, (state, tx) => {
    // allow(mass-assignment): the registrar may correct any field.
    dog = patch.applied_to(error.found(state.dogs.get(id)))
    dogs.enter(edit state.dogs, id, dog, time.date(tx.now))
    http.json_of(200, DogReply { id, dog: Flat(dog) })
  })
}
