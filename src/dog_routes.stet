// The studbook's routes. Every member may read it, and the registrar keeps it.
import error
import format { Flat }
import json { Json }
import server/http { Created, Request, Response, SignedIn, Staff }
import server/verbs { Verbs }
import ./dogs { Dog }
import ./state { database }

pub fn add_routes(edit router: http.Router<Text>) {
  // allow(mass-assignment): the registrar sets every field of a dog.
  router.write("POST /dogs", register)
  router.read("GET /dogs/:id", show)
}

data DogReply is Json { id: Text, dog: Flat<Dog> }

fn register(registrar: Staff<Text>, request: Request, dog: Dog) -> Response {
  database.write(request, registrar, (state, tx) => {
    id = tx.new_id()
    state.dogs.insert(id, dog)
    Created(DogReply { id, dog: Flat(dog) }).respond()
  })
}

fn show(_: SignedIn<Text>, id: Str) -> DogReply {
  DogReply { id, dog: Flat(error.found(database.state().dogs.get(id))) }
}
