// Every member may read the limits, and the registrar sets them.
import server/http { Request, Response, SignedIn, Staff }
import server/verbs { Verbs }
import ./limits { Limits }
import ./state { database }

pub fn add_routes(edit router: http.Router<Text>) {
  router.read("GET /limits", show)
  router.write("PATCH /limits", change)
}

fn show(_: SignedIn<Text>) -> Limits { database.state().limits }

fn change(registrar: Staff<Text>, request: Request, patch: http.Patch<Limits>) -> Response {
  database.write(request, registrar, (state, _) => {
    // allow(mass-assignment): the registrar sets every limit.
    state.limits = patch.applied_to(state.limits)
    http.json_of(200, state.limits)
  })
}
