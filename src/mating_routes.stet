// The breeders' routes.
import error
import format { Flat }
import json { Json }
import server/http { Created, Request, Response, SignedIn }
import server/verbs { Verbs }
import ./access { Member }
import ./decision { Decision }
import ./dogs
import ./extensions
import ./limits { max_litter_size }
import ./matings { ExtensionDays, Mating, Status }
import ./paging { Page }
import ./reports
import ./requests
import ./state { database }

// JSON's escapes take up to 12 bytes a character. The rest is for a puppy's fields and spaces.
const max_report_bytes = max_litter_size * (12 * dogs.max_name_chars + 200)

pub fn add_routes(edit router: http.Router<Text>) {
  router.read("GET /trial-mating", try_out)
  router.write("POST /matings", request_mating)
  router.read("GET /matings", list)
  router.read("GET /matings/:id", show)
  router.write("POST /matings/:id/extend", extend)
  router.with(http.Options { max_body: max_report_bytes }, group => {
    group.write("POST /matings/:id/litter", report_litter)
  })
}

data Pair is http.Query { sire: Text, dam: Text }

data MatingReply is Json { id: Text, status: Status, mating: Flat<Mating> }

fn MatingReply.new(id: Str, mating: Mating, now: Moment) -> MatingReply {
  MatingReply { id, status: mating.status(now), mating: Flat(mating) }
}

fn try_out(_: SignedIn<Text>, request: Request, pair: Pair) -> Decision {
  now = Clock.now()
  database.read(request, state => Decision(requests.propose(state, pair.sire, pair.dam, now)))
}

data NewMating is Json { sire: Text, dam: Text }
data Approval is Json { decision: Flat<Decision>, mating: MatingReply }

data Refusal is Json {
  error: Text = "over_limit",
  message: Text = "the mating would go over a limit",
  decision: Flat<Decision>,
}

// The verdict is reached in the change that saves it, so two breeders can't both get the last
// litter that a limit has room for.
fn request_mating(caller: SignedIn<Text>, request: Request, pair: NewMating) -> Response {
  database.write(request, caller, (state, tx) => {
    if not state.dogs.has(pair.dam) { fail dogs.unknown_parent() }
    if not Member { id: tx.user_id, role: tx.role }.may_act_for(state, pair.dam) {
      fail error.forbidden("only the dam's owner or the registrar may ask", code: "not_owner")
    }

    id = tx.new_id()
    proposal = requests.request(edit state, id, pair.sire, pair.dam, tx.now)
    decision = Flat(Decision(proposal))
    mating = state.matings.get(id) else return http.json(409, json.encode(Refusal { decision }))
    Created(Approval { decision, mating: MatingReply(id, mating, tx.now) }).respond()
  })
}

fn list(caller: SignedIn<Text>, request: Request, wanted: paging.Wanted) -> Page<MatingReply> {
  (member, now) = (Member { id: caller.id, role: caller.role }, Clock.now())
  database.read(request, state => {
    page = state.matings.all().reversed().page(wanted.from, wanted.limit, (id, mating) => {
      if member.may_act_for(state, mating.dam) { MatingReply(id, mating, now) } else { none }
    })

    Page { items: page.items, next: page.next }
  })
}

fn show(caller: SignedIn<Text>, id: Str) -> MatingReply {
  member = Member { id: caller.id, role: caller.role }
  MatingReply(id, member.find_mating(database.state(), id), Clock.now())
}

data Extension is Json { days: ExtensionDays }

fn extend(caller: SignedIn<Text>, request: Request, id: Str, extension: Extension) -> Response {
  database.write(request, caller, (state, tx) => {
    member = Member { id: tx.user_id, role: tx.role }
    mating = extensions.extend_mating(edit state, member, id, extension.days, tx.now)
    http.json_of(200, MatingReply(id, mating, tx.now))
  })
}

data Reported is Json { puppies: List<Text> }

fn report_litter(
  caller: SignedIn<Text>,
  request: Request,
  id: Str,
  litter: reports.Report,
) -> Response {
  database.write(request, caller, (state, tx) => {
    Created(Reported { puppies: reports.record(edit state, edit tx, id, litter) }).respond()
  })
}
