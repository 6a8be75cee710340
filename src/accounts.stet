// Members. Anyone may join, but can only read until the registrar makes them the owner of a dam.
import server/http { Anyone, NoLimit, Request, Response, SignedIn, Staff }
import server/members
import server/verbs { Verbs }
import ./paging { Page }
import ./state { database, registrar_role }

// If no account has the name in REGISTRAR_NAME, this adds one, as the only registrar. It's all one
// change, so a crash can't leave two registrars, or none.
pub fn appoint_registrar() {
  members.add_admin_from_env_with(
    "REGISTRAR_NAME",
    "REGISTRAR_PASSWORD",
    database,
    registrar_role,
    (draft, appointed) => {
      for member in draft.tx.members.list().items {
        if member.role >= registrar_role and member.id != appointed.id {
          members.set_role(edit draft.tx, member.id, 0, members.allowed_by_app(), database)
        }
      }
    },
  )
}

pub fn add_routes(edit router: http.Router<Text>) {
  router.write("POST /logout", log_out)
  router.read("GET /members", list)

  // These hash a password, so they get a longer time limit.
  router.with(members.slow, group => {
    group.write("POST /join", join)
    group.write("POST /login", log_in)
  })
}

// server/members limits the rate of these two itself.
fn join(_: Anyone<NoLimit>, request: Request) -> Response {
  members.sign_up_by_name(request, database)
}

fn log_in(_: Anyone<NoLimit>, request: Request) -> Response {
  members.log_in_by_name(request, database)
}

fn log_out(caller: SignedIn<Text>, request: Request) -> Response {
  members.log_out(request, caller, database)
}

fn list(_: Staff<Text>, wanted: paging.Wanted) -> Page<members.Member> {
  page = database.members().list(wanted.from, wanted.limit)
  Page { items: page.items, next: page.next }
}
