// Signing up, logging in and logging out. An account can't be deleted, since its names and releases
// would be left with no owner.
import server/account
import server/http { Anyone, NoLimit, Request, Response, SignedIn }
import server/members
import server/saved_state
import server/verbs { Verbs }
import ./invitations
import ./state { database }

pub fn add_routes(edit router: http.Router<Text>) {
  router.write("POST /logout", log_out)

  // These hash a password, so they get a longer time limit.
  router.with(members.slow, group => {
    group.write("POST /join", join)
    group.write("POST /login", log_in)
  })
}

// server/members limits these two itself.
fn join(_: Anyone<NoLimit>, request: Request) -> Response {
  // A field that can't be read is no invitation, and no reason to refuse an open join.
  sent = account.text_if_sent(request, "invitation") catch _ { none }
  offered = sent.map(invitation => invitations.hash_of(invitation))

  // This is checked first too, so that the uninvited can't have a password hashed or try names.
  invitations.check_may_join(database.state(), offered)
  login = members.login_in(request, "name")
  members.sign_up_and_log_in(
    request,
    login,
    database,
    (saved_state.Draft { state, .. }, member) => {
      invitations.admit(edit state, offered)
      member.to_member().to_response()
    },
  )
}

fn log_in(_: Anyone<NoLimit>, request: Request) -> Response {
  members.log_in_by_name(request, database)
}

fn log_out(caller: SignedIn<Text>, request: Request) -> Response {
  members.log_out(request, caller, database)
}
