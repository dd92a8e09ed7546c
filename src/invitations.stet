// Who may join. While the policy team has closed joining, each new publisher needs an invitation.
import error
import sha256
import server/auth
import server/http { Response, Staff }
import server/verbs { Verbs }
import ./access
import ./state { InvitationHash, State, database }

pub fn add_routes(edit router: http.Router<Text>) { router.write("POST /invitations", create) }

fn create(staff: Staff<Text>, call: http.Request) -> Response {
  database.write(call, staff, (state, tx) => {
    access.check_policy_team(tx)
    invitation = auth.new_token()
    state.invitations.insert(invitation.hash, tx.now)
    http.json_with_token(201, "invitation", invitation)
  })
}

pub fn hash_of(invitation: Str) -> InvitationHash { sha256.sha256(invitation) }

pub fn check_may_join(state: State, offered: InvitationHash?) {
  if not state.policy.open_to_join and not (offered is some(hash) and state.invitations.has(hash)) {
    fail error.forbidden("Joining needs an unused invitation.", code: "invitation_needed")
  }
}

// This has to be in the change that adds the publisher, so that both are saved or neither is.
pub fn admit(edit state: State, offered: InvitationHash?) {
  spec is_open = (old state).policy.open_to_join
  claim succeeds
    == (is_open or (offered is some(hash) and (old state).invitations.row(hash) is not none))
  claim every hash: InvitationHash {
    state.invitations.row(hash)
      == if not is_open and offered == hash { none } else { (old state).invitations.row(hash) }
  }

  check_may_join(state, offered)
  if not state.policy.open_to_join and offered is some(hash) { state.invitations.remove(hash) }
}
