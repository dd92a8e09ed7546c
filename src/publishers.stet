// The routes that show a publisher, and by which the policy team says which ones are related.
import error
import json { Json }
import server/http { Anyone, Response, Staff }
import server/verbs { Verbs }
import ./access
import ./organizations
import ./spelling { Name }
import ./state { database }

pub fn add_routes(edit router: http.Router<Text>) {
  router.read("GET /publishers/:id", show)
  router.write("PUT /publishers/:id/organization", join_organization)
  router.write("DELETE /publishers/:id/organization", leave_organization)
}

data PublisherView is Json { id: Text, name: Text, organization: Text? }

fn show(_: Anyone, id: Str) -> PublisherView {
  member = error.found(database.members().get(id))
  PublisherView { id, name: member.name, organization: database.state().organizations.get(id) }
}

data Organization is Json { name: Name }

fn join_organization(
  staff: Staff<Text>,
  call: http.Request,
  id: Str,
  joined: Organization,
) -> Response {
  set_organization(staff, call, id, joined.name)
}

fn leave_organization(staff: Staff<Text>, call: http.Request, id: Str) -> Response {
  set_organization(staff, call, id, none)
}

fn set_organization(
  staff: Staff<Text>,
  call: http.Request,
  id: Str,
  organization: Text?,
) -> Response {
  database.write(call, staff, (state, tx) => {
    access.check_policy_team(tx)
    _ = error.found(tx.members.get(id))
    if not organizations.place(edit state, id, organization) {
      fail error.conflict(
        "They share a spelling or a prefix with others in their organization.",
        code: "shares_spelling",
      )
    }

    http.empty(204)
  })
}
