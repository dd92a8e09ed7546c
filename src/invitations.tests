// These tests join the real server, with and without invitations.
import json
import tasks
import server/scenarios { Reply, anonymous, power_loss, start }
import ./scenes { Person, log_in, sign_up, summary, with_server }

with scenarios

fn Person.set_open_to_join(self, is_open: Bool) {
  reply = @patch_policy(json.object().put("open_to_join", is_open).finish())
  expect reply.status() == 200 and reply.json_at("open_to_join") == "{is_open}"
}

fn Person.invite(self) -> Text {
  reply = @client.post("/invitations", "")
  expect reply.status() == 201
  reply.text_at("invitation")
}

fn join(name: Str, invitation: Str) -> Reply {
  body = json.object().put("name", name).put("password", "{name} password")
  anonymous().post("/join", body.put("invitation", invitation).finish())
}

const uninvited = "403 invitation_needed"

test "while joining is closed, an invitation from the policy team admits one publisher" {
  with_server(() => {
    (team, ann) = (log_in("policy"), sign_up("ann"))
    expect ann.client.post("/invitations", "").status() == 403
    expect ann.patch_policy(`{"open_to_join":false}`).status() == 403

    team.set_open_to_join(false)
    without = anonymous().post("/join", `{"name":"bo","password":"bo password"}`)
    expect summary(without) == uninvited
    expect summary(join(each("bo", "ann", ""), "made up")) == uninvited

    invitation = team.invite()
    expect summary(join("ann", invitation)) == "409 taken"
    power_loss()
    start(["ADMIN_NAME=colleague", "ADMIN_PASSWORD=colleague password"])
    expect summary(join("bo", invitation)) == "200"
    expect summary(join("cyd", invitation)) == uninvited

    log_in("ann").obtain("pad")
    log_in("bo").obtain("chalk")
    expect log_in("colleague").invite() != invitation
    expect scenarios.count_writes_containing(invitation) == 0
  })
}

test "while joining is open, an invitation is ignored" {
  with_server(() => {
    team = log_in("policy")
    invitation = team.invite()
    expect summary(join("ann", invitation)) == "200" and summary(join("bo", "made up")) == "200"
    odd = `{"name":"cyd","password":"cyd password","invitation":[1]}`
    expect anonymous().post("/join", odd).status() == 200

    team.set_open_to_join(false)
    expect anonymous().post("/join", odd).status() == 403
    by_form = "name=di&password=di+password&invitation={invitation}"
    expect anonymous().post("/join", by_form, :form).status() == 200

    team.set_open_to_join(true)
    expect summary(join("ed", invitation)) == "200"
  })
}

test "when several use an invitation at once, just one joins" {
  with_server(() => {
    team = log_in("policy")
    team.set_open_to_join(false)
    invitation = team.invite()
    results =
      simulate(only: [], () => tasks.map_index(3, i => summary(join("guest{i}", invitation))))
    expect results.sorted() == ["200", uninvited, uninvited]
  })
}

test "whatever fails, an invitation is used up just if its publisher was added" {
  set_time_limit(120s)
  with_server(() => {
    team = log_in("policy")
    team.set_open_to_join(false)
    invitation = team.invite()
    sent = simulate(() => join("ann", invitation))
    power_loss()
    start([])

    was_saved = anonymous().post("/login", "name=ann&password=ann+password", :form).status() == 200
    expect was_saved or sent.end is not :status(200)
    expect summary(join("bo", invitation)) == if was_saved { uninvited } else { "200" }
  })
}
