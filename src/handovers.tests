// These tests run hand-overs through the real server, on a simulated network, disk and clock.
import json
import server/scenarios { anonymous, power_loss, start, wait }
import ./main
import ./scenes { Person, log_in, owner_of, sign_up, time_until }

with scenarios

data Cast { team: Person, ann: Person, bo: Person, cyd: Person }

fn with_cast(scene: fn(Cast)) {
  settings = ["ADMIN_NAME=policy", "ADMIN_PASSWORD=policy password"]
  scenarios.run(main.main, settings: settings, () => {
    scene(Cast {
      team: log_in("policy"),
      ann: sign_up("ann"),
      bo: sign_up("bo"),
      cyd: sign_up("cyd"),
    })
  })
}

// Sums up a reply, as in "200 canceled" or "403 not_yours".
fn summary(reply: scenarios.Reply) -> Text {
  "{reply.status()} {reply.text_at(if reply.status() < 400 { "outcome" } else { "error" })}"
}

// Makes an offer that has to be taken, and returns its id.
fn Person.make_offer(self, to: Person, names: [Text], prefixes: [Text] = []) -> Text {
  reply = @offer(to, names, prefixes)
  expect summary(reply) == "201 pending"
  reply.text_at("id")
}

fn Person.see(self, id: Str) -> Text { summary(@client.get("/handovers/{id}")) }

fn Person.listed(self, path: Str = "/handovers") -> List<Text> {
  json.parse(@client.get(path).body).at("items").items().map(item => item.at("id").text())
}

test "an offer changes nothing else, and only its parties and the team see it" {
  with_cast((Cast { team, ann, bo, cyd }) => {
    ann.obtain("left-pad")
    expect ann.reserve("acme").text_at("outcome") == "granted"
    made = ann.offer(bo, ["left-pad"], ["acme"])
    id = made.text_at("id")
    expect summary(made) == "201 pending"
    expect made.text_at("from") == ann.id and made.text_at("to") == bo.id
    expect made.json_at("names") == `["left-pad"]` and made.json_at("prefixes") == `["acme"]`
    expect time_until(made.text_at("expires")) - time_until(made.text_at("made_at")) == 24h * 30

    power_loss()
    start([])
    expect owner_of("left-pad") == ann.id
    for viewer in [ann, bo, team] {
      expect viewer.client.get("/handovers/{id}").body == made.body
    }

    expect ann.listed() == [id] and bo.listed() == [id]
    expect cyd.see(id) == "404 not_found" and cyd.listed().is_empty() and team.listed().is_empty()
    expect ann.client.get("/policy/handovers").status() == 403
    expect anonymous().get("/handovers/{id}").status() == 401
  })
}

test "offers are paged newest first, whether they were made or received" {
  with_cast((Cast { team, ann, bo, cyd }) => {
    for person in [ann, bo, cyd] { person.obtain("{person.name}-tool") }
    made = ann.make_offer(bo, ["ann-tool"])
    others = bo.make_offer(cyd, ["bo-tool"])
    received = cyd.make_offer(ann, ["cyd-tool"])

    page = ann.client.get("/handovers?limit=1")
    expect page.int_at("items.size") == 1 and page.text_at("items.0.id") == received
    expect ann.listed("/handovers?from={page.text_at("next")}") == [made]
    expect team.listed("/policy/handovers") == [received, others, made]
  })
}

test "an offer is refused if it's malformed, or isn't the caller's to make" {
  with_cast((Cast { team, ann, bo, cyd }) => {
    ann.obtain("tool")
    cyd.obtain("other")
    expect cyd.reserve("acme").text_at("outcome") == "granted"
    many = List.filled_by(200, i => "name{i}")
    expect ann.offer(bo, []).status() == 400
    expect ann.offer(bo, ["tool", "tool"]).status() == 400
    expect ann.offer(bo, ["tool"], ["acme", "acme"]).status() == 400
    expect ann.offer(bo, many + ["tool"]).status() == 400
    expect ann.offer(bo, many, ["acme"]).status() == 400
    expect ann.offer(bo, ["Tool"]).status() == 400
    expect ann.offer(ann, ["tool"]).status() == 400

    expect summary(Person { ..ann, name: "not ann" }.offer(bo, ["tool"])) == "403 bad_password"
    expect summary(ann.offer(bo, ["tool", "other"])) == "403 not_yours"
    expect summary(ann.offer(bo, ["tool"], ["acme"])) == "403 not_yours"
    expect ann.offer(bo, many).status() == 404
    expect ann.offer(bo, [], ["tool"]).status() == 404

    key = ann.new_key(["tool"])
    for id in ["nobody", "", "key:{key.id}", "a".repeat(60_000)] {
      expect ann.offer(Person { ..bo, id }, ["tool"]).status() == 404
    }

    expect Person { ..ann, client: key.client }.offer(bo, ["tool"]).status() == 401
    body = json.object().put("to", bo.id).put("names", ["tool"])
    expect ann.client.post("/handovers", body.finish()).status() == 400
    expect team.listed("/policy/handovers").is_empty()

    expect ann.client.post("/handovers", body.put("password", "ann password").finish())
        .json_at("prefixes")
      == "[]"
  })
}

test "a name or a prefix is in one pending offer at a time" {
  with_cast((Cast { team, ann, bo, cyd }) => {
    for person in [ann, bo, cyd] { expect team.place(person, "ours") == 204 }
    for name in ["acme", "tool"] { ann.obtain(name) }
    expect ann.reserve("acme").text_at("outcome") == "granted"
    _ = ann.make_offer(bo, ["acme"])
    expect summary(ann.offer(cyd, ["tool", "acme"])) == "409 already_offered"
    expect summary(bo.offer(cyd, ["acme"])) == "403 not_yours"

    _ = ann.make_offer(cyd, [], ["acme"])
    expect summary(ann.offer(cyd, ["tool"], ["acme"])) == "409 already_offered"
  })
}
