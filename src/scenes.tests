// Helpers for the tests that run the real server on a simulated network, disk and clock.
import json
import time
import server/scenarios { Reply, TestClient, anonymous, as_user }
import ./main

pub data Person { name: Text, id: Text, client: TestClient }

fn enter(path: Str, name: Str) -> Person {
  reply = anonymous().post(path, "name={name}&password={name}+password", :form)
  Person { name, id: reply.text_at("id"), client: as_user(name).with_login(reply) }
}

pub fn sign_up(name: Str) -> Person { enter("/join", name) }

pub fn log_in(name: Str) -> Person { enter("/login", name) }

pub data Cast { team: Person, ann: Person, bo: Person, cyd: Person }

pub fn gather_cast() -> Cast {
  Cast { team: log_in("policy"), ann: sign_up("ann"), bo: sign_up("bo"), cyd: sign_up("cyd") }
}

pub const team_settings: List<Text> = ["ADMIN_NAME=policy", "ADMIN_PASSWORD=policy password"]

// Most scenes use `with_cast`. This is for those that decide for themselves who joins.
pub fn with_server(scene: fn()) { scenarios.run(main.main, settings: team_settings, scene) }

pub fn with_cast(scene: fn(Cast)) { with_server(() => scene(gather_cast())) }

pub fn Person.ask(self, name: Str) -> Reply {
  @client.post("/requests", json.object().put("name", name).finish())
}

pub fn Person.reserve(self, prefix: Str) -> Reply {
  @client.post("/requests", json.object().put("kind", "prefix").put("name", prefix).finish())
}

// Sums up a request, as in "granted" or "refused, look_alike left-pad".
pub fn verdict(reply: Reply) -> Text { reply.text_at("outcome") + reasons_in(reply) }

fn reasons_in(reply: Reply) -> Text {
  var text = ""
  for i in 0..reply.int_at("reasons.size") {
    text.add(", " + reply.text_at("reasons.{i}.code") + " " + reply.text_at("reasons.{i}.name"))
  }

  text
}

// Sums up any other reply, as in "204", "200 canceled", "403 not_yours" or
// "409 blocked, reserved acme".
pub fn summary(reply: Reply) -> Text {
  status = reply.status()
  if status < 400 and not reply.body.contains(`"outcome":`) { return "{status}" }

  word = reply.text_at(if status < 400 { "outcome" } else { "error" })
  "{status} {word}" + if word == "blocked" { reasons_in(reply) } else { "" }
}

pub fn path_of(request: Reply) -> Text { "/requests/{request.text_at("id")}" }

pub fn Person.obtain(self, name: Str) { expect verdict(@ask(name)) == "granted" }

pub fn Person.obtain_prefix(self, prefix: Str) { expect verdict(@reserve(prefix)) == "granted" }

pub fn owner_of(name: Str) -> Text { anonymous().get("/names/{name}").text_at("owner") }

pub fn is_under_notice(name: Str) -> Bool {
  anonymous().get("/names/{name}").contains("notice_ends")
}

// Puts `publisher` in an organization, and returns the status.
pub fn Person.place(self, publisher: Person, organization: Str) -> Int {
  body = json.object().put("name", organization).finish()
  @client.put("/publishers/{publisher.id}/organization", body).status()
}

pub fn Person.ask_for_key(self, names: List<Text>) -> Reply {
  body = json.object().put("label", @name).put("names", names).put("password", "{@name} password")
  @client.post("/keys", body.finish())
}

pub data PublishingKey { id: Text, client: TestClient }

pub fn Person.new_key(self, names: List<Text>) -> PublishingKey {
  reply = @ask_for_key(names)
  PublishingKey {
    id: reply.text_at("id"),
    client: as_user("{@name}'s key").with_login(reply, "key"),
  }
}

// Returns the status.
pub fn PublishingKey.publish(self, name: Str, version: Str) -> Int {
  @client.post("/names/{name}/releases", json.object().put("version", version).finish()).status()
}

pub fn Person.offer(self, to: Person, names: [Text], prefixes: [Text] = []) -> Reply {
  body = json.object().put("to", to.id).put("names", names).put("prefixes", prefixes)
  @client.post("/handovers", body.put("password", "{@name} password").finish())
}

// Makes an offer that has to be taken, and returns its id.
pub fn Person.make_offer(self, to: Person, names: [Text], prefixes: [Text] = []) -> Text {
  reply = @offer(to, names, prefixes)
  expect summary(reply) == "201 pending"
  reply.text_at("id")
}

pub fn Person.see_offer(self, id: Str) -> Text { summary(@client.get("/handovers/{id}")) }

pub fn Person.accept(self, id: Str) -> Text { summary(@client.post("/handovers/{id}/accept", "")) }

pub fn Person.cancel_offer(self, id: Str) -> Text {
  summary(@client.post("/handovers/{id}/cancel", ""))
}

pub fn Person.give_up(self, name: Str) -> Text {
  body = json.object().put("password", "{@name} password").finish()
  summary(@client.post("/names/{name}/give-up", body))
}

pub fn Person.patch_policy(self, changes: Str) -> Reply { @client.patch("/policy", changes) }

pub fn Person.set_periods(self, notice: Duration, quiet: Duration = 1s) {
  body = json.object().put("notice_seconds", notice.seconds()).put("quiet_seconds", quiet.seconds())
  expect @patch_policy(body.finish()).status() == 200
}

// Reports a name's downloads for a day that's `days_ago`, and returns the status.
pub fn Person.report(self, name: Str, count: Int, days_ago: Int = 0) -> Int {
  date = time.date(Clock.now() - 24h * days_ago)
  entry = json.object().put("name", name).put("count", count).finish()
  @client.put("/downloads/{date}", `{"counts":[` + entry + "]}").status()
}

// Reports no downloads of these names, for each of the days from `first` days ago to `last`.
pub fn Person.report_idle(self, names: [Text], first: Int = 89, last: Int = 0) {
  entries = names.map(name => json.object().put("name", name).put("count", 0).finish())
  for days_ago in last..=first {
    date = time.date(Clock.now() - 24h * days_ago)
    expect @client.put("/downloads/{date}", `{"counts":[` + entries.join(",") + "]}").status()
      == 204
  }
}

pub fn time_until(moment: Str) -> Duration {
  (time.parse(moment) else panic("that isn't a time")) - Clock.now()
}
