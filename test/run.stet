// Runs the built server, with real sockets, files and time, on the largest inputs that its limits
// allow. That's a full quota of the longest names, in the largest groups of look-alikes.
import exec
import json { Json }
import settings
import tasks
import time
import web

const most_names = 2_000
const password = "a long password"

// Starts the server, and waits until it says that it's ready.
pub fn start() -> exec.Child {
  program = settings.program("PROGRAM") else panic("PROGRAM isn't set")
  options = exec.Start {
    output: :pipe,
    error: :inherit,
    settings: [
      exec.EnvVar { name: "ADMIN_NAME", value: "policy" },
      exec.EnvVar { name: "ADMIN_PASSWORD", value: password },
    ],
    overrides: exec.any_environment(),
  }

  :started(server) = exec.start(program, options) else panic("the server didn't start")
  if Exec.stream(server, :output)?.next() is none { panic("the server didn't start") }
  server
}

pub fn send(client: web.Client, method: Str, path: Url, body: Str) -> json.Doc {
  response = client.request(path, web.Request { method, body: :bytes("application/json", body) })
  json.parse(if response.body.is_empty() { "null" } else { response.body })
}

data Session is Json { id: Text, token: Text }
data NameCount is Json { name: Text, count: Int }
pub data Person { id: Text, client: web.Client }

pub fn enter(path: Url, name: Str, invitation: Str = "") -> Person {
  url = settings.url("URL") else panic("URL isn't set")
  var client = web.Client { site: web.site(url) }
  session = client.post_json<Session>(
    path,
    json.object()
      .put("name", name)
      .put("password", password)
      .put("invitation", invitation)
      .finish(),
  )
  client.auth = web.bearer_from_secret(copy session.token, url)
  Person { id: session.id, client }
}

// Returns the request's id.
pub fn Person.ask(self, kind: Str, name: Str, expected: Str) -> Text {
  reply =
    send(@client, "POST", "/requests", json.object().put("kind", kind).put("name", name).finish())
  if reply.at("outcome").text() != expected { panic("a request had the wrong outcome") }
  reply.at("id").text()
}

data Key { id: Text, client: web.Client }

fn Person.new_key(self, names: [Text]) -> Key {
  wanted = json.object().put("label", "a".repeat(200)).put("names", names).put("password", password)
  key = send(@client, "POST", "/keys", wanted.finish())
  url = settings.url("URL") else panic("URL isn't set")
  auth = web.bearer_from_secret(key.at("key").text(), url)
  Key { id: key.at("id").text(), client: web.Client { site: web.site(url), auth } }
}

fn Key.publish(self, name: Str, letter: Str) {
  release = json.object().put("version", "1.0.0-" + letter.repeat(122)).finish()
  _ = send(@client, "POST", "/names/{name}/releases", release)
}

fn offer_to(to: Person, names: [Text], prefixes: [Text]) -> Text {
  offer = json.object().put("to", to.id).put("names", names).put("prefixes", prefixes)
  offer.put("password", password).finish()
}

// Returns the offer's id.
fn Person.offer(self, to: Person, names: [Text], prefixes: [Text] = []) -> Text {
  send(@client, "POST", "/handovers", offer_to(to, names, prefixes)).at("id").text()
}

fn Person.is_blocked(self, to: Person, names: [Text]) -> Bool {
  call = web.Request { method: "POST", body: :bytes("application/json", offer_to(to, names, [])) }
  @client.send("/handovers", call) is :response(response)
    and json.parse(response.body).at("error").opt_text() == "blocked"
}

fn Person.accept(self, id: Str) {
  reply = send(@client, "POST", "/handovers/{id}/accept", "")
  if reply.at("outcome").text() != "transferred" { panic("an offer wasn't accepted") }
}

// Each hundred names are look-alikes, and have one of these letters to themselves.
const group_letters = "abcefghjknpqrtuvxyz2"

// Fifty words have the most stems. The separators spell `number` in base 3.
pub fn fifty_word_name(number: Int) -> Text {
  var name = "", left = number
  name.push(group_letters[number / 100])
  for at in 0..50 {
    if at > 0 {
      name.add(["-", "_", "."][left % 3])
      left /= 3
    }

    name.add(["m", "w", "d"][at % 3])
  }

  name
}

// Four words have the most spellings. Here it's look-alike characters that spell `number`.
fn four_word_name(number: Int) -> Text {
  var name = number.to_radix(3, 7).replace("0", "i").replace("2", "l")
  name.push(group_letters[number / 100])
  name + ["m".repeat(23), "w".repeat(22), "d".repeat(22), "mw".repeat(11)].join("-")
}

// `names` are Ann's, in groups of a hundred, and the last group has fifty words.
fn hand_over(team: Person, ann: Person, bo: Person, names: [Text]) {
  _ = send(team.client, "PATCH", "/policy", `{"notice_seconds":3600}`)

  // The first offer has whole groups, whose names have releases and the most keys.
  for _ in 1..100 { _ = ann.new_key(names[..200]) }
  key = ann.new_key(names[..200])
  for name in names[..200] { key.publish(name, "c") }
  _ = send(bo.client, "POST", "/handovers/{ann.offer(bo, names[..200])}/cancel", "")
  bo.accept(ann.offer(bo, names[..200]))

  // The second has a few of each group, and the most prefixes. It lifts a notice from every name.
  groups = names[200..].chunks(100).list()
  spread = groups.flat_map(group => copy group[..10]) + names.last_items(10)
  for group in groups { _ = bo.ask("single", group[0], "pending") }
  if not ann.is_blocked(bo, spread) { panic("an offer left strangers with look-alikes") }

  for prefix in names.last_items(20) { _ = ann.ask("prefix", prefix, "granted") }
  _ = send(team.client, "PUT", "/publishers/{bo.id}/organization", `{"name":"two"}`)
  bo.accept(ann.offer(bo, spread, names.last_items(20)))
  _ = bo.client.get("/handovers?limit=200")
  _ = team.client.get("/policy/handovers?limit=200")
}

// `names` are Bo's. The first gets the most keys, and is given up while it's in the largest offer.
fn give_up(ann: Person, bo: Person, names: [Text]) {
  for _ in 2..100 { _ = bo.new_key(names[..1]) }
  bo.new_key(names[..1]).publish(names[0], "d")
  offer = bo.offer(ann, names)

  confirmation = json.object().put("password", password).finish()
  _ = send(bo.client, "POST", "/names/{names[0]}/give-up", confirmation)
  if json.parse(bo.client.get("/handovers/{offer}").body).at("outcome").text() != "canceled" {
    panic("an offer outlasted its name")
  }

  _ = ann.ask("single", names[0], "granted")
}

// `names` are Ann's hundred look-alikes of fifty words, and Bo is a stranger.
fn shield(ann: Person, bo: Person, names: [Text]) {
  for prefix in names[..20] { _ = ann.ask("prefix", prefix, "granted") }
  refused = json.parse(bo.client.get("/requests/{bo.ask("single", names[0], "refused")}").body)
  if not refused.at("reasons").items().all(reason => reason.at("code").text() == "reserved") {
    panic("a prefix's reasons didn't come first")
  }

  for prefix in names[..20] { _ = send(ann.client, "DELETE", "/prefixes/{prefix}", "") }
}

fn main() {
  var server = start()
  (team, ann) = (enter("/login", "policy"), enter("/join", "ann"))
  _ = send(team.client, "PATCH", "/policy", `{"quiet_seconds":1,"open_to_join":false}`)
  bo = enter("/join", "bo", send(team.client, "POST", "/invitations", "").at("invitation").text())

  names = List.filled_by(most_names, number => {
    if number < most_names - 100 { four_word_name(number) } else { fifty_word_name(number) }
  })

  for name in names { _ = ann.ask("single", name, "granted") }
  _ = ann.ask("single", "extra", "refused")
  _ = bo.ask("single", names[0].replace("-", "_"), "refused")

  for prefix in names.last_items(20) { _ = ann.ask("prefix", prefix, "granted") }
  _ = send(team.client, "PUT", "/publishers/{ann.id}/organization", `{"name":"one"}`)
  _ = send(team.client, "PUT", "/publishers/{ann.id}/organization", `{"name":"two"}`)
  for prefix in names.last_items(20) { _ = send(ann.client, "DELETE", "/prefixes/{prefix}", "") }

  counts = names[..1_000].map(name => NameCount { name, count: 0 })
  report = json.object().put("counts", counts).finish()
  for days_ago in 0..89 {
    _ = send(team.client, "PUT", "/downloads/{time.date(Clock.now() - 24h * days_ago)}", report)
  }

  _ = ann.client.get("/publishers/{ann.id}/names?limit=200")

  anns_key = ann.new_key(names[..200])
  for name in names[..100] { anns_key.publish(name, "a") }
  _ = send(ann.client, "DELETE", "/keys/{anns_key.id}", "")

  _ = tasks.sleep(1100ms)
  stopped = bo.ask("single", names[0], "pending")
  _ = ann.client.get("/notices")
  _ = send(
    ann.client,
    "POST",
    "/requests/{stopped}/reply",
    json.object().put("message", "a".repeat(2_000)).finish(),
  )

  _ = tasks.sleep(1100ms)
  _ = send(bo.client, "POST", "/requests/{bo.ask("single", names[0], "pending")}/cancel", "")

  // This reply is to the first request, and stops the latest.
  _ = bo.ask("single", names[0], "pending")
  _ = send(ann.client, "POST", "/requests/{stopped}/reply", `{}`)
  _ = tasks.sleep(1100ms)

  shield(ann, bo, names.last_items(100))

  // The last transfer's notice ends while the server is down.
  _ = send(team.client, "PATCH", "/policy", `{"notice_seconds":2}`)
  last = bo.ask("single", names[0], "pending")
  _ = exec.stop(server, :kill, 0s)
  _ = tasks.sleep(2s)
  restarted = Clock.now()
  server = start()
  ends = json.parse(bo.client.get("/requests/{last}").body).at("transfer").at("notice_ends").text()
  if not (time.parse(ends) is some(end) and end > restarted) { panic("the notice wasn't extended") }

  deadline = Clock.monotonic() + 30s
  while json.parse(bo.client.get("/names/{names[0]}").body).at("owner").text() != bo.id {
    if Clock.monotonic() > deadline { panic("the name wasn't transferred") }
    _ = tasks.sleep(200ms)
  }

  // This is compared with the releases of a hundred lost look-alikes.
  bo.new_key(names[..1]).publish(names[0], "b")

  hand_over(team, ann, bo, names[100..])
  give_up(ann, bo, names[100..300])

  if exec.stop(server, :term, 10s) is not :exited(0) { panic("the server didn't stop cleanly") }
}
