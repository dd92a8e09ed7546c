// These tests run the real server on a simulated network, disk and clock.
import server/access_test { Customer }
import server/request_search
import server/scenarios { TestClient, anonymous, move_clock, wait }
import server/two_worlds
import ./disputes { Dispute, notice_period, open_dispute, quiet_period }
import ./model_scene
import ./scenes { Cast, Person, gather_cast, log_in, path_of, sign_up, with_server }

with scenarios

// two_worlds doesn't find the arguments for canceling by itself.
fn try_to_meddle(outsiders: [TestClient], request_path: Str) {
  for outsider in outsiders {
    for action in ["reply", "cancel"] { _ = outsider.post("{request_path}/{action}", `{}`) }
  }
}

// Nor does it find those for a hand-over.
fn try_handovers(outsider: Person, other: Person) {
  other.obtain("gift")
  expect outsider.accept(other.make_offer(outsider, ["gift"])) == "200 transferred"

  _ = outsider.offer(other, ["left-pad"])
  expect outsider.cancel_offer(outsider.make_offer(other, ["gift"])) == "200 canceled"
}

test "others can't tell that a publisher was refused a name" {
  two_worlds.run(with_server, worlds => {
    Cast { ann, bo, cyd, .. } = gather_cast()
    ann.obtain("left-pad")
    cyd.obtain("chalk")
    outsiders = [ann.client, cyd.client, anonymous()]
    refused = worlds.secretly(bo.client, outsiders, () => bo.ask("pad-left"))
    try_to_meddle(outsiders, "/requests/{refused.text_at("id")}")
    try_handovers(cyd, bo)
    worlds.also_get(["/requests?limit=1"])
  })
}

test "others can't tell who asked for a name that's under notice" {
  two_worlds.run(with_server, worlds => {
    Cast { team, ann, bo, cyd } = gather_cast()
    team.set_periods(notice: notice_period, quiet: quiet_period)
    ann.obtain("left-pad")
    move_clock(quiet_period)
    di = sign_up("di")
    outsiders = [di.client, anonymous()]
    pending = worlds.secretly_either(
      ann.client,
      outsiders,
      () => bo.ask("left-pad"),
      () => cyd.ask("left-pad"),
    )
    try_to_meddle(outsiders, "/requests/{pending.text_at("id")}")
    try_handovers(di, bo)
  })
}

test "others can't tell what an owner replied" {
  set_time_limit(120s)
  two_worlds.run(with_server, worlds => {
    Dispute { ann, cyd, anns_key, path, .. } = open_dispute(gather_cast())
    outsiders = [cyd.client, anns_key.client, anonymous()]
    _ = worlds.secretly_either(
      ann.client,
      outsiders,
      () => ann.client.post("{path}/reply", `{"message":"I was in hospital."}`),
      () => ann.client.post("{path}/reply", `{}`),
    )
    try_to_meddle(outsiders, path)
    try_handovers(cyd, ann)
  })
}

test "others can't tell that a publisher has made an offer" {
  two_worlds.run(with_server, worlds => {
    Cast { ann, bo, cyd, .. } = gather_cast()
    granted = ann.ask("left-pad")
    outsiders = [cyd.client, anonymous()]
    offered = worlds.secretly(ann.client, outsiders, () => ann.offer(bo, ["left-pad"]))
    _ = cyd.accept(offered.text_at("id"))
    _ = cyd.cancel_offer(offered.text_at("id"))
    try_to_meddle(outsiders, path_of(granted))
    try_handovers(cyd, bo)
  })
}

test "others can't tell that a publisher has a key" {
  two_worlds.run(with_server, worlds => {
    Cast { ann, bo, .. } = gather_cast()
    granted = ann.ask("left-pad")
    outsiders = [bo.client, anonymous()]
    _ = worlds.secretly(ann.client, outsiders, () => ann.ask_for_key(["left-pad"]))
    try_to_meddle(outsiders, "/requests/{granted.text_at("id")}")
    try_handovers(bo, ann)
  })
}

test "every route agrees with a plain model, over years" (seed: u64) {
  set_time_limit(120s)
  with_server(() => model_scene.play(seed))
}

test "versions are used up as in a plain model, as look-alikes change hands" (seed: u64) {
  set_time_limit(120s)
  with_server(() => model_scene.play_transfers(seed))
}

test "offers turn out as in a plain model, among notices, releases and prefixes" (seed: u64) {
  set_time_limit(120s)
  with_server(() => model_scene.play_handovers(seed))
}

test "names are given up as in a plain model, among notices, releases and offers" (seed: u64) {
  set_time_limit(120s)
  with_server(() => model_scene.play_give_ups(seed))
}

// Leaves a transfer pending, with periods so short that the search can reach its end.
fn set_up_publisher(name: Str) -> Customer {
  (team, publisher, rival) = (log_in("policy"), sign_up(name), sign_up("{name}-rival"))
  team.set_periods(notice: 1m, quiet: 2s)
  for suffix in ["tools", "old", "0ld", "idle", "typo"] { _ = publisher.ask("{name}-{suffix}") }
  _ = publisher.give_up("{name}-typo")
  _ = publisher.reserve("{name}-labs")
  _ = team.place(publisher, name)
  _ = team.report("{name}-tools", 3)
  key = publisher.new_key(["{name}-tools", "{name}-old"])
  _ = key.publish("{name}-tools", "1.0.0")
  _ = publisher.offer(rival, ["{name}-old", "{name}-0ld", "{name}-tools"], ["{name}-labs"])

  wait(3s)
  answered = rival.ask("{name}-idle").text_at("id")
  _ = publisher.client.post("/requests/{answered}/reply", `{"message":"Mine."}`)
  _ = rival.ask("{name}-old")
  Customer { people: [publisher.client, rival.client, key.client], staff: [team.client] }
}

// This sends thousands of generated requests, and fails if one breaks a rule in rules.stet, causes
// a panic or gets a 500.
test "no sequence of requests breaks a rule" (seed: request_search.Seed) {
  set_time_limit(120s)
  request_search.run(with_server, seed, set_up_publisher)
}

// The parties to a transfer rightly see each other, so no more names may go dormant after this.
fn set_up_rivals(name: Str) -> Customer {
  (team, publisher, rival) = (log_in("policy"), sign_up(name), sign_up("{name}-rival"))
  expect team.patch_policy(`{"quiet_seconds":1}`).status() == 200
  for suffix in ["tools", "old", "idle"] { publisher.obtain("{name}-{suffix}") }
  _ = publisher.new_key(["{name}-tools"])
  publisher.obtain("{name}-spare")
  expect publisher.give_up("{name}-spare") == "204"
  publisher.obtain("{name}-spare")

  wait(2s)
  _ = publisher.client.post("/requests/{rival.ask("{name}-idle").text_at("id")}/reply", `{}`)
  _ = rival.client.post("/requests/{rival.ask("{name}-tools").text_at("id")}/cancel", "")
  _ = rival.ask("{name}-old")
  expect team.patch_policy(`{"quiet_seconds":31536000}`).status() == 200
  (names, prefixes) = (["{name}-idle", "{name}-tools"], ["{name}-labs", "{name}-works"])
  for prefix in prefixes { publisher.obtain_prefix(prefix) }
  expect publisher.offer(rival, names, prefixes).status() == 201
  Customer {
    people: [publisher.client, rival.client],
    staff: [team.client],
    staff_only: [
      "PATCH /policy", "/policy/requests", "/downloads/:day", "/publishers/:id/organization",
      "/invitations", "/policy/handovers",
    ],
  }
}

test "each route keeps publishers apart" {
  set_time_limit(5m)
  access_test.run(with_server, set_up_rivals, [
    :shared("GET /names/*"),
    :shared("GET /publishers/*"),
    :shared("GET /prefixes"),
    :shared_input("POST /handovers", "to"),  // Anyone may be offered a name.
    // This test can't make these work by itself. The model tries them as the wrong publisher.
    :untested("POST /names/:name/releases"),
    :untested("DELETE /prefixes/:name"),
    :untested("GET /notices"),
  ])
}
