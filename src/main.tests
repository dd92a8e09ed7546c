// These tests search every route of the real server at once. Each subject's own tests are beside
// its code, and scenes.tests has the helpers that they share.
import server/access_test { Customer }
import server/request_search
import server/scenarios { wait }
import ./scenes { log_in, sign_up, with_server }

with scenarios

// Leaves a transfer pending, with periods so short that the search can reach its end.
fn set_up_publisher(name: Str) -> Customer {
  (team, publisher, rival) = (log_in("policy"), sign_up(name), sign_up("{name}-rival"))
  team.set_periods(notice: 1m, quiet: 2s)
  for suffix in ["tools", "old", "0ld", "idle", "typo"] { _ = publisher.ask("{name}-{suffix}") }
  _ = publisher.give_up("{name}-typo")
  _ = publisher.reserve("{name}-labs")
  _ = team.place(publisher, name)
  _ = team.report("{name}-tools", 3)
  key = publisher.new_key(["{name}-tools", "{name}-old"])
  _ = key.publish("{name}-tools", "1.0.0")
  _ = publisher.offer(rival, ["{name}-old", "{name}-0ld", "{name}-tools"], ["{name}-labs"])

  wait(3s)
  answered = rival.ask("{name}-idle").text_at("id")
  _ = publisher.client.post("/requests/{answered}/reply", `{"message":"Mine."}`)
  _ = rival.ask("{name}-old")
  Customer { people: [publisher.client, rival.client, key.client], staff: [team.client] }
}

// This sends thousands of generated requests, and fails if one breaks a rule in rules.stet, causes
// a panic or gets a 500.
test "no sequence of requests breaks a rule" (seed: request_search.Seed) {
  set_time_limit(120s)
  request_search.run(with_server, seed, set_up_publisher)
}

// The parties to a transfer rightly see each other, so no more names may go dormant after this.
fn set_up_rivals(name: Str) -> Customer {
  (team, publisher, rival) = (log_in("policy"), sign_up(name), sign_up("{name}-rival"))
  expect team.patch_policy(`{"quiet_seconds":1}`).status() == 200
  for suffix in ["tools", "old", "idle"] { publisher.obtain("{name}-{suffix}") }
  _ = publisher.new_key(["{name}-tools"])
  publisher.obtain("{name}-spare")
  expect publisher.give_up("{name}-spare") == "204"
  publisher.obtain("{name}-spare")

  wait(2s)
  _ = publisher.client.post("/requests/{rival.ask("{name}-idle").text_at("id")}/reply", `{}`)
  _ = rival.client.post("/requests/{rival.ask("{name}-tools").text_at("id")}/cancel", "")
  _ = rival.ask("{name}-old")
  expect team.patch_policy(`{"quiet_seconds":31536000}`).status() == 200
  (names, prefixes) = (["{name}-idle", "{name}-tools"], ["{name}-labs", "{name}-works"])
  for prefix in prefixes { publisher.obtain_prefix(prefix) }
  expect publisher.offer(rival, names, prefixes).status() == 201
  Customer {
    people: [publisher.client, rival.client],
    staff: [team.client],
    staff_only: [
      "PATCH /policy", "/policy/requests", "/downloads/:day", "/publishers/:id/organization",
      "/invitations", "/policy/handovers",
    ],
  }
}

test "each route keeps publishers apart" {
  set_time_limit(5m)
  access_test.run(with_server, set_up_rivals, [
    :shared("GET /names/*"),
    :shared("GET /publishers/*"),
    :shared("GET /prefixes"),
    :shared_input("POST /handovers", "to"),  // Anyone may be offered a name.
    // This test can't make these work by itself. The model tries them as the wrong publisher.
    :untested("POST /names/:name/releases"),
    :untested("DELETE /prefixes/:name"),
    :untested("GET /notices"),
  ])
}
