// These tests run the real server on a simulated network, disk and clock.
import server/access_test { Customer }
import server/request_search
import server/scenarios {
  TestClient, anonymous, becomes_true, main_host, move_clock, power_loss, set_disk_fault, start,
  wait,
}
import server/two_worlds
import ./disputes { Dispute, notice_period, open_dispute, pass, quiet_period, with_dispute }
import ./model_scene
import ./scenes {
  Cast, Person, gather_cast, is_under_notice, log_in, owner_of, path_of, sign_up, time_until,
  verdict, with_cast, with_server,
}

with scenarios

test "a request for a name in use is refused with each sign of life" {
  with_cast((Cast { team, ann, bo, .. }) => {
    team.set_periods(notice: notice_period, quiet: quiet_period)
    ann.obtain("pad")
    move_clock(quiet_period)
    expect ann.new_key(["pad"]).publish("pad", "1.0.0") == 201
    expect verdict(bo.ask("pad")) == "refused, recent_release pad, downloads_unknown pad"

    move_clock(quiet_period)
    expect team.report("pad", 1_001) == 204
    expect verdict(bo.ask("pad")) == "refused, still_downloaded pad"
  })
}

test "a name with releases needs counts for 80 of the last 90 days" {
  with_cast((Cast { team, ann, bo, .. }) => {
    team.set_periods(notice: notice_period, quiet: quiet_period)
    released: List<Text> = ["busy", "huge", "gappy", "idle"]
    for name in released + ["empty"] { ann.obtain(name) }
    key = ann.new_key(released)
    for name in released { expect key.publish(name, "1.0.0") == 201 }

    move_clock(quiet_period)
    expect team.report("busy", 900, days_ago: 89) == 204
    expect team.report("huge", 1_001, days_ago: 1) == 204
    team.report_idle(["gappy"], first: 79, last: 1)
    team.report_idle(["idle"], first: 80, last: 1)

    expect verdict(bo.ask("busy")) == "refused, downloads_unknown busy"
    expect verdict(bo.ask("gappy")) == "refused, downloads_unknown gappy"
    expect verdict(bo.ask("huge")) == "refused, still_downloaded huge"
    expect verdict(bo.ask("idle")) == "pending" and verdict(bo.ask("empty")) == "pending"
    expect anonymous().get("/names/busy").int_at("recent_downloads") == 900
  })
}

test "a dormant name moves when its notice ends, without its keys or its versions' numbers" {
  with_dispute(dispute => {
    Dispute { ann, bo, anns_key, .. } = dispute
    expect ann.client.get("/notices").json_at("items.0.transfer.names_at_stake")
      == `["left-pad","leftpad"]`
    expect verdict(ann.client.get(dispute.path)) == "pending"

    pass(notice_period - 1m)
    expect dispute.outcome() == "pending" and owner_of("left-pad") == ann.id
    pass(1m)
    expect dispute.outcome() == "transferred" and owner_of("left-pad") == bo.id
    expect ann.client.get("/notices").int_at("items.size") == 0

    expect anns_key.publish("left-pad", "2.0.0") == 403
    expect anns_key.publish("chalk", "2.0.0") == 201
    expect ann.client.get("/keys").json_at("items.0.names") == `["chalk"]`
    expect verdict(ann.ask("leftpad")) == "refused, look_alike left-pad"

    bos_key = bo.new_key(["left-pad"])
    expect bos_key.publish("left-pad", "1.0.0") == 409
    expect bos_key.publish("left-pad", "1.0.1") == 201

    // An old key stays out even if its maker gets the name back.
    pass(quiet_period)
    expect verdict(ann.ask("left-pad")) == "pending"
    pass(notice_period)
    expect owner_of("left-pad") == ann.id and anns_key.publish("left-pad", "3.0.0") == 403
  })
}

test "a transfer is judged again when its notice ends" {
  with_dispute(dispute => {
    dispute.ann.obtain_prefix("left")
    expect dispute.team.report("left-pad", 994) == 204
    dispute.ann.obtain("pad-left")

    pass(notice_period)
    expect dispute.outcome()
      == "refused, reserved left, still_downloaded left-pad, look_alike pad-left"
    expect owner_of("left-pad") == dispute.ann.id
    expect not is_under_notice("leftpad")
  })
}

test "a transfer is refused if too few days have counts when its notice ends" {
  with_cast((Cast { team, ann, bo, .. }) => {
    team.set_periods(notice: notice_period, quiet: quiet_period)
    ann.obtain("pad")
    expect ann.new_key(["pad"]).publish("pad", "1.0.0") == 201
    move_clock(quiet_period)
    team.report_idle(["pad"], first: 89, last: 10)
    asked = bo.ask("pad")
    expect verdict(asked) == "pending"

    pass(notice_period)
    expect verdict(bo.client.get(path_of(asked))) == "refused, downloads_unknown pad"
  })
}

test "a running notice isn't shortened by a new policy or a second request" {
  with_dispute(dispute => {
    expect dispute.team.patch_policy(`{"notice_seconds":1}`).status() == 200
    expect verdict(dispute.cyd.ask("leftpad"))
      == "refused, under_notice left-pad, under_notice leftpad"
    pass(1h)
    expect dispute.outcome() == "pending"
  })
}

fn go_down_for(outage: Duration) {
  power_loss()
  move_clock(outage)
  start([])
}

// Returns how long the notice on a request has left, and checks that its name shows the same.
fn time_left(party: Person, path: Str) -> Duration {
  request = party.client.get(path)
  expect verdict(request) == "pending"
  ends = request.text_at("transfer.notice_ends")
  expect anonymous().get("/names/{request.text_at("name")}").text_at("notice_ends") == ends
  time_until(ends)
}

test "a notice that ends during an outage runs again from the start" {
  with_cast((Cast { team, ann, bo, .. }) => {
    team.set_periods(notice: 4s)
    for name in ["old-lib", "old-app"] { ann.obtain(name) }
    wait(1s)
    (lib, app) = (path_of(bo.ask("old-lib")), path_of(bo.ask("old-app")))

    go_down_for(5s)
    for path in [lib, app] { expect 3500ms < time_left(bo, path) <= 4s }
    expect ann.client.post("{lib}/reply", `{}`).status() == 200

    wait(time_left(bo, app) - 100ms)
    expect owner_of("old-app") == ann.id
    wait(3s)
    expect owner_of("old-app") == bo.id and owner_of("old-lib") == ann.id
  })
}

test "an outage gives a notice that's over one more day, and a running one no more time" {
  with_cast((Cast { team, ann, bo, .. }) => {
    expect team.patch_policy(`{"quiet_seconds":1}`).status() == 200
    for name in ["old-lib", "old-app"] { ann.obtain(name) }
    move_clock(time_until("2027-03-01T12:00:00Z"))
    lib = path_of(bo.ask("old-lib"))
    move_clock(25h)
    app = path_of(bo.ask("old-app"))

    move_clock(time_until("2027-03-30T12:00:00Z"))
    go_down_for(48h)
    returned = log_in("bo")
    expect 24h - 1s < time_left(returned, lib) <= 24h
    expect 1h - 1s < time_left(returned, app) < 1h + 1s
  })
}

test "a notice that ends during a pause runs again from when the service goes on" {
  with_cast((Cast { team, ann, bo, .. }) => {
    team.set_periods(notice: 4s)
    for name in ["old-lib", "oldlib", "old-app"] { ann.obtain(name) }
    wait(1s)
    (lib, app) = (path_of(bo.ask("old-lib")), path_of(bo.ask("old-app")))

    for _ in 0..each(1, 2) {
      main_host().pause(19s)
      wait(19s + 100ms)
      for path in [lib, app] { expect 3500ms < time_left(bo, path) <= 4s }
    }

    expect anonymous().get("/names/oldlib").text_at("notice_ends")
      == bo.client.get(lib).text_at("transfer.notice_ends")
    expect ann.client.post("{lib}/reply", `{}`).status() == 200

    wait(time_left(bo, app) - 100ms)
    expect owner_of("old-app") == ann.id
    wait(3s)
    expect owner_of("old-app") == bo.id and owner_of("old-lib") == ann.id
  })
}

test "a notice that ends while nothing can be saved gets a day from when saving works" {
  with_cast((Cast { team, ann, bo, .. }) => {
    team.set_periods(notice: 24h * 30)
    ann.obtain("old-lib")
    move_clock(time_until("2027-03-01T12:00:00Z"))
    path = path_of(bo.ask("old-lib"))

    move_clock(time_until("2027-03-30T12:00:00Z"))
    returned = log_in("ann")
    set_disk_fault(:full)
    expect returned.client.post("{path}/reply", `{}`).status() == 507
    for moment in ["2027-03-31T12:00:00Z", "2027-03-31T14:59:55Z"] { pass(time_until(moment)) }
    set_disk_fault(:ok)

    // A job that couldn't be saved is tried again within a minute.
    wait(1m)
    ends = returned.client.get(path).text_at("transfer.notice_ends")
    expect 24h - 1m <= time_left(returned, path) <= 24h

    go_down_for(5h)
    expect returned.client.get(path).text_at("transfer.notice_ends") == ends
    pass(time_until(ends) - 1m)
    expect returned.client.post("{path}/reply", `{}`).status() == 200
    pass(1h)
    expect owner_of("old-lib") == ann.id
  })
}

test "whatever fails, a transfer is made in full" {
  set_time_limit(120s)
  with_dispute(dispute => {
    simulate(() => pass(notice_period))

    // A crash or a delay at the notice's end gives it another day.
    expect becomes_true(5m, () => dispute.outcome() == "transferred" or dispute.until_end() > 0s)
    if dispute.until_end() > 0s { pass(dispute.until_end()) }

    expect becomes_true(5m, () => dispute.outcome() == "transferred")
    expect owner_of("left-pad") == dispute.bo.id
    expect dispute.ann.client.get("/keys").json_at("items.0.names") == `["chalk"]`
  })
}

test "whatever fails during the start, a notice that ended in an outage isn't acted on" {
  set_time_limit(120s)
  with_dispute((Dispute { ann, path, .. }) => {
    power_loss()
    move_clock(notice_period * 2)
    simulate(() => {
      start([])
      wait(5s)
    })

    go_down_for(0s)
    expect time_left(ann, path) > 23h
    expect ann.client.post("{path}/reply", `{}`).status() == 200
  })
}

// two_worlds doesn't find the arguments for canceling by itself.
fn try_to_meddle(outsiders: [TestClient], request_path: Str) {
  for outsider in outsiders {
    for action in ["reply", "cancel"] { _ = outsider.post("{request_path}/{action}", `{}`) }
  }
}

// Nor does it find those for a hand-over.
fn try_handovers(outsider: Person, other: Person) {
  other.obtain("gift")
  expect outsider.accept(other.make_offer(outsider, ["gift"])) == "200 transferred"

  _ = outsider.offer(other, ["left-pad"])
  expect outsider.cancel_offer(outsider.make_offer(other, ["gift"])) == "200 canceled"
}

test "others can't tell that a publisher was refused a name" {
  two_worlds.run(with_server, worlds => {
    Cast { ann, bo, cyd, .. } = gather_cast()
    ann.obtain("left-pad")
    cyd.obtain("chalk")
    outsiders = [ann.client, cyd.client, anonymous()]
    refused = worlds.secretly(bo.client, outsiders, () => bo.ask("pad-left"))
    try_to_meddle(outsiders, "/requests/{refused.text_at("id")}")
    try_handovers(cyd, bo)
    worlds.also_get(["/requests?limit=1"])
  })
}

test "others can't tell who asked for a name that's under notice" {
  two_worlds.run(with_server, worlds => {
    Cast { team, ann, bo, cyd } = gather_cast()
    team.set_periods(notice: notice_period, quiet: quiet_period)
    ann.obtain("left-pad")
    move_clock(quiet_period)
    di = sign_up("di")
    outsiders = [di.client, anonymous()]
    pending = worlds.secretly_either(
      ann.client,
      outsiders,
      () => bo.ask("left-pad"),
      () => cyd.ask("left-pad"),
    )
    try_to_meddle(outsiders, "/requests/{pending.text_at("id")}")
    try_handovers(di, bo)
  })
}

test "others can't tell what an owner replied" {
  set_time_limit(120s)
  two_worlds.run(with_server, worlds => {
    Dispute { ann, cyd, anns_key, path, .. } = open_dispute(gather_cast())
    outsiders = [cyd.client, anns_key.client, anonymous()]
    _ = worlds.secretly_either(
      ann.client,
      outsiders,
      () => ann.client.post("{path}/reply", `{"message":"I was in hospital."}`),
      () => ann.client.post("{path}/reply", `{}`),
    )
    try_to_meddle(outsiders, path)
    try_handovers(cyd, ann)
  })
}

test "others can't tell that a publisher has made an offer" {
  two_worlds.run(with_server, worlds => {
    Cast { ann, bo, cyd, .. } = gather_cast()
    granted = ann.ask("left-pad")
    outsiders = [cyd.client, anonymous()]
    offered = worlds.secretly(ann.client, outsiders, () => ann.offer(bo, ["left-pad"]))
    _ = cyd.accept(offered.text_at("id"))
    _ = cyd.cancel_offer(offered.text_at("id"))
    try_to_meddle(outsiders, path_of(granted))
    try_handovers(cyd, bo)
  })
}

test "others can't tell that a publisher has a key" {
  two_worlds.run(with_server, worlds => {
    Cast { ann, bo, .. } = gather_cast()
    granted = ann.ask("left-pad")
    outsiders = [bo.client, anonymous()]
    _ = worlds.secretly(ann.client, outsiders, () => ann.ask_for_key(["left-pad"]))
    try_to_meddle(outsiders, "/requests/{granted.text_at("id")}")
    try_handovers(bo, ann)
  })
}

test "every route agrees with a plain model, over years" (seed: u64) {
  set_time_limit(120s)
  with_server(() => model_scene.play(seed))
}

test "versions are used up as in a plain model, as look-alikes change hands" (seed: u64) {
  set_time_limit(120s)
  with_server(() => model_scene.play_transfers(seed))
}

test "offers turn out as in a plain model, among notices, releases and prefixes" (seed: u64) {
  set_time_limit(120s)
  with_server(() => model_scene.play_handovers(seed))
}

test "names are given up as in a plain model, among notices, releases and offers" (seed: u64) {
  set_time_limit(120s)
  with_server(() => model_scene.play_give_ups(seed))
}

// Leaves a transfer pending, with periods so short that the search can reach its end.
fn set_up_publisher(name: Str) -> Customer {
  (team, publisher, rival) = (log_in("policy"), sign_up(name), sign_up("{name}-rival"))
  team.set_periods(notice: 1m, quiet: 2s)
  for suffix in ["tools", "old", "0ld", "idle", "typo"] { _ = publisher.ask("{name}-{suffix}") }
  _ = publisher.give_up("{name}-typo")
  _ = publisher.reserve("{name}-labs")
  _ = team.place(publisher, name)
  _ = team.report("{name}-tools", 3)
  key = publisher.new_key(["{name}-tools", "{name}-old"])
  _ = key.publish("{name}-tools", "1.0.0")
  _ = publisher.offer(rival, ["{name}-old", "{name}-0ld", "{name}-tools"], ["{name}-labs"])

  wait(3s)
  answered = rival.ask("{name}-idle").text_at("id")
  _ = publisher.client.post("/requests/{answered}/reply", `{"message":"Mine."}`)
  _ = rival.ask("{name}-old")
  Customer { people: [publisher.client, rival.client, key.client], staff: [team.client] }
}

// This sends thousands of generated requests, and fails if one breaks a rule in rules.stet, causes
// a panic or gets a 500.
test "no sequence of requests breaks a rule" (seed: request_search.Seed) {
  set_time_limit(120s)
  request_search.run(with_server, seed, set_up_publisher)
}

// The parties to a transfer rightly see each other, so no more names may go dormant after this.
fn set_up_rivals(name: Str) -> Customer {
  (team, publisher, rival) = (log_in("policy"), sign_up(name), sign_up("{name}-rival"))
  expect team.patch_policy(`{"quiet_seconds":1}`).status() == 200
  for suffix in ["tools", "old", "idle"] { publisher.obtain("{name}-{suffix}") }
  _ = publisher.new_key(["{name}-tools"])
  publisher.obtain("{name}-spare")
  expect publisher.give_up("{name}-spare") == "204"
  publisher.obtain("{name}-spare")

  wait(2s)
  _ = publisher.client.post("/requests/{rival.ask("{name}-idle").text_at("id")}/reply", `{}`)
  _ = rival.client.post("/requests/{rival.ask("{name}-tools").text_at("id")}/cancel", "")
  _ = rival.ask("{name}-old")
  expect team.patch_policy(`{"quiet_seconds":31536000}`).status() == 200
  (names, prefixes) = (["{name}-idle", "{name}-tools"], ["{name}-labs", "{name}-works"])
  for prefix in prefixes { publisher.obtain_prefix(prefix) }
  expect publisher.offer(rival, names, prefixes).status() == 201
  Customer {
    people: [publisher.client, rival.client],
    staff: [team.client],
    staff_only: [
      "PATCH /policy", "/policy/requests", "/downloads/:day", "/publishers/:id/organization",
      "/invitations", "/policy/handovers",
    ],
  }
}

test "each route keeps publishers apart" {
  set_time_limit(5m)
  access_test.run(with_server, set_up_rivals, [
    :shared("GET /names/*"),
    :shared("GET /publishers/*"),
    :shared("GET /prefixes"),
    :shared_input("POST /handovers", "to"),  // Anyone may be offered a name.
    // This test can't make these work by itself. The model tries them as the wrong publisher.
    :untested("POST /names/:name/releases"),
    :untested("DELETE /prefixes/:name"),
    :untested("GET /notices"),
  ])
}
