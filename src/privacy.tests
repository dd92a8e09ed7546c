// These tests run the real server in two worlds, which outsiders mustn't be able to tell apart.
import server/scenarios { TestClient, anonymous, move_clock }
import server/two_worlds
import ./disputes { Dispute, notice_period, open_dispute, quiet_period }
import ./scenes { Cast, Person, gather_cast, path_of, sign_up, with_server }

with scenarios

// two_worlds doesn't find the arguments for canceling by itself.
fn try_to_meddle(outsiders: [TestClient], request_path: Str) {
  for outsider in outsiders {
    for action in ["reply", "cancel"] { _ = outsider.post("{request_path}/{action}", `{}`) }
  }
}

// Nor does it find those for a hand-over.
fn try_handovers(outsider: Person, other: Person) {
  other.obtain("gift")
  expect outsider.accept(other.make_offer(outsider, ["gift"])) == "200 transferred"

  _ = outsider.offer(other, ["left-pad"])
  expect outsider.cancel_offer(outsider.make_offer(other, ["gift"])) == "200 canceled"
}

test "others can't tell that a publisher was refused a name" {
  two_worlds.run(with_server, worlds => {
    Cast { ann, bo, cyd, .. } = gather_cast()
    ann.obtain("left-pad")
    cyd.obtain("chalk")
    outsiders = [ann.client, cyd.client, anonymous()]
    refused = worlds.secretly(bo.client, outsiders, () => bo.ask("pad-left"))
    try_to_meddle(outsiders, "/requests/{refused.text_at("id")}")
    try_handovers(cyd, bo)
    worlds.also_get(["/requests?limit=1"])
  })
}

test "others can't tell who asked for a name that's under notice" {
  two_worlds.run(with_server, worlds => {
    Cast { team, ann, bo, cyd } = gather_cast()
    team.set_periods(notice: notice_period, quiet: quiet_period)
    ann.obtain("left-pad")
    move_clock(quiet_period)
    di = sign_up("di")
    outsiders = [di.client, anonymous()]
    pending = worlds.secretly_either(
      ann.client,
      outsiders,
      () => bo.ask("left-pad"),
      () => cyd.ask("left-pad"),
    )
    try_to_meddle(outsiders, "/requests/{pending.text_at("id")}")
    try_handovers(di, bo)
  })
}

test "others can't tell what an owner replied" {
  set_time_limit(120s)
  two_worlds.run(with_server, worlds => {
    Dispute { ann, cyd, anns_key, path, .. } = open_dispute(gather_cast())
    outsiders = [cyd.client, anns_key.client, anonymous()]
    _ = worlds.secretly_either(
      ann.client,
      outsiders,
      () => ann.client.post("{path}/reply", `{"message":"I was in hospital."}`),
      () => ann.client.post("{path}/reply", `{}`),
    )
    try_to_meddle(outsiders, path)
    try_handovers(cyd, ann)
  })
}

test "others can't tell that a publisher has made an offer" {
  two_worlds.run(with_server, worlds => {
    Cast { ann, bo, cyd, .. } = gather_cast()
    granted = ann.ask("left-pad")
    outsiders = [cyd.client, anonymous()]
    offered = worlds.secretly(ann.client, outsiders, () => ann.offer(bo, ["left-pad"]))
    _ = cyd.accept(offered.text_at("id"))
    _ = cyd.cancel_offer(offered.text_at("id"))
    try_to_meddle(outsiders, path_of(granted))
    try_handovers(cyd, bo)
  })
}

test "others can't tell that a publisher has a key" {
  two_worlds.run(with_server, worlds => {
    Cast { ann, bo, .. } = gather_cast()
    granted = ann.ask("left-pad")
    outsiders = [bo.client, anonymous()]
    _ = worlds.secretly(ann.client, outsiders, () => ann.ask_for_key(["left-pad"]))
    try_to_meddle(outsiders, "/requests/{granted.text_at("id")}")
    try_handovers(bo, ann)
  })
}
