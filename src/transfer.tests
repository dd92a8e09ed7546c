// These tests run timed transfers through the real server, on a simulated network, disk and clock.
import server/scenarios { anonymous, becomes_true, move_clock, wait }
import ./disputes { Dispute, notice_period, pass, quiet_period, with_dispute }
import ./scenes { Cast, is_under_notice, owner_of, path_of, verdict, with_cast }

with scenarios

test "a request for a name in use is refused with each sign of life" {
  with_cast((Cast { team, ann, bo, .. }) => {
    team.set_periods(notice: notice_period, quiet: quiet_period)
    ann.obtain("pad")
    move_clock(quiet_period)
    expect ann.new_key(["pad"]).publish("pad", "1.0.0") == 201
    expect verdict(bo.ask("pad")) == "refused, recent_release pad, downloads_unknown pad"

    move_clock(quiet_period)
    expect team.report("pad", 1_001) == 204
    expect verdict(bo.ask("pad")) == "refused, still_downloaded pad"
  })
}

test "a name with releases needs counts for 80 of the last 90 days" {
  with_cast((Cast { team, ann, bo, .. }) => {
    team.set_periods(notice: notice_period, quiet: quiet_period)
    released: List<Text> = ["busy", "huge", "gappy", "idle"]
    for name in released + ["empty"] { ann.obtain(name) }
    key = ann.new_key(released)
    for name in released { expect key.publish(name, "1.0.0") == 201 }

    move_clock(quiet_period)
    expect team.report("busy", 900, days_ago: 89) == 204
    expect team.report("huge", 1_001, days_ago: 1) == 204
    team.report_idle(["gappy"], first: 79, last: 1)
    team.report_idle(["idle"], first: 80, last: 1)

    expect verdict(bo.ask("busy")) == "refused, downloads_unknown busy"
    expect verdict(bo.ask("gappy")) == "refused, downloads_unknown gappy"
    expect verdict(bo.ask("huge")) == "refused, still_downloaded huge"
    expect verdict(bo.ask("idle")) == "pending" and verdict(bo.ask("empty")) == "pending"
    expect anonymous().get("/names/busy").int_at("recent_downloads") == 900
  })
}

test "a dormant name moves when its notice ends, without its keys or its versions' numbers" {
  with_dispute(dispute => {
    Dispute { ann, bo, anns_key, .. } = dispute
    expect ann.client.get("/notices").json_at("items.0.transfer.names_at_stake")
      == `["left-pad","leftpad"]`
    expect verdict(ann.client.get(dispute.path)) == "pending"

    pass(notice_period - 1m)
    expect dispute.outcome() == "pending" and owner_of("left-pad") == ann.id
    pass(1m)
    expect dispute.outcome() == "transferred" and owner_of("left-pad") == bo.id
    expect ann.client.get("/notices").int_at("items.size") == 0

    expect anns_key.publish("left-pad", "2.0.0") == 403
    expect anns_key.publish("chalk", "2.0.0") == 201
    expect ann.client.get("/keys").json_at("items.0.names") == `["chalk"]`
    expect verdict(ann.ask("leftpad")) == "refused, look_alike left-pad"

    bos_key = bo.new_key(["left-pad"])
    expect bos_key.publish("left-pad", "1.0.0") == 409
    expect bos_key.publish("left-pad", "1.0.1") == 201

    // An old key stays out even if its maker gets the name back.
    pass(quiet_period)
    expect verdict(ann.ask("left-pad")) == "pending"
    pass(notice_period)
    expect owner_of("left-pad") == ann.id and anns_key.publish("left-pad", "3.0.0") == 403
  })
}

test "a transfer is judged again when its notice ends" {
  with_dispute(dispute => {
    dispute.ann.obtain_prefix("left")
    expect dispute.team.report("left-pad", 994) == 204
    dispute.ann.obtain("pad-left")

    pass(notice_period)
    expect dispute.outcome()
      == "refused, reserved left, still_downloaded left-pad, look_alike pad-left"
    expect owner_of("left-pad") == dispute.ann.id
    expect not is_under_notice("leftpad")
  })
}

test "a transfer is refused if too few days have counts when its notice ends" {
  with_cast((Cast { team, ann, bo, .. }) => {
    team.set_periods(notice: notice_period, quiet: quiet_period)
    ann.obtain("pad")
    expect ann.new_key(["pad"]).publish("pad", "1.0.0") == 201
    move_clock(quiet_period)
    team.report_idle(["pad"], first: 89, last: 10)
    asked = bo.ask("pad")
    expect verdict(asked) == "pending"

    pass(notice_period)
    expect verdict(bo.client.get(path_of(asked))) == "refused, downloads_unknown pad"
  })
}

test "a running notice isn't shortened by a new policy or a second request" {
  with_dispute(dispute => {
    expect dispute.team.patch_policy(`{"notice_seconds":1}`).status() == 200
    expect verdict(dispute.cyd.ask("leftpad"))
      == "refused, under_notice left-pad, under_notice leftpad"
    pass(1h)
    expect dispute.outcome() == "pending"
  })
}

test "a transfer goes by the limit on downloads that's in force when its notice ends" {
  with_cast((Cast { team, ann, bo, .. }) => {
    team.set_periods(notice: 2s)
    for name in ["busy", "idle"] { ann.obtain(name) }
    expect team.report("busy", 5_000, days_ago: 1) == 204
    expect team.report("idle", 10, days_ago: 1) == 204
    wait(1s)
    expect verdict(bo.ask("busy")) == "refused, still_downloaded busy"

    expect team.patch_policy(`{"max_downloads":5000}`).status() == 200
    (busy, idle) = (bo.ask("busy"), bo.ask("idle"))
    expect verdict(busy) == "pending" and verdict(idle) == "pending"

    expect team.patch_policy(`{"max_downloads":10}`).status() == 200
    wait(3s)
    expect verdict(bo.client.get(path_of(busy))) == "refused, still_downloaded busy"
    expect verdict(bo.client.get(path_of(idle))) == "transferred"
    expect owner_of("busy") == ann.id and owner_of("idle") == bo.id
  })
}

test "whatever fails, a transfer is made in full" {
  set_time_limit(120s)
  with_dispute(dispute => {
    simulate(() => pass(notice_period))

    // A crash or a delay at the notice's end gives it another day.
    expect becomes_true(5m, () => dispute.outcome() == "transferred" or dispute.until_end() > 0s)
    if dispute.until_end() > 0s { pass(dispute.until_end()) }

    expect becomes_true(5m, () => dispute.outcome() == "transferred")
    expect owner_of("left-pad") == dispute.bo.id
    expect dispute.ann.client.get("/keys").json_at("items.0.names") == `["chalk"]`
  })
}
