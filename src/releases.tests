// These tests publish versions on the real server, on a simulated network, disk and clock.
import json
import tasks
import server/scenarios { anonymous, move_clock, power_loss, start, wait }
import ./disputes { notice_period, pass, quiet_period, with_dispute }
import ./scenes { Cast, PublishingKey, owner_of, summary, verdict, with_cast }

with scenarios

test "a version is published once, however it's written" {
  with_cast((Cast { ann, .. }) => {
    ann.obtain("left-pad")
    key = ann.new_key(["left-pad"])
    statuses = simulate(only: [], () => tasks.map_index(2, _ => key.publish("left-pad", "9.0.0")))
    expect statuses.sorted() == [201, 409]
    expect key.publish("left-pad", "9.0.0+again") == 409
    expect key.publish("left-pad", "09.0.0") == 400

    wait(1s)
    expect key.publish("left-pad", "10.0.0") == 201
    listed = anonymous().get("/names/left-pad/releases")
    expect listed.int_at("items.size") == 2 and listed.text_at("items.0.version") == "10.0.0"
  })
}

test "whatever fails, a version that was accepted stays used" {
  set_time_limit(120s)
  with_cast((Cast { ann, .. }) => {
    ann.obtain("pad")
    key = ann.new_key(["pad"])
    sent = simulate(() => key.client.post("/names/pad/releases", `{"version":"1.0.0"}`))
    power_loss()
    start([])

    was_saved = anonymous().get("/names/pad").contains("last_release")
    expect was_saved or sent.end is not :status(201)
    expect key.publish("pad", "1.0.0") == if was_saved { 409 } else { 201 }
  })
}

fn expect_anns_numbers_spent(key: PublishingKey) {
  for (name, version) in [("left_pad", "1.0.0"), ("left_pad", "1.0.0+b"), ("left-pad", "0.9.0")] {
    body = json.object().put("version", version).finish()
    reply = key.client.post("/names/{name}/releases", body)
    expect summary(reply) == "409 version_used"
  }
}

test "the numbers of a name that was moved or freed are spent for its look-alikes" {
  with_cast((Cast { team, ann, bo, .. }) => {
    team.set_periods(notice: notice_period, quiet: quiet_period)
    names: List<Text> = ["left-pad", "leftpad"]
    for name in names { ann.obtain(name) }
    anns_key = ann.new_key(names)
    for name in names { expect anns_key.publish(name, "1.0.0") == 201 }
    expect anns_key.publish("leftpad", "0.9.0") == 201
    team.report_idle(names)

    move_clock(quiet_period)
    expect verdict(bo.ask("left-pad")) == "pending"
    pass(notice_period)
    bo.obtain("left_pad")
    bos_key = bo.new_key(["left-pad", "left_pad"])
    expect_anns_numbers_spent(bos_key)
    for name in ["left-pad", "left_pad"] { expect bos_key.publish(name, "2.0.0") == 201 }

    power_loss()
    start([])
    expect_anns_numbers_spent(bos_key)
    for name in ["left-pad", "left_pad"] { expect bos_key.publish(name, "3.0.0") == 201 }
  })
}

test "a release under any name at stake stops a transfer" {
  with_dispute(dispute => {
    expect dispute.anns_key.publish("chalk", "1.0.0") == 201 and dispute.outcome() == "pending"
    expect dispute.anns_key.publish("leftpad", "1.0.0") == 201
    expect dispute.outcome() == "refused, recent_release leftpad"
    pass(notice_period)
    expect owner_of("left-pad") == dispute.ann.id
  })
}

test "a release while the clock is set back doesn't make a name look dormant" {
  with_cast((Cast { team, ann, bo, .. }) => {
    team.set_periods(notice: notice_period, quiet: quiet_period)
    ann.obtain("pad")
    key = ann.new_key(["pad"])
    team.report_idle(["pad"])
    move_clock(quiet_period)
    expect key.publish("pad", "1.0.0") == 201

    move_clock(-quiet_period)
    expect key.publish("pad", "1.0.1") == 201
    move_clock(quiet_period)
    expect verdict(bo.ask("pad")) == "refused, recent_release pad"
  })
}
