// These tests make and answer requests on the real server, on a simulated network, disk and clock.
import json
import tasks
import server/scenarios { anonymous, becomes_true, move_clock, power_loss, start, wait }
import ./disputes { Dispute, notice_period, pass, quiet_period, with_dispute }
import ./scenes { Cast, Person, owner_of, path_of, summary, verdict, with_cast }

with scenarios

test "a repeated request isn't filed twice, and a session ends at logout" {
  with_cast((Cast { ann, .. }) => {
    retrying = Person { ..ann, client: ann.client.with_header("idempotency-key", "first try") }
    for _ in 0..2 { retrying.obtain("left-pad") }
    expect ann.client.get("/requests").int_at("items.size") == 1

    expect ann.client.post("/logout", "").status() == 204
    expect ann.ask("chalk").status() == 401
  })
}

test "requests are listed newest first, and are hidden from other publishers" {
  with_cast((Cast { team, ann, bo, .. }) => {
    id = ann.ask("one").text_at("id")
    ann.obtain("two")

    page = ann.client.get("/requests?limit=1")
    expect page.text_at("items.0.name") == "two"
    expect ann.client.get("/requests?from={page.text_at("next")}").text_at("items.0.id") == id
    expect verdict(ann.client.get("/requests/{id}")) == "granted"
    expect bo.client.get("/requests/{id}").status() == 404
    expect bo.client.get("/requests").int_at("items.size") == 0
    expect bo.client.get("/policy/requests").status() == 403
    expect team.client.get("/policy/requests").text_at("items.1.id") == id
    expect anonymous().get("/publishers/{ann.id}/names").int_at("items.size") == 2
  })
}

test "the requester or the policy team can cancel a transfer" {
  with_dispute((Dispute { team, ann, bo, path, .. }) => {
    canceler = if each(true, false) { team } else { bo }
    expect ann.client.post("{path}/cancel", "").status() == 403
    expect verdict(canceler.client.post("{path}/cancel", "")) == "canceled"
    expect canceler.client.post("{path}/cancel", "").status() == 409
    pass(notice_period)
    expect owner_of("left-pad") == ann.id
    expect verdict(bo.ask("left-pad")) == "pending"
  })
}

test "the owner's reply stops a transfer, and protects the names for a quiet period" {
  with_dispute(dispute => {
    Dispute { team, ann, bo, path, .. } = dispute
    message = `{"message":"Still here."}`
    expect bo.client.post("{path}/reply", message).status() == 403
    expect team.client.post("{path}/reply", message).status() == 403
    expect dispute.cyd.client.post("{path}/reply", message).status() == 404

    pass(notice_period - 1m)
    expect ann.client.post("{path}/reply", message).status() == 200
    power_loss()
    start([])
    pass(1h)
    expect owner_of("left-pad") == ann.id and owner_of("leftpad") == ann.id
    expect dispute.outcome() == "refused, recent_reply left-pad"
    expect bo.client.get(path).text_at("transfer.reply") == "Still here."
    expect ann.client.post("{path}/reply", message).status() == 409

    expect verdict(bo.ask("leftpad")) == "refused, recent_reply left-pad, recent_reply leftpad"
    pass(quiet_period)
    expect verdict(bo.ask("leftpad")) == "pending"
  })
}

test "a reply has at most 2,000 bytes" {
  with_dispute((Dispute { ann, path, .. }) => {
    for (size, status) in [(2_001, 400), (2_000, 200)] {
      body = json.object().put("message", "a".repeat(size)).finish()
      expect ann.client.post("{path}/reply", body).status() == status
    }
  })
}

test "a reply to a decided request answers the later notice on its name" {
  with_cast((Cast { team, ann, bo, cyd }) => {
    team.set_periods(notice: notice_period, quiet: quiet_period)
    ann.obtain("old-lib")
    move_clock(quiet_period)
    first = path_of(bo.ask("old-lib"))
    canceled = bo.client.post("{first}/cancel", "")
    too_soon = ann.client.post("{first}/reply", `{}`)
    expect summary(too_soon) == "409 not_pending"

    later = cyd.ask("old-lib")
    expect verdict(later) == "pending"
    expect bo.client.post("{first}/reply", `{}`).status() == 403
    answered = ann.client.post("{first}/reply", `{"message":"mine"}`)
    expect answered.status() == 200 and path_of(answered) == path_of(later)
    expect verdict(answered) == "refused, recent_reply old-lib"
    expect answered.text_at("transfer.reply") == "mine"

    name = anonymous().get("/names/old-lib")
    expect name.contains("last_reply") and not name.contains("notice_ends")
    expect bo.client.get(first).body == canceled.body
    expect bo.client.get(path_of(later)).status() == 404
    pass(notice_period)
    expect owner_of("old-lib") == ann.id
  })
}

test "a former owner's reply doesn't answer a notice to the new one" {
  with_dispute((Dispute { ann, cyd, path, .. }) => {
    pass(notice_period)
    pass(quiet_period)
    later = path_of(cyd.ask("left-pad"))
    expect ann.client.post("{path}/reply", `{}`).status() == 409
    expect verdict(cyd.client.get(later)) == "pending"
  })
}

test "a reply to a decided request doesn't answer a later notice on a look-alike" {
  with_cast((Cast { team, ann, bo, cyd }) => {
    team.set_periods(notice: 1h)
    for name in ["acme-pad", "acmepad"] { ann.obtain(name) }
    wait(1s)
    first = bo.ask("acmepad")
    expect first.json_at("transfer.names_at_stake") == `["acme-pad","acmepad"]`
    expect verdict(bo.client.post("{path_of(first)}/cancel", "")) == "canceled"

    for person in [ann, cyd] { expect team.place(person, "ours") == 204 }
    later = cyd.ask("acme-pad")
    expect verdict(later) == "pending"
      and later.json_at("transfer.names_at_stake") == `["acme-pad"]`

    expect summary(ann.client.post("{path_of(first)}/reply", `{}`)) == "409 not_pending"
    expect verdict(cyd.client.get(path_of(later))) == "pending"
    expect ann.client.post("{path_of(later)}/reply", `{}`).status() == 200
  })
}

test "a reply keeps the name, even as its request is canceled and made again" {
  with_dispute((Dispute { ann, bo, path, .. }) => {
    ((_, asked), status) = simulate(
      only: [],
      () => tasks.all(
        () => (bo.client.post("{path}/cancel", "").status(), verdict(bo.ask("left-pad"))),
        () => ann.client.post("{path}/reply", `{}`).status(),
      ),
    )

    // She only has to reply again if there was no notice when she did.
    expect status == 200 or (status == 409 and asked == "pending")
    expect ann.client.post("{path}/reply", `{}`).status() == if status == 200 { 409 } else { 200 }
    pass(notice_period)
    expect owner_of("left-pad") == ann.id
  })
}

test "when a reply races with the transfer, the owner keeps the name just if it was accepted" {
  set_time_limit(120s)
  with_dispute((Dispute { ann, bo, path, .. }) => {
    status = simulate(only: [], () => {
      move_clock(notice_period)
      wait(each(0s, 1s, 3s))
      ann.client.post("{path}/reply", `{}`).status()
    })

    wait(1m)
    expect [(200, ann.id), (409, bo.id)].has((status, owner_of("left-pad")))
  })
}

test "whatever fails, a reply that was accepted keeps the name" {
  set_time_limit(120s)
  with_dispute(dispute => {
    sent = simulate(() => dispute.ann.client.post("{dispute.path}/reply", `{}`))
    power_loss()
    start([])
    pass(dispute.until_end())
    expect becomes_true(5m, () => dispute.outcome() != "pending")

    // A reply that got no answer may or may not have been saved, but never in part.
    was_saved = dispute.outcome() == "refused, recent_reply left-pad"
    expect was_saved or (dispute.outcome() == "transferred" and sent.end is not :status(200))
    expect owner_of("left-pad") == if was_saved { dispute.ann.id } else { dispute.bo.id }
    expect anonymous().get("/names/left-pad").contains("last_reply") == was_saved
  })
}
