// These tests run hand-overs through the real server, on a simulated network, disk and clock.
import json
import tasks
import server/scenarios { anonymous, move_clock, power_loss, start, wait }
import ./scenes {
  Cast, Person, is_under_notice, owner_of, path_of, summary, time_until, verdict, with_cast,
}

with scenarios

fn Person.listed(self, path: Str = "/handovers") -> List<Text> {
  json.parse(@client.get(path).body).at("items").items().map(item => item.at("id").text())
}

test "an offer changes nothing else, and only its parties and the team see it" {
  with_cast((Cast { team, ann, bo, cyd }) => {
    ann.obtain("left-pad")
    ann.obtain_prefix("acme")
    made = ann.offer(bo, ["left-pad"], ["acme"])
    id = made.text_at("id")
    expect summary(made) == "201 pending"
    expect made.text_at("from") == ann.id and made.text_at("to") == bo.id
    expect made.json_at("names") == `["left-pad"]` and made.json_at("prefixes") == `["acme"]`
    expect time_until(made.text_at("expires")) - time_until(made.text_at("made_at")) == 24h * 30

    power_loss()
    start([])
    expect owner_of("left-pad") == ann.id
    for viewer in [ann, bo, team] {
      expect viewer.client.get("/handovers/{id}").body == made.body
    }

    expect ann.listed() == [id] and bo.listed() == [id]
    expect cyd.see_offer(id) == "404 not_found"
      and cyd.listed().is_empty()
      and team.listed().is_empty()
    expect ann.client.get("/policy/handovers").status() == 403
    expect anonymous().get("/handovers/{id}").status() == 401
  })
}

test "offers are paged newest first, whether they were made or received" {
  with_cast((Cast { team, ann, bo, cyd }) => {
    for person in [ann, bo, cyd] { person.obtain("{person.name}-tool") }
    made = ann.make_offer(bo, ["ann-tool"])
    others = bo.make_offer(cyd, ["bo-tool"])
    received = cyd.make_offer(ann, ["cyd-tool"])

    page = ann.client.get("/handovers?limit=1")
    expect page.int_at("items.size") == 1 and page.text_at("items.0.id") == received
    expect ann.listed("/handovers?from={page.text_at("next")}") == [made]
    expect team.listed("/policy/handovers") == [received, others, made]
  })
}

test "an offer is refused if it's malformed, or isn't the caller's to make" {
  with_cast((Cast { team, ann, bo, cyd }) => {
    ann.obtain("tool")
    cyd.obtain("other")
    cyd.obtain_prefix("acme")
    many = List.filled_by(200, i => "name{i}")
    expect ann.offer(bo, []).status() == 400
    expect ann.offer(bo, ["tool", "tool"]).status() == 400
    expect ann.offer(bo, ["tool"], ["acme", "acme"]).status() == 400
    expect ann.offer(bo, many + ["tool"]).status() == 400
    expect ann.offer(bo, many, ["acme"]).status() == 400
    expect ann.offer(bo, ["Tool"]).status() == 400
    expect ann.offer(ann, ["tool"]).status() == 400

    expect summary(Person { ..ann, name: "not ann" }.offer(bo, ["tool"])) == "403 bad_password"
    expect summary(ann.offer(bo, ["tool", "other"])) == "403 not_yours"
    expect summary(ann.offer(bo, ["tool"], ["acme"])) == "403 not_yours"
    expect ann.offer(bo, many).status() == 404
    expect ann.offer(bo, [], ["tool"]).status() == 404

    key = ann.new_key(["tool"])
    for id in ["nobody", "", "key:{key.id}", "a".repeat(60_000)] {
      expect ann.offer(Person { ..bo, id }, ["tool"]).status() == 404
    }

    expect Person { ..ann, client: key.client }.offer(bo, ["tool"]).status() == 401
    body = json.object().put("to", bo.id).put("names", ["tool"])
    expect ann.client.post("/handovers", body.finish()).status() == 400
    expect team.listed("/policy/handovers").is_empty()

    expect ann.client.post("/handovers", body.put("password", "ann password").finish())
        .json_at("prefixes")
      == "[]"
  })
}

test "a name or a prefix is in one pending offer at a time" {
  with_cast((Cast { team, ann, bo, cyd }) => {
    for person in [ann, bo, cyd] { expect team.place(person, "ours") == 204 }
    for name in ["acme", "tool"] { ann.obtain(name) }
    ann.obtain_prefix("acme")
    _ = ann.make_offer(bo, ["acme"])
    expect summary(ann.offer(cyd, ["tool", "acme"])) == "409 already_offered"
    expect summary(bo.offer(cyd, ["acme"])) == "403 not_yours"

    _ = ann.make_offer(cyd, [], ["acme"])
    expect summary(ann.offer(cyd, ["tool"], ["acme"])) == "409 already_offered"
  })
}

test "either party or the team can cancel an offer, once" {
  with_cast((Cast { team, ann, bo, cyd }) => {
    ann.obtain("tool")
    expect cyd.cancel_offer("none") == "404 not_found"
    for canceler in [ann, bo, team] {
      id = ann.make_offer(bo, ["tool"])
      expect cyd.cancel_offer(id) == "404 not_found"
      expect canceler.cancel_offer(id) == "200 canceled" and ann.see_offer(id) == "200 canceled"
      expect canceler.cancel_offer(id) == "409 not_pending"
        and cyd.cancel_offer(id) == "404 not_found"
    }
  })
}

test "a repeat of an offer doesn't make it again, even once it's canceled" {
  with_cast((Cast { ann, bo, .. }) => {
    once = Person { ..ann, client: ann.client.with_header("idempotency-key", "once") }
    ann.obtain("tool")
    id = once.make_offer(bo, ["tool"])
    expect bo.cancel_offer(id) == "200 canceled"
    expect summary(once.offer(bo, ["tool"])) == "409 already_done"
    expect ann.listed() == [id] and ann.see_offer(id) == "200 canceled"
  })
}

test "an offer expires even in an outage" {
  with_cast((Cast { team, ann, bo, cyd }) => {
    team.set_periods(notice: 4s)
    ann.obtain("tool")
    made = ann.offer(bo, ["tool"])
    first = made.text_at("id")
    expect summary(ann.offer(cyd, ["tool"])) == "409 already_offered"

    power_loss()
    move_clock(5s)
    start([])
    expect bo.see_offer(first) == "200 expired"
    expect bo.accept(first) == "409 not_pending" and bo.cancel_offer(first) == "409 not_pending"
    expect bo.client.get("/handovers/{first}").text_at("expires") == made.text_at("expires")

    second = ann.make_offer(cyd, ["tool"])
    expect cyd.cancel_offer(second) == "200 canceled" and owner_of("tool") == ann.id
    expect ann.listed() == [second, first] and team.listed("/policy/handovers") == [second, first]
  })
}

test "an offer expires on time, whatever the policy becomes, and stays expired" {
  with_cast((Cast { team, ann, bo, .. }) => {
    team.set_periods(notice: 1h)
    ann.obtain_prefix("acme")
    made = ann.offer(bo, [], ["acme"])
    id = made.text_at("id")
    team.set_periods(notice: each(1s, 24h))

    move_clock(time_until(made.text_at("expires")) - 100ms)
    expect ann.see_offer(id) == "200 pending"
    move_clock(100ms)
    expect ann.see_offer(id) == "200 expired"
    if each(true, false) { expect ann.client.delete("/prefixes/acme").status() == 204 }

    wait(5s)
    move_clock(-1h)
    expect ann.see_offer(id) == "200 expired"
  })
}

test "an offer is canceled for good once something in it leaves the giver" {
  with_cast((Cast { team, ann, bo, cyd }) => {
    for name in ["old-lib", "old-app", "oldapp", "tool"] { ann.obtain(name) }
    moved = ann.make_offer(cyd, ["old-lib"])
    for person in [ann, cyd] { expect team.place(person, "ours") == 204 }
    freed = ann.make_offer(cyd, ["oldapp"])
    team.set_periods(notice: 2s)
    wait(1s)
    for name in ["old-lib", "old-app"] { expect bo.ask(name).text_at("outcome") == "pending" }
    wait(5s)
    expect owner_of("old-lib") == bo.id
    expect ann.see_offer(moved) == "200 canceled" and ann.see_offer(freed) == "200 canceled"

    team.set_periods(notice: 24h * 30)
    expect ann.accept(bo.make_offer(ann, ["old-lib"])) == "200 transferred"
    expect cyd.accept(moved) == "409 not_pending"

    ann.obtain_prefix("acme")
    with_prefix = ann.make_offer(cyd, ["tool"], ["acme"])
    ender = if each(true, false) { ann } else { team }
    expect ender.client.delete("/prefixes/acme").status() == 204
    ann.obtain_prefix("acme")
    expect ann.see_offer(with_prefix) == "200 canceled"
    _ = ann.make_offer(cyd, ["tool"])
  })
}

test "an offer is blocked if it would leave a stranger with a look-alike" {
  with_cast((Cast { team, ann, bo, cyd }) => {
    for name in ["left-pad", "leftpad"] { ann.obtain(name) }
    blocked = ann.offer(bo, ["left-pad"])
    expect summary(blocked) == "409 blocked, look_alike leftpad"
    expect blocked.json_at("reasons.0") == bo.ask("pad-left").json_at("reasons.1")
    expect ann.listed().is_empty() and owner_of("left-pad") == ann.id

    for person in [ann, cyd] { expect team.place(person, "ours") == 204 }
    cyd.obtain("left_pad")
    expect summary(ann.offer(bo, ["left-pad", "leftpad"])) == "409 blocked, look_alike left_pad"
    _ = ann.make_offer(cyd, ["left-pad"])
    expect owner_of("left-pad") == ann.id
  })
}

test "a blocked offer lists at most 20 reasons" {
  with_cast((Cast { ann, bo, .. }) => {
    for i in 0..22 { ann.obtain(i.to_radix(2, 5).replace("1", "o")) }
    expect ann.offer(bo, ["00000"]).int_at("reasons.size") == 20
  })
}

test "a prefix is offered with what it overlaps and looks like, and may leave other names behind" {
  with_cast((Cast { ann, bo, cyd, .. }) => {
    cyd.obtain("acme-old")
    prefixes: List<Text> = ["acme", "acme-labs"]
    for prefix in prefixes { ann.obtain_prefix(prefix) }
    for name in ["acme", "acme-cli", "acme-sdk"] { ann.obtain(name) }
    expect summary(ann.offer(bo, ["acme-cli"])) == "409 blocked, reserved acme"
    expect summary(ann.offer(bo, ["acme-cli", "acme-sdk"])) == "409 blocked, reserved acme"
    expect summary(ann.offer(bo, [], ["acme"]))
      == "409 blocked, look_alike acme, overlaps acme-labs"

    id = ann.make_offer(bo, ["acme", "acme-cli"], prefixes)
    wait(1s)
    expect bo.accept(id) == "200 transferred"
    expect ["acme", "acme-cli", "acme-sdk", "acme-old"].map(name => owner_of(name))
      == [bo.id, bo.id, ann.id, cyd.id]
    reserved = anonymous().get("/prefixes")
    for i in 0..2 {
      expect reserved.text_at("items.{i}.owner") == bo.id
      expect time_until(reserved.text_at("items.{i}.since")) > -1s
    }

    expect verdict(ann.ask("acme-new")) == "refused, reserved acme"
    bo.obtain("acme-new")
    expect cyd.cancel_offer(cyd.make_offer(ann, ["acme-old"])) == "200 canceled"
    _ = cyd.make_offer(bo, ["acme-old"])
  })
}

test "a prefix only blocks an offered name if the giver or a relative keeps it" {
  with_cast((Cast { team, ann, bo, cyd }) => {
    ann.obtain("left-pad")
    bo.obtain_prefix("left")
    expect cyd.accept(ann.make_offer(cyd, ["left-pad"])) == "200 transferred"
    expect owner_of("left-pad") == cyd.id
    expect verdict(cyd.ask("left-trim")) == "refused, reserved left"
    expect ann.accept(cyd.make_offer(ann, ["left-pad"])) == "200 transferred"

    made_as_strangers = ann.make_offer(cyd, ["left-pad"])
    for person in [ann, bo] { expect team.place(person, "ours") == 204 }
    expect cyd.accept(made_as_strangers) == "409 blocked, reserved left"
    expect ann.cancel_offer(made_as_strangers) == "200 canceled"
    expect summary(ann.offer(cyd, ["left-pad"])) == "409 blocked, reserved left"
  })
}

test "a prefix that the giver keeps blocks an offer, even to the holder of an earlier one" {
  with_cast((Cast { ann, bo, cyd, .. }) => {
    ann.obtain("acme-sdk-js")
    bo.obtain_prefix("acme")
    cyd.obtain_prefix("sdk-acme")
    ann.obtain_prefix("acmesdkjs")
    expect summary(ann.offer(bo, ["acme-sdk-js"])) == "409 blocked, reserved acmesdkjs"
    expect bo.accept(ann.make_offer(bo, ["acme-sdk-js"], ["acmesdkjs"])) == "200 transferred"
  })
}

test "an accepted name moves with its releases, and without its keys or its versions' numbers" {
  with_cast((Cast { team, ann, bo, cyd }) => {
    for name in ["left-pad", "other"] { ann.obtain(name) }
    anns_key = ann.new_key(["left-pad", "other"])
    expect anns_key.publish("left-pad", "1.0.0") == 201
    id = ann.make_offer(bo, ["left-pad"])
    expect anns_key.publish("left-pad", "1.1.0") == 201
    expect cyd.accept(id) == "404 not_found"
    expect ann.accept(id) == "403 not_yours" and team.accept(id) == "403 not_yours"

    wait(1s)
    power_loss()
    start([])
    expect bo.listed() == [id] and bo.accept(id) == "200 transferred"

    power_loss()
    start([])
    shown = anonymous().get("/names/left-pad")
    expect shown.text_at("owner") == bo.id and not shown.contains("last_release")
    expect time_until(shown.text_at("since")) > -1s
    expect anonymous().get("/names/left-pad/releases").int_at("items.size") == 2
    expect summary(anns_key.client.post("/names/left-pad/releases", `{"version":"2.0.0"}`))
      == "403 out_of_scope"
    expect anns_key.publish("other", "1.0.0") == 201

    bo.obtain("left_pad")
    bos_key = bo.new_key(["left-pad", "left_pad"])
    for name in ["left-pad", "left_pad"] {
      expect summary(bos_key.client.post("/names/{name}/releases", `{"version":"1.1.0"}`))
        == "409 version_used"
    }

    expect bos_key.publish("left-pad", "2.0.0") == 201
    expect bo.accept(id) == "409 not_pending" and ann.cancel_offer(id) == "409 not_pending"

    // Her key stays out even if she gets the name back.
    expect ann.accept(bo.make_offer(ann, ["left-pad", "left_pad"])) == "200 transferred"
    expect anns_key.publish("left-pad", "3.0.0") == 403
  })
}

test "an offer is judged again when it's accepted, and can be accepted later" {
  with_cast((Cast { team, ann, bo, .. }) => {
    names: List<Text> = ["left-pad", "leftpad", "left_pad"]
    for name in names[..2] { ann.obtain(name) }
    id = ann.make_offer(bo, names[..2])
    ann.obtain("left_pad")
    expect bo.accept(id) == "409 blocked, look_alike left_pad"
    expect names.all(name => owner_of(name) == ann.id) and ann.see_offer(id) == "200 pending"

    for person in [ann, bo] { expect team.place(person, "ours") == 204 }
    expect bo.accept(id) == "200 transferred"
    expect names.map(name => owner_of(name)) == [bo.id, bo.id, ann.id]
  })
}

test "an offer that would pass the recipient's 2,000 names is blocked" {
  with_cast((Cast { ann, bo, .. }) => {
    for i in 0..1_999 { bo.obtain("name{i}") }
    for name in ["first", "second"] { ann.obtain(name) }
    expect summary(ann.offer(bo, ["first", "second"])) == "409 blocked, over_quota second"
    id = ann.make_offer(bo, ["first"])
    bo.obtain("last")
    expect bo.accept(id) == "409 blocked, over_quota first"
  })
}

test "a hand-over ends the requests that had its names at stake" {
  with_cast((Cast { team, ann, bo, cyd }) => {
    team.set_periods(notice: 24h * 30)
    names: List<Text> = ["old-lib", "oldlib", "old-app"]
    for name in names { ann.obtain(name) }
    wait(1s)
    (lib, app) = (path_of(bo.ask("old-lib")), path_of(bo.ask("old-app")))
    (to_bo, to_cyd) = (ann.make_offer(bo, names[..2]), ann.make_offer(cyd, ["old-app"]))
    for path in [lib, app] { expect verdict(bo.client.get(path)) == "pending" }

    expect bo.accept(to_bo) == "200 transferred" and verdict(bo.client.get(app)) == "pending"
    expect cyd.accept(to_cyd) == "200 transferred"
    expect names.map(name => owner_of(name)) == [bo.id, bo.id, cyd.id]
    expect verdict(bo.client.get(lib)) == "transferred"
    expect verdict(bo.client.get(app)) == "refused, recently_acquired old-app"
    expect cyd.client.get(app).status() == 404 and ann.listed("/notices").is_empty()
    expect not names.any(name => is_under_notice(name))
  })
}

test "a hand-over of just some names at stake lifts the notice on the others too" {
  with_cast((Cast { team, ann, bo, cyd }) => {
    team.set_periods(notice: 1h)
    for name in ["old-lib", "old_lib", "oldlib"] { ann.obtain(name) }
    wait(1s)
    request = path_of(bo.ask("old-lib"))
    recipient = if each(true, false) { bo } else { cyd }
    for person in [ann, recipient] { expect team.place(person, "ours") == 204 }

    expect recipient.accept(ann.make_offer(recipient, ["old_lib", "oldlib"])) == "200 transferred"
    expect verdict(bo.client.get(request))
      == "refused, recently_acquired old_lib, recently_acquired oldlib"
    expect not is_under_notice("old-lib")
    wait(2h)
    expect owner_of("old-lib") == ann.id
  })
}

test "a request that a hand-over refuses lists at most 20 of the names" {
  with_cast((Cast { team, ann, bo, cyd }) => {
    team.set_periods(notice: 1h)
    names = List.filled_by(21, i => i.to_radix(2, 5).replace("1", "o"))
    for name in names { ann.obtain(name) }
    wait(1s)
    request = path_of(bo.ask("00000"))
    expect cyd.accept(ann.make_offer(cyd, names)) == "200 transferred"
    expect bo.client.get(request).int_at("reasons.size") == 20
  })
}

test "when one name is offered twice at once, just one offer is made" {
  with_cast((Cast { ann, bo, cyd, .. }) => {
    ann.obtain("tool")
    recipients = [bo, cyd]
    replies = simulate(only: [], () => tasks.map_index(2, i => ann.offer(recipients[i], ["tool"])))
    expect replies.map(reply => summary(reply)).sorted() == ["201 pending", "409 already_offered"]
  })
}

test "when an offer is accepted and canceled at once, the name goes with the one that succeeded" {
  with_cast((Cast { ann, bo, .. }) => {
    ann.obtain("tool")
    id = ann.make_offer(bo, ["tool"])
    (accepted, canceled) =
      simulate(only: [], () => tasks.all(() => bo.accept(id), () => ann.cancel_offer(id)))
    if owner_of("tool") == bo.id {
      expect accepted == "200 transferred" and canceled == "409 not_pending"
    } else {
      expect accepted == "409 not_pending" and canceled == "200 canceled"
    }
  })
}

test "a giver who gets a look-alike or publishes during the acceptance leaves nothing behind" {
  with_cast((Cast { ann, bo, .. }) => {
    ann.obtain("left-pad")
    key = ann.new_key(["left-pad"])
    id = ann.make_offer(bo, ["left-pad"])
    (accepted, published, asked) = simulate(
      only: [],
      () => tasks.all(
        () => bo.accept(id),
        () => key.publish("left-pad", "1.0.0"),
        () => verdict(ann.ask("leftpad")),
      ),
    )

    if asked == "granted" {
      expect accepted == "409 blocked, look_alike leftpad" and published == 201
    } else {
      expect accepted == "200 transferred" and asked == "refused, look_alike left-pad"
      bo.obtain("leftpad")
      reused = bo.new_key(["leftpad"]).publish("leftpad", "1.0.0")
      expect [(201, 409), (403, 201)].has((published, reused))
    }
  })
}

test "whatever fails, all of an offer moves or none of it" {
  set_time_limit(120s)
  with_cast((Cast { team, ann, bo, cyd }) => {
    team.set_periods(notice: 24h * 30)
    names: List<Text> = ["acme-cli", "tool"]
    ann.obtain_prefix("acme")
    for name in names { ann.obtain(name) }
    wait(1s)
    request = path_of(cyd.ask("tool"))
    id = ann.make_offer(bo, names, ["acme"])
    sent = simulate(() => bo.client.post("/handovers/{id}/accept", ""))
    power_loss()
    start([])

    was_saved = bo.see_offer(id) == "200 transferred"
    expect was_saved or (bo.see_offer(id) == "200 pending" and sent.end is not :status(200))
    holder = if was_saved { bo.id } else { ann.id }
    expect names.all(name => owner_of(name) == holder)
    expect anonymous().get("/prefixes").text_at("items.0.owner") == holder
    expect verdict(cyd.client.get(request))
      == if was_saved { "refused, recently_acquired tool" } else { "pending" }
  })
}
