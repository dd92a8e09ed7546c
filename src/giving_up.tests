// These tests give names up through the real server, on a simulated network, disk and clock.
import json
import tasks
import server/scenarios { anonymous, power_loss, start, wait }
import ./scenes { Cast, Person, owner_of, path_of, time_until, verdict, with_cast }

with scenarios

fn Person.names(self) -> List<Text> {
  listed = json.parse(anonymous().get("/publishers/{@id}/names").body)
  listed.at("items").items().map(item => item.at("name").text())
}

fn is_free(name: Str) -> Bool { anonymous().get("/names/{name}").status() == 404 }

test "a name that's given up leaves its owner's list and keys, and anyone may have it" {
  with_cast((Cast { ann, bo, .. }) => {
    for name in ["reqeusts", "other"] { ann.obtain(name) }
    key = ann.new_key(["reqeusts", "other"])
    expect ann.give_up("reqeusts") == "204"
    expect is_free("reqeusts") and ann.names() == ["other"]
    expect ann.client.get("/keys").json_at("items.0.names") == `["other"]`
    expect ann.give_up("reqeusts") == "404 not_found"

    wait(1m)
    power_loss()
    start([])
    next_owner = if each(true, false) { bo } else { ann }
    next_owner.obtain("reqeusts")
    shown = anonymous().get("/names/reqeusts")
    expect shown.text_at("owner") == next_owner.id and time_until(shown.text_at("since")) > -1s
    expect key.publish("reqeusts", "1.0.0") == 403 and key.publish("other", "1.0.0") == 201
  })
}

test "a key whose only name is given up stays until it's revoked" {
  with_cast((Cast { ann, .. }) => {
    ann.obtain("tool")
    key = ann.new_key(["tool"])
    expect ann.give_up("tool") == "204"
    listed = ann.client.get("/keys")
    expect listed.text_at("items.0.id") == key.id and listed.json_at("items.0.names") == "[]"

    expect ann.client.delete("/keys/{key.id}").status() == 204
    expect ann.client.get("/keys").json_at("items") == "[]"
  })
}

test "only its owner gives a name up, with their token and their password" {
  with_cast((Cast { team, ann, bo, .. }) => {
    ann.obtain("tool")
    key = ann.new_key(["tool"])
    before = anonymous().get("/names/tool").body
    wait(1s)

    expect ann.client.post("/names/tool/give-up", `{}`).status() == 400
    expect ann.give_up("Tool") == "400 bad_request"
    expect Person { ..ann, name: "not ann" }.give_up("tool") == "403 bad_password"
    expect Person { ..ann, client: key.client }.give_up("tool") == "401 bad_key"
    expect Person { ..ann, client: anonymous() }.give_up("tool").starts_with("401 ")
    expect ann.give_up("unheld") == "404 not_found"
    for other in [bo, team] { expect other.give_up("tool") == "403 not_yours" }
    expect owner_of("tool") == ann.id and anonymous().get("/names/tool").body == before
  })
}

test "a name that's under notice can't be given up, and look-alikes go one at a time" {
  with_cast((Cast { team, ann, bo, .. }) => {
    for name in ["old-lib", "oldlib"] { ann.obtain(name) }
    team.set_periods(notice: 24h * 30)
    wait(1s)
    request = path_of(bo.ask("old-lib"))
    for name in ["old-lib", "oldlib"] { expect ann.give_up(name) == "409 under_notice" }
    expect verdict(bo.client.get(request)) == "pending"

    expect verdict(bo.client.post("{request}/cancel", "")) == "canceled"
    expect ann.give_up("old-lib") == "204" and ann.names() == ["oldlib"]
    expect verdict(bo.ask("old-lib")) == "refused, look_alike oldlib"
    expect ann.give_up("oldlib") == "204"
    bo.obtain("old-lib")
  })
}

test "a name can't be given up while its downloads are too many, or unknown" {
  with_cast((Cast { team, ann, .. }) => {
    for name in ["busy", "gappy"] { ann.obtain(name) }
    expect team.report("busy", 1_001, days_ago: 1) == 204
    expect ann.give_up("busy") == "409 still_downloaded"
    expect team.report("busy", 1_000, days_ago: 1) == 204
    expect ann.give_up("busy") == "204"

    expect ann.new_key(["gappy"]).publish("gappy", "1.0.0") == 201
    expect ann.give_up("gappy") == "409 downloads_unknown"
    team.report_idle(["gappy"], first: 78)
    expect ann.give_up("gappy") == "409 downloads_unknown"
    expect team.report("gappy", 1_001) == 204
    expect ann.give_up("gappy") == "409 still_downloaded"
    team.report_idle(["gappy"], first: 79)
    expect ann.give_up("gappy") == "204"
  })
}

test "giving a name up leaves its prefix, which keeps a former owner out" {
  with_cast((Cast { ann, cyd, .. }) => {
    cyd.obtain("acme-old")
    ann.obtain_prefix("acme")
    ann.obtain("acme")
    expect ann.give_up("acme") == "204" and ann.give_up("acme") == "404 not_found"
    reserved = anonymous().get("/prefixes")
    expect reserved.text_at("items.0.prefix") == "acme"
    expect reserved.text_at("items.0.owner") == ann.id

    expect cyd.give_up("acme-old") == "204"
    expect verdict(cyd.ask("acme-old")) == "refused, reserved acme"
    ann.obtain("acme-old")
  })
}

test "a name that's given up no longer counts towards the 2,000" {
  with_cast((Cast { bo, .. }) => {
    for i in 0..2_000 { bo.obtain("name{i}") }
    expect verdict(bo.ask("extra")) == "refused, over_quota extra"
    expect bo.give_up("name7") == "204"
    bo.obtain("extra")
  })
}

test "the reasons for refusing to give a name up come in order" {
  with_cast((Cast { team, ann, bo, .. }) => {
    ann.obtain("tool")
    team.set_periods(notice: 1h)
    wait(1s)
    request = path_of(bo.ask("tool"))
    expect team.report("tool", 1_001) == 204

    forgetful = Person { ..bo, name: "not bo" }
    for name in ["Tool", "a--b", "t%C3%B6%C3%B6l", "a".repeat(101)] {
      expect forgetful.give_up(name) == "400 bad_request"
    }

    for name in ["unheld", "tool"] { expect forgetful.give_up(name) == "403 bad_password" }
    expect bo.give_up("tool") == "403 not_yours" and ann.give_up("tool") == "409 under_notice"
    expect ann.client.post("{request}/reply", `{}`).status() == 200
    expect ann.give_up("tool") == "409 still_downloaded"
    expect team.report("tool", 0) == 204 and ann.give_up("tool") == "204"
  })
}

test "a name that's given up keeps its releases, and their numbers are spent" {
  with_cast((Cast { team, ann, bo, .. }) => {
    names: List<Text> = ["left-pad", "leftpad"]
    for name in names { ann.obtain(name) }
    anns_key = ann.new_key(names)
    expect anns_key.publish("left-pad", "1.0.0") == 201
    team.report_idle(names)
    expect ann.give_up("left-pad") == "204"
    expect anns_key.publish("leftpad", "1.0.0") == 409 and ann.give_up("leftpad") == "204"

    for name in names { bo.obtain(name) }
    expect not anonymous().get("/names/left-pad").contains("last_release")
    expect anonymous().get("/names/left-pad/releases").int_at("items.size") == 1
    bos_key = bo.new_key(names)
    for name in names {
      expect bos_key.publish(name, "1.0.0") == 409 and bos_key.publish(name, "2.0.0") == 201
    }
  })
}

test "giving a name up cancels its offer for good, and a refused attempt doesn't" {
  with_cast((Cast { team, ann, bo, .. }) => {
    for name in ["tool", "other"] { ann.obtain(name) }
    ann.obtain_prefix("acme")
    ann.obtain("acme")
    with_name = ann.make_offer(bo, ["tool", "other"])
    expect team.place(ann, "ours") == 204 and team.place(bo, "ours") == 204
    with_prefix = ann.make_offer(bo, [], ["acme"])

    expect team.report("tool", 1_001) == 204 and ann.give_up("tool") == "409 still_downloaded"
    expect ann.give_up("acme") == "204"
    for id in [with_name, with_prefix] { expect bo.see_offer(id) == "200 pending" }

    expect team.report("tool", 0) == 204 and ann.give_up("tool") == "204"
    ann.obtain("tool")
    expect bo.see_offer(with_name) == "200 canceled"
    expect bo.accept(with_name) == "409 not_pending"
    expect ann.names() == ["other", "tool"]
  })
}

test "a repeat of a give-up doesn't free the name that its owner has regained" {
  with_cast((Cast { ann, .. }) => {
    once = Person { ..ann, client: ann.client.with_header("idempotency-key", "once") }
    ann.obtain("tool")
    expect once.give_up("tool") == "204"
    ann.obtain("tool")
    expect once.give_up("tool") == "409 already_done" and owner_of("tool") == ann.id
  })
}

test "when a name is given up and asked for at once, it's never freed under notice" {
  with_cast((Cast { team, ann, bo, .. }) => {
    ann.obtain("tool")
    team.set_periods(notice: 1h)
    wait(1s)
    (given_up, asked) =
      simulate(only: [], () => tasks.all(() => ann.give_up("tool"), () => verdict(bo.ask("tool"))))
    expect [("204", "granted", bo.id), ("409 under_notice", "pending", ann.id)].has(
      (given_up, asked, owner_of("tool"))
    )
  })
}

test "when a name is given up as its offer is accepted, just one of those is done" {
  with_cast((Cast { ann, bo, .. }) => {
    for name in ["tool", "other"] { ann.obtain(name) }
    offer = ann.make_offer(bo, ["tool", "other"])
    (given_up, accepted) =
      simulate(only: [], () => tasks.all(() => ann.give_up("tool"), () => bo.accept(offer)))

    if given_up == "204" {
      expect accepted == "409 not_pending" and is_free("tool") and ann.names() == ["other"]
    } else {
      expect given_up == "403 not_yours" and accepted == "200 transferred"
      expect bo.names() == ["other", "tool"]
    }
  })
}

test "when a name is given up as its first release arrives, just one of those is done" {
  with_cast((Cast { ann, .. }) => {
    ann.obtain("tool")
    key = ann.new_key(["tool"])
    (given_up, published) = simulate(
      only: [],
      () => tasks.all(() => ann.give_up("tool"), () => key.publish("tool", "1.0.0")),
    )
    expect [("204", 404), ("409 downloads_unknown", 201)].has((given_up, published))
  })
}

test "whatever fails, a name is given up in full or not at all" {
  set_time_limit(120s)
  with_cast((Cast { team, ann, bo, .. }) => {
    names: List<Text> = ["left-pad", "leftpad"]
    for name in names { ann.obtain(name) }
    key = ann.new_key(names)
    expect key.publish("left-pad", "1.0.0") == 201
    team.report_idle(["left-pad"])
    offer = ann.make_offer(bo, names)
    sent = simulate(() => ann.client.post("/names/left-pad/give-up", `{"password":"ann password"}`))
    power_loss()
    start([])

    was_saved = is_free("left-pad")
    expect was_saved or sent.end is not :status(204)
    expect ann.names() == if was_saved { names[1..] } else { names[..] }
    expect bo.see_offer(offer) == if was_saved { "200 canceled" } else { "200 pending" }
    expect key.publish("leftpad", "1.0.0") == if was_saved { 409 } else { 201 }
  })
}
