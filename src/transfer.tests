// These tests run timed transfers through the real server, on a simulated network, disk and clock.
import server/scenarios { main_host, wait }
import ./scenes { Cast, owner_of, path_of, time_until, verdict, with_cast }

with scenarios

test "a transfer goes by the limit on downloads that's in force when its notice ends" {
  with_cast((Cast { team, ann, bo, .. }) => {
    team.set_periods(notice: 2s)
    for name in ["busy", "idle"] { ann.obtain(name) }
    expect team.report("busy", 5_000, days_ago: 1) == 204
    expect team.report("idle", 10, days_ago: 1) == 204
    wait(1s)
    expect verdict(bo.ask("busy")) == "refused, still_downloaded busy"

    expect team.patch_policy(`{"max_downloads":5000}`).status() == 200
    (busy, idle) = (bo.ask("busy"), bo.ask("idle"))
    expect verdict(busy) == "pending" and verdict(idle) == "pending"

    expect team.patch_policy(`{"max_downloads":10}`).status() == 200
    wait(3s)
    expect verdict(bo.client.get(path_of(busy))) == "refused, still_downloaded busy"
    expect verdict(bo.client.get(path_of(idle))) == "transferred"
    expect owner_of("busy") == ann.id and owner_of("idle") == bo.id
  })
}

test "a pause gives a notice more time even if it will be refused, and gives an offer none" {
  with_cast((Cast { team, ann, bo, cyd }) => {
    team.set_periods(notice: 4s)
    for name in ["old-lib", "tool"] { ann.obtain(name) }
    wait(1s)
    request = path_of(bo.ask("old-lib"))
    made = ann.offer(cyd, ["tool"])
    expect team.report("old-lib", 1_001, days_ago: 1) == 204

    main_host().pause(19s)
    wait(19s + 100ms)
    extended = bo.client.get(request)
    expect verdict(extended) == "pending"
    expect 3500ms < time_until(extended.text_at("transfer.notice_ends")) <= 4s

    offer = cyd.client.get("/handovers/{made.text_at("id")}")
    expect offer.text_at("outcome") == "expired"
    expect offer.text_at("expires") == made.text_at("expires")
    expect cyd.accept(made.text_at("id")) == "409 not_pending"

    wait(5s)
    expect verdict(bo.client.get(request)) == "refused, still_downloaded old-lib"
  })
}
