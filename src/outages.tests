// These tests stop or pause the real server, or fill its disk, while a notice runs.
import server/scenarios {
  anonymous, main_host, move_clock, power_loss, set_disk_fault, start, wait,
}
import ./disputes { Dispute, notice_period, pass, with_dispute }
import ./scenes { Cast, Person, log_in, owner_of, path_of, time_until, verdict, with_cast }

with scenarios

fn go_down_for(outage: Duration) {
  power_loss()
  move_clock(outage)
  start([])
}

// Returns how long the notice on a request has left, and checks that its name shows the same.
fn time_left(party: Person, path: Str) -> Duration {
  request = party.client.get(path)
  expect verdict(request) == "pending"
  ends = request.text_at("transfer.notice_ends")
  expect anonymous().get("/names/{request.text_at("name")}").text_at("notice_ends") == ends
  time_until(ends)
}

test "a notice that ends during an outage runs again from the start" {
  with_cast((Cast { team, ann, bo, .. }) => {
    team.set_periods(notice: 4s)
    for name in ["old-lib", "old-app"] { ann.obtain(name) }
    wait(1s)
    (lib, app) = (path_of(bo.ask("old-lib")), path_of(bo.ask("old-app")))

    go_down_for(5s)
    for path in [lib, app] { expect 3500ms < time_left(bo, path) <= 4s }
    expect ann.client.post("{lib}/reply", `{}`).status() == 200

    wait(time_left(bo, app) - 100ms)
    expect owner_of("old-app") == ann.id
    wait(3s)
    expect owner_of("old-app") == bo.id and owner_of("old-lib") == ann.id
  })
}

test "an outage gives a notice that's over one more day, and a running one no more time" {
  with_cast((Cast { team, ann, bo, .. }) => {
    expect team.patch_policy(`{"quiet_seconds":1}`).status() == 200
    for name in ["old-lib", "old-app"] { ann.obtain(name) }
    move_clock(time_until("2027-03-01T12:00:00Z"))
    lib = path_of(bo.ask("old-lib"))
    move_clock(25h)
    app = path_of(bo.ask("old-app"))

    move_clock(time_until("2027-03-30T12:00:00Z"))
    go_down_for(48h)
    returned = log_in("bo")
    expect 24h - 1s < time_left(returned, lib) <= 24h
    expect 1h - 1s < time_left(returned, app) < 1h + 1s
  })
}

test "whatever fails during the start, a notice that ended in an outage isn't acted on" {
  set_time_limit(120s)
  with_dispute((Dispute { ann, path, .. }) => {
    power_loss()
    move_clock(notice_period * 2)
    simulate(() => {
      start([])
      wait(5s)
    })

    go_down_for(0s)
    expect time_left(ann, path) > 23h
    expect ann.client.post("{path}/reply", `{}`).status() == 200
  })
}

test "a notice that ends during a pause runs again from when the service goes on" {
  with_cast((Cast { team, ann, bo, .. }) => {
    team.set_periods(notice: 4s)
    for name in ["old-lib", "oldlib", "old-app"] { ann.obtain(name) }
    wait(1s)
    (lib, app) = (path_of(bo.ask("old-lib")), path_of(bo.ask("old-app")))

    for _ in 0..each(1, 2) {
      main_host().pause(19s)
      wait(19s + 100ms)
      for path in [lib, app] { expect 3500ms < time_left(bo, path) <= 4s }
    }

    expect anonymous().get("/names/oldlib").text_at("notice_ends")
      == bo.client.get(lib).text_at("transfer.notice_ends")
    expect ann.client.post("{lib}/reply", `{}`).status() == 200

    wait(time_left(bo, app) - 100ms)
    expect owner_of("old-app") == ann.id
    wait(3s)
    expect owner_of("old-app") == bo.id and owner_of("old-lib") == ann.id
  })
}

test "a notice that ends while nothing can be saved gets a day from when saving works" {
  with_cast((Cast { team, ann, bo, .. }) => {
    team.set_periods(notice: 24h * 30)
    ann.obtain("old-lib")
    move_clock(time_until("2027-03-01T12:00:00Z"))
    path = path_of(bo.ask("old-lib"))

    move_clock(time_until("2027-03-30T12:00:00Z"))
    returned = log_in("ann")
    set_disk_fault(:full)
    expect returned.client.post("{path}/reply", `{}`).status() == 507
    for moment in ["2027-03-31T12:00:00Z", "2027-03-31T14:59:55Z"] { pass(time_until(moment)) }
    set_disk_fault(:ok)

    // A job that couldn't be saved is tried again within a minute.
    wait(1m)
    ends = returned.client.get(path).text_at("transfer.notice_ends")
    expect 24h - 1m <= time_left(returned, path) <= 24h

    go_down_for(5h)
    expect returned.client.get(path).text_at("transfer.notice_ends") == ends
    pass(time_until(ends) - 1m)
    expect returned.client.post("{path}/reply", `{}`).status() == 200
    pass(1h)
    expect owner_of("old-lib") == ann.id
  })
}

test "a pause gives a notice more time even if it will be refused, and gives an offer none" {
  with_cast((Cast { team, ann, bo, cyd }) => {
    team.set_periods(notice: 4s)
    for name in ["old-lib", "tool"] { ann.obtain(name) }
    wait(1s)
    request = path_of(bo.ask("old-lib"))
    made = ann.offer(cyd, ["tool"])
    expect team.report("old-lib", 1_001, days_ago: 1) == 204

    main_host().pause(19s)
    wait(19s + 100ms)
    extended = bo.client.get(request)
    expect verdict(extended) == "pending"
    expect 3500ms < time_until(extended.text_at("transfer.notice_ends")) <= 4s

    offer = cyd.client.get("/handovers/{made.text_at("id")}")
    expect offer.text_at("outcome") == "expired"
    expect offer.text_at("expires") == made.text_at("expires")
    expect cyd.accept(made.text_at("id")) == "409 not_pending"

    wait(5s)
    expect verdict(bo.client.get(request)) == "refused, still_downloaded old-lib"
  })
}
