// These tests join and log in to the real server, on a simulated network, disk and clock.
import tasks
import server/scenarios { anonymous, start }
import ./main
import ./scenes { sign_up, with_cast }

with scenarios

// Returns the status. `addresses` is what the proxy reports.
fn log_in_as_ann(addresses: Str, password: Str) -> Int {
  client = anonymous().with_header("x-forwarded-for", addresses)
  client.post("/login", "name=ann&password={password}", :form).status()
}

// Returns the status of Ann's login, while a stranger's wrong passwords are getting 429.
fn status_under_attack(settings: [Str]) -> Int {
  var status = 0
  scenarios.run(main.main, settings: settings, () => {
    _ = sign_up("ann")

    // The stranger claims her address, and the proxy adds the real one.
    (guesses, own) = tasks.all(
      () => tasks.map_index(60, _ => log_in_as_ann("198.51.100.2, 203.0.113.7", "a+wrong+guess")),
      () => {
        _ = tasks.sleep(500ms)
        log_in_as_ann("198.51.100.2", "ann+password")
      },
    )

    expect guesses.has(429)
    status = own
  })

  status
}

test "behind a proxy, a stranger's wrong passwords don't keep an owner out" {
  expect status_under_attack(["STET_BEHIND_PROXY=https"]) == 200
}

test "unless it's told of the proxy, the service limits all callers as one" {
  expect status_under_attack([]) == 429
}

test "a start only adds ADMIN_NAME to the team if nobody has joined with that name" {
  with_cast(_ => {
    start(["ADMIN_NAME=ann", "ADMIN_PASSWORD=not her password"])
    expect anonymous().post("/login", "name=ann&password=not+her+password", :form).status() == 401
    expect scenes.log_in("ann").client.get("/policy/requests").status() == 403

    start(["ADMIN_NAME=dee", "ADMIN_PASSWORD=dee password"])
    for name in ["dee", "policy"] {
      expect scenes.log_in(name).client.get("/policy/requests").status() == 200
    }
  })
}
