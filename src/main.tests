// These tests run the real server on a simulated network, disk and clock.
import server/scenarios { TestClient, anonymous, as_user }

fn with_server(scenario: fn()) { scenarios.run(main, scenario) }

fn sign_up(name: Str) -> TestClient {
  as_user(name).with_login(anonymous().post("/join", "name={name}&password={name}+password", :form))
}

test "a name goes to the first who asks" with scenarios {
  with_server(() => {
    expect sign_up("ann").post("/requests", `{"name":"left-pad"}`).status() == 201
    expect sign_up("bo").post("/requests", `{"name":"left-pad"}`).status() == 409
  })
}

test "a look-alike goes only to the owner of the original" with scenarios {
  with_server(() => {
    (ann, bo) = (sign_up("ann"), sign_up("bo"))
    expect ann.post("/requests", `{"name":"left-pad"}`).status() == 201
    expect bo.post("/requests", `{"name":"pad_1eft"}`).status() == 409
    expect ann.post("/requests", `{"name":"pad_1eft"}`).status() == 201
  })
}
