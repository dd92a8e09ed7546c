// These tests make, use and revoke publishing keys, on the real server.
import server/scenarios
import ./scenes { Cast, with_cast }

with scenarios

test "a key publishes under its own names, until it's revoked, and does nothing else" {
  with_cast((Cast { ann, bo, .. }) => {
    for name in ["left-pad", "chalk"] { ann.obtain(name) }
    expect bo.ask_for_key(["left-pad"]).status() == 403
    expect bo.client.get("/keys").int_at("items.size") == 0

    key = ann.new_key(["left-pad", "left-pad"])
    expect ann.client.get("/keys").json_at("items.0.names") == `["left-pad"]`
    expect key.publish("left-pad", "1.0.0") == 201
    expect key.publish("chalk", "1.0.0") == 403
    expect key.client.post("/requests", `{"name":"more"}`).status() == 401
    expect ann.client.post("/names/chalk/releases", `{"version":"1.0.0"}`).status() == 401

    expect bo.client.delete("/keys/{key.id}").status() == 404
    expect ann.client.delete("/keys/{key.id}").status() == 204
    expect key.publish("left-pad", "1.0.1") == 401
  })
}

test "a key needs the password, and a publisher has at most 100 keys of 200 names" {
  with_cast((Cast { ann, .. }) => {
    ann.obtain("pad")
    guessed =
      ann.client.post("/keys", `{"label":"ci","names":["pad"],"password":"not her password"}`)
    expect guessed.status() == 403
    expect ann.ask_for_key(List.filled(201, "pad")).status() == 400
    expect ann.ask_for_key(List.filled(200, "pad")).status() == 201

    for _ in 1..100 { expect ann.ask_for_key(["pad"]).status() == 201 }
    expect ann.ask_for_key(["pad"]).status() == 409
    expect ann.client.get("/keys").int_at("items.size") == 100
  })
}
