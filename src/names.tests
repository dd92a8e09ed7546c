// These tests ask the real server for free names, and for who holds which.
import tasks
import server/scenarios { anonymous, power_loss, start }
import ./scenes { Cast, owner_of, verdict, with_cast }

with scenarios

test "a name goes to the first who asks, and outlasts a power failure" {
  with_cast((Cast { ann, bo, .. }) => {
    expect anonymous().get("/names/left-pad").status() == 404
    ann.obtain("left-pad")

    power_loss()
    start([])
    expect verdict(ann.ask("left-pad")) == "refused, already_yours left-pad"
    expect verdict(bo.ask("left-pad")) == "refused, recently_acquired left-pad"
    expect owner_of("left-pad") == ann.id
  })
}

test "a look-alike goes only to the owner of the original" {
  with_cast((Cast { ann, bo, .. }) => {
    ann.obtain("left-pad")
    expect verdict(bo.ask("pad_1eft")) == "refused, look_alike left-pad"
    expect bo.ask("Left-Pad").status() == 400
    expect bo.ask("left-p\u{430}d").status() == 400
    ann.obtain("pad_1eft")
  })
}

test "a long name or prefix is known with its words moved and a separator dropped" {
  with_cast((Cast { ann, bo, .. }) => {
    ann.obtain("babel-plugin-transform-object-rest-spread")
    expect verdict(bo.ask("babelplugin-object-rest-spread-transform"))
      == "refused, look_alike babel-plugin-transform-object-rest-spread"

    ann.obtain("fivetwothreefourone")
    expect verdict(bo.ask("one-two-three-four-five")) == "refused, look_alike fivetwothreefourone"

    ann.obtain_prefix("big-corp-web-sdk-core")
    expect verdict(bo.ask("corebigcorpsdkweb-x")) == "refused, reserved big-corp-web-sdk-core"
    expect verdict(bo.reserve("corebigcorpsdkweb")) == "refused, overlaps big-corp-web-sdk-core"
  })
}

test "when strangers ask for look-alikes at once, just one is granted" {
  with_cast((Cast { ann, bo, cyd, .. }) => {
    people = [ann, bo, cyd]
    wanted = ["left-pad", "pad_left", "1eftpad"]
    replies = simulate(only: [], () => tasks.map_index(3, i => people[i].ask(wanted[i])))
    expect replies.map(reply => reply.text_at("outcome")).sorted()
      == ["granted", "refused", "refused"]
  })
}

test "a publisher's names come in pages of 50, or of up to 200" {
  with_cast((Cast { ann, .. }) => {
    for i in 0..51 { ann.obtain("name{i.zero_pad(2)}") }
    path = "/publishers/{ann.id}/names"
    first = ann.client.get(path)
    expect first.int_at("items.size") == 50 and first.text_at("items.49.name") == "name49"

    rest = ann.client.get("{path}?from={first.text_at("next")}")
    expect rest.int_at("items.size") == 1 and rest.text_at("items.0.name") == "name50"
    expect rest.json_at("next") == "null"

    expect ann.client.get("{path}?limit=200").int_at("items.size") == 51
    for limit in [0, 201] {
      expect ann.client.get("{path}?limit={limit}").status() == 400
    }
  })
}
