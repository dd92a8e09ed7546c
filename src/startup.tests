import ./state { Holding, Release }

const start = Moment.epoch()

fn State.publish(edit self, name: Str, publisher: Str, hour: Int) {
  version = "{hour}.0.0"
  @releases.insert((name, version), Release { version, publisher, published_at: start + 1h * hour })
}

test "older data shows which names were moved or freed, even if their owners got them back" {
  var state = State {}
  for name in ["kept", "moved", "freed", "regained"] {
    for hour in [0, 9, 10] { state.publish(name, "ann", hour) }
  }

  state.names.insert("kept", Holding { owner: "ann", since: start })
  state.names.insert("moved", Holding { owner: "bo", since: start + 20h })
  state.publish("moved", "bo", 20)
  state.names.insert("regained", Holding { owner: "ann", since: start + 20h })
  state.publish("regained", "ann", 21)

  lost = unrecorded_losses(state)
  expect lost == Map.of(["moved", "freed", "regained"], name => (copy name, start + 10h))

  for name, last_release in lost { losses.spend_through(edit state, name, last_release) }
  expect unrecorded_losses(state).is_empty()
}
