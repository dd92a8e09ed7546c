// These tests make and answer requests on the real server, on a simulated network, disk and clock.
import server/scenarios { wait }
import ./scenes { Cast, path_of, summary, verdict, with_cast }

with scenarios

test "a reply to a decided request doesn't answer a later notice on a look-alike" {
  with_cast((Cast { team, ann, bo, cyd }) => {
    team.set_periods(notice: 1h)
    for name in ["acme-pad", "acmepad"] { ann.obtain(name) }
    wait(1s)
    first = bo.ask("acmepad")
    expect first.json_at("transfer.names_at_stake") == `["acme-pad","acmepad"]`
    expect verdict(bo.client.post("{path_of(first)}/cancel", "")) == "canceled"

    for person in [ann, cyd] { expect team.place(person, "ours") == 204 }
    later = cyd.ask("acme-pad")
    expect verdict(later) == "pending"
      and later.json_at("transfer.names_at_stake") == `["acme-pad"]`

    expect summary(ann.client.post("{path_of(first)}/reply", `{}`)) == "409 not_pending"
    expect verdict(cyd.client.get(path_of(later))) == "pending"
    expect ann.client.post("{path_of(later)}/reply", `{}`).status() == 200
  })
}
