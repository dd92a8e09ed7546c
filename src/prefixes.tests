// These tests run requests for names under prefixes through the real server, on a simulated
// network, disk and clock.
import server/scenarios { anonymous, wait }
import ./scenes { Cast, Person, owner_of, path_of, verdict, with_cast }

with scenarios

fn Person.obtain_prefix(self, prefix: Str) { expect verdict(@reserve(prefix)) == "granted" }

fn is_under_notice(name: Str) -> Bool { anonymous().get("/names/{name}").contains("notice_ends") }

test "a prefix shields a dormant name, whichever spelling a stranger asks for" {
  with_cast((Cast { team, ann, bo, .. }) => {
    team.set_periods(notice: 1h)
    names: List<Text> = ["acme-cli", "acmecli", "cli-acme"]
    ann.obtain_prefix("acme")
    for name in names { ann.obtain(name) }
    wait(1s)
    for name in names { expect verdict(bo.ask(name)) == "refused, reserved acme" }
    expect not names.any(name => is_under_notice(name))

    for person in [ann, bo] { expect team.place(person, "ours") == 204 }
    asked = bo.ask("acmecli")
    expect verdict(asked) == "pending" and asked.json_at("transfer.names_at_stake") == `["acmecli"]`
  })
}

test "a third publisher's prefix shields a look-alike, even if it's reserved during the notice" {
  with_cast((Cast { team, ann, bo, cyd }) => {
    team.set_periods(notice: 2s)
    names: List<Text> = ["acme-cli", "acmecli"]
    for name in names { ann.obtain(name) }
    wait(1s)
    asked = bo.ask("acmecli")
    expect verdict(asked) == "pending"
    cyd.obtain_prefix("acme")

    wait(3s)
    expect verdict(bo.client.get(path_of(asked))) == "refused, reserved acme"
    expect names.all(name => owner_of(name) == ann.id and not is_under_notice(name))

    by_holder = path_of(cyd.ask("acmecli"))
    wait(3s)
    expect verdict(cyd.client.get(by_holder)) == "transferred" and owner_of("acmecli") == cyd.id
    expect anonymous().get("/names/acme-cli").status() == 404
  })
}

test "each prefix over the names at stake is listed once, beside the other reasons" {
  with_cast((Cast { team, ann, bo, cyd }) => {
    team.set_periods(notice: 1h)
    for name in ["acmecli", "acme-cli", "acme_cli", "cli-acme"] { ann.obtain(name) }
    ann.obtain_prefix("acme")
    cyd.obtain_prefix("cli")
    expect team.report("acme_cli", 1_001) == 204
    wait(1s)
    expect verdict(bo.ask("acmecli"))
      == "refused, reserved acme, reserved cli, still_downloaded acme_cli"
  })
}
