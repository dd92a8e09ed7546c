// These tests run requests for names under prefixes through the real server, on a simulated
// network, disk and clock.
import server/scenarios { anonymous, power_loss, start, wait }
import ./scenes { Cast, is_under_notice, owner_of, path_of, time_until, verdict, with_cast }

with scenarios

test "a prefix keeps strangers from new names, and leaves earlier ones alone" {
  with_cast((Cast { team, ann, bo, .. }) => {
    bo.obtain("acme-old")
    ann.obtain_prefix("acme")

    expect owner_of("acme-old") == bo.id
    expect verdict(ann.ask("acme_0ld")) == "refused, look_alike acme-old"
    expect verdict(bo.ask("acrne.new")) == "refused, reserved acme"
    ann.obtain("acme-new")
    bo.obtain("acmeology")

    expect team.place(ann, "acme") == 204 and team.place(bo, "acme") == 204
    bo.obtain("acme-more")
    bo.obtain_prefix("acme-labs")
    expect team.place(ann, "other") == 409 and team.place(bo, "other") == 409
  })
}

test "a prefix can't overlap a stranger's, or look like a stranger's name" {
  with_cast((Cast { ann, bo, .. }) => {
    ann.obtain("react")
    ann.obtain_prefix("big-corp")

    expect verdict(ann.reserve("big-corp")) == "refused, already_yours big-corp"
    expect verdict(bo.reserve("big-corp")) == "refused, taken big-corp"
    for prefix in ["b1g", "corp_big", "bigcorp-labs"] {
      expect verdict(bo.reserve(prefix)) == "refused, overlaps big-corp"
    }

    expect verdict(bo.reserve("re-act")) == "refused, look_alike react"
    bo.obtain_prefix("big-sky")
  })
}

test "a reservation is ended by its holder or the policy team, and its names stay" {
  with_cast((Cast { team, ann, bo, .. }) => {
    for prefix in ["acme", "zenith"] { ann.obtain_prefix(prefix) }
    ann.obtain("acme-tools")

    expect bo.client.delete("/prefixes/acme").status() == 403
    expect ann.client.delete("/prefixes/zenith").status() == 204
    expect anonymous().get("/prefixes").int_at("items.size") == 1
    expect team.client.delete("/prefixes/acme").status() == 204
    bo.obtain("acme-new")
    expect owner_of("acme-tools") == ann.id
  })
}

test "a name that's under two strangers' prefixes goes to the one that came first" {
  with_cast((Cast { ann, bo, .. }) => {
    ann.obtain_prefix("big-corp")
    bo.obtain_prefix("corp")
    expect verdict(bo.ask("corp-big")) == "refused, reserved big-corp"
    ann.obtain("corp-big")
  })
}

test "a prefix shields a dormant name, whichever spelling a stranger asks for" {
  with_cast((Cast { team, ann, bo, .. }) => {
    team.set_periods(notice: 1h)
    names: List<Text> = ["acme-cli", "acmecli", "cli-acme"]
    ann.obtain_prefix("acme")
    for name in names { ann.obtain(name) }
    wait(1s)
    for name in names { expect verdict(bo.ask(name)) == "refused, reserved acme" }
    expect not names.any(name => is_under_notice(name))

    for person in [ann, bo] { expect team.place(person, "ours") == 204 }
    asked = bo.ask("acmecli")
    expect verdict(asked) == "pending" and asked.json_at("transfer.names_at_stake") == `["acmecli"]`
  })
}

test "a third publisher's prefix shields a look-alike, even if it's reserved during the notice" {
  with_cast((Cast { team, ann, bo, cyd }) => {
    team.set_periods(notice: 2s)
    names: List<Text> = ["acme-cli", "acmecli"]
    for name in names { ann.obtain(name) }
    wait(1s)
    asked = bo.ask("acmecli")
    expect verdict(asked) == "pending"
    cyd.obtain_prefix("acme")

    wait(3s)
    expect verdict(bo.client.get(path_of(asked))) == "refused, reserved acme"
    expect names.all(name => owner_of(name) == ann.id and not is_under_notice(name))

    by_holder = path_of(cyd.ask("acmecli"))
    wait(3s)
    expect verdict(cyd.client.get(by_holder)) == "transferred" and owner_of("acmecli") == cyd.id
    expect anonymous().get("/names/acme-cli").status() == 404
  })
}

test "each prefix over the names at stake is listed once, beside the other reasons" {
  with_cast((Cast { team, ann, bo, cyd }) => {
    team.set_periods(notice: 1h)
    for name in ["acmecli", "acme-cli", "acme_cli", "cli-acme"] { ann.obtain(name) }
    ann.obtain_prefix("acme")
    cyd.obtain_prefix("cli")
    expect team.report("acme_cli", 1_001) == 204
    wait(1s)
    expect verdict(bo.ask("acmecli"))
      == "refused, reserved acme, reserved cli, still_downloaded acme_cli"
  })
}

test "a later prefix takes no part of an earlier one, even after a hand-over" {
  with_cast((Cast { ann, bo, cyd, .. }) => {
    ann.obtain_prefix("acme")
    for prefix in ["tools-acme", "acmesdk"] { bo.obtain_prefix(prefix) }
    for name in ["acme-tools-cli", "acme-sdk-py"] { ann.obtain(name) }
    expect verdict(bo.ask("acme-sdk-go")) == "refused, reserved acme"
    expect verdict(cyd.ask("acme-sdk-go")) == "refused, reserved acme, reserved acmesdk"
    expect verdict(ann.ask("acmesdk-go")) == "refused, reserved acmesdk"
    bo.obtain("acmesdk-go")

    wait(1m)
    expect cyd.accept(ann.make_offer(cyd, [], ["acme"])) == "200 transferred"
    expect time_until(anonymous().get("/prefixes").text_at("items.0.since")) > -1s
    power_loss()
    start([])
    cyd.obtain("acme-sdk-rb")
    expect verdict(bo.ask("acme-sdk-js")) == "refused, reserved acme"

    expect cyd.client.delete("/prefixes/acme").status() == 204
    cyd.obtain_prefix("acme")
    expect verdict(cyd.ask("acme-sdk-js")) == "refused, reserved acmesdk"
    bo.obtain("acme-sdk-js")
  })
}

test "an earlier prefix only counts for the names at stake that it covers" {
  with_cast((Cast { team, ann, bo, cyd }) => {
    team.set_periods(notice: 2s)
    for name in ["acme-sdk-old", "acme-sdk-ui", "acmesdk-ui"] { cyd.obtain(name) }
    ann.obtain_prefix("acme")
    bo.obtain_prefix("acmesdk")
    wait(1s)
    expect verdict(bo.ask("acme-sdk-old")) == "refused, reserved acme"
    asked = ann.ask("acme-sdk-old")
    expect verdict(asked) == "pending"
    wait(3s)
    expect verdict(ann.client.get(path_of(asked))) == "transferred"

    expect verdict(ann.ask("acme-sdk-ui")) == "refused, reserved acmesdk"
    expect verdict(bo.ask("acmesdk-ui")) == "refused, reserved acme"
  })
}

test "a relative's prefix counts as one's own, but only against those that came after it" {
  with_cast((Cast { team, ann, bo, cyd }) => {
    bo.obtain_prefix("acmesdkpy")
    ann.obtain_prefix("acme")
    bo.obtain_prefix("sdk-acme")
    for person in [ann, cyd] { expect team.place(person, "ours") == 204 }
    cyd.obtain("acme-sdk-js")
    expect verdict(cyd.ask("acme-sdk-py")) == "refused, reserved acmesdkpy"
  })
}

test "a held name's refusal starts with its prefixes, and a free name's with its look-alikes" {
  with_cast((Cast { team, ann, bo, cyd }) => {
    team.set_periods(notice: 1h)
    for person in [ann, cyd] { expect team.place(person, "ours") == 204 }
    ann.obtain("acmecli")
    cyd.obtain("acme-cli")
    cyd.obtain_prefix("acme")
    wait(1s)

    expect verdict(bo.ask("acmecli")) == "refused, reserved acme, look_alike acme-cli"
    expect verdict(bo.ask("cli-acme")) == "refused, look_alike acme-cli, look_alike acmecli"
    expect verdict(bo.ask("acme_cli"))
      == "refused, look_alike acme-cli, look_alike acmecli, reserved acme"
  })
}
