// These tests put publishers in organizations, on the real server.
import server/scenarios { anonymous }
import ./scenes { Cast, verdict, with_cast }

with scenarios

test "related publishers may hold look-alikes, and then can't be parted" {
  with_cast((Cast { team, ann, bo, cyd }) => {
    ann.obtain("left-pad")
    expect team.place(ann, "acme") == 204 and team.place(cyd, "other") == 204
    expect bo.place(bo, "acme") == 403
    expect verdict(cyd.ask("leftpad")) == "refused, look_alike left-pad"

    expect team.place(bo, "acme") == 204
    bo.obtain("leftpad")
    expect verdict(bo.ask("left-pad")) == "refused, recently_acquired left-pad"

    expect team.place(bo, "acme") == 204 and team.place(bo, "other") == 409
    expect team.client.delete("/publishers/{ann.id}/organization").status() == 409
    expect anonymous().get("/publishers/{bo.id}").text_at("organization") == "acme"
  })
}

test "a publisher who has left an organization is a stranger to it" {
  with_cast((Cast { team, ann, bo, .. }) => {
    expect team.place(ann, "acme") == 204 and team.place(bo, "acme") == 204
    ann.obtain("left-pad")
    bo.obtain("chalk")
    expect team.client.delete("/publishers/{bo.id}/organization").status() == 204
    expect verdict(bo.ask("leftpad")) == "refused, look_alike left-pad"
    expect team.client.delete("/publishers/nobody/organization").status() == 404
  })
}
