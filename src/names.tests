// These tests ask the real server who holds which names.
import server/scenarios
import ./scenes { Cast, with_cast }

with scenarios

test "a publisher's names come in pages of 50, or of up to 200" {
  with_cast((Cast { ann, .. }) => {
    for i in 0..51 { ann.obtain("name{i.zero_pad(2)}") }
    path = "/publishers/{ann.id}/names"
    first = ann.client.get(path)
    expect first.int_at("items.size") == 50 and first.text_at("items.49.name") == "name49"

    rest = ann.client.get("{path}?from={first.text_at("next")}")
    expect rest.int_at("items.size") == 1 and rest.text_at("items.0.name") == "name50"
    expect rest.json_at("next") == "null"

    expect ann.client.get("{path}?limit=200").int_at("items.size") == 51
    for limit in [0, 201] {
      expect ann.client.get("{path}?limit={limit}").status() == 400
    }
  })
}
