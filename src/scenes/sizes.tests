// The limits on the size of a page and of a request's body.
import server/scenarios { TestClient }
import ./helpers/clients { analyst, engineer, plays_body, support }
import ./helpers/fixtures { set_up_mpeg2, with_server }

with scenarios

test "a page has 1 to 200 items" {
  with_server(() => {
    set_up_mpeg2(["elm", "oak"], today: "2027-01-07")
    for path in ["/models", "/models/oak/counts"] {
      for (limit, status) in [(0, 400), (1, 200), (200, 200), (201, 400)] {
        expect support().get("{path}?limit={limit}").status() == status
      }
    }
  })
}

fn expect_body_limit(team: TestClient, method: Str, path: Str, body: Str, limit: Size) {
  expect team.call(method, path, body.pad_end(limit)).status() == 200
  refused = team.call(method, path, body.pad_end(limit + 1))
  expect refused.status() == 413 and refused.text_at("error") == "too_large"
}

test "a body may be as large as its route's limit, and no larger" {
  with_server(() => {
    set_up_mpeg2(["elm", "oak"], today: "2027-01-07")
    counts = `{"week":"2026-12-28","counts":[{"model":"oak","viewers":5}]}`
    batch = `{"sent_on":"2027-01-06","models":["oak"]}`
    move = `{"from":"2027-01-06","to":"2027-01-07","models":["oak"]}`
    expect_body_limit(engineer(), "PUT", "/models/oak", plays_body("mpeg2/hls"), 65_536)
    expect_body_limit(analyst(), "POST", "/counts", counts, 1_048_576)
    expect_body_limit(support(), "POST", "/warnings", batch, 1_048_576)
    expect_body_limit(support(), "POST", "/warnings/move", move, 1_048_576)
    expect_body_limit(engineer(), "POST", "/changes", `{}`, 4_194_304)
    expect_body_limit(engineer(), "POST", "/changes/try", `{}`, 4_194_304)
  })
}
