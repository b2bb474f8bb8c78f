// These tests run the real server on a simulated network, disk and clock.
import server/scenarios { anonymous, kill, start }
import ./clients { analyst, client, plays_body, put_model, support, token_settings }

with scenarios

fn with_server(scene: fn()) { scenarios.run(main, settings: token_settings, scene) }

test "a model survives a crash, and can be replaced" {
  with_server(() => {
    expect put_model("oak", "mpeg2/hls").status() == 201
    kill()
    start([])
    replaced = put_model("oak", "mpeg2/hls h264/dash")
    expect replaced.status() == 200 and replaced.int_at("plays.size") == 2
  })
}

test "a model needs a combination, and names in lower case" {
  with_server(() => {
    expect put_model("oak", "").status() == 400
    expect put_model("oak", "H264/hls").text_at("field") == "plays[0].format"
    expect put_model("Oak", "h264/hls").status() == 404
  })
}

test "only engineers list models" {
  with_server(() => {
    body = plays_body("h264/hls")
    expect anonymous().put("/models/oak", body).status() == 401
    expect client("mallory").put("/models/oak", body).status() == 401
    expect analyst().put("/models/oak", body).status() == 403
    expect support().put("/models/oak", body).status() == 403
  })
}
