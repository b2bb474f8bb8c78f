// Listing, reading and removing models, and the rule for names.
import server/scenarios { anonymous, kill, start }
import ./helpers/clients {
  analyst, client, complete, engineer, plan_retirement, plays_body, put_model, support,
}
import ./helpers/fixtures { set_up_mpeg2, with_server }
import ./helpers/replies { refusal, stakes_of, texts_at }

with scenarios

test "a model survives a crash, and can be replaced" {
  with_server(() => {
    expect put_model("oak", "mpeg2/hls").status() == 201
    kill()
    start([])
    replaced = put_model("oak", "mpeg2/hls h264/dash")
    expect replaced.status() == 200 and replaced.int_at("plays.size") == 2
  })
}

test "a model needs a combination, and names in lower case" {
  with_server(() => {
    expect put_model("oak", "").status() == 400
    expect put_model("oak", "H264/hls").text_at("field") == "plays[0].format"
    expect put_model("Oak", "h264/hls").status() == 400
  })
}

test "a combination that's listed twice is kept twice, and its model is counted once" {
  with_server(() => {
    set_up_mpeg2(["elm", "oak"], today: "2027-01-07")
    listed = put_model("oak", "mpeg2/hls mpeg2/hls")
    expect listed.status() == 200
    expect texts_at(listed, "plays", "format") == ["mpeg2", "mpeg2"]
    expect listed.json_at("still_playable") == listed.json_at("plays")
    expect stakes_of("format/mpeg2") == [2, 10, 0]
  })
}

test "only engineers list models" {
  with_server(() => {
    body = plays_body("h264/hls")
    expect anonymous().put("/models/oak", body).status() == 401
    expect client("mallory").put("/models/oak", body).status() == 401
    expect analyst().put("/models/oak", body).status() == 403
    expect support().put("/models/oak", body).status() == 403
  })
}

test "any team can read the models, a page at a time" {
  with_server(() => {
    for model in ["oak", "ash", "elm"] { _ = put_model(model, "h264/hls") }
    expect support().get("/models/oak").body
      == `{"model":"oak","plays":[{"format":"h264","delivery":"hls"}],"still_playable":[{"format":"h264","delivery":"hls"}]}`
    first = analyst().get("/models?limit=2")
    expect first.text_at("models.0.model") == "ash" and first.text_at("models.1.model") == "elm"
    second = analyst().get("/models?limit=2&from={first.text_at("next")}")
    expect second.text_at("models.0.model") == "oak" and second.json_at("next") == "null"
    expect anonymous().get("/models").status() == 401
  })
}

test "a model that was listed by mistake can be removed" {
  with_server(() => {
    _ = put_model("oak", "h264/hls")
    expect engineer().delete("/models/oak").status() == 204
    expect engineer().get("/models/oak").status() == 404
    expect engineer().delete("/models/oak").status() == 404
  })
}

const name_rule_words = "1 to 64 lower-case letters, digits, dots, dashes or underscores"

test "a name that breaks the rule is refused with the rule, where it would be saved" {
  with_server(() => {
    for model in ["UN55ES8000", "a".repeat(65)] {
      refused = put_model(model, "mpeg2/hls")
      expect refusal(refused) == "400 bad_request model" and refused.contains(name_rule_words)
    }

    refused = plan_retirement("format/MPEG2", "2027-06-01")
    expect refusal(refused) == "400 bad_request name" and refused.contains(name_rule_words)
    expect engineer().get("/models/UN55ES8000").status() == 404

    // The words are those for a name in a body.
    in_body = put_model("oak", "MPEG2/hls").text_at("message")
    expect refused.text_at("message") == in_body.replace("plays[0].format", "name")
  })
}

// The pieces that a generated name is made of, each as it's written in a path.
table Piece      | escaped: Str                       | is_allowed: Bool {
  letter         | "a"                                | true
  digit          | "7"                                | true
  dash           | "-"                                | true
  half_the_limit | "abcdefghijklmnopqrstuvwxyz0.2_45" | true
  capital        | "Q"                                | false
  space          | "%20"                              | false
  slash          | "%2F"                              | false
  accent         | "%C3%A9"                           | false
}

type Pieces = List<Piece> where 1 <= it.size <= 4

test "any bad name is a 400 where it would be saved, whatever the body, and a 404 elsewhere" (
  pieces: Pieces,
) {
  name = pieces.map(piece => "{piece.escaped}").join("")
  is_good = pieces.all(piece => piece.is_allowed) and pieces[0] is not :dash and name.size <= 64
  with_server(() => {
    if is_good {
      expect put_model(name, "{name}/hls").status() == 201
      expect plan_retirement("format/{name}", "2027-06-01").status() == 201
      return
    }

    for (field, refused) in [
      ("model", put_model(name, "mpeg2/hls")),
      ("model", put_model(name, "")),
      ("name", plan_retirement("format/{name}", "2027-06-01")),
      ("name", plan_retirement("delivery/{name}", "never")),
    ] {
      expect refusal(refused) == "400 bad_request {field}" and refused.contains(name_rule_words)
    }

    expect analyst().put("/models/{name}", plays_body("mpeg2/hls")).status() == 403
    expect plan_retirement("codec/{name}", "2027-06-01").status() == 404

    // The library takes an encoded slash for an ambiguous path.
    elsewhere = if pieces.has(:slash) { 400 } else { 404 }
    for path in ["/models/{name}", "/models/{name}/warnings", "/plan/format/{name}"] {
      expect engineer().get(path).status() == elsewhere
    }

    for path in ["/models/{name}", "/retirements/format/{name}"] {
      expect engineer().delete(path).status() == elsewhere
    }

    expect complete("format/{name}").status() == elsewhere
  })
}
