// These tests run the real server on a simulated network, disk and clock.
import json
import server/scenarios { Reply, TestClient, anonymous, as_user, kill, start }
import ./samples { sample_proposal }

with scenarios

fn token_of(name: Str) -> Text { "0123456789abcdef-{name}" }

fn signed_in(name: Str) -> TestClient {
  as_user(name).with_header("authorization", "Bearer {token_of(name)}")
}

fn with_server(scene: fn()) {
  scenarios.run(main, settings: ["APPLICANT_TOKENS=ann:{token_of("ann")}"], scene)
}

fn submit(client: TestClient) -> Reply { client.post("/checks", json.encode(sample_proposal())) }

test "a check is stored once for each idempotency key, even across a crash" {
  with_server(() => {
    ann = signed_in("ann").with_header("idempotency-key", "k")
    first = submit(ann)
    expect first.status() == 201 and first.text_at("applicant") == "ann"

    kill()
    start([])
    expect submit(ann).body == first.body
  })
}

test "only someone with a token can submit a check" {
  with_server(() => {
    expect submit(anonymous()).status() == 401
    expect submit(signed_in("stranger")).status() == 401
  })
}

test "a number that's out of range is refused by name" {
  with_server(() => {
    for (field, good, bad) in [
      ("rate_m3_per_day", "1000", "-1"),
      ("rate_m3_per_day", "1000", `"NaN"`),
      ("duration_days", "100", "-1"),
      ("transmissivity_m2_per_day", "250", "0"),
      ("storage", "0.001", "0"),
      ("storage", "0.001", "1.5"),
    ] {
      body = json.encode(sample_proposal()).replace("\"{field}\":{good}", "\"{field}\":{bad}")
      reply = signed_in("ann").post("/checks", body)
      expect reply.status() == 400 and reply.text_at("field") == field
    }
  })
}
