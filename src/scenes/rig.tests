// What the scenes in this folder share. A scene runs the real server on a simulated network, disk
// and clock.
import json
import server/access_test
import server/scenarios { Reply, TestClient, as_user, peer_address }
import ../main
import ../prediction { Neighbor }
import ../proposal { Proposal }
import ../samples { sample_proposal }

// The server and its callers

pub type Caller = ann | bo | officer

pub fn token_of(name: Str) -> Text { "0123456789abcdef-{name}" }

pub fn signed_in(name: Str) -> TestClient {
  as_user(name).with_header("authorization", "Bearer {token_of(name)}")
}

pub fn with_server(scene: fn()) {
  var applicants: List<Text> = ["ann", "bo"]
  for name in access_test.names { applicants.push_unique(name) }
  variables: [Str] = [
    "APPLICANT_TOKENS={applicants.map(name => "{name}:{token_of(name)}").join(",")}",
    "OFFICER_TOKENS=officer:{token_of("officer")}",
    "REGISTRY_URL={peer_address("registry")}",
    "RADIUS_M=1000",
    "DRAWDOWN_LIMIT_M=2",
  ]

  scenarios.run(main.main, settings: variables, scene)
}

// Sending a proposal

// `cut_to_fit` is left out of the request if it's none.
pub fn submit(
  proposed: Proposal = sample_proposal(),
  by: TestClient = signed_in("ann"),
  cut_to_fit: Bool? = none,
) -> Reply {
  is_asked = cut_to_fit else return by.post("/checks", json.encode(proposed))
  by.post("/checks", with_cut_to_fit(proposed, "{is_asked}"))
}

pub fn with_cut_to_fit(proposed: Proposal, value: Str) -> Text {
  json.encode(proposed).replace(`"storage"`, "\"cut_to_fit\":{value},\"storage\"")
}

// Reading a reply

// This field of the first two neighbors, which are usually W-17 and W-23.
pub fn of_both(reply: Reply, field: Str) -> List<Text> {
  List.filled_by(2, i => reply.json_at("neighbors.{i}.{field}"))
}

pub fn meters_of_both(reply: Reply, field: Str) -> List<Text> {
  of_both(reply, field).map(text => (text.to_float() else panic("it isn't a number")).to_fixed(4))
}

pub fn later_of_both(reply: Reply) -> List<Text> {
  meters_of_both(reply, "later_drawdown_without_boundaries_m")
}

// A neighbor's drawdown, its worst day, its days over the limit and the first of those.
pub fn figures_of(reply: Reply, index: Int) -> (Text, Int?, Int?, Int?) {
  found = json.decode<Neighbor>(reply.json_at("neighbors.{index}"))
  expect found.is_over_limit == (found.days_over_limit != 0)
  (found.drawdown_m.to_fixed(4), found.worst_day, found.days_over_limit, found.first_day_over_limit)
}

pub fn is_busy(reply: Reply) -> Bool {
  reply.status() == 503 and reply.text_at("error") == "registry_busy"
}

pub fn retry_after_of(reply: Reply) -> Duration {
  Duration.from_seconds(reply.header("retry-after").to_int() else panic("it isn't a number"))
}

pub fn blames_a_pause(reply: Reply) -> Bool {
  reply.text_at("message").contains("asked for a pause")
}

// Reading what was stored

pub fn stored_count() -> Int {
  var count = 0, from = ""
  loop {
    page = signed_in("officer").get("/checks?from={from}")
    count += page.int_at("checks.size")
    if page.json_at("next") == "null" { return count }
    from = page.text_at("next")
  }
}

pub fn registry_body_of(created: Reply) -> Text {
  signed_in("officer").get("/checks/{created.text_at("id")}/registry-response").body
}

// The newest check has this verdict wherever it's shown.
pub fn expect_verdict(created: Reply, verdict: Str) {
  expect created.status() == 201 and created.text_at("verdict") == verdict
  for reader in [signed_in("ann"), signed_in("officer")] {
    expect reader.get("/checks/{created.text_at("id")}").body == created.body
    expect reader.get("/checks").text_at("checks.0.verdict") == verdict
  }
}
