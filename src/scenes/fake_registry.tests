// A well registry for scenes, which records what it's asked.
import json
import server/scenarios { FakeResponse, PeerRequest, Peers }
import ../registry { Well }

// W-40 is outside the radius. At 2500 m³/day for 100 days and with no boundaries, W-17 falls
// 6.8701 m and W-23 falls 4.3105 m.
pub const three_wells = """
  \{"total": 3, "wells": [
    \{"id": "W-17", "x": 100, "y": 0},
    \{"id": "W-40", "x": 900, "y": 900},
    \{"id": "W-23", "x": -300, "y": 400}
  ]}
  """

pub fn listing_of(wells: [Well]) -> Text {
  json.object().put("total", wells.size).put("wells", wells).finish()
}

pub shared type FakeRegistry {
  pub body: Text = three_wells,
  pub delay: Duration = 0s,
  pub statuses: List<Int> = [200],    // It goes round these, one for each request.
  pub retry_after: Duration? = none,  // This is sent with any status but 200.
  pub asked_at: List<Moment> = [],
  pub asked_about_x: List<Text> = [],
  pub answered_with: List<Int> = [],
}

pub fn FakeRegistry.answer_with(edit self, body: Str) { @body = body }

pub fn FakeRegistry.list(edit self, wells: [Well]) { @body = listing_of(wells) }

pub fn FakeRegistry.answer_after(edit self, delay: Duration) { @delay = delay }

pub fn FakeRegistry.cycle_through(edit self, statuses: [Int]) { @statuses = copy statuses }

pub fn FakeRegistry.ask_to_wait(edit self, pause: Duration) { @retry_after = pause }

pub FakeRegistry is Peers {
  fn respond(edit self, request: PeerRequest) -> FakeResponse {
    expect request.route == ["GET", "wells"]
    status = @statuses[@asked_at.size % @statuses.size]
    @asked_at.push(request.at)
    @asked_about_x.push(request.query.get("x") else panic("it names no place"))
    @answered_with.push(status)
    var headers: List<(Text, Text)> = if status == 307 { [("location", "/wells")] } else { [] }
    if status != 200 and @retry_after is some(pause) {
      headers.push(("retry-after", "{pause.seconds()}"))
    }

    FakeResponse { status, headers, body: @body, delay_ms: @delay.ms() }
  }
}

pub fn FakeRegistry.most_requests_within(self, window: Duration) -> Int {
  most_within(window, @asked_at)
}

pub fn most_within(window: Duration, times: [Moment]) -> Int {
  times.map(first => times.count(at => first <= at < first + window)).max() else 0
}
