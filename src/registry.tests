// These tests play the registry byte by byte, on a simulated network.
import fake_net
import tasks
import server/fakes
import ./allowances

const high_limit = rate_limit.WindowLimit { n: 1000, per: 1s }

with fake_net.Network = fake_net.new_fake_network(fake_net.no_faults),
  Net, Dns = fake_net.FakeNet {},
  turns.RequestLimit = turns.Pace(high_limit),
  allowances.Allowances = allowances.Lines(high_limit)

const two_wells =
  `{"total":2,"wells":[{"id":"A","x":1,"y":2.5},{"id":"B","x":-3,"y":4,"use":"farm"}]}`

fn http_reply(status: Int, body: Str) -> Text {
  "HTTP/1.1 {status} X\r\ncontent-length: {body.size}\r\n\r\n{body}"
}

fn ask() -> Answer {
  _ = tasks.sleep(10ms)  // The fake has to be listening first.
  registry = Registry { api: web.Client { site: web.site("http://127.0.0.1:9000/v1") } }
  registry.wells_near(Location { x: 500000.25, y: -20.0 }, 1500.0, :officer)
}

// Returns the code of the error that this reply leads to, or else "accepted".
fn outcome_of(reply: [u8]) -> Text {
  (_, outcome) = tasks.all(
    () => fakes.serve_once(9000, reply),
    () => {
      _ = ask() catch e { return copy e.code }
      "accepted"
    },
  )

  outcome
}

test "the registry is asked about the place and the radius, and all of its answer is kept" {
  (request, answer) =
    tasks.all(() => fakes.serve_once(9000, http_reply(200, two_wells)), () => ask())
  expect request.starts_with("GET /v1/wells?x=500000.25&y=-20&radius_m=1500 ")
  expect answer.path == "/wells?x=500000.25&y=-20&radius_m=1500"
  expect answer.body.utf8() == two_wells
  expect answer.wells == [Well { id: "A", x: 1.0, y: 2.5 }, Well { id: "B", x: -3.0, y: 4.0 }]
}

test "a registry may say that there are no wells" {
  expect outcome_of(http_reply(200, `{"total":0,"wells":[]}`)) == "accepted"
}

test "an answer with any garbage in it is refused whole" {
  body = each(
    "",
    "<html>Down for maintenance</html>",
    `{}`,
    `[]`,
    `{"total":0}`,
    `{"total":0,"wells":null}`,
    `{"wells":[]}`,
    `{"total":2,"wells":[{"id":"A","x":1,"y":2}],"next":"/wells?page=2"}`,
    `{"total":0,"wells":[{"id":"A","x":1,"y":2}]}`,
    `{"total":0,"wells":[{"id":"A","x":1,"y":2}],"wells":[]}`,
    `{"total":0,"wells":[]}{"total":1}`,
    `{"total":0,"wells":[],"error":"offline","error":null}`,
    `{"total":0,"wells":[],"\u0065rror":"offline"}`,
    `{"total":2,"wells":[{"id":"A","x":1,"y":2},null]}`,
    `{"total":2,"wells":[{"id":"A","x":1,"y":2},{"id":"B","x":1}]}`,
    `{"total":2,"wells":[{"id":"A","x":1,"y":2},{"id":"A","x":3,"y":4}]}`,
    `{"total":1,"wells":[{"id":"","x":1,"y":2}]}`,
    `{"total":1,"wells":[{"id":"A","x":null,"y":2}]}`,
    `{"total":1,"wells":[{"id":"A","x":"NaN","y":2}]}`,
    `{"total":1,"wells":[{"id":"A","x":1e30,"y":2}]}`,
  )

  expect outcome_of(http_reply(200, body)) == "registry_garbage"
}

test "whatever an answer's error is, and wherever it stands, only null and false are accepted" (
  text: Text,
  number: Int,
) {
  detail = json.object().put(text, number).finish()
  drawn: List<Text> = [json.quote(text), "{number}", detail, "[{detail}]"]
  nearly_false: List<Text> = ["true", "0", `""`, `"false"`, `"null"`, "[]", `{}`, "[null]"]
  for value in drawn + nearly_false + ["null", "false"] {
    member = "\"error\" : {value} "
    for listing in [`{"total":0,"wells":[]}`, two_wells] {
      for body in [
        "\{{member},{listing[1..]}",
        listing.replace(`"wells"`, "{member},\"wells\""),
        "{listing[..listing.size - 1]},{member}}",
      ] {
        if value == "null" or value == "false" {
          expect wells_in(body) == wells_in(listing)
        } else {
          expect wells_in(body) fails e and e.code == "registry_garbage"
        }
      }
    }
  }
}

test "an answer that's cut off anywhere is refused, whether or not it gave its length" {
  whole = each(http_reply(200, two_wells), "HTTP/1.1 200 X\r\n\r\n{two_wells}")
  expect outcome_of(whole) == "accepted"
  for size in 0..whole.size { expect outcome_of(whole[..size]).starts_with("registry_") }
}

test "only a 200 is an answer" {
  status = each(202, 204, 206, 302, 401, 404, 500, 503)
  expect outcome_of(http_reply(status, two_wells)) == "registry_unreachable"
}

test "a registry that's down, or doesn't speak HTTP, is unreachable" {
  expect ask() fails e and e.code == "registry_unreachable"
  expect outcome_of("220 mail ready\r\n\r\n") == "registry_unreachable"
}

test "an answer that's too large is refused, and not cut short" {
  wells = List.filled_by(max_wells + 1, i => Well { id: "W{i}", x: 0.0, y: 0.0 })
  too_many = json.encode(Listing { total: wells.size, wells })
  expect wells_in(too_many) fails e and e.code == "registry_garbage"
  expect outcome_of("HTTP/1.1 200 X\r\ncontent-length: 9000000\r\n\r\n") == "registry_garbage"
}

test "an id may have 100 bytes, and no more" {
  expect wells_in(two_wells.replace("B", "é".repeat(50))).size == 2
  expect wells_in(two_wells.replace("B", "é".repeat(50) + "B")) fails e
    and e.code == "registry_garbage"
}

test "wells that share a place are all kept" {
  expect wells_in(two_wells.replace(`"x":-3,"y":4`, `"x":1,"y":2.5`)).size == 2
}

test "bytes that aren't UTF-8 are garbage, even in a field that isn't used" {
  var body = copy two_wells.bytes
  body[body.find_bytes("farm") else panic("the sample has changed")] = 0xff
  expect wells_in(body) fails e and e.code == "registry_garbage"
}
