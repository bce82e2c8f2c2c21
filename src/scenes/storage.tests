// What's stored with a check, and that it stays as it was.
import json
import tasks
import time
import server/scenarios { Peers, Reply, power_loss, start, wait }
import ../plane { Location }
import ../proposal { Proposal }
import ../samples { sample_proposal }
import ./fake_registry { FakeRegistry, listing_of, three_wells }
import ./rig { registry_body_of, signed_in, submit, with_server }

with scenarios, Peers = FakeRegistry {}

fn time_at(reply: Reply, field: Str) -> Moment {
  time.parse(reply.text_at(field)) else panic("it isn't a time")
}

test "a stored check keeps its own registry response and terms when those change" {
  with_server(() => {
    ann = signed_in("ann")
    first = submit(by: ann)
    no_wells = listing_of([])
    Peers.answer_with(no_wells)
    power_loss()
    start(["DRAWDOWN_LIMIT_M=5"])
    second = submit(by: ann)
    expect second.int_at("neighbors.size") == 0 and second.json_at("policy.limit_m") == "5"

    expect ann.get("/checks/{first.text_at("id")}").body == first.body
    expect registry_body_of(first) == three_wells
    expect registry_body_of(second) == no_wells
  })
}

test "an answer that starts with a byte-order mark is kept byte for byte" {
  with_server(() => {
    marked = "\u{feff}{three_wells}"
    Peers.answer_with(marked)
    expect registry_body_of(submit()) == marked
  })
}

test "a check records when the answer that it used arrived, and when it was stored" {
  with_server(() => {
    wait(1h)
    Peers.cycle_through([503, 200])
    Peers.answer_after(3s)
    reply = submit()
    received_at = time_at(reply, "registry_response.received_at")
    answered_at = Peers.asked_at[1] + 3s
    expect answered_at <= received_at < answered_at + 100ms

    // The store's clock counts whole milliseconds.
    expect received_at.ms() <= time_at(reply, "created_at").ms() <= Clock.now().ms()
  })
}

test "each summary in the list has its own check's verdict, well and time" {
  with_server(() => {
    ann = signed_in("ann")

    // These flag the first neighbor, neither of the two, and the last.
    cases = [
      (7.5, -20.0, "over_limit"),
      (-400.0, -100.0, "within_limit"),
      (-290.0, 400.0, "over_limit"),
    ]
    made = cases.map(((x, y, _)) => {
      wait(1m)
      submit(Proposal { ..sample_proposal(), well: Location { x, y } }, by: ann)
    })

    for page in [ann.get("/checks"), signed_in("officer").get("/checks")] {
      expect page.int_at("checks.size") == 3 and page.json_at("next") == "null"
      for i, (x, y, verdict) in cases {
        summary = "checks.{2 - i}"
        expect page.text_at("{summary}.verdict") == verdict
        expect page.json_at("{summary}.well") == json.encode(Location { x, y })
        for field in ["id", "applicant", "created_at", "verdict"] {
          expect page.text_at("{summary}.{field}") == made[i].text_at(field)
        }
      }
    }
  })
}

// This runs many times, each with other crashes, disk faults and lost calls.
test "whatever fails, an acknowledged check is kept whole, and a retry doesn't store it twice" {
  set_time_limit(3m)
  with_server(() => {
    ann = signed_in("ann")
    tries = ["a", "b"].map(key => ann.with_header("idempotency-key", key))
    replies = simulate(() => tasks.map_index(2, i => submit(by: tries[i])))
    for reply in replies {
      if reply.end is :status(201) {
        expect ann.get("/checks/{reply.text_at("id")}").body == reply.body
      }
    }

    for client in tries {
      retry = submit(by: client)
      expect retry.status() == 201 and retry.int_at("neighbors.size") == 2
      expect registry_body_of(retry) == three_wells
    }

    expect ann.get("/checks").int_at("checks.size") == 2
  })
}
