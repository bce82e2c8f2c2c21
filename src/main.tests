// These tests run the real server on a simulated network, disk and clock.
import codec
import json
import sha256
import tasks
import time
import server/access_test { Customer }
import server/request_search
import server/scenarios {
  Peers, Reply, anonymous, checkpoint, kill, peer_address, power_loss, start, wait,
}
import server/two_worlds
import ./plane { Location }
import ./proposal { Proposal }
import ./samples { sample_proposal, scheduled }
import ./scenes/fake_registry { FakeRegistry, listing_of, three_wells }
import ./scenes/rig { registry_body_of, signed_in, submit, token_of, with_server }

with scenarios, Peers = FakeRegistry {}

test "a key in the registry's address isn't shown to an applicant" {
  with_server(() => {
    kill()
    start(["REGISTRY_URL={peer_address("registry")}?key=hunter2"])
    reply = submit()
    expect reply.status() == 201 and not reply.contains("hunter2")
  })
}

test "an answer that starts with a byte-order mark is kept byte for byte" {
  with_server(() => {
    marked = "\u{feff}{three_wells}"
    Peers.answer_with(marked)
    expect registry_body_of(submit()) == marked
  })
}

test "only someone with a token can submit a check" {
  with_server(() => {
    expect submit(by: anonymous()).status() == 401
    expect submit(by: signed_in("stranger")).status() == 401
  })
}

test "the server doesn't start without a radius and a limit that it can use" {
  terms: [Str] = each(
    ["RADIUS_M=", "DRAWDOWN_LIMIT_M=2"],
    ["RADIUS_M=0", "DRAWDOWN_LIMIT_M=2"],
    ["RADIUS_M=1000", "DRAWDOWN_LIMIT_M="],
    ["RADIUS_M=1000", "DRAWDOWN_LIMIT_M=NaN"],
  )

  with_server(() => {
    kill()
    since = checkpoint()
    start(terms.map(term => copy term))
    expect since.exit_codes() == [2]
  })
}

test "a stored check keeps its own registry response and terms when those change" {
  with_server(() => {
    ann = signed_in("ann")
    first = submit(by: ann)
    no_wells = listing_of([])
    Peers.answer_with(no_wells)
    power_loss()
    start(["DRAWDOWN_LIMIT_M=5"])
    second = submit(by: ann)
    expect second.int_at("neighbors.size") == 0 and second.json_at("policy.limit_m") == "5"

    expect ann.get("/checks/{first.text_at("id")}").body == first.body
    expect registry_body_of(first) == three_wells
    expect registry_body_of(second) == no_wells
  })
}

test "an applicant sees only their own checks, and an officer sees them all, newest first" {
  with_server(() => {
    (ann, bo, officer) = (signed_in("ann"), signed_in("bo"), signed_in("officer"))
    (anns, bos) = (submit(by: ann).text_at("id"), submit(by: bo).text_at("id"))
    expect [ann, officer, bo, anonymous()].map(it => it.get("/checks/{anns}").status())
      == [200, 200, 404, 401]

    expect bo.get("/checks").contains(bos) and not bo.get("/checks").contains(anns)
    newest = officer.get("/checks?limit=1")
    expect newest.text_at("checks.0.id") == bos and newest.text_at("checks.0.applicant") == "bo"
    expect officer.get("/checks?from={newest.text_at("next")}").text_at("checks.0.id") == anns
  })
}

test "only an officer gets the registry's own answer, with its private fields" {
  with_server(() => {
    (ann, bo, officer) = (signed_in("ann"), signed_in("bo"), signed_in("officer"))
    private = three_wells.replace(`"id": "W-17"`, `"id": "W-17", "owner": "Wilma Waters"`)
    Peers.answer_with(private)
    created = submit(by: ann)
    path = "/checks/{created.text_at("id")}/registry-response"
    expect [ann, bo, officer, anonymous()].map(it => it.get(path).status()) == [403, 404, 200, 401]
    expect officer.get(path).body == private

    shown = ann.get("/checks/{created.text_at("id")}")
    expect shown.text_at("registry_response.sha256") == codec.hex(sha256.sha256(private))
    expect [created, shown, ann.get(path), ann.get("/checks")].all(it => not it.contains("Wilma"))

    missing = "/checks/missing/registry-response"
    expect [ann, bo, officer].all(it => it.get(missing).status() == 404)
    expect bo.get(path).body == bo.get(missing).body
  })
}

test "each summary in the list has its own check's verdict, well and time" {
  with_server(() => {
    ann = signed_in("ann")

    // These flag the first neighbor, neither of the two, and the last.
    cases = [
      (7.5, -20.0, "over_limit"),
      (-400.0, -100.0, "within_limit"),
      (-290.0, 400.0, "over_limit"),
    ]
    made = cases.map(((x, y, _)) => {
      wait(1m)
      submit(Proposal { ..sample_proposal(), well: Location { x, y } }, by: ann)
    })

    for page in [ann.get("/checks"), signed_in("officer").get("/checks")] {
      expect page.int_at("checks.size") == 3 and page.json_at("next") == "null"
      for i, (x, y, verdict) in cases {
        summary = "checks.{2 - i}"
        expect page.text_at("{summary}.verdict") == verdict
        expect page.json_at("{summary}.well") == json.encode(Location { x, y })
        for field in ["id", "applicant", "created_at", "verdict"] {
          expect page.text_at("{summary}.{field}") == made[i].text_at(field)
        }
      }
    }
  })
}

fn time_at(reply: Reply, field: Str) -> Moment {
  time.parse(reply.text_at(field)) else panic("it isn't a time")
}

test "a check records when the answer that it used arrived, and when it was stored" {
  with_server(() => {
    wait(1h)
    Peers.cycle_through([503, 200])
    Peers.answer_after(3s)
    reply = submit()
    received_at = time_at(reply, "registry_response.received_at")
    answered_at = Peers.asked_at[1] + 3s
    expect answered_at <= received_at < answered_at + 100ms

    // The store's clock counts whole milliseconds.
    expect received_at.ms() <= time_at(reply, "created_at").ms() <= Clock.now().ms()
  })
}

// This runs many times, each with other crashes, disk faults and lost calls.
test "whatever fails, an acknowledged check is kept whole, and a retry doesn't store it twice" {
  set_time_limit(3m)
  with_server(() => {
    ann = signed_in("ann")
    tries = ["a", "b"].map(key => ann.with_header("idempotency-key", key))
    replies = simulate(() => tasks.map_index(2, i => submit(by: tries[i])))
    for reply in replies {
      if reply.end is :status(201) {
        expect ann.get("/checks/{reply.text_at("id")}").body == reply.body
      }
    }

    for client in tries {
      retry = submit(by: client)
      expect retry.status() == 201 and retry.int_at("neighbors.size") == 2
      expect registry_body_of(retry) == three_wells
    }

    expect ann.get("/checks").int_at("checks.size") == 2
  })
}

fn set_up_customer(name: Str) -> Customer {
  applicant = signed_in(name)
  Peers.answer_with(three_wells.replace("W-17", name))  // A leak is recognized by this name.
  expect submit(by: applicant).status() == 201
  expect submit(scheduled([(5, 100.0)], 2), by: applicant).status() == 201
  Peers.answer_with(three_wells)
  Customer {
    people: [applicant],
    staff: [signed_in("officer")],
    staff_only: ["/checks/:id/registry-response"],
  }
}

test "each route keeps applicants apart" {
  set_time_limit(5m)
  access_test.run(with_server, set_up_customer)
}

// Everyone shares the registry's limit, so a wait for a turn shows that someone else has just
// asked, and moves a check's times. Here the limit is so high that nobody waits.
test "an applicant can't tell that another has a check" {
  two_worlds.run(with_server, worlds => {
    start(["REGISTRY_MAX_REQUESTS=1000"])
    (ann, bo) = (signed_in("ann"), signed_in("bo"))
    expect submit(by: bo).status() == 201
    _ = worlds.secretly(owner: ann, outsiders: [bo, anonymous()], () => submit(by: ann))
    expect submit(by: bo).status() == 201
    worlds.also_get(["/checks?limit=1", "/checks?limit=2"])
  })
}

test "a name in both lists is one person, who sees others' checks only by the officer's token" {
  with_server(() => {
    start(["OFFICER_TOKENS=ann:{token_of("ann-at-work")}"])
    by_officer = submit(by: signed_in("ann-at-work"))
    expect by_officer.text_at("applicant") == "ann"
    expect signed_in("ann").get("/checks/{by_officer.text_at("id")}").body == by_officer.body

    bos = "/checks/{submit(by: signed_in("bo")).text_at("id")}"
    expect signed_in("ann-at-work").get(bos).status() == 200
    expect signed_in("ann").get(bos).status() == 404

    own_body = "/checks/{by_officer.text_at("id")}/registry-response"
    expect signed_in("ann-at-work").get(own_body).status() == 200
    expect signed_in("ann").get(own_body).status() == 403
  })
}

test "the server doesn't start if a token is in both lists, and its message leaves that out" {
  token = token_of("same")
  applicants = each(
    "ann:{token}",
    "bo:{token_of("bo")},olga:{token}",
    json.object().put(token, "ann").finish(),
  )
  officers = each("olga:{token}", "otto:{token_of("otto")},olga:{token}")
  with_server(() => {
    kill()
    since = checkpoint()
    start(["APPLICANT_TOKENS={applicants}", "OFFICER_TOKENS={officers}"])
    expect since.exit_codes() == [2]
    expect since.log_lines()
      .any(it => it.contains("APPLICANT_TOKENS") and it.contains("OFFICER_TOKENS"))
    expect not since.was_logged(token) and not since.output().contains(token)
  })
}

test "no sequence of requests breaks a rule or panics" (seed: request_search.Seed) {
  request_search.run(with_server, seed, set_up_customer)
}
