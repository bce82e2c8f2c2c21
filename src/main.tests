// These tests run the real server on a simulated network, disk and clock.
import codec
import json
import random
import sha256
import tasks
import time
import server/access_test { Customer }
import server/request_search
import server/scenarios {
  Peers, Reply, anonymous, checkpoint, kill, peer_address, power_loss, start, wait,
}
import server/two_worlds
import ./plane { Location }
import ./proposal { Proposal }
import ./samples { sample_proposal, scheduled, steady_at }
import ./scenes/fake_registry { FakeRegistry, listing_of, most_within, three_wells }
import ./scenes/rig {
  Caller, is_busy, registry_body_of, retry_after_of, signed_in, stored_count, submit, token_of,
  with_server,
}

with scenarios, Peers = FakeRegistry {}

test "a key in the registry's address isn't shown to an applicant" {
  with_server(() => {
    kill()
    start(["REGISTRY_URL={peer_address("registry")}?key=hunter2"])
    reply = submit()
    expect reply.status() == 201 and not reply.contains("hunter2")
  })
}

test "an answer that starts with a byte-order mark is kept byte for byte" {
  with_server(() => {
    marked = "\u{feff}{three_wells}"
    Peers.answer_with(marked)
    expect registry_body_of(submit()) == marked
  })
}

test "only someone with a token can submit a check" {
  with_server(() => {
    expect submit(by: anonymous()).status() == 401
    expect submit(by: signed_in("stranger")).status() == 401
  })
}

test "the server doesn't start without a radius and a limit that it can use" {
  terms: [Str] = each(
    ["RADIUS_M=", "DRAWDOWN_LIMIT_M=2"],
    ["RADIUS_M=0", "DRAWDOWN_LIMIT_M=2"],
    ["RADIUS_M=1000", "DRAWDOWN_LIMIT_M="],
    ["RADIUS_M=1000", "DRAWDOWN_LIMIT_M=NaN"],
  )

  with_server(() => {
    kill()
    since = checkpoint()
    start(terms.map(term => copy term))
    expect since.exit_codes() == [2]
  })
}

test "a stored check keeps its own registry response and terms when those change" {
  with_server(() => {
    ann = signed_in("ann")
    first = submit(by: ann)
    no_wells = listing_of([])
    Peers.answer_with(no_wells)
    power_loss()
    start(["DRAWDOWN_LIMIT_M=5"])
    second = submit(by: ann)
    expect second.int_at("neighbors.size") == 0 and second.json_at("policy.limit_m") == "5"

    expect ann.get("/checks/{first.text_at("id")}").body == first.body
    expect registry_body_of(first) == three_wells
    expect registry_body_of(second) == no_wells
  })
}

test "an applicant sees only their own checks, and an officer sees them all, newest first" {
  with_server(() => {
    (ann, bo, officer) = (signed_in("ann"), signed_in("bo"), signed_in("officer"))
    (anns, bos) = (submit(by: ann).text_at("id"), submit(by: bo).text_at("id"))
    expect [ann, officer, bo, anonymous()].map(it => it.get("/checks/{anns}").status())
      == [200, 200, 404, 401]

    expect bo.get("/checks").contains(bos) and not bo.get("/checks").contains(anns)
    newest = officer.get("/checks?limit=1")
    expect newest.text_at("checks.0.id") == bos and newest.text_at("checks.0.applicant") == "bo"
    expect officer.get("/checks?from={newest.text_at("next")}").text_at("checks.0.id") == anns
  })
}

test "only an officer gets the registry's own answer, with its private fields" {
  with_server(() => {
    (ann, bo, officer) = (signed_in("ann"), signed_in("bo"), signed_in("officer"))
    private = three_wells.replace(`"id": "W-17"`, `"id": "W-17", "owner": "Wilma Waters"`)
    Peers.answer_with(private)
    created = submit(by: ann)
    path = "/checks/{created.text_at("id")}/registry-response"
    expect [ann, bo, officer, anonymous()].map(it => it.get(path).status()) == [403, 404, 200, 401]
    expect officer.get(path).body == private

    shown = ann.get("/checks/{created.text_at("id")}")
    expect shown.text_at("registry_response.sha256") == codec.hex(sha256.sha256(private))
    expect [created, shown, ann.get(path), ann.get("/checks")].all(it => not it.contains("Wilma"))

    missing = "/checks/missing/registry-response"
    expect [ann, bo, officer].all(it => it.get(missing).status() == 404)
    expect bo.get(path).body == bo.get(missing).body
  })
}

test "each summary in the list has its own check's verdict, well and time" {
  with_server(() => {
    ann = signed_in("ann")

    // These flag the first neighbor, neither of the two, and the last.
    cases = [
      (7.5, -20.0, "over_limit"),
      (-400.0, -100.0, "within_limit"),
      (-290.0, 400.0, "over_limit"),
    ]
    made = cases.map(((x, y, _)) => {
      wait(1m)
      submit(Proposal { ..sample_proposal(), well: Location { x, y } }, by: ann)
    })

    for page in [ann.get("/checks"), signed_in("officer").get("/checks")] {
      expect page.int_at("checks.size") == 3 and page.json_at("next") == "null"
      for i, (x, y, verdict) in cases {
        summary = "checks.{2 - i}"
        expect page.text_at("{summary}.verdict") == verdict
        expect page.json_at("{summary}.well") == json.encode(Location { x, y })
        for field in ["id", "applicant", "created_at", "verdict"] {
          expect page.text_at("{summary}.{field}") == made[i].text_at(field)
        }
      }
    }
  })
}

fn time_at(reply: Reply, field: Str) -> Moment {
  time.parse(reply.text_at(field)) else panic("it isn't a time")
}

test "a check records when the answer that it used arrived, and when it was stored" {
  with_server(() => {
    wait(1h)
    Peers.cycle_through([503, 200])
    Peers.answer_after(3s)
    reply = submit()
    received_at = time_at(reply, "registry_response.received_at")
    answered_at = Peers.asked_at[1] + 3s
    expect answered_at <= received_at < answered_at + 100ms

    // The store's clock counts whole milliseconds.
    expect received_at.ms() <= time_at(reply, "created_at").ms() <= Clock.now().ms()
  })
}

// This runs many times, each with other crashes, disk faults and lost calls.
test "whatever fails, an acknowledged check is kept whole, and a retry doesn't store it twice" {
  set_time_limit(3m)
  with_server(() => {
    ann = signed_in("ann")
    tries = ["a", "b"].map(key => ann.with_header("idempotency-key", key))
    replies = simulate(() => tasks.map_index(2, i => submit(by: tries[i])))
    for reply in replies {
      if reply.end is :status(201) {
        expect ann.get("/checks/{reply.text_at("id")}").body == reply.body
      }
    }

    for client in tries {
      retry = submit(by: client)
      expect retry.status() == 201 and retry.int_at("neighbors.size") == 2
      expect registry_body_of(retry) == three_wells
    }

    expect ann.get("/checks").int_at("checks.size") == 2
  })
}

test "checks that arrive together take turns under the registry's limit" {
  with_server(() => {
    clients = [signed_in("ann"), signed_in("bo")]
    replies = simulate(only: [], () => tasks.map_index(12, i => submit(by: clients[i % 2])))
    expect replies.all(reply => reply.status() == 201)
    expect Peers.asked_at.size == 12 and Peers.most_requests_within(1s) <= 5
    expect clients.all(client => client.get("/checks").int_at("checks.size") == 6)
  })
}

// A status of 0 drops the connection.
test "the attempts that a failing registry causes count toward its limit" {
  with_server(() => {
    failure = each(0, 502, 503, 504)
    Peers.cycle_through([failure])
    ann = signed_in("ann")
    replies = tasks.map_index(8, _ => submit(by: ann))
    expect replies.all(reply => reply.status() == 502)
    expect Peers.asked_at.size == 8 * 3 and Peers.most_requests_within(1s) <= 5
    expect ann.get("/checks").int_at("checks.size") == 0
  })
}

test "under a registry that fails at times, each good answer makes one check, within the limit" {
  with_server(() => {
    Peers.cycle_through([503, 200, 0, 429, 200])
    clients = [signed_in("ann"), signed_in("bo")]
    replies = simulate(only: [], () => tasks.map_index(8, i => submit(by: clients[i % 2])))
    expect Peers.asked_at.size > 8 and Peers.most_requests_within(1s) <= 5

    made = replies.filter(reply => reply.status() == 201)
    expect made.size == Peers.answered_with.count(status => status == 200)
    expect made.all(reply => reply.int_at("neighbors.size") == 2)
    expect signed_in("officer").get("/checks").int_at("checks.size") == made.size
  })
}

test "a retry doesn't go to the back of the queue" {
  with_server(() => {
    start(["REGISTRY_MAX_REQUESTS=1", "REGISTRY_WINDOW=5s"])
    Peers.cycle_through([502, 200, 200, 200])
    statuses = tasks.map_index(6, i => {
      wait(10ms * i)
      submit().status()
    })

    expect statuses[0] == 201 and statuses.count(status => status == 503) == 3
  })
}

test "one applicant's flood doesn't shut out another" {
  with_server(() => {
    (flood, other) = tasks.all(
      () => tasks.map_index(120, _ => submit().status()),
      () => {
        wait(1s)
        submit(by: signed_in("bo"))
      },
    )

    expect flood.count(status => status == 201) == 50
      and flood.count(status => status == 429) == 70
      and other.status() == 201
  })
}

test "an applicant gets half of a long window's requests, and leaves the rest to others" {
  with_server(() => {
    start(["REGISTRY_MAX_REQUESTS=300", "REGISTRY_WINDOW=1m"])
    replies = List.filled_by(160, i => submit(steady_at(F64(i))))
    expect replies[..150].all(reply => reply.status() == 201) and replies[150..].all(is_busy)
    expect Peers.asked_at.size == 150

    began = Clock.now()
    expect submit(by: signed_in("bo")).status() == 201
      and submit(by: signed_in("officer")).status() == 201
    expect Clock.now() - began < 100ms

    wait(retry_after_of(replies[159]))
    expect submit().status() == 201
  })
}

test "a share is rounded up, and binds neither an officer nor anyone under a window of 20 s" {
  with_server(() => {
    (name, window, allowed) =
      each(("ann", "1m", 3), ("officer", "1m", 5), ("ann", "20001ms", 3), ("ann", "20s", 5))
    start(["REGISTRY_MAX_REQUESTS=5", "REGISTRY_WINDOW={window}"])
    began = Clock.now()
    for _ in 0..allowed { expect submit(by: signed_in(name)).status() == 201 }
    expect is_busy(submit(by: signed_in(name))) and Peers.asked_at.size == allowed
    expect Clock.now() - began < 500ms
  })
}

test "a name in both lists is only held to a share by the applicant's token" {
  with_server(() => {
    start([
      "REGISTRY_MAX_REQUESTS=6",
      "REGISTRY_WINDOW=1m",
      "OFFICER_TOKENS=ann:{token_of("at-work")}",
    ])
    names = ["at-work", "ann", "ann", "ann", "ann", "at-work"]
    expect names.map(name => submit(by: signed_in(name)).status()) == [201, 201, 201, 201, 503, 201]
  })
}

test "checks past a share wait for it in order, but for a retry, and hold up nobody else" {
  with_server(() => {
    start(["REGISTRY_MAX_REQUESTS=6", "REGISTRY_WINDOW=1m"])
    for _ in 0..3 {
      expect submit().status() == 201
      wait(5s)
    }

    // Her share has room for one more in each of 6, 11 and 16 s from here.
    wait(40s)
    Peers.cycle_through([200, 200, 200, 200, 502, 200, 200])
    statuses = tasks.map_index(5, i => {
      wait(100ms * i)
      submit(by: signed_in(if i == 4 { "bo" } else { "ann" })).status()
    })

    expect statuses == [201, 201, 503, 503, 201]
    seconds = Peers.asked_at.map(at => (at - Peers.asked_at[0]).float_seconds().round())
    expect seconds == [0.0, 5.0, 10.0, 55.0, 61.0, 66.0, 71.0]
  })
}

test "a check that gets no turn uses none of its share" {
  with_server(() => {
    start(["REGISTRY_MAX_REQUESTS=2", "REGISTRY_WINDOW=1m"])
    for _ in 0..2 { expect submit(by: signed_in("officer")).status() == 201 }
    wait(30s)
    for _ in 0..3 { expect is_busy(submit()) }
    wait(32s)
    expect submit().status() == 201
  })
}

test "checks that are refused for their share don't cost anyone else a retry" {
  with_server(() => {
    start(["REGISTRY_MAX_REQUESTS=6", "REGISTRY_WINDOW=1h"])
    Peers.cycle_through([200, 200, 200, 502, 502, 200])
    expect List.filled_by(300, _ => submit()).count(is_busy) == 297
    expect submit(by: signed_in("bo")).status() == 201 and Peers.asked_at.size == 6
  })
}

test "checks that race for a share get all of it, and no more" {
  with_server(() => {
    start(["REGISTRY_MAX_REQUESTS=5", "REGISTRY_WINDOW=1m"])
    replies = simulate(only: [], () => tasks.map_index(8, _ => submit()))
    expect replies.count(reply => reply.status() == 201) == 3 and replies.count(is_busy) == 5
    expect Peers.asked_at.size == 3 and submit(by: signed_in("bo")).status() == 201
  })
}

// One check of a crowd. Its well's x is its position there, so the registry can tell them apart.
data Visit { caller: Caller, sent_at: Moment, reply: Reply }

// Each caller sends a check at some time in three windows, often together with the one before.
fn send_crowd(edit rng: random.Rng, window: Duration) -> List<Visit> {
  var plan = List<(Caller, Duration)>(), delay = 0s
  for _ in 0..30 {
    if rng.below(3) == 0 { delay = Duration.from_ms(rng.below(3 * window.ms())) }
    plan.push(([Caller.ann, :ann, :ann, :bo, :officer][rng.below(5)], delay))
  }

  tasks.map_index(plan.size, i => {
    (caller, after) = plan[i]
    wait(after)
    proposed = Proposal { ..sample_proposal(), well: Location { x: F64(i), y: 0.0 } }
    sent_at = Clock.now()
    Visit { caller, sent_at, reply: submit(proposed, by: signed_in(caller.name)) }
  })
}

// When the registry was asked for the checks at these positions in the crowd.
fn times_asked_for(is_wanted: fn(Int) -> Bool) -> List<Moment> {
  var times = List<Moment>()
  for i, x in copy Peers.asked_about_x {
    if is_wanted(x.to_int() else panic("it's a position")) { times.push(Peers.asked_at[i]) }
  }

  times
}

test "in any crowd, nobody has more than their share, and nobody waits while theirs has room" (
  seed: u64,
) {
  with_server(() => {
    var rng = random.new(seed)
    (limit, window) = (1 + rng.below(9), Duration.from_seconds(21 + rng.below(40)))
    start(["REGISTRY_MAX_REQUESTS={limit}", "REGISTRY_WINDOW={window.seconds()}s"])
    Peers.cycle_through(List.filled_by(5, _ => [200, 200, 200, 502, 0][rng.below(5)]))
    crowd = send_crowd(edit rng, window)
    expect Peers.most_requests_within(window) <= limit

    for i, visit in crowd {
      own = times_asked_for(j => crowd[j].caller == visit.caller)
      share = if visit.caller is :officer { limit } else { limit - limit / 2 }
      expect most_within(window, own) <= share

      // A request counts for a second longer than the window, in case it was slow to arrive.
      (from, soon) = (visit.sent_at - window - 1100ms, visit.sent_at + 100ms)
      if Peers.asked_at.count(at => from <= at <= soon) < limit
          and own.count(at => from <= at <= soon) < share {
        expect times_asked_for(j => j == i).any(at => at <= soon)
      }
    }
  })
}

test "a crowd of checks never gets a healthy registry reported as unreachable" {
  with_server(() => {
    Peers.answer_after(1500ms)
    clients = [signed_in("ann"), signed_in("bo"), signed_in("officer")]
    replies = tasks.map_index(150, i => submit(by: clients[i % 3]))
    for reply in replies.filter(reply => reply.status() != 201) { expect is_busy(reply) }

    expect stored_count() == replies.count(reply => reply.status() == 201)
  })
}

type AnswerMs = Int where 0 <= it <= 9900
type CrowdSize = Int where 1 <= it <= 30
type GapMs = Int where 0 <= it <= 1500
type WindowSeconds = Int where 1 <= it <= 12

test "in any crowd, each request to a healthy registry makes a check, and the others are busy" (
  answer_ms: AnswerMs,
  crowd_size: CrowdSize,
  gap_ms: GapMs,
  window_seconds: WindowSeconds,
) {
  with_server(() => {
    start(["REGISTRY_MAX_REQUESTS=1", "REGISTRY_WINDOW={window_seconds}s"])
    Peers.answer_after(Duration.from_ms(answer_ms))
    replies = tasks.map_index(crowd_size, i => {
      wait(Duration.from_ms(gap_ms * i))
      began = Clock.now()
      reply = submit()
      expect Clock.now() - began < 20_100ms + Duration.from_ms(answer_ms)
      reply
    })

    refused = replies.filter(reply => reply.status() != 201)
    expect refused.all(is_busy)
    expect refused.size < crowd_size
    expect Peers.asked_at.size == crowd_size - refused.size
      and stored_count() == Peers.asked_at.size
    expect Peers.most_requests_within(Duration.from_seconds(window_seconds)) == 1
  })
}

fn set_up_customer(name: Str) -> Customer {
  applicant = signed_in(name)
  Peers.answer_with(three_wells.replace("W-17", name))  // A leak is recognized by this name.
  expect submit(by: applicant).status() == 201
  expect submit(scheduled([(5, 100.0)], 2), by: applicant).status() == 201
  Peers.answer_with(three_wells)
  Customer {
    people: [applicant],
    staff: [signed_in("officer")],
    staff_only: ["/checks/:id/registry-response"],
  }
}

test "each route keeps applicants apart" {
  set_time_limit(5m)
  access_test.run(with_server, set_up_customer)
}

// Everyone shares the registry's limit, so a wait for a turn shows that someone else has just
// asked, and moves a check's times. Here the limit is so high that nobody waits.
test "an applicant can't tell that another has a check" {
  two_worlds.run(with_server, worlds => {
    start(["REGISTRY_MAX_REQUESTS=1000"])
    (ann, bo) = (signed_in("ann"), signed_in("bo"))
    expect submit(by: bo).status() == 201
    _ = worlds.secretly(owner: ann, outsiders: [bo, anonymous()], () => submit(by: ann))
    expect submit(by: bo).status() == 201
    worlds.also_get(["/checks?limit=1", "/checks?limit=2"])
  })
}

test "a name in both lists is one person, who sees others' checks only by the officer's token" {
  with_server(() => {
    start(["OFFICER_TOKENS=ann:{token_of("ann-at-work")}"])
    by_officer = submit(by: signed_in("ann-at-work"))
    expect by_officer.text_at("applicant") == "ann"
    expect signed_in("ann").get("/checks/{by_officer.text_at("id")}").body == by_officer.body

    bos = "/checks/{submit(by: signed_in("bo")).text_at("id")}"
    expect signed_in("ann-at-work").get(bos).status() == 200
    expect signed_in("ann").get(bos).status() == 404

    own_body = "/checks/{by_officer.text_at("id")}/registry-response"
    expect signed_in("ann-at-work").get(own_body).status() == 200
    expect signed_in("ann").get(own_body).status() == 403
  })
}

test "the server doesn't start if a token is in both lists, and its message leaves that out" {
  token = token_of("same")
  applicants = each(
    "ann:{token}",
    "bo:{token_of("bo")},olga:{token}",
    json.object().put(token, "ann").finish(),
  )
  officers = each("olga:{token}", "otto:{token_of("otto")},olga:{token}")
  with_server(() => {
    kill()
    since = checkpoint()
    start(["APPLICANT_TOKENS={applicants}", "OFFICER_TOKENS={officers}"])
    expect since.exit_codes() == [2]
    expect since.log_lines()
      .any(it => it.contains("APPLICANT_TOKENS") and it.contains("OFFICER_TOKENS"))
    expect not since.was_logged(token) and not since.output().contains(token)
  })
}

test "no sequence of requests breaks a rule or panics" (seed: request_search.Seed) {
  request_search.run(with_server, seed, set_up_customer)
}
