// Checks that take turns under the registry's request limit, in a window of 20 s or less.
import tasks
import server/scenarios { Peers, start, wait }
import ./fake_registry { FakeRegistry }
import ./rig { is_busy, signed_in, stored_count, submit, with_server }

with scenarios, Peers = FakeRegistry {}

type AnswerMs = Int where 0 <= it <= 9900
type CrowdSize = Int where 1 <= it <= 30
type GapMs = Int where 0 <= it <= 1500
type WindowSeconds = Int where 1 <= it <= 12

test "checks that arrive together take turns under the registry's limit" {
  with_server(() => {
    clients = [signed_in("ann"), signed_in("bo")]
    replies = simulate(only: [], () => tasks.map_index(12, i => submit(by: clients[i % 2])))
    expect replies.all(reply => reply.status() == 201)
    expect Peers.asked_at.size == 12 and Peers.most_requests_within(1s) <= 5
    expect clients.all(client => client.get("/checks").int_at("checks.size") == 6)
  })
}

// A status of 0 drops the connection.
test "the attempts that a failing registry causes count toward its limit" {
  with_server(() => {
    failure = each(0, 502, 503, 504)
    Peers.cycle_through([failure])
    ann = signed_in("ann")
    replies = tasks.map_index(8, _ => submit(by: ann))
    expect replies.all(reply => reply.status() == 502)
    expect Peers.asked_at.size == 8 * 3 and Peers.most_requests_within(1s) <= 5
    expect ann.get("/checks").int_at("checks.size") == 0
  })
}

test "under a registry that fails at times, each good answer makes one check, within the limit" {
  with_server(() => {
    Peers.cycle_through([503, 200, 0, 429, 200])
    clients = [signed_in("ann"), signed_in("bo")]
    replies = simulate(only: [], () => tasks.map_index(8, i => submit(by: clients[i % 2])))
    expect Peers.asked_at.size > 8 and Peers.most_requests_within(1s) <= 5

    made = replies.filter(reply => reply.status() == 201)
    expect made.size == Peers.answered_with.count(status => status == 200)
    expect made.all(reply => reply.int_at("neighbors.size") == 2)
    expect signed_in("officer").get("/checks").int_at("checks.size") == made.size
  })
}

test "a retry doesn't go to the back of the queue" {
  with_server(() => {
    start(["REGISTRY_MAX_REQUESTS=1", "REGISTRY_WINDOW=5s"])
    Peers.cycle_through([502, 200, 200, 200])
    statuses = tasks.map_index(6, i => {
      wait(10ms * i)
      submit().status()
    })

    expect statuses[0] == 201 and statuses.count(status => status == 503) == 3
  })
}

test "one applicant's flood doesn't shut out another" {
  with_server(() => {
    (flood, other) = tasks.all(
      () => tasks.map_index(120, _ => submit().status()),
      () => {
        wait(1s)
        submit(by: signed_in("bo"))
      },
    )

    expect flood.count(status => status == 201) == 50
      and flood.count(status => status == 429) == 70
      and other.status() == 201
  })
}

test "a crowd of checks never gets a healthy registry reported as unreachable" {
  with_server(() => {
    Peers.answer_after(1500ms)
    clients = [signed_in("ann"), signed_in("bo"), signed_in("officer")]
    replies = tasks.map_index(150, i => submit(by: clients[i % 3]))
    for reply in replies.filter(reply => reply.status() != 201) { expect is_busy(reply) }

    expect stored_count() == replies.count(reply => reply.status() == 201)
  })
}

test "in any crowd, each request to a healthy registry makes a check, and the others are busy" (
  answer_ms: AnswerMs,
  crowd_size: CrowdSize,
  gap_ms: GapMs,
  window_seconds: WindowSeconds,
) {
  with_server(() => {
    start(["REGISTRY_MAX_REQUESTS=1", "REGISTRY_WINDOW={window_seconds}s"])
    Peers.answer_after(Duration.from_ms(answer_ms))
    replies = tasks.map_index(crowd_size, i => {
      wait(Duration.from_ms(gap_ms * i))
      began = Clock.now()
      reply = submit()
      expect Clock.now() - began < 20_100ms + Duration.from_ms(answer_ms)
      reply
    })

    refused = replies.filter(reply => reply.status() != 201)
    expect refused.all(is_busy)
    expect refused.size < crowd_size
    expect Peers.asked_at.size == crowd_size - refused.size
      and stored_count() == Peers.asked_at.size
    expect Peers.most_requests_within(Duration.from_seconds(window_seconds)) == 1
  })
}
