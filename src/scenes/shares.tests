// Each applicant's share of the registry's requests, in a window of over 20 s.
import random
import tasks
import server/scenarios { Peers, Reply, start, wait }
import ../plane { Location }
import ../proposal { Proposal }
import ../samples { sample_proposal, steady_at }
import ./fake_registry { FakeRegistry, most_within }
import ./rig { Caller, is_busy, retry_after_of, signed_in, submit, token_of, with_server }

with scenarios, Peers = FakeRegistry {}

// One check of a crowd. Its well's x is its position there, so the registry can tell them apart.
data Visit { caller: Caller, sent_at: Moment, reply: Reply }

// Each caller sends a check at some time in three windows, often together with the one before.
fn send_crowd(edit rng: random.Rng, window: Duration) -> List<Visit> {
  var plan = List<(Caller, Duration)>(), delay = 0s
  for _ in 0..30 {
    if rng.below(3) == 0 { delay = Duration.from_ms(rng.below(3 * window.ms())) }
    plan.push(([Caller.ann, :ann, :ann, :bo, :officer][rng.below(5)], delay))
  }

  tasks.map_index(plan.size, i => {
    (caller, after) = plan[i]
    wait(after)
    proposed = Proposal { ..sample_proposal(), well: Location { x: F64(i), y: 0.0 } }
    sent_at = Clock.now()
    Visit { caller, sent_at, reply: submit(proposed, by: signed_in(caller.name)) }
  })
}

// When the registry was asked for the checks at these positions in the crowd.
fn times_asked_for(is_wanted: fn(Int) -> Bool) -> List<Moment> {
  var times = List<Moment>()
  for i, x in copy Peers.asked_about_x {
    if is_wanted(x.to_int() else panic("it's a position")) { times.push(Peers.asked_at[i]) }
  }

  times
}

test "an applicant gets half of a long window's requests, and leaves the rest to others" {
  with_server(() => {
    start(["REGISTRY_MAX_REQUESTS=300", "REGISTRY_WINDOW=1m"])
    replies = List.filled_by(160, i => submit(steady_at(F64(i))))
    expect replies[..150].all(reply => reply.status() == 201) and replies[150..].all(is_busy)
    expect Peers.asked_at.size == 150

    began = Clock.now()
    expect submit(by: signed_in("bo")).status() == 201
      and submit(by: signed_in("officer")).status() == 201
    expect Clock.now() - began < 100ms

    wait(retry_after_of(replies[159]))
    expect submit().status() == 201
  })
}

test "a share is rounded up, and binds neither an officer nor anyone under a window of 20 s" {
  with_server(() => {
    (name, window, allowed) =
      each(("ann", "1m", 3), ("officer", "1m", 5), ("ann", "20001ms", 3), ("ann", "20s", 5))
    start(["REGISTRY_MAX_REQUESTS=5", "REGISTRY_WINDOW={window}"])
    began = Clock.now()
    for _ in 0..allowed { expect submit(by: signed_in(name)).status() == 201 }
    expect is_busy(submit(by: signed_in(name))) and Peers.asked_at.size == allowed
    expect Clock.now() - began < 500ms
  })
}

test "two applicants can use the whole limit, and it starts again at a restart, as a share does" {
  with_server(() => {
    start(["REGISTRY_MAX_REQUESTS=5", "REGISTRY_WINDOW=1m"])
    for (name, allowed) in [("ann", 3), ("bo", 2), ("officer", 0)] {
      for _ in 0..allowed { expect submit(by: signed_in(name)).status() == 201 }
      expect is_busy(submit(by: signed_in(name)))
    }

    start([])
    for _ in 0..3 { expect submit().status() == 201 }
    expect is_busy(submit())
      and Peers.asked_at.last() is some(last)
      and last - Peers.asked_at[0] < 10s
  })
}

test "a name in both lists is only held to a share by the applicant's token" {
  with_server(() => {
    start([
      "REGISTRY_MAX_REQUESTS=6",
      "REGISTRY_WINDOW=1m",
      "OFFICER_TOKENS=ann:{token_of("at-work")}",
    ])
    names = ["at-work", "ann", "ann", "ann", "ann", "at-work"]
    expect names.map(name => submit(by: signed_in(name)).status()) == [201, 201, 201, 201, 503, 201]
  })
}

test "checks past a share wait for it in order, but for a retry, and hold up nobody else" {
  with_server(() => {
    start(["REGISTRY_MAX_REQUESTS=6", "REGISTRY_WINDOW=1m"])
    for _ in 0..3 {
      expect submit().status() == 201
      wait(5s)
    }

    // Her share has room for one more in each of 6, 11 and 16 s from here.
    wait(40s)
    Peers.cycle_through([200, 200, 200, 200, 502, 200, 200])
    statuses = tasks.map_index(5, i => {
      wait(100ms * i)
      submit(by: signed_in(if i == 4 { "bo" } else { "ann" })).status()
    })

    expect statuses == [201, 201, 503, 503, 201]
    seconds = Peers.asked_at.map(at => (at - Peers.asked_at[0]).float_seconds().round())
    expect seconds == [0.0, 5.0, 10.0, 55.0, 61.0, 66.0, 71.0]
  })
}

test "a check that gets no turn uses none of its share" {
  with_server(() => {
    start(["REGISTRY_MAX_REQUESTS=2", "REGISTRY_WINDOW=1m"])
    for _ in 0..2 { expect submit(by: signed_in("officer")).status() == 201 }
    wait(30s)
    for _ in 0..3 { expect is_busy(submit()) }
    wait(32s)
    expect submit().status() == 201
  })
}

test "checks that are refused for their share don't cost anyone else a retry" {
  with_server(() => {
    start(["REGISTRY_MAX_REQUESTS=6", "REGISTRY_WINDOW=1h"])
    Peers.cycle_through([200, 200, 200, 502, 502, 200])
    expect List.filled_by(300, _ => submit()).count(is_busy) == 297
    expect submit(by: signed_in("bo")).status() == 201 and Peers.asked_at.size == 6
  })
}

test "checks that race for a share get all of it, and no more" {
  with_server(() => {
    start(["REGISTRY_MAX_REQUESTS=5", "REGISTRY_WINDOW=1m"])
    replies = simulate(only: [], () => tasks.map_index(8, _ => submit()))
    expect replies.count(reply => reply.status() == 201) == 3 and replies.count(is_busy) == 5
    expect Peers.asked_at.size == 3 and submit(by: signed_in("bo")).status() == 201
  })
}

test "in any crowd, nobody has more than their share, and nobody waits while theirs has room" (
  seed: u64,
) {
  with_server(() => {
    var rng = random.new(seed)
    (limit, window) = (1 + rng.below(9), Duration.from_seconds(21 + rng.below(40)))
    start(["REGISTRY_MAX_REQUESTS={limit}", "REGISTRY_WINDOW={window.seconds()}s"])
    Peers.cycle_through(List.filled_by(5, _ => [200, 200, 200, 502, 0][rng.below(5)]))
    crowd = send_crowd(edit rng, window)
    expect Peers.most_requests_within(window) <= limit

    for i, visit in crowd {
      own = times_asked_for(j => crowd[j].caller == visit.caller)
      share = if visit.caller is :officer { limit } else { limit - limit / 2 }
      expect most_within(window, own) <= share

      // A request counts for a second longer than the window, in case it was slow to arrive.
      (from, soon) = (visit.sent_at - window - 1100ms, visit.sent_at + 100ms)
      if Peers.asked_at.count(at => from <= at <= soon) < limit
          and own.count(at => from <= at <= soon) < share {
        expect times_asked_for(j => j == i).any(at => at <= soon)
      }
    }
  })
}
