// A registry that asks for a pause, and how long a caller is told to wait.
import random
import tasks
import server/scenarios { Peers, kill, start, wait }
import ./fake_registry { FakeRegistry }
import ./rig { Caller, blames_a_pause, is_busy, retry_after_of, signed_in, submit, with_server }

with scenarios, Peers = FakeRegistry {}

// Pauses

test "a registry that asks for a pause isn't asked again until that's over, or 300 s have passed" {
  with_server(() => {
    (asked, obeyed) = each((1m, 1m), (2m, 2m), (301s, 300s), (1000h, 300s))
    Peers.cycle_through([each(429, 503), 200])
    Peers.ask_to_wait(asked)
    expect submit().status() != 201

    wait(obeyed - 21s)
    expect is_busy(submit(by: signed_in("bo"))) and Peers.asked_at.size == 1
    wait(2s)
    expect submit(by: signed_in("bo")).status() == 201
    expect obeyed <= Peers.asked_at[1] - Peers.asked_at[0] < obeyed + 100ms
  })
}

test "a pause of a day lasts five minutes, and callers are told why and for how long" {
  with_server(() => {
    Peers.cycle_through([503, 200])
    Peers.ask_to_wait(24h)
    expect submit().text_at("error") == "registry_unreachable"

    wait(10s)
    refused = submit(by: signed_in("bo"))
    expect is_busy(refused) and Peers.asked_at.size == 1
    wait(291s)
    expect submit(by: signed_in("bo")).status() == 201
    expect retry_after_of(refused) == 290s and blames_a_pause(refused)
  })
}

test "a pause ends at a restart" {
  with_server(() => {
    start(["REGISTRY_WINDOW={each("1s", "1m")}"])
    Peers.cycle_through([429, 200])
    Peers.ask_to_wait(2m)
    expect blames_a_pause(submit())
    start([])
    expect submit().status() == 201 and Peers.asked_at[1] - Peers.asked_at[0] < 10s
  })
}

test "a check doesn't wait for its share if a pause will outlast that" {
  with_server(() => {
    start(["REGISTRY_MAX_REQUESTS=2", "REGISTRY_WINDOW=1m"])
    Peers.cycle_through([429])
    Peers.ask_to_wait(2m)
    expect blames_a_pause(submit())
    wait(50s)
    began = Clock.now()
    expect retry_after_of(submit()) == 70s and Clock.now() - began < 100ms
  })
}

test "a 429 that names no pause holds every check back for a second" {
  with_server(() => {
    Peers.cycle_through([429, 200, 200])
    statuses = tasks.map_index(2, i => {
      wait(300ms * i)
      submit().status()
    })

    expect statuses == [201, 201] and 1s <= Peers.asked_at[1] - Peers.asked_at[0] < 1200ms
  })
}

test "a check waits out a Retry-After that ends in its 20 s, and fails at once on a longer one" {
  with_server(() => {
    (status, code) =
      each((429, "registry_busy"), (503, "registry_unreachable"), (502, "registry_unreachable"))
    Peers.cycle_through([status, 200])
    Peers.ask_to_wait(15s)
    expect submit().status() == 201
    expect 15s <= Peers.asked_at[1] - Peers.asked_at[0] < 16s

    Peers.ask_to_wait(25s)
    began = Clock.now()
    expect submit().text_at("error") == code and Clock.now() - began < 1s
  })
}

// The service's own Retry-After

test "a check that can't get a turn in time fails, and says when to try again" {
  with_server(() => {
    (name, limit) = each(("officer", 2), ("ann", 4))
    kill()
    start(["REGISTRY_MAX_REQUESTS={limit}", "REGISTRY_WINDOW=1m"])
    sender = signed_in(name)
    refused = tasks.map_index(5, _ => submit(by: sender)).filter(reply => reply.status() != 201)
    expect refused.size == 3 and Peers.asked_at.size == 2
    for reply in refused {
      expect is_busy(reply)
      expect reply.header("retry-after") == "61" and not blames_a_pause(reply)
    }

    wait(2m)
    expect submit(by: sender).status() == 201
    expect sender.get("/checks").int_at("checks.size") == 3
  })
}

test "checks that lose a race for a long window's turns are all told to wait for its end" {
  with_server(() => {
    start(["REGISTRY_MAX_REQUESTS=2", "REGISTRY_WINDOW=10m"])
    clients = [signed_in("officer"), signed_in("officer"), signed_in("ann")]
    replies = simulate(only: [], () => tasks.map_index(6, i => submit(by: clients[i % 3])))
    refused = replies.filter(is_busy)
    expect refused.size == 4 and refused.all(reply => retry_after_of(reply) > 9m)
  })
}

test "with no pause, a window of 20 s or less always has a Retry-After of 20" {
  with_server(() => {
    start(["REGISTRY_MAX_REQUESTS=1", "REGISTRY_WINDOW={each(1, 20)}s"])
    refused = tasks.map_index(30, _ => submit()).filter(is_busy)
    expect not refused.is_empty()
    expect refused.all(reply => reply.header("retry-after") == "20" and not blames_a_pause(reply))
  })
}

// No Retry-After is over a day, but a check that comes then can wait out the last second.
test "a caller who waits as they're told is served under the longest window too" {
  with_server(() => {
    start(["REGISTRY_MAX_REQUESTS=70", "REGISTRY_WINDOW=24h"])
    (name, allowed) = each(("ann", 35), ("officer", 70))
    for _ in 0..allowed { expect submit(by: signed_in(name)).status() == 201 }
    expect retry_after_of(submit(by: signed_in(name))) == 24h
    wait(24h)
    expect submit(by: signed_in(name)).status() == 201
  })
}

test "whatever makes the registry busy, a caller who waits as they're told is served at once" (
  seed: u64,
) {
  with_server(() => {
    var rng = random.new(seed)
    limit = [1 + rng.below(6), 70][rng.below(4) / 3]
    window = [1s, 20s, 21s, 1m, 10m, 2h][rng.below(6)]
    start(["REGISTRY_MAX_REQUESTS={limit}", "REGISTRY_WINDOW={window.seconds()}s"])
    caller = signed_in(Caller.all[rng.below(3)].name)
    for _ in 0..rng.below(limit + 2) {
      _ = submit(by: signed_in(Caller.all[rng.below(3)].name))
      wait(Duration.from_ms(rng.below(window.ms() / limit + 1)))
    }

    // The registry may ask for a pause of any length, if this check gets to it.
    var pause_ends = Clock.now()
    if rng.below(2) == 0 {
      (pause, asked) =
        (Duration.from_seconds(rng.below([400, 1_000_000][rng.below(2)])), Peers.asked_at.size)
      Peers.cycle_through([[429, 503][rng.below(2)]])
      Peers.ask_to_wait(25s + pause)
      _ = submit(by: signed_in("officer"))
      if Peers.asked_at.size > asked { pause_ends = Peers.asked_at[asked] + min(25s + pause, 300s) }
      Peers.cycle_through([200])
    }

    for i in 0..=limit {
      refused = submit(by: caller.with_header("idempotency-key", "k{i}"))
      if refused.status() == 201 { continue }
      pause_left = pause_ends - Clock.now()
      expect is_busy(refused) and blames_a_pause(refused) == (pause_left > 0s)

      // It's told to wait no longer than it could need to.
      longest = max(20s, if window > 20s { window + 1s } else { 0s })
      expect 20s <= retry_after_of(refused) <= max(longest, pause_left + 1100ms)
      wait(retry_after_of(refused))

      // A window of 20 s has to say 20, so the next check may wait out its second of margin.
      margin = if window == 20s and retry_after_of(refused) == 20s { 1s } else { 0s }
      began = Clock.now()
      expect submit(by: caller).status() == 201 and Clock.now() - began < margin + 100ms
      break
    }
  })
}
