// Requests that are sent again under an `Idempotency-Key`.
import json
import random
import tasks
import server/scenarios { Peers, kill, set_peer, start, wait }
import ../samples { sample_proposal, scheduled, steady_at }
import ./fake_registry { FakeRegistry }
import ./rig { Caller, signed_in, stored_count, submit, with_cut_to_fit, with_server }

with scenarios, Peers = FakeRegistry {}

type Trouble = restart | outage | garbage | slowness | pause | used_up_share | used_up_limit

fn cause(trouble: Trouble) {
  match trouble {
    :restart => start([])
    :outage => set_peer("registry", :down)
    :garbage => Peers.answer_with("<html>")
    :slowness => Peers.answer_after(9s)
    :pause => {
      Peers.cycle_through([503])
      Peers.ask_to_wait(1m)
      _ = submit(by: signed_in("officer"))
    }
    :used_up_share => for _ in 0..4 { _ = submit() }
    :used_up_limit => for _ in 0..8 { _ = submit(by: signed_in("officer")) }
  }
}

test "a check is stored once for each idempotency key, even across a crash" {
  with_server(() => {
    ann = signed_in("ann").with_header("idempotency-key", "k")
    first = submit(by: ann)
    expect first.status() == 201 and first.text_at("applicant") == "ann"

    kill()
    start([])
    expect submit(by: ann).body == first.body
    expect ann.get("/checks").int_at("checks.size") == 1
  })
}

test "a repeat gets its first reply, even if the registry has gone down since" {
  with_server(() => {
    ann = signed_in("ann").with_header("idempotency-key", "k")
    first = submit(by: ann)
    set_peer("registry", :down)
    expect submit(by: ann).body == first.body
    expect submit(by: signed_in("ann").with_header("idempotency-key", "new")).status() == 502
  })
}

test "a repeat doesn't ask the registry, and nor does a key that's reused" {
  with_server(() => {
    start(["REGISTRY_MAX_REQUESTS=300", "REGISTRY_WINDOW=1m"])
    ann = signed_in("ann").with_header("idempotency-key", "k")
    first = submit(by: ann)
    for _ in 1..400 {
      again = submit(by: ann)
      expect Peers.asked_at.size == 1
      expect again.status() == 201 and again.body == first.body
    }

    reused = submit(steady_at(5.0), by: ann)
    expect reused.status() == 409 and reused.text_at("error") == "key_reused"
    expect Peers.asked_at.size == 1 and stored_count() == 1

    bos = submit(by: signed_in("bo").with_header("idempotency-key", "k"))
    expect bos.status() == 201 and bos.text_at("id") != first.text_at("id")
    expect Peers.asked_at.size == 2
  })
}

test "whatever has happened since, a used key is answered at once from what was stored" (
  seed: u64,
) {
  with_server(() => {
    var rng = random.new(seed)
    start(["REGISTRY_MAX_REQUESTS=8", "REGISTRY_WINDOW=1m"])
    bodies: List<Text> = [
      json.encode(sample_proposal()),
      with_cut_to_fit(sample_proposal(), "true"),
      json.encode(scheduled([(5, 100.0)])),
    ]

    // For each caller and key that has a stored check, what was sent and the reply.
    var stored = Map<(Text, Int), (Int, Text)>()
    for _ in 0..20 {
      if rng.below(6) == 0 { cause(Trouble.all[rng.below(Trouble.all.size)]) }
      (name, key, which) = (Caller.all[rng.below(3)].name, rng.below(2), rng.below(bodies.size))
      (began, asked) = (Clock.now(), Peers.asked_at.size)
      reply =
        signed_in(name).with_header("idempotency-key", "k{key}").post("/checks", bodies[which])
      if stored.get((name, key)) is some((first_which, first_body)) {
        expect Peers.asked_at.size == asked and Clock.now() - began < 100ms
        if which == first_which {
          expect reply.status() == 201 and reply.body == first_body
        } else {
          expect reply.status() == 409 and reply.text_at("error") == "key_reused"
        }
      } else if reply.status() == 201 {
        expect Peers.asked_at.size == asked + 1
        stored[(name, key)] = (which, reply.body)
      } else {
        expect reply.text_at("error").starts_with("registry_")
      }
    }
  })
}

test "a check that failed stored nothing, so its repeat asks the registry again" {
  with_server(() => {
    ann = signed_in("ann").with_header("idempotency-key", "k")
    Peers.cycle_through([500, 200])
    expect submit(by: ann).status() == 502 and submit(by: ann).status() == 201
    expect Peers.asked_at.size == 2 and stored_count() == 1
  })
}

test "repeats that are sent together store one check, and all get its reply" {
  with_server(() => {
    ann = signed_in("ann").with_header("idempotency-key", "k")
    replies = simulate(only: [], () => tasks.map_index(4, _ => submit(by: ann)))
    expect replies.all(reply => reply.status() == 201 and reply.body == replies[0].body)
    expect stored_count() == 1
  })
}

test "a repeat that fails while the first is being stored gets that one's reply" {
  with_server(() => {
    ann = signed_in("ann").with_header("idempotency-key", "k")
    Peers.cycle_through([200, 500])
    Peers.answer_after(2s)
    replies = tasks.map_index(2, i => {
      wait(1s * i)
      submit(by: ann)
    })

    expect replies[1].status() == 201 and replies[1].body == replies[0].body
  })
}

test "a repeat gets its first reply when the disk is full, and a new check gets 507" {
  with_server(() => {
    ann = signed_in("ann").with_header("idempotency-key", "k")
    first = submit(by: ann)
    scenarios.set_disk_fault(:full)
    expect submit(by: signed_in("ann").with_header("idempotency-key", "new")).status() == 507
    expect submit(by: ann).body == first.body
  })
}

test "an idempotency key lasts for a day" {
  with_server(() => {
    ann = signed_in("ann").with_header("idempotency-key", "k")
    first = submit(by: ann)
    wait(23h)
    expect submit(by: ann).body == first.body
    wait(3h)
    expect submit(by: ann).text_at("id") != first.text_at("id")
  })
}

test "one applicant's idempotency key doesn't fetch another's check" {
  with_server(() => {
    anns = submit(by: signed_in("ann").with_header("idempotency-key", "k"))
    bos = submit(by: signed_in("bo").with_header("idempotency-key", "k"))
    expect bos.text_at("applicant") == "bo" and bos.text_at("id") != anns.text_at("id")
  })
}
