// A registry that fails, is slow or answers with garbage, and the attempts that it's given.
import tasks
import server/scenarios { PeerResponse, Peers, set_peer, start, wait }
import ./fake_registry { FakeRegistry, three_wells }
import ./rig { expect_verdict, is_busy, signed_in, submit, with_server }

with scenarios, Peers = FakeRegistry {}

// Its answers

test "a check fails if the registry does, even just after a good answer" {
  with_server(() => {
    ann = signed_in("ann")
    expect submit(by: ann).status() == 201

    for fault in [PeerResponse.down, :stall, :drop, :status(404), :status(500), :status(503)] {
      set_peer("registry", fault)
      reply = submit(by: ann)
      expect reply.status() == 502 and reply.text_at("error") == "registry_unreachable"
    }

    set_peer("registry", :ok)
    Peers.answer_with(three_wells.replace("400", "null"))
    reply = submit(by: ann)
    expect reply.status() == 502 and reply.text_at("error") == "registry_garbage"
    expect ann.get("/checks").int_at("checks.size") == 1
  })
}

test "a registry's error fails the check, whatever wells come with it" {
  with_server(() => {
    Peers.answer_with(
      each(
        `{"total":0,"wells":[],"error":"database offline"}`,
        three_wells.replace("]}", `],"error":{"code":7}}`),
      )
    )

    reply = submit()
    expect reply.status() == 502 and reply.text_at("error") == "registry_garbage"
    expect signed_in("officer").get("/checks").int_at("checks.size") == 0
  })
}

test "an error that's null or false, or is inside a well, is no error" {
  with_server(() => {
    Peers.answer_with(
      each(
        `{"total":0,"wells":[],"error":null}`,
        `{"total":0,"wells":[],"error":false}`,
        `{"total":1,"wells":[{"id":"A","x":900,"y":0,"error":"not surveyed"}]}`,
      )
    )

    expect_verdict(submit(), "within_limit")
  })
}

// The request limit wouldn't count it, and the check would name a path that didn't answer.
test "a redirect isn't followed" {
  with_server(() => {
    Peers.cycle_through([307, 200])
    expect submit().text_at("error") == "registry_unreachable"
    expect Peers.asked_at.size == 1
  })
}

test "a registry that says it's over its limit fails the check" {
  with_server(() => {
    set_peer("registry", :status(429))
    expect is_busy(submit())
  })
}

// Attempts

test "a check is made on the third attempt, and there's no fourth" {
  with_server(() => {
    Peers.cycle_through([503, 503, 200, 503, 503, 503, 200])
    expect submit().status() == 201
    expect submit().status() == 502
    expect Peers.asked_at.size == 6
  })
}

test "a check gives up on a silent registry after 20 s" {
  with_server(() => {
    set_peer("registry", :stall)
    began = Clock.now()
    reply = submit()
    expect reply.status() == 502 and reply.text_at("error") == "registry_unreachable"
    expect 19s < Clock.now() - began < 21s
  })
}

test "each attempt has 10 s" {
  with_server(() => {
    Peers.answer_after(9s)
    expect submit().status() == 201
    Peers.answer_after(11s)
    expect submit().text_at("error") == "registry_unreachable"
  })
}

test "a long outage gets fewer retries" {
  with_server(() => {
    start(["REGISTRY_MAX_REQUESTS=1000"])
    Peers.cycle_through([502])
    tasks.each_index(120, i => {
      wait(500ms * i)
      expect submit().text_at("error") == "registry_unreachable"
    })

    // The last 30 s have 60 checks, which would otherwise make 180 attempts.
    recent = Peers.asked_at.count(at => at >= Peers.asked_at[0] + 30s)
    expect 60 < recent < 150
  })
}

// Each of these has to wait for a turn, and has no time left for another.
test "a check whose only attempt really fails is told so, however long it waited for its turn" {
  with_server(() => {
    start(["REGISTRY_MAX_REQUESTS=1", "REGISTRY_WINDOW=15s"])
    expect submit().status() == 201
    set_peer("registry", each(PeerResponse.down, :stall, :drop, :status(502), :slow(11s)))
    expect submit().text_at("error") == "registry_unreachable"
  })
}
