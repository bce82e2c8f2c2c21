// Who may submit a check, and who may see what.
import codec
import sha256
import server/access_test { Customer }
import server/request_search
import server/scenarios { Peers, anonymous, kill, peer_address, start }
import server/two_worlds
import ../samples { scheduled }
import ./fake_registry { FakeRegistry, three_wells }
import ./rig { signed_in, submit, token_of, with_server }

with scenarios, Peers = FakeRegistry {}

fn set_up_customer(name: Str) -> Customer {
  applicant = signed_in(name)
  Peers.answer_with(three_wells.replace("W-17", name))  // A leak is recognized by this name.
  expect submit(by: applicant).status() == 201
  expect submit(scheduled([(5, 100.0)], 2), by: applicant).status() == 201
  Peers.answer_with(three_wells)
  Customer {
    people: [applicant],
    staff: [signed_in("officer")],
    staff_only: ["/checks/:id/registry-response"],
  }
}

test "only someone with a token can submit a check" {
  with_server(() => {
    expect submit(by: anonymous()).status() == 401
    expect submit(by: signed_in("stranger")).status() == 401
  })
}

test "an applicant sees only their own checks, and an officer sees them all, newest first" {
  with_server(() => {
    (ann, bo, officer) = (signed_in("ann"), signed_in("bo"), signed_in("officer"))
    (anns, bos) = (submit(by: ann).text_at("id"), submit(by: bo).text_at("id"))
    expect [ann, officer, bo, anonymous()].map(it => it.get("/checks/{anns}").status())
      == [200, 200, 404, 401]

    expect bo.get("/checks").contains(bos) and not bo.get("/checks").contains(anns)
    newest = officer.get("/checks?limit=1")
    expect newest.text_at("checks.0.id") == bos and newest.text_at("checks.0.applicant") == "bo"
    expect officer.get("/checks?from={newest.text_at("next")}").text_at("checks.0.id") == anns
  })
}

test "only an officer gets the registry's own answer, with its private fields" {
  with_server(() => {
    (ann, bo, officer) = (signed_in("ann"), signed_in("bo"), signed_in("officer"))
    private = three_wells.replace(`"id": "W-17"`, `"id": "W-17", "owner": "Wilma Waters"`)
    Peers.answer_with(private)
    created = submit(by: ann)
    path = "/checks/{created.text_at("id")}/registry-response"
    expect [ann, bo, officer, anonymous()].map(it => it.get(path).status()) == [403, 404, 200, 401]
    expect officer.get(path).body == private

    shown = ann.get("/checks/{created.text_at("id")}")
    expect shown.text_at("registry_response.sha256") == codec.hex(sha256.sha256(private))
    expect [created, shown, ann.get(path), ann.get("/checks")].all(it => not it.contains("Wilma"))

    missing = "/checks/missing/registry-response"
    expect [ann, bo, officer].all(it => it.get(missing).status() == 404)
    expect bo.get(path).body == bo.get(missing).body
  })
}

test "a key in the registry's address isn't shown to an applicant" {
  with_server(() => {
    kill()
    start(["REGISTRY_URL={peer_address("registry")}?key=hunter2"])
    reply = submit()
    expect reply.status() == 201 and not reply.contains("hunter2")
  })
}

test "a name in both lists is one person, who sees others' checks only by the officer's token" {
  with_server(() => {
    start(["OFFICER_TOKENS=ann:{token_of("ann-at-work")}"])
    by_officer = submit(by: signed_in("ann-at-work"))
    expect by_officer.text_at("applicant") == "ann"
    expect signed_in("ann").get("/checks/{by_officer.text_at("id")}").body == by_officer.body

    bos = "/checks/{submit(by: signed_in("bo")).text_at("id")}"
    expect signed_in("ann-at-work").get(bos).status() == 200
    expect signed_in("ann").get(bos).status() == 404

    own_body = "/checks/{by_officer.text_at("id")}/registry-response"
    expect signed_in("ann-at-work").get(own_body).status() == 200
    expect signed_in("ann").get(own_body).status() == 403
  })
}

test "each route keeps applicants apart" {
  set_time_limit(5m)
  access_test.run(with_server, set_up_customer)
}

// Everyone shares the registry's limit, so a wait for a turn shows that someone else has just
// asked, and moves a check's times. Here the limit is so high that nobody waits.
test "an applicant can't tell that another has a check" {
  two_worlds.run(with_server, worlds => {
    start(["REGISTRY_MAX_REQUESTS=1000"])
    (ann, bo) = (signed_in("ann"), signed_in("bo"))
    expect submit(by: bo).status() == 201
    _ = worlds.secretly(owner: ann, outsiders: [bo, anonymous()], () => submit(by: ann))
    expect submit(by: bo).status() == 201
    worlds.also_get(["/checks?limit=1", "/checks?limit=2"])
  })
}

test "no sequence of requests breaks a rule or panics" (seed: request_search.Seed) {
  request_search.run(with_server, seed, set_up_customer)
}
