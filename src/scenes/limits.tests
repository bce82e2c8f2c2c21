// What a check doesn't show, which README.md tells an officer under "Limits".
import json
import server/scenarios { Peers, Reply }
import ../aquifer { Boundary }
import ../proposal { Proposal }
import ../registry { Well }
import ../samples { in_silt, line, scheduled, steady_at }
import ./fake_registry { FakeRegistry }
import ./rig { expect_verdict, figures_of, later_of_both, of_both, submit, with_server }

with scenarios, Peers = FakeRegistry {}

fn meters_of(reply: Reply, index: Int) -> Text {
  json.decode<F64>(reply.json_at("neighbors.{index}.drawdown_m")).to_fixed(4)
}

test "a well just outside the radius isn't mentioned, however far it falls" {
  with_server(() => {
    Peers.list([Well { id: "A", x: 999.0, y: 0.0 }])
    inside = submit(steady_at(2500.0, 3650.0))
    expect_verdict(inside, "over_limit")
    expect meters_of(inside, 0) == "6.0698"

    Peers.list([Well { id: "A", x: 1001.0, y: 0.0 }])
    outside = submit(steady_at(2500.0, 3650.0))
    expect_verdict(outside, "within_limit")
    expect outside.int_at("neighbors.size") == 0
  })
}

test "a neighbor a centimeter beyond a barrier gets 0" {
  with_server(() => {
    inside = submit(Proposal { ..steady_at(500.0), boundaries: [line(:barrier, 100.01, 0.0, 0.0)] })
    expect_verdict(inside, "over_limit")
    expect meters_of(inside, 0) == "2.7480"

    beyond = submit(Proposal { ..steady_at(500.0), boundaries: [line(:barrier, 99.99, 0.0, 0.0)] })
    expect_verdict(beyond, "within_limit")
    expect of_both(beyond, "is_beyond_boundary") == ["true", "false"]
    expect of_both(beyond, "drawdown_m")[0] == "0" and meters_of(beyond, 1) == "1.6457"
  })
}

test "a well that's already registered is its own neighbor" {
  with_server(() => {
    Peers.list([
      Well { id: "W-17", x: 100.0, y: 0.0 },
      Well { id: "W-23", x: -300.0, y: 400.0 },
      Well { id: "itself", x: 0.0, y: 0.0 },
    ])

    renewal = submit(steady_at(700.0))
    expect_verdict(renewal, "over_limit")
    expect of_both(renewal, "is_over_limit") == ["false", "false"]
    expect renewal.json_at("neighbors.2.is_over_limit") == "true"
      and meters_of(renewal, 2) == "5.0019"

    cut = submit(steady_at(2500.0), cut_to_fit: true)
    expect_verdict(cut, "within_limit")
    expect cut.int_at("proposal.rate_m3_per_day") == 279 and meters_of(cut, 2) == "1.9936"
  })
}

test "a schedule can pass while the water is still falling, on the last day that's judged" {
  with_server(() => {
    Peers.list([Well { id: "A", x: 1000.0, y: 0.0 }])
    sent = Proposal { ..scheduled([(3650, 2000.0)]), transmissivity_m2_per_day: 5.0, storage: 0.2 }
    reply = submit(sent, cut_to_fit: true)
    expect_verdict(reply, "within_limit")
    expect reply.int_at("proposal.schedule.0.rate_m3_per_day") == 1214
    expect figures_of(reply, 0) == ("1.9988", 7300, 0, none)
  })
}

test "beside a barrier, a steady proposal can pass though the same pumping as a schedule doesn't" {
  with_server(() => {
    boundaries: List<Boundary> = [line(:barrier, 150.0, 0.0, 0.0)]
    steady = submit(Proposal { ..in_silt(steady_at(1277.0, 14.0)), boundaries })
    expect_verdict(steady, "within_limit")
    expect meters_of(steady, 0) == "1.3709" and later_of_both(steady)[0] == "1.9998"

    fortnight = Proposal { ..in_silt(scheduled([(14, 1277.0)])), boundaries }
    by_day = submit(fortnight)
    expect_verdict(by_day, "over_limit")
    expect meters_of(by_day, 0) == "2.1917" and by_day.int_at("neighbors.0.worst_day") == 25

    cut = submit(fortnight, cut_to_fit: true)
    expect_verdict(cut, "within_limit")
    expect cut.int_at("proposal.schedule.0.rate_m3_per_day") == 1165
      and meters_of(cut, 0) == "1.9995"
  })
}
