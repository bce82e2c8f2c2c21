// Checks of a schedule: their figures and their verdicts.
import json
import server/scenarios { Peers, power_loss, start }
import ../model
import ../prediction { Neighbor }
import ../proposal { Proposal }
import ../samples { in_silt, line, scheduled, steady_at }
import ./fake_registry { FakeRegistry }
import ./rig { expect_verdict, figures_of, meters_of_both, of_both, signed_in, submit, with_server }

with scenarios, Peers = FakeRegistry {}

test "a schedule is judged on each neighbor's worst day, and reads the same after a restart" {
  with_server(() => {
    reply = submit(scheduled([(100, 2500.0)]))
    expect_verdict(reply, "over_limit")
    expect figures_of(reply, 0) == ("6.8701", 100, 108, 1)
    expect figures_of(reply, 1) == ("4.3105", 100, 103, 6)
    expect reply.json_at("proposal.schedule") == `[{"days":100,"rate_m3_per_day":2500}]`
    expect reply.int_at("proposal.cycles") == 1
    expect not reply.contains("duration_days") and reply.body.count("rate_m3_per_day") == 1

    power_loss()
    start([])
    expect_verdict(reply, "over_limit")
  })
}

test "splitting the same daily rates another way changes nothing, and a rest first only shifts the days" {
  with_server(() => {
    whole = submit(scheduled([(100, 2500.0)]))
    for proposed in [
      scheduled([(25, 2500.0)], 4),
      scheduled([(40, 2500.0), (60, 2500.0), (50, 0.0)]),
    ] {
      reply = submit(proposed)
      expect_verdict(reply, "over_limit")
      expect reply.json_at("neighbors") == whole.json_at("neighbors")
      expect reply.json_at("proposal.schedule") == json.encode(proposed.schedule)
    }

    later = submit(scheduled([(10, 0.0), (100, 2500.0)]))
    expect_verdict(later, "over_limit")
    expect figures_of(later, 0) == ("6.8701", 110, 108, 11)
    expect figures_of(later, 1) == ("4.3105", 110, 103, 16)
    expect of_both(later, "drawdown_m") == of_both(whole, "drawdown_m")
  })
}

test "one season is within the limit, and ten are over it" {
  with_server(() => {
    season = Proposal { ..scheduled([(120, 1400.0), (245, 0.0)]), storage: 0.1 }
    one = submit(season)
    expect_verdict(one, "within_limit")
    expect figures_of(one, 0) == ("1.8799", 120, 0, none)
    expect figures_of(one, 1) == ("0.5487", 129, 0, none)
    expect not one.contains("first_day_over_limit")

    ten = submit(Proposal { ..season, cycles: 10 })
    expect_verdict(ten, "over_limit")
    expect ten.int_at("proposal.cycles") == 10
    expect figures_of(ten, 0) == ("2.2620", 3405, 367, 484)
    expect figures_of(ten, 1) == ("0.9154", 3413, 0, none)
  })
}

test "a schedule finds a peak after the pump stops, which gets a steady proposal reviewed" {
  with_server(() => {
    reply = submit(in_silt(scheduled([(14, 1500.0)])))
    expect_verdict(reply, "over_limit")
    expect figures_of(reply, 0) == ("2.3490", 22, 16, 17)
    expect figures_of(reply, 1) == ("0.0984", 319, 0, none)
    expect not reply.contains("later_")

    steady = submit(in_silt(steady_at(1500.0, 14.0)))
    expect_verdict(steady, "needs_review")
    expect meters_of_both(steady, "drawdown_m")[0] == "1.5723"
    for field in ["worst_day", "days_over_limit", "first_day_over_limit", "schedule", "cycles"] {
      expect not steady.contains(field)
    }
  })
}

test "the drawdown without boundaries is taken on its own worst day" {
  with_server(() => {
    pumping = scheduled([(2, 1200.0), (28, 0.0), (1000, 600.0)])
    reply = submit(Proposal { ..pumping, boundaries: [line(:recharge, 300.0, 0.0, 0.0)] })
    expect_verdict(reply, "needs_review")
    expect figures_of(reply, 0) == ("1.1851", 2, 0, none)
    expect figures_of(reply, 1) == ("0.3992", 2, 0, none)
    expect meters_of_both(reply, "drawdown_without_boundaries_m") == ["2.0893", "1.4746"]

    unbounded = submit(pumping)
    expect of_both(unbounded, "worst_day") == ["1030", "1030"]
    expect of_both(unbounded, "drawdown_m") == of_both(reply, "drawdown_without_boundaries_m")
  })
}

test "barriers that hide the neighbors get a schedule reviewed" {
  with_server(() => {
    barriers = [line(:barrier, 50.0, 0.0, 0.0), line(:barrier, -50.0, 0.0, 0.0)]
    reply = submit(Proposal { ..scheduled([(100, 2500.0)]), boundaries: barriers })
    expect_verdict(reply, "needs_review")
    expect of_both(reply, "is_beyond_boundary") == ["true", "true"]
    expect of_both(reply, "drawdown_m") == ["0", "0"]
    expect figures_of(reply, each(0, 1)) == ("0.0000", 0, 0, none)
    expect meters_of_both(reply, "drawdown_without_boundaries_m") == ["6.8701", "4.3105"]
  })
}

test "a schedule that never pumps is within the limit" {
  with_server(() => {
    sealed = [
      line(:barrier, 300.0, 0.0, 0.0),
      line(:barrier, -600.0, 0.0, 0.0),
      line(:barrier, 0.0, 600.0, 90.0),
      line(:barrier, 0.0, -600.0, 90.0),
    ]

    reply = submit(Proposal { ..scheduled([(365, 0.0)], 100), boundaries: sealed })
    expect_verdict(reply, "within_limit")
    for field in ["drawdown_m", "drawdown_without_boundaries_m", "worst_day", "days_over_limit"] {
      expect of_both(reply, field) == ["0", "0"]
    }
  })
}

test "at any site, a schedule's check is the plain model's, and no boundary gets it through" (
  seed: u64,
) {
  with_server(() => {
    // A scene counts a request's steps, and has too few for a closed basin. Those are compared with
    // the model in prediction.tests, and go through the built server in test/schedules.py.
    var site = model.scheduled_site_from(seed)
    site.proposal.boundaries.truncate(2)
    Peers.list(site.wells)
    start(["RADIUS_M={site.terms.radius_m}", "DRAWDOWN_LIMIT_M={site.terms.limit_m}"])
    ann = signed_in("ann")
    reply = submit(site.proposal, by: ann)
    neighbors = json.decode<List<Neighbor>>(reply.json_at("neighbors"))
    model.expect_schedule_as_modeled(neighbors, site)
    expect reply.json_at("proposal") == json.encode(site.proposal)

    unbounded = submit(Proposal { ..site.proposal, boundaries: [] }, by: ann)
    expect reply.text_at("verdict")
      == if neighbors.any(neighbor => neighbor.is_over_limit) {
        "over_limit"
      } else if unbounded.text_at("verdict") == "within_limit" {
        "within_limit"
      } else {
        "needs_review"
      }

    power_loss()
    start([])
    expect ann.get("/checks/{reply.text_at("id")}").body == reply.body
  })
}
