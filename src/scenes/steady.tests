// Checks of a steady proposal: their figures and their verdicts.
import codec
import json
import sha256
import server/scenarios { Peers, power_loss, start }
import ../aquifer { Boundary }
import ../model
import ../prediction { Neighbor }
import ../proposal { Proposal }
import ../registry { Well }
import ../samples { in_silt, line, sample_proposal, steady_at }
import ./fake_registry { FakeRegistry, listing_of, three_wells }
import ./rig {
  expect_verdict, later_of_both, meters_of_both, of_both, registry_body_of, signed_in, submit,
  with_server,
}

with scenarios, Peers = FakeRegistry {}

// Thirty years of pumping from a confined aquifer, in a valley that's 100 m wide.
fn in_valley(ends: [Boundary]) -> Proposal {
  Proposal {
    ..sample_proposal(),
    duration_days: 10_950.0,
    transmissivity_m2_per_day: 1000.0,
    storage: 1e-4,
    boundaries: ends + [line(:recharge, -50.0, 0.0, 0.0), line(:barrier, 50.0, 0.0, 0.0)],
  }
}

// The figures

test "a check flags the neighbors that are over the limit, and names its registry response" {
  with_server(() => {
    reply = submit()
    expect reply.status() == 201 and reply.text_at("verdict") == "over_limit"
    expect reply.int_at("neighbors.size") == 2
    expect reply.text_at("neighbors.0.well.id") == "W-17"
    expect reply.json_at("neighbors.0.drawdown_m").starts_with("2.748040")
    expect reply.json_at("neighbors.0.is_over_limit") == "true"
    expect reply.text_at("neighbors.1.well.id") == "W-23"
    expect reply.json_at("neighbors.1.is_over_limit") == "false"
    expect reply.text_at("registry_response.path") == "/wells?x=0&y=0&radius_m=1000"
    expect reply.text_at("registry_response.sha256") == codec.hex(sha256.sha256(three_wells))
  })
}

test "a well that doesn't pump is within the limit" {
  with_server(() => {
    reply = submit(steady_at(0.0))
    expect reply.text_at("verdict") == "within_limit"
    expect reply.json_at("neighbors.0.drawdown_m") == "0"
  })
}

test "a well with no neighbors is within the limit, however many images it has" {
  with_server(() => {
    closed = in_valley([line(:barrier, 0.0, -15_000.0, 90.0), line(:barrier, 0.0, 15_000.0, 90.0)])
    Peers.list([Well { id: "A", x: 10.0, y: 100.0 }])
    expect submit(closed).text_at("error") == "too_many_images"

    Peers.list([])
    reply = submit(closed)
    expect reply.status() == 201 and reply.text_at("verdict") == "within_limit"
  })
}

test "wells outside a valley don't stop a check of the one that's in it" {
  with_server(() => {
    wells = List.filled_by(2000, i => {
      Well { id: "W{i}", x: if i == 0 { 10.0 } else { 500.0 }, y: 100.0 }
    })

    Peers.list(wells)
    reply = submit(in_valley([]))
    expect reply.status() == 201 and reply.int_at("neighbors.size") == 2000

    // This is the strip's steady state, from its closed form.
    expect reply.json_at("neighbors.0.drawdown_m").starts_with("0.076157938")
  })
}

test "at any site, what's sent and stored is the plain model's check of the answer" (seed: u64) {
  with_server(() => {
    site = model.site_from(seed)
    listing = listing_of(site.wells)
    Peers.answer_with(listing)
    start(["RADIUS_M={site.terms.radius_m}", "DRAWDOWN_LIMIT_M={site.terms.limit_m}"])
    ann = signed_in("ann")
    reply = submit(site.proposal, by: ann)

    neighbors = json.decode<List<Neighbor>>(reply.json_at("neighbors"))
    model.expect_as_modeled(neighbors, site)
    expect reply.text_at("verdict") == model.verdict_at(site)
    expect reply.json_at("proposal") == json.encode(site.proposal)
    expect reply.json_at("policy") == json.encode(site.terms)

    well = site.proposal.well
    path = "/wells?x={well.x}&y={well.y}&radius_m={site.terms.radius_m}"
    expect reply.text_at("registry_response.path") == path
    expect reply.text_at("registry_response.sha256") == codec.hex(sha256.sha256(listing))

    power_loss()
    start([])
    expect ann.get("/checks/{reply.text_at("id")}").body == reply.body
    expect registry_body_of(reply) == listing
  })
}

// Boundaries

test "a barrier puts both neighbors over the limit, and a river keeps both under it" {
  with_server(() => {
    walled = submit(Proposal { ..sample_proposal(), boundaries: [line(:barrier, 300.0, 0.0, 0.0)] })
    expect walled.json_at("neighbors.1.is_over_limit") == "true"
    expect walled.text_at("proposal.boundaries.0.kind") == "barrier"
    beside_river =
      submit(Proposal { ..sample_proposal(), boundaries: [line(:recharge, 300.0, 0.0, 0.0)] })
    expect of_both(beside_river, "is_over_limit") == ["false", "false"]
    expect beside_river.text_at("verdict") == "needs_review"
  })
}

test "barriers that hide the neighbors get a check reviewed, unless it would pass without them" {
  with_server(() => {
    barriers = [line(:barrier, 50.0, 0.0, 0.0), line(:barrier, -50.0, 0.0, 0.0)]
    for (rate, verdict, first, second) in [
      (2500.0, "needs_review", "6.8701", "4.3105"),
      (500.0, "within_limit", "1.3740", "0.8621"),
      (0.0, "within_limit", "0.0000", "0.0000"),
    ] {
      reply = submit(Proposal { ..steady_at(rate), boundaries: barriers })
      expect_verdict(reply, verdict)
      expect of_both(reply, "is_beyond_boundary") == ["true", "true"]
      expect of_both(reply, "is_over_limit") == ["false", "false"]
      expect of_both(reply, "drawdown_m") == ["0", "0"]
      expect meters_of_both(reply, "drawdown_without_boundaries_m") == [first, second]
    }
  })
}

test "a river that keeps the neighbors under the limit gets a check reviewed" {
  with_server(() => {
    reply = submit(Proposal { ..steady_at(2500.0), boundaries: [line(:recharge, 101.0, 0.0, 0.0)] })
    expect_verdict(reply, "needs_review")
    expect of_both(reply, "is_beyond_boundary") == ["false", "false"]
    expect meters_of_both(reply, "drawdown_m") == ["0.0315", "0.3963"]
  })
}

test "one flagged neighbor puts a check over the limit, even if a barrier hides another" {
  with_server(() => {
    reply = submit(Proposal { ..steady_at(2500.0), boundaries: [line(:barrier, 50.0, 0.0, 0.0)] })
    expect_verdict(reply, "over_limit")
    expect of_both(reply, "is_beyond_boundary") == ["true", "false"]
    expect of_both(reply, "is_over_limit") == ["false", "true"]
    expect meters_of_both(reply, "drawdown_m") == ["0.0000", "8.4251"]
  })
}

test "a drawdown without boundaries that equals the limit needs no review, whatever the limit is later" {
  with_server(() => {
    river = [line(:recharge, 101.0, 0.0, 0.0)]
    reviewed = submit(Proposal { ..steady_at(2500.0), boundaries: river })
    start(["DRAWDOWN_LIMIT_M={reviewed.json_at("neighbors.0.drawdown_without_boundaries_m")}"])
    expect_verdict(reviewed, "needs_review")

    passed = submit(Proposal { ..steady_at(2500.0), boundaries: river })
    expect_verdict(passed, "within_limit")
    start(["DRAWDOWN_LIMIT_M=2"])
    expect_verdict(passed, "within_limit")
  })
}

test "at any site, no boundaries get a well through that wouldn't pass without them" (seed: u64) {
  with_server(() => {
    model.Site { proposal, terms, wells } = model.site_from(seed)
    start(["RADIUS_M={terms.radius_m}", "DRAWDOWN_LIMIT_M={terms.limit_m}"])

    // Each well is checked alone, so that another's flag doesn't settle the verdict.
    for well in wells.first_items(5) {
      Peers.list([well])
      if submit(proposal).text_at("verdict") == "within_limit" {
        expect submit(Proposal { ..proposal, boundaries: [] }).text_at("verdict") == "within_limit"
      }
    }
  })
}

// After the pump stops

test "a steady check is reviewed exactly when a later drawdown is over the limit" {
  with_server(() => {
    for (sent, verdict, at_stop, later) in [
      (in_silt(steady_at(1278.0, 14.0)), "needs_review", "1.3396", "2.0014"),
      (in_silt(steady_at(1277.0, 14.0)), "within_limit", "1.3385", "1.9998"),
      (in_silt(steady_at(40_000.0, 0.5)), "needs_review", "0.0000", "2.3413"),
      (steady_at(2500.0), "over_limit", "6.8701", "3.6647"),
    ] {
      reply = submit(sent)
      expect_verdict(reply, verdict)
      expect meters_of_both(reply, "drawdown_m")[0] == at_stop and later_of_both(reply)[0] == later
    }

    recovering = submit(steady_at(727.0))
    expect_verdict(recovering, "within_limit")
    expect meters_of_both(recovering, "drawdown_m") == ["1.9978", "1.2535"]
    expect later_of_both(recovering) == ["1.0657", "1.0141"]
  })
}

test "a neighbor beyond a boundary has its later drawdown too, unless nothing is pumped" {
  with_server(() => {
    boundaries: List<Boundary> = [line(:barrier, 50.0, 0.0, 0.0)]
    hidden = submit(Proposal { ..in_silt(steady_at(1500.0, 14.0)), boundaries })
    expect_verdict(hidden, "needs_review")
    expect of_both(hidden, "is_beyond_boundary")[0] == "true"
    expect of_both(hidden, "drawdown_m")[0] == "0" and later_of_both(hidden)[0] == "2.3490"

    for idle in [in_silt(steady_at(0.0, 14.0)), in_silt(steady_at(1500.0, 0.0))] {
      reply = submit(Proposal { ..idle, boundaries })
      expect_verdict(reply, "within_limit")
      expect of_both(reply, "later_drawdown_without_boundaries_m") == ["0", "0"]
    }
  })
}

test "a later drawdown that equals the limit needs no review" {
  with_server(() => {
    reviewed = submit(in_silt(steady_at(1500.0, 14.0)))
    later_m = json.decode<F64>(reviewed.json_at("neighbors.0.later_drawdown_without_boundaries_m"))
    for (limit_m, verdict) in [
      (later_m, "within_limit"),
      (later_m.nextafter(0.0), "needs_review"),
    ] {
      start(["DRAWDOWN_LIMIT_M={limit_m}"])
      expect_verdict(submit(in_silt(steady_at(1500.0, 14.0))), verdict)
    }
  })
}

test "at any site, a steady check doesn't pass a limit that a neighbor would ever be over" (
  seed: u64,
  may_cut: Bool,
) {
  with_server(() => {
    model.Site { proposal, wells, .. } = model.site_from(seed)

    // Each well is checked alone, under a limit that's only just too low for it.
    for well in wells.first_items(3) {
      limit_m = model.worst_unbounded_drawdown(well, proposal) - 1e-5
      if limit_m < 0.0 { continue }
      start(["DRAWDOWN_LIMIT_M={limit_m}"])
      Peers.list([well])
      reply = submit(proposal, cut_to_fit: may_cut)
      if reply.text_at("verdict") == "within_limit" {
        permitted = json.decode<Proposal>(reply.json_at("proposal"))
        expect model.worst_unbounded_drawdown(well, permitted) <= limit_m + 1e-6
      }
    }
  })
}
