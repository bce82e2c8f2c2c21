// Checks that are sent with `cut_to_fit`.
import json
import server/scenarios { Peers, Reply, power_loss, start }
import ../model
import ../proposal { Proposal }
import ../samples { in_clay, in_silt, line, scheduled, steady_at, wedge }
import ./fake_registry { FakeRegistry, three_wells }
import ./rig {
  expect_verdict, figures_of, later_of_both, meters_of_both, of_both, signed_in, stored_count,
  submit, with_cut_to_fit, with_server,
}

with scenarios, Peers = FakeRegistry {}

// The newest check is of this proposal, and was cut from this rate, wherever it's shown.
fn expect_cut(created: Reply, shown: Proposal, from: Str, verdict: Str = "within_limit") {
  expect_verdict(created, verdict)
  expect created.json_at("proposal") == json.encode(shown)
  page = signed_in("ann").get("/checks")
  expect created.json_at("cut_from_m3_per_day") == from
  expect page.json_at("checks.0.cut_from_m3_per_day") == from
  expect not created.contains("cut_to_fit") and not page.contains("cut_to_fit")
}

fn expect_uncut(created: Reply, sent: Proposal, verdict: Str = "within_limit") {
  expect_verdict(created, verdict)
  expect created.json_at("proposal") == json.encode(sent)
  expect not created.contains("cut_")
    and not signed_in("ann").get("/checks?limit=1").contains("cut_")
}

fn seasons(pairs: [(Int, F64)], cycles: Int) -> Proposal {
  Proposal { ..scheduled(pairs), cycles, storage: 0.1 }
}

// How far a proposal is cut

test "a proposal is cut to the rate that passes, and only that check is stored" {
  with_server(() => {
    ann = signed_in("ann").with_header("idempotency-key", "k")
    reply = submit(steady_at(2500.0), by: ann, cut_to_fit: true)
    expect_cut(reply, steady_at(727.0), "2500")
    expect meters_of_both(reply, "drawdown_m") == ["1.9978", "1.2535"]
    expect Peers.asked_at.size == 1 and stored_count() == 1
    expect submit(steady_at(2500.0), by: ann, cut_to_fit: true).body == reply.body

    power_loss()
    start([])
    expect_cut(reply, steady_at(727.0), "2500")
    expect stored_count() == 1

    again = signed_in("ann").post("/checks", reply.json_at("proposal"))
    expect_uncut(again, steady_at(727.0))
    expect again.json_at("neighbors") == reply.json_at("neighbors")
    expect_uncut(submit(steady_at(728.0)), steady_at(728.0), "over_limit")
  })
}

test "a proposal is only cut if it asks to be, and would be over the limit" {
  with_server(() => {
    expect_cut(submit(steady_at(727.9), cut_to_fit: true), steady_at(727.0), "727.9")
    for (rate, cut_to_fit, verdict, meters) in [
      (727.5, true, "within_limit", "1.9992"),
      (500.0, true, "within_limit", "1.3740"),
      (2500.0, false, "over_limit", "6.8701"),
    ] {
      reply = submit(steady_at(rate), cut_to_fit: cut_to_fit)
      expect_uncut(reply, steady_at(rate), verdict)
      expect meters_of_both(reply, "drawdown_m")[0] == meters
    }

    Peers.list([])
    alone = submit(steady_at(2500.0), cut_to_fit: true)
    expect_uncut(alone, steady_at(2500.0))
  })
}

test "a barrier makes the cut deeper" {
  with_server(() => {
    sent = Proposal { ..steady_at(2500.0), boundaries: [line(:barrier, 300.0, 0.0, 0.0)] }
    reply = submit(sent, cut_to_fit: true)
    expect_cut(reply, Proposal { ..sent, rate_m3_per_day: 447.0 }, "2500")
    expect meters_of_both(reply, "drawdown_m") == ["1.9991", "1.3495"]
    expect meters_of_both(reply, "drawdown_without_boundaries_m") == ["1.2284", "0.7707"]
  })
}

test "a schedule's rates are all cut in proportion, and its days and cycles stay" {
  with_server(() => {
    reply = submit(seasons([(245, 400.0), (120, 1600.0)], 10), cut_to_fit: true)
    expect_cut(reply, seasons([(245, 274.75), (120, 1099.0)], 10), "1600")
    expect figures_of(reply, 0) == ("1.9987", 3650, 0, none)
    expect figures_of(reply, 1) == ("0.9244", 3657, 0, none)

    ten = submit(seasons([(120, 1400.0), (245, 0.0)], 10), cut_to_fit: true)
    expect_cut(ten, seasons([(120, 1237.0), (245, 0.0)], 10), "1400")
    expect figures_of(ten, 0) == ("1.9987", 3405, 0, none)

    one = seasons([(120, 1400.0), (245, 0.0)], 1)
    expect_uncut(submit(one, cut_to_fit: true), one)
  })
}

test "a schedule is cut for a peak after the pump stops, and a steady proposal isn't" {
  with_server(() => {
    sent = in_silt(scheduled([(14, 1500.0)]))
    reply = submit(sent, cut_to_fit: true)
    expect_cut(reply, in_silt(scheduled([(14, 1277.0)], 1)), "1500")
    expect figures_of(reply, 0) == ("1.9998", 22, 0, none)

    steady = in_silt(steady_at(1500.0, 14.0))
    uncut = submit(steady, cut_to_fit: true)
    expect_uncut(uncut, steady, "needs_review")
    expect meters_of_both(uncut, "drawdown_m")[0] == "1.5723"
    expect later_of_both(uncut)[0] == "2.3490"
  })
}

test "a proposal that can't pass at 1 m³/day is cut to 0" {
  with_server(() => {
    steady = submit(in_clay(steady_at(2500.0)), cut_to_fit: true)
    expect_cut(steady, in_clay(steady_at(0.0)), "2500")
    by_day = submit(in_clay(scheduled([(100, 2500.0)])), cut_to_fit: true)
    expect_cut(by_day, in_clay(scheduled([(100, 0.0)], 1)), "2500")
    expect of_both(by_day, "worst_day") == ["0", "0"]
    for field in ["drawdown_m", "drawdown_without_boundaries_m"] {
      expect of_both(steady, field) == ["0", "0"] and of_both(by_day, field) == ["0", "0"]
    }
  })
}

test "at any site, a cut check is the ordinary check of the proposal that it shows" (
  seed: u64,
  has_schedule: Bool,
) {
  with_server(() => {
    // A scene has too few steps for a schedule in a closed basin. fit.tests has those.
    var site = if has_schedule { model.scheduled_site_from(seed) } else { model.site_from(seed) }
    if has_schedule { site.proposal.boundaries.truncate(2) }
    Peers.list(site.wells)
    start(["RADIUS_M={site.terms.radius_m}", "DRAWDOWN_LIMIT_M={site.terms.limit_m}"])
    ann = signed_in("ann")
    reply = submit(site.proposal, by: ann, cut_to_fit: true)
    cut_from = json.parse(reply.body).at("cut_from_m3_per_day").opt_float()
    model.expect_cut_as_modeled(json.decode<Proposal>(reply.json_at("proposal")), cut_from, site)
    expect reply.text_at("verdict") != "over_limit" and Peers.asked_at.size == 1

    ordinary = ann.post("/checks", reply.json_at("proposal"))
    for field in ["verdict", "proposal", "neighbors"] {
      expect ordinary.json_at(field) == reply.json_at(field)
    }
  })
}

// A cut check's verdict

// Otherwise a made-up river and `cut_to_fit` would get a well through.
test "a cut rate that only passes because of a boundary is reviewed, like any other" {
  with_server(() => {
    sent = Proposal { ..steady_at(2500.0), boundaries: [line(:recharge, 300.0, 0.0, 0.0)] }
    cut = Proposal { ..sent, rate_m3_per_day: 1953.0 }
    expect_cut(submit(sent, cut_to_fit: true), cut, "2500", "needs_review")
    expect_uncut(submit(cut, cut_to_fit: true), cut, "needs_review")
    expect_verdict(submit(Proposal { ..sent, rate_m3_per_day: 1954.0 }), "over_limit")

    // This barrier hides W-17, so W-23 sets the rate. W-17 would pass at that with no barrier.
    hiding = Proposal { ..sent, boundaries: [line(:barrier, 50.0, 0.0, 0.0)] }
    expect_cut(
      submit(hiding, cut_to_fit: true),
      Proposal { ..hiding, rate_m3_per_day: 593.0 },
      "2500",
    )
  })
}

test "a cut rate that harms a neighbor after the pump stops is reviewed" {
  with_server(() => {
    reply = submit(in_silt(steady_at(2500.0, 14.0)), cut_to_fit: true)
    expect_cut(reply, in_silt(steady_at(1908.0, 14.0)), "2500", "needs_review")
    expect meters_of_both(reply, "drawdown_m")[0] == "1.9999"
    expect of_both(reply, "is_over_limit") == ["false", "false"]
    expect later_of_both(reply) == ["2.9879", "0.1251"]

    power_loss()
    start([])
    expect_cut(reply, in_silt(steady_at(1908.0, 14.0)), "2500", "needs_review")
  })
}

// Refusals

test "cut_to_fit has to be true or false, and a cut check fails if the registry does" {
  with_server(() => {
    for value in [`"yes"`, `"true"`, "1", "null", "[]"] {
      reply = signed_in("ann").post("/checks", with_cut_to_fit(steady_at(2500.0), value))
      expect reply.status() == 400 and reply.text_at("field") == "cut_to_fit"
    }

    expect Peers.asked_at.is_empty()
    Peers.answer_with(three_wells.replace("400", "null"))
    failed = submit(steady_at(2500.0), cut_to_fit: true)
    expect failed.status() == 502 and failed.text_at("error") == "registry_garbage"
    expect stored_count() == 0
  })
}

test "a proposal that's refused gets the same refusal with cut_to_fit" {
  with_server(() => {
    season = scheduled([(100, 2500.0)])
    strips = [0.5, 0.25].map(y => [line(:barrier, 0.0, y, 90.0), line(:barrier, 0.0, -y, 90.0)])
    for (sent, code) in [
      (Proposal { ..season, duration_days: 1.0 }, "bad_request"),
      (Proposal { ..season, schedule: none }, "bad_request"),
      (
        Proposal { ..season, boundaries: wedge(:barrier, :barrier, 60.1) },
        "unsupported_boundaries",
      ),
      (Proposal { ..season, boundaries: strips[0] }, "schedule_too_large"),
      (Proposal { ..season, boundaries: strips[1] }, "too_many_images"),
    ] {
      (plain, fitted) = (submit(sent), submit(sent, cut_to_fit: true))
      expect fitted.text_at("error") == code and fitted.status() == plain.status()
      expect fitted.text_at("message") == plain.text_at("message")
    }

    expect stored_count() == 0
  })
}
