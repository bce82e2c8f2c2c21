// Requests that are refused, and the nearest ones that aren't.
import json
import server/fakes
import server/scenarios { Peers, Reply, checkpoint }
import ../proposal { Proposal }
import ../samples { line, sample_proposal, scheduled, steady_at, wedge }
import ./fake_registry { FakeRegistry }
import ./rig {
  expect_verdict, meters_of_both, signed_in, stored_count, submit, token_of, with_server,
}

with scenarios, Peers = FakeRegistry {}

fn submit_pumping(fields: Str) -> Reply {
  ground = `"well":{"x":0,"y":0},"transmissivity_m2_per_day":250,"storage":0.001`
  signed_in("ann").post("/checks", "\{{ground}{if fields.is_empty() { "" } else { "," }}{fields}}")
}

fn schedule_of(periods: [Str]) -> Text { "\"schedule\":[{periods.join(",")}]" }

// A request and its fields

test "a request that's cut off or isn't JSON never reaches the registry" {
  with_server(() => {
    whole = json.encode(sample_proposal())
    for (body, length, status) in [
      (whole[..40], whole.size, 408),
      ("well=1", 6, 400),
      (whole[..], whole.size, 201),
    ] {
      expect Peers.asked_at.is_empty()
      request = [
        "POST /checks HTTP/1.1",
        "host: 127.0.0.1",
        "authorization: Bearer {token_of("ann")}",
        "content-type: application/json",
        "content-length: {length}",
        "connection: close",
        "",
        "{body}",
      ].join("\r\n")

      (reply, _) =
        fakes.send_request(8090, request, half_close: body.size < length, read_delay_ms: 0)
      expect reply.starts_with("HTTP/1.1 {status} ")
    }
  })
}

test "a request may have 64 KiB, and one that's longer never reaches the registry" {
  with_server(() => {
    (ann, body) = (signed_in("ann"), json.encode(steady_at(2500.0)))
    refused = ann.post("/checks", body.pad_end(65_537))
    expect refused.status() == 413 and refused.text_at("error") == "too_large"
    expect Peers.asked_at.is_empty()
    expect ann.post("/checks", body.pad_end(65_536)).status() == 201
  })
}

test "a page may have 1 to 100 checks" {
  with_server(() => {
    ann = signed_in("ann")
    for limit in [1, 100] { expect ann.get("/checks?limit={limit}").status() == 200 }
    for limit in [0, 101] {
      reply = ann.get("/checks?limit={limit}")
      expect reply.status() == 400 and reply.text_at("field") == "limit"
    }
  })
}

test "of two bad fields, the one that comes first in the body is named" {
  with_server(() => {
    good = json.encode(steady_at(2500.0))
    for (fields, named) in [
      (`"storage":0,"cut_to_fit":"yes"`, "storage"),
      (`"cut_to_fit":"yes","storage":0`, "cut_to_fit"),
    ] {
      reply = signed_in("ann").post("/checks", good.replace(`"storage":0.001`, fields))
      expect reply.status() == 400 and reply.text_at("field") == named
    }
  })
}

// If it were ignored, a misspelled list of barriers would understate the drawdown.
test "a field that isn't known is refused, so an applicant can't set the terms either" {
  with_server(() => {
    field = each(`"boundary":[]`, `"radius_m":1`, `"policy":{"radius_m":1,"limit_m":99}`)
    body = json.encode(sample_proposal()).replace(`"storage"`, "{field},\"storage\"")
    expect signed_in("ann").post("/checks", body).status() == 400
  })
}

test "a number that's out of range is refused by name" {
  with_server(() => {
    for (field, good, bad) in [
      ("rate_m3_per_day", "1000", "-1"),
      ("rate_m3_per_day", "1000", `"NaN"`),
      ("duration_days", "100", "-1"),
      ("transmissivity_m2_per_day", "250", "0"),
      ("storage", "0.001", "0"),
      ("storage", "0.001", "1.5"),
    ] {
      body = json.encode(sample_proposal()).replace("\"{field}\":{good}", "\"{field}\":{bad}")
      reply = signed_in("ann").post("/checks", body)
      expect reply.status() == 400 and reply.text_at("field") == field
    }
  })
}

test "each end of an input's range is accepted, and nothing past it" {
  with_server(() => {
    sample =
      json.encode(Proposal { ..sample_proposal(), boundaries: [line(:barrier, 300.0, 7.0, 0.0)] })
    for (field, usual, ends, past) in [
      ("x", "300", ["-1e8", "1e8"], ["-100000001", "100000001"]),
      ("rate_m3_per_day", "1000", ["0", "1e9"], ["-1e-9", "1000000001"]),
      ("duration_days", "100", ["0", "1e6"], ["-1e-9", "1000001"]),
      ("transmissivity_m2_per_day", "250", ["1e-6", "1e8"], ["0.99e-6", "100000001"]),
      ("storage", "0.001", ["1e-9", "1"], ["0.99e-9", "1.000001"]),
      ("bearing_deg", "0", ["0", "360"], ["-1e-9", "360.000001"]),
    ] {
      for (values, status) in [(ends, 201), (past, 400)] {
        for value in values {
          body = sample.replace("\"{field}\":{usual}", "\"{field}\":{value}")
          expect signed_in("ann").post("/checks", body).status() == status
        }
      }
    }
  })
}

test "bad pumping is refused by name, before the registry is asked" {
  with_server(() => {
    day = `{"days":1,"rate_m3_per_day":5}`
    good = schedule_of([day])
    steady = `"rate_m3_per_day":5,"duration_days":1`
    cases: List<(Text, Text)> = [
      (schedule_of([]), "schedule"),
      (schedule_of(List.filled(601, day)), "schedule"),
      (schedule_of([`{"days":0,"rate_m3_per_day":5}`]), "schedule[0].days"),
      (schedule_of([day, `{"days":1.5,"rate_m3_per_day":5}`]), "schedule[1].days"),
      (schedule_of([`{"days":9223372036854775807,"rate_m3_per_day":5}`]), "schedule[0].days"),
      (schedule_of([`{"rate_m3_per_day":5}`]), "schedule[0].days"),
      (schedule_of([`{"days":1,"rate_m3_per_day":-1}`]), "schedule[0].rate_m3_per_day"),
      (schedule_of([`{"days":1,"rate_m3_per_day":1000000001}`]), "schedule[0].rate_m3_per_day"),
      (schedule_of([`{"days":1}`]), "schedule[0].rate_m3_per_day"),
      (schedule_of([`{"days":1,"rate_m3_per_day":5,"hours":8}`]), "schedule[0].hours"),
      (schedule_of([day, `{"days":36500,"rate_m3_per_day":0}`]), "schedule"),
      (schedule_of([`{"days":366,"rate_m3_per_day":5}`]) + `,"cycles":100`, "cycles"),
      (good + `,"cycles":0`, "cycles"),
      (good + `,"cycles":101`, "cycles"),
      (good + `,"cycles":1.5`, "cycles"),
      (good + `,"cycles":null`, "cycles"),
      (good + `,"duration_days":1`, "duration_days"),
      (good + `,"rate_m3_per_day":5`, "rate_m3_per_day"),
      (good + `,"rate_m3_per_day":null`, "rate_m3_per_day"),
      (steady + `,"cycles":1`, "cycles"),
      (steady + `,"schedule":null`, "schedule"),
      (steady + `,"schedule":null,"hours":8`, "schedule"),
      (`"rate_m3_per_day":5`, "duration_days"),
      (`"duration_days":1`, "rate_m3_per_day"),
      ("", "rate_m3_per_day"),
    ]

    for (fields, at_fault) in cases {
      reply = submit_pumping(fields)
      expect reply.status() == 400 and reply.text_at("field") == at_fault
      expect reply.text_at("message").starts_with("{at_fault}: ")
    }

    expect Peers.asked_at.is_empty() and stored_count() == 0
  })
}

test "each end of a schedule's ranges is accepted" {
  with_server(() => {
    for fields in [
      schedule_of(List.filled(600, `{"days":1,"rate_m3_per_day":1e9}`)),
      schedule_of([`{"days":36500,"rate_m3_per_day":0}`]) + `,"cycles":1`,
      schedule_of([`{"days":365.0,"rate_m3_per_day":5}`]) + `,"cycles":100`,
    ] {
      expect submit_pumping(fields).status() == 201
    }
  })
}

// Boundaries, images and work

test "boundaries that can't be modeled are refused before the registry is asked" {
  with_server(() => {
    since = checkpoint()
    reply = submit(Proposal { ..sample_proposal(), boundaries: wedge(:barrier, :barrier, 60.1) })
    expect reply.status() == 422 and reply.text_at("error") == "unsupported_boundaries"
    expect reply.text_at("message").starts_with("boundaries[0] and [1] meet at 60.1°.")
    expect since.outgoing_calls("GET").is_empty()
  })
}

test "a corner has to be square to nine decimals" {
  with_server(() => {
    east = line(:barrier, 300.0, 0.0, 0.0)
    for bearing_deg in [90.005, 89.995, 90.00000001] {
      reply = submit(Proposal {
        ..steady_at(2500.0),
        boundaries: [east, line(:barrier, 0.0, 600.0, bearing_deg)],
      })

      expect reply.status() == 422 and reply.text_at("error") == "unsupported_boundaries"
    }

    square =
      submit(Proposal { ..steady_at(2500.0), boundaries: [east, line(:barrier, 0.0, 600.0, 90.0)] })
    expect_verdict(square, "over_limit")
    expect meters_of_both(square, "drawdown_m") == ["16.9029", "13.9305"]
  })
}

test "a schedule that's refused with 422 stores nothing" {
  with_server(() => {
    season = scheduled([(100, 2500.0)])
    askew = [line(:barrier, 300.0, 0.0, 0.0), line(:barrier, 0.0, 600.0, 88.0)]
    unsupported = submit(Proposal { ..season, boundaries: askew })
    expect unsupported.status() == 422 and unsupported.text_at("error") == "unsupported_boundaries"
    expect Peers.asked_at.is_empty()

    // W-17 is in both of these strips.
    for (y, code) in [(0.5, "schedule_too_large"), (0.25, "too_many_images")] {
      strip = [line(:barrier, 0.0, y, 90.0), line(:barrier, 0.0, -y, 90.0)]
      reply = submit(Proposal { ..season, boundaries: strip })
      expect reply.status() == 422 and reply.text_at("error") == code
    }

    expect stored_count() == 0
  })
}
