// These tests start the server on data that an earlier version stored.
import json { Json }
import server/private_rows { Private }
import server/rules
import server/saved_state { Tx }
import server/saved_state_disk
import server/scenarios { as_user, peer_address, start }
import server/store
import ./aquifer { Boundary }
import ./main
import ./plane { Location }
import ./policy { Policy }
import ./registry { Well }
import ./samples { line, origin, sample_terms }
import ./state { Receipt }

// The stored types, from before there were schedules or `drawdown_without_boundaries_m`.
data OldProposal is Json {
  well: Location,
  rate_m3_per_day: F64,
  duration_days: F64,
  transmissivity_m2_per_day: F64,
  storage: F64,
  boundaries: List<Boundary> = [],
}

data OldNeighbor is Json {
  well: Well,
  distance_m: F64,
  drawdown_m: F64,
  is_over_limit: Bool,
  is_beyond_boundary: Bool,
}

data OldCheck {
  created_at: Moment,
  proposal: OldProposal,
  policy: Policy,
  registry_response: Receipt,
  neighbors: List<OldNeighbor>,
}

type OldState { checks: store.Table<Text, Private<OldCheck>, store.OnDisk> = store.Table() }
OldState is store.Tables

OldState is saved_state.Stored {
  fn rules(_before: OldState, _after: OldState, edit _tx: Tx) {}
}

const old_database = saved_state.Database<OldState>.new()

// With no boundaries, both of these neighbors would be over the limit.
fn check_between_barriers() -> OldCheck {
  wells = [Well { id: "W-17", x: 100.0, y: 0.0 }, Well { id: "W-23", x: -300.0, y: 400.0 }]
  OldCheck {
    created_at: Moment.epoch(),
    proposal: OldProposal {
      well: origin,
      rate_m3_per_day: 2500.0,
      duration_days: 100.0,
      transmissivity_m2_per_day: 250.0,
      storage: 0.001,
      boundaries: [line(:barrier, 50.0, 0.0, 0.0), line(:barrier, -50.0, 0.0, 0.0)],
    },
    policy: sample_terms,
    registry_response: Receipt { path: "", received_at: Moment.epoch(), sha256: "" },
    neighbors: wells.map(well => OldNeighbor {
      well,
      distance_m: well.x.hypot(well.y),
      drawdown_m: 0.0,
      is_over_limit: false,
      is_beyond_boundary: true,
    }),
  }
}

fn either_version() -> u8 {
  if Env.get("VERSION") == "new" { return main.main() }
  store_old_check() catch _ { return 1 }
  0
}

fn store_old_check() {
  with saved_state.Store = saved_state_disk.open(old_database) {
    old_database.change(rules.no_caller(), (stored, _) => {
      stored.checks.insert("old", Private("ann", check_between_barriers()))
    })
  }
}

test "a check from before needs_review keeps its verdict, and gains no field" with scenarios {
  token = "0123456789abcdef-ann"
  variables: [Str] = [
    "APPLICANT_TOKENS=ann:{token}",
    "REGISTRY_URL={peer_address("registry")}",
    "RADIUS_M=1000",
    "DRAWDOWN_LIMIT_M=2",
  ]

  scenarios.run(either_version, autostart: false, settings: variables, () => {
    expect scenarios.run_command("").exit_code == 0
    start(["VERSION=new"])
    ann = as_user("ann").with_header("authorization", "Bearer {token}")
    reply = ann.get("/checks/old")
    expect reply.text_at("verdict") == "within_limit"
    expect reply.json_at("proposal") == json.encode(check_between_barriers().proposal)
    expect reply.json_at("neighbors") == json.encode(check_between_barriers().neighbors)
    expect ann.get("/checks").text_at("checks.0.verdict") == "within_limit"
    expect not reply.contains("cut_") and not ann.get("/checks").contains("cut_")
  })
}
