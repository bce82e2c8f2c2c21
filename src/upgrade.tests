// These tests start the server on data that an earlier version stored.
import json { Json }
import server/private_rows { Private }
import server/rules
import server/saved_state { Tx }
import server/saved_state_disk
import server/scenarios { TestClient, as_user, peer_address, start }
import server/store
import ./aquifer { Boundary }
import ./main
import ./plane { Location }
import ./policy { Policy }
import ./proposal { Proposal }
import ./registry { Well }
import ./samples { line, origin, sample_terms }
import ./state { Receipt }

// The stored types, from before there were schedules or `drawdown_without_boundaries_m`.
data OldProposal is Json {
  well: Location,
  rate_m3_per_day: F64,
  duration_days: F64,
  transmissivity_m2_per_day: F64,
  storage: F64,
  boundaries: List<Boundary> = [],
}

data OldNeighbor is Json {
  well: Well,
  distance_m: F64,
  drawdown_m: F64,
  is_over_limit: Bool,
  is_beyond_boundary: Bool,
}

data OldCheck {
  created_at: Moment,
  proposal: OldProposal,
  policy: Policy,
  registry_response: Receipt,
  neighbors: List<OldNeighbor>,
}

type OldState { checks: store.Table<Text, Private<OldCheck>, store.OnDisk> = store.Table() }
OldState is store.Tables

OldState is saved_state.Stored {
  fn rules(_before: OldState, _after: OldState, edit _tx: Tx) {}
}

const old_database = saved_state.Database<OldState>.new()

// With no boundaries, both of these neighbors would be over the limit.
fn check_between_barriers() -> OldCheck {
  wells = [Well { id: "W-17", x: 100.0, y: 0.0 }, Well { id: "W-23", x: -300.0, y: 400.0 }]
  OldCheck {
    created_at: Moment.epoch(),
    proposal: OldProposal {
      well: origin,
      rate_m3_per_day: 2500.0,
      duration_days: 100.0,
      transmissivity_m2_per_day: 250.0,
      storage: 0.001,
      boundaries: [line(:barrier, 50.0, 0.0, 0.0), line(:barrier, -50.0, 0.0, 0.0)],
    },
    policy: sample_terms,
    registry_response: Receipt { path: "", received_at: Moment.epoch(), sha256: "" },
    neighbors: wells.map(well => OldNeighbor {
      well,
      distance_m: well.x.hypot(well.y),
      drawdown_m: 0.0,
      is_over_limit: false,
      is_beyond_boundary: true,
    }),
  }
}

// The stored types, from before there was `later_drawdown_without_boundaries_m`.
data CutNeighbor is Json {
  well: Well,
  distance_m: F64,
  drawdown_m: F64,
  drawdown_without_boundaries_m: F64? = none,
  is_over_limit: Bool,
  is_beyond_boundary: Bool,
  worst_day: Size? = none,
  days_over_limit: Size? = none,
  first_day_over_limit: Size? = none,
}

data CutCheck {
  created_at: Moment,
  proposal: Proposal,
  policy: Policy,
  registry_response: Receipt,
  neighbors: List<CutNeighbor>,
  cut_from_m3_per_day: F64? = none,
}

type CutState { checks: store.Table<Text, Private<CutCheck>, store.OnDisk> = store.Table() }
CutState is store.Tables

CutState is saved_state.Stored {
  fn rules(_before: CutState, _after: CutState, edit _tx: Tx) {}
}

const cut_database = saved_state.Database<CutState>.new()

// This neighbor would go on to fall 2.99 m.
fn check_cut_to_1908() -> CutCheck {
  CutCheck {
    created_at: Moment.epoch(),
    proposal: Proposal {
      well: origin,
      rate_m3_per_day: 1908.0,
      duration_days: 14.0,
      transmissivity_m2_per_day: 20.0,
      storage: 0.1,
    },
    policy: sample_terms,
    registry_response: Receipt { path: "", received_at: Moment.epoch(), sha256: "" },
    neighbors: [
      CutNeighbor {
        well: Well { id: "W-17", x: 100.0, y: 0.0 },
        distance_m: 100.0,
        drawdown_m: 1.9999,
        drawdown_without_boundaries_m: 1.9999,
        is_over_limit: false,
        is_beyond_boundary: false,
      },
    ],
    cut_from_m3_per_day: 2500.0,
  }
}

fn any_version() -> u8 {
  if Env.get("VERSION") == "new" { return main.main() }
  {
    if Env.get("VERSION") == "cut" { store_cut_check() } else { store_old_check() }
  } catch _ {
    return 1
  }

  0
}

fn store_old_check() {
  with saved_state.Store = saved_state_disk.open(old_database) {
    old_database.change(rules.no_caller(), (stored, _) => {
      stored.checks.insert("old", Private("ann", check_between_barriers()))
    })
  }
}

fn store_cut_check() {
  with saved_state.Store = saved_state_disk.open(cut_database) {
    cut_database.change(rules.no_caller(), (stored, _) => {
      stored.checks.insert("old", Private("ann", check_cut_to_1908()))
    })
  }
}

// Has that version store its check, and then gives the scene Ann's client for today's.
fn after_upgrade_from(version: Str, scene: fn(TestClient)) {
  token = "0123456789abcdef-ann"
  variables: [Str] = [
    "VERSION={version}",
    "APPLICANT_TOKENS=ann:{token}",
    "REGISTRY_URL={peer_address("registry")}",
    "RADIUS_M=1000",
    "DRAWDOWN_LIMIT_M=2",
  ]

  scenarios.run(any_version, autostart: false, settings: variables, () => {
    expect scenarios.run_command("").exit_code == 0
    start(["VERSION=new"])
    scene(as_user("ann").with_header("authorization", "Bearer {token}"))
  })
}

test "a check from before needs_review keeps its verdict, and gains no field" with scenarios {
  after_upgrade_from("old", ann => {
    reply = ann.get("/checks/old")
    expect reply.text_at("verdict") == "within_limit"
    expect reply.json_at("proposal") == json.encode(check_between_barriers().proposal)
    expect reply.json_at("neighbors") == json.encode(check_between_barriers().neighbors)
    expect ann.get("/checks").text_at("checks.0.verdict") == "within_limit"
    expect not reply.contains("cut_") and not ann.get("/checks").contains("cut_")
  })
}

test "a check from before later drawdowns keeps its verdict, and gains no field" with scenarios {
  after_upgrade_from("cut", ann => {
    reply = ann.get("/checks/old")
    expect reply.text_at("verdict") == "within_limit"
      and reply.int_at("cut_from_m3_per_day") == 2500
    expect reply.json_at("neighbors") == json.encode(check_cut_to_1908().neighbors)
    expect ann.get("/checks").text_at("checks.0.verdict") == "within_limit"
  })
}
