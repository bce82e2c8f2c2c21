// These tests start the server on data that an earlier version stored. A version has the number of
// the file in saved/ that records its types.
import json { Json }
import server/private_rows { Private }
import server/rules
import server/saved_state { Tx }
import server/saved_state_disk
import server/scenarios { TestClient, peer_address, start }
import server/store
import ./aquifer { Boundary }
import ./main
import ./plane { Location }
import ./policy { Policy }
import ./proposal { Proposal }
import ./registry { Well }
import ./samples { line, origin, sample_terms }
import ./scenes/rig { signed_in, token_of }
import ./state { Receipt }

// Version 1, from before there were schedules or `drawdown_without_boundaries_m`.
data ProposalV1 is Json {
  well: Location,
  rate_m3_per_day: F64,
  duration_days: F64,
  transmissivity_m2_per_day: F64,
  storage: F64,
  boundaries: List<Boundary> = [],
}

data NeighborV1 is Json {
  well: Well,
  distance_m: F64,
  drawdown_m: F64,
  is_over_limit: Bool,
  is_beyond_boundary: Bool,
}

data CheckV1 {
  created_at: Moment,
  proposal: ProposalV1,
  policy: Policy,
  registry_response: Receipt,
  neighbors: List<NeighborV1>,
}

type StateV1 { checks: store.Table<Text, Private<CheckV1>, store.OnDisk> = store.Table() }
StateV1 is store.Tables

StateV1 is saved_state.Stored {
  fn rules(_before: StateV1, _after: StateV1, edit _tx: Tx) {}
}

const database_v1 = saved_state.Database<StateV1>.new()

// With no boundaries, both of these neighbors would be over the limit.
fn check_between_barriers() -> CheckV1 {
  wells = [Well { id: "W-17", x: 100.0, y: 0.0 }, Well { id: "W-23", x: -300.0, y: 400.0 }]
  CheckV1 {
    created_at: Moment.epoch(),
    proposal: ProposalV1 {
      well: origin,
      rate_m3_per_day: 2500.0,
      duration_days: 100.0,
      transmissivity_m2_per_day: 250.0,
      storage: 0.001,
      boundaries: [line(:barrier, 50.0, 0.0, 0.0), line(:barrier, -50.0, 0.0, 0.0)],
    },
    policy: sample_terms,
    registry_response: Receipt { path: "", received_at: Moment.epoch(), sha256: "" },
    neighbors: wells.map(well => NeighborV1 {
      well,
      distance_m: well.x.hypot(well.y),
      drawdown_m: 0.0,
      is_over_limit: false,
      is_beyond_boundary: true,
    }),
  }
}

// Version 4, which had schedules and `cut_to_fit`, but not `later_drawdown_without_boundaries_m`.
data NeighborV4 is Json {
  well: Well,
  distance_m: F64,
  drawdown_m: F64,
  drawdown_without_boundaries_m: F64? = none,
  is_over_limit: Bool,
  is_beyond_boundary: Bool,
  worst_day: Size? = none,
  days_over_limit: Size? = none,
  first_day_over_limit: Size? = none,
}

data CheckV4 {
  created_at: Moment,
  proposal: Proposal,
  policy: Policy,
  registry_response: Receipt,
  neighbors: List<NeighborV4>,
  cut_from_m3_per_day: F64? = none,
}

type StateV4 { checks: store.Table<Text, Private<CheckV4>, store.OnDisk> = store.Table() }
StateV4 is store.Tables

StateV4 is saved_state.Stored {
  fn rules(_before: StateV4, _after: StateV4, edit _tx: Tx) {}
}

const database_v4 = saved_state.Database<StateV4>.new()

// This neighbor would go on to fall 2.99 m.
fn check_cut_to_1908() -> CheckV4 {
  CheckV4 {
    created_at: Moment.epoch(),
    proposal: Proposal {
      well: origin,
      rate_m3_per_day: 1908.0,
      duration_days: 14.0,
      transmissivity_m2_per_day: 20.0,
      storage: 0.1,
    },
    policy: sample_terms,
    registry_response: Receipt { path: "", received_at: Moment.epoch(), sha256: "" },
    neighbors: [
      NeighborV4 {
        well: Well { id: "W-17", x: 100.0, y: 0.0 },
        distance_m: 100.0,
        drawdown_m: 1.9999,
        drawdown_without_boundaries_m: 1.9999,
        is_over_limit: false,
        is_beyond_boundary: false,
      },
    ],
    cut_from_m3_per_day: 2500.0,
  }
}

fn any_version() -> u8 {
  if Env.get("VERSION") == "today" { return main.main() }
  {
    if Env.get("VERSION") == "4" { store_v4_check() } else { store_v1_check() }
  } catch _ {
    return 1
  }

  0
}

fn store_v1_check() {
  with saved_state.Store = saved_state_disk.open(database_v1) {
    database_v1.change(rules.no_caller(), (stored, _) => {
      stored.checks.insert("old", Private("ann", check_between_barriers()))
    })
  }
}

fn store_v4_check() {
  with saved_state.Store = saved_state_disk.open(database_v4) {
    database_v4.change(rules.no_caller(), (stored, _) => {
      stored.checks.insert("old", Private("ann", check_cut_to_1908()))
    })
  }
}

// Has that version store its check, and then gives the scene Ann's client for today's.
fn after_upgrade_from(version: Str, scene: fn(TestClient)) {
  variables: [Str] = [
    "VERSION={version}",
    "APPLICANT_TOKENS=ann:{token_of("ann")}",
    "REGISTRY_URL={peer_address("registry")}",
    "RADIUS_M=1000",
    "DRAWDOWN_LIMIT_M=2",
  ]

  scenarios.run(any_version, autostart: false, settings: variables, () => {
    expect scenarios.run_command("").exit_code == 0
    start(["VERSION=today"])
    scene(signed_in("ann"))
  })
}

test "a check from before needs_review keeps its verdict, and gains no field" with scenarios {
  after_upgrade_from("1", ann => {
    reply = ann.get("/checks/old")
    expect reply.text_at("verdict") == "within_limit"
    expect reply.json_at("proposal") == json.encode(check_between_barriers().proposal)
    expect reply.json_at("neighbors") == json.encode(check_between_barriers().neighbors)
    expect ann.get("/checks").text_at("checks.0.verdict") == "within_limit"
    expect not reply.contains("cut_") and not ann.get("/checks").contains("cut_")
  })
}

test "a check from before later drawdowns keeps its verdict, and gains no field" with scenarios {
  after_upgrade_from("4", ann => {
    reply = ann.get("/checks/old")
    expect reply.text_at("verdict") == "within_limit"
      and reply.int_at("cut_from_m3_per_day") == 2500
    expect reply.json_at("neighbors") == json.encode(check_cut_to_1908().neighbors)
    expect ann.get("/checks").text_at("checks.0.verdict") == "within_limit"
  })
}
