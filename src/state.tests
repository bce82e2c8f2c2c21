// These tests break each rule in `State.rules` on purpose. The routes never do, so nothing else
// would notice if a rule were weakened or removed.
import ./samples { sample_proposal, sample_terms }

// Returns whether the rules let Ann make this edit, once she has a check whose id is "first".
fn is_allowed(make_edit: fn(edit State)) -> Bool {
  var before = State {}
  add_check(edit before, "first", "ann")
  var after = copy before, tx = saved_state.fake_tx("ann", Moment.epoch())
  make_edit(edit after)
  saved_state.run_rules(before, after, edit tx)
  tx.broken_rule is none
}

// The SHA-256 of "abc", from FIPS 180.
const hash_of_abc = "ba7816bf8f01cfea414140de5dae2223b00361a396177a9cb410ff61f20015ad"

fn sample_check() -> Check {
  Check {
    created_at: Moment.epoch(),
    proposal: sample_proposal(),
    policy: sample_terms,
    registry_response: Receipt { path: "", received_at: Moment.epoch(), sha256: hash_of_abc },
    neighbors: [],
  }
}

fn add_check(edit state: State, id: Str, owner: Str) {
  state.checks.put(id, Private(owner, sample_check()))
  put_body(edit state, id, owner, "abc")
}

fn put_body(edit state: State, id: Str, owner: Str, body: Str) {
  state.registry_bodies.put(id, Private(owner, copy body.bytes))
}

test "a check and its registry response are never changed or removed" {
  redated = Check { ..sample_check(), created_at: Moment.from_ms(1) }
  expect not is_allowed(state => state.checks.put("first", Private("ann", redated)))
  expect not is_allowed(state => state.checks.remove("first"))
  expect not is_allowed(state => put_body(edit state, "first", "ann", "another body"))
  expect not is_allowed(state => state.registry_bodies.remove("first"))
}

test "a check isn't stored without its registry response" {
  expect not is_allowed(state => state.checks.put("second", Private("ann", sample_check())))
}

test "a check isn't stored with a body that has another hash, or another owner" {
  for (owner, body, is_its_own) in [
    ("ann", "abc", true),
    ("ann", "abd", false),
    ("bo", "abc", false),
  ] {
    expect is_its_own == is_allowed(state => {
      state.checks.put("second", Private("ann", sample_check()))
      put_body(edit state, "second", owner, body)
    })
  }
}

test "a check that was cut isn't stored with a flagged neighbor" {
  (is_cut, is_over_limit) = (each(true, false), each(true, false))
  well = registry.Well { id: "W-17", x: 100.0, y: 0.0 }
  added = Check {
    ..sample_check(),
    neighbors: [
      Neighbor {
        well,
        distance_m: 100.0,
        drawdown_m: 2.0,
        is_over_limit,
        is_beyond_boundary: false,
      },
    ],
    cut_from_m3_per_day: if is_cut { some(2500.0) } else { none },
  }

  expect (is_cut and is_over_limit) != is_allowed(state => {
    state.checks.put("second", Private("ann", added))
    put_body(edit state, "second", "ann", "abc")
  })
}

test "a check belongs to the applicant who submitted it" {
  expect is_allowed(state => add_check(edit state, "second", "ann"))
  expect not is_allowed(state => add_check(edit state, "second", "bo"))
  expect not is_allowed(state => put_body(edit state, "second", "bo", "abc"))
}

test "an applicant has at most 10,000 checks" {
  expect is_allowed(state => for i in 1..10_000 { add_check(edit state, "{i}", "ann") })
  expect not is_allowed(state => for i in 1..10_001 { add_check(edit state, "{i}", "ann") })
}
