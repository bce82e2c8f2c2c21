// The stored data, and the rules that it follows. Checks are never removed, so they're kept on
// disk.
import codec
import json { Json }
import sha256
import server/private_rows { Private }
import server/saved_state { Tx }
import server/store
import ./policy { Policy }
import ./prediction { Neighbor }
import ./proposal { Proposal, Rate }
import ./registry

// Says which response from the registry a check used. `sha256` is its body's hash, in hex.
pub data Receipt is Json { path: Text, received_at: Moment, sha256: Text }

// A check keeps the terms that it was made under, since the authority may change them.
pub data Check {
  created_at: Moment,
  proposal: Proposal,
  policy: Policy,
  registry_response: Receipt,
  neighbors: List<Neighbor>,
  cut_from_m3_per_day: Rate? = none,  // If its proposal was cut, the highest rate that was sent.
}

// A row's key is its check's id, and its owner is the applicant.
pub type State {
  pub checks: store.Table<Text, Private<Check>, store.OnDisk, CheckIndexes> = store.Table(),
  pub registry_bodies: store.Table<Text, Private<List<u8>>, store.OnDisk> = store.Table(),
}

pub State is store.Tables

pub data CheckIndexes { pub applicant: store.Index<Text> }

CheckIndexes is store.Indexes<Text, Private<Check>> {
  fn add_keys(edit self, _id: Text, stored: Private<Check>) { @applicant.add(stored.owner) }
}

pub const database = saved_state.Database<State>.new()

const max_checks_per_applicant = 10_000

pub State is saved_state.Stored {
  fn rules(before: State, after: State, edit tx: Tx) {
    State { checks, registry_bodies } = after  // A new table won't compile until it's listed here.

    is_unchanged = checks.all_old_rows(before.checks, _ => false)
      and registry_bodies.all_old_rows(before.registry_bodies, _ => false)
    kept_unchanged = tx.keeps_rule("nothing that's stored is changed or removed", is_unchanged)
    proved require kept_unchanged

    has_response = checks.all_changes(before.checks, (id, _, added) => {
      stored = added else return true
      reader = private_rows.read_as(stored.owner)
      stored.read(reader) is some(saved)
        and registry_bodies.get(id)?.read(reader) is some(body)
        and saved.registry_response.sha256 == codec.hex(sha256.sha256(body))
    })

    kept_response = tx.keeps_rule("a check is stored with the response that it names", has_response)
    proved require kept_response

    cuts_pass = checks.all_changes(before.checks, (_, _, added) => {
      stored = added else return true
      stored.read(private_rows.read_as(stored.owner)) is some(saved)
        and (saved.cut_from_m3_per_day is none or saved.neighbors.all(it => not it.is_over_limit))
    })

    kept_cuts = tx.keeps_rule("a check that was cut has no flagged neighbor", cuts_pass)
    proved require kept_cuts

    // A new check names a request for its own place and radius. Its neighbors are those that its
    // own proposal and terms give, from all of the wells in its stored response. This is proved and
    // never run, since that would mean predicting again while other writers wait.
    if not tx.skips_proof {
      proved require every id: Text {
        if before.checks.row(id) is none and checks.row(id) is some(stored) {
          stored.read(private_rows.read_as(stored.owner)) is some(saved)
            and registry_bodies.row(id)?.read(private_rows.read_as(stored.owner)) is some(body)
            and registry.listed_in(body) is some(wells)
            and registry.known_path(saved.proposal.well, saved.policy.radius_m)
              == saved.registry_response.path
            and prediction.predicted(saved.proposal, saved.policy, wells) is some(neighbors)
            and identical(neighbors, saved.neighbors)
        }
      }
    }

    is_own = checks.all_new_values(before.checks, row => row.owner, id => id == tx.user_id)
      and registry_bodies.all_new_values(
        before.registry_bodies,
        row => row.owner,
        id => id == tx.user_id,
      )
    tx.guard_rule("a check belongs to the applicant who submitted it", is_own)

    tx.guard_rule(
      "an applicant stays within their quota",
      checks.count_by(it => it.applicant, tx.user_id) <= max_checks_per_applicant,
      message: "You have too many checks.",
    )
  }
}
