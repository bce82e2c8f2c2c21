// The stored data, and the rules that it follows. Checks are never removed, so they're kept on
// disk.
import server/private_rows { Private }
import server/saved_state { Tx }
import server/store
import ./proposal { Proposal }

pub data Check { created_at: Moment, proposal: Proposal }

// A row's key is its check's id, and its owner is the applicant.
pub type State {
  pub checks: store.Table<Text, Private<Check>, store.OnDisk, CheckIndexes> = store.Table(),
}

pub State is store.Tables

pub data CheckIndexes { pub applicant: store.Index<Text> }

CheckIndexes is store.Indexes<Text, Private<Check>> {
  fn add_keys(edit self, _id: Text, stored: Private<Check>) { @applicant.add(stored.owner) }
}

pub const database = saved_state.Database<State>.new()

const max_checks_per_applicant = 10_000

pub State is saved_state.Stored {
  fn rules(before: State, after: State, edit tx: Tx) {
    State { checks } = after  // A new table won't compile until it's listed here.

    is_unchanged = checks.all_old_rows(before.checks, _ => false)
    tx.guard_rule("a check is never changed or removed", is_unchanged)

    is_own = checks.all_new_values(before.checks, row => row.owner, id => id == tx.user_id)
    tx.guard_rule("a check belongs to the applicant who submitted it", is_own)

    tx.guard_rule(
      "an applicant stays within their quota",
      checks.count_by(it => it.applicant, tx.user_id) <= max_checks_per_applicant,
      message: "You have too many checks.",
    )
  }
}
