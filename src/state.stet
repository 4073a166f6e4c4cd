// The stored data. This file has its tables, and the parts in the first line have the code that
// reads and changes them. state_rules.stet has the rules that every change has to follow. The rest
// are only for proofs, and account_spec.stet is the place to begin with those.
part state_accounts, state_bodies, state_records, state_pruning, state_exports, state_scan
part state_rules
part account_spec, change_spec, state_spec, export_spec, leaving_spec
part state_lemmas, export_lemmas, leaving_lemmas

import sha256
import server/saved_state
import server/store
import ./entries {
  Change, count_done, Entry, index_of, is_between, is_in_key_order, records_gained, total_size,
}
import ./export { Export, ExportId, PartNumber, pins_of, Planning, Scope, Section }
import ./history { History, Revision, Version }
import ./planner { are_cut_from, end_of_first, Part, PartLimit }
import ./receipts { Receipt }
import ./records { first_key_to_visit, has_prefix, is_under, KeyPrefix, RecordKey }
import ./rejection { Rejection }
import ./sweeping { Sweep }

// Long work goes through this many rows at a time, so that other clients get a turn.
pub const usual_batch_size = 1_000

// Every key begins with the name of the account that owns the row. Bodies are kept apart from
// histories, so that going through an account's records doesn't read them.
pub type State {
  accounts: store.Table<Text, Account> = store.Table(),
  pub readonly histories: store.Table<(Text, RecordKey), History, store.OnDisk> = store.Table(),
  pub readonly bodies: store.Table<(Text, Revision, Int), Chunk, store.OnDisk> = store.Table(),
  pub exports: store.Table<(Text, ExportId), Export> = store.Table(),
  pub parts: store.Table<(Text, ExportId, PartNumber), Part, store.OnDisk> = store.Table(),
  pub receipts: store.Table<(Text, ExportId, PartNumber), Receipt, store.OnDisk> = store.Table(),
  pub sweeps: store.Table<(Text, ExportId), Sweep> = store.Table(),
}

pub State is store.Tables

pub const database = saved_state.Database<State>.new()

pub fn State.new() -> State { State {} }
