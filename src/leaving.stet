// The changes that take an account through leaving.
import ./export { ExportId }
import ./exporting
import ./rejection { Rejection }
import ./state { State }
import ./sweeping

// Closes the export and freezes the account, in one change so that no write can come between.
pub fn leave(edit state: State, owner: Str, id: ExportId, now: Moment) {
  export = state.export(owner, id)
  account = state.account(owner)
  if account.standing is :leaving(other) and other != id { fail Rejection.frozen }
  if export.supplement is some(closed) and closed.to != account.revision { fail Rejection.stale }

  exporting.close(edit state, owner, id, now)
  state.set_standing(owner, :leaving(id))
}

pub fn stay(edit state: State, owner: Str) {
  account = state.account(owner)
  account.check_present()
  if account.standing is :leaving(_) { state.set_standing(owner, :active) }
}

// Ends the account and drops all its exports, whose sweeps then remove its rows.
//
// If LEAVE's planning was interrupted, there may be more parts that need receipts. Then this only
// plans a batch and returns false, and has to be called again.
pub fn erase(edit state: State, owner: Str, id: ExportId, batch_size: Int) -> Bool {
  export = state.export(owner, id)
  if state.account(owner).standing != :leaving(id) { fail Rejection.order }
  if not state.has_all_receipts(owner, id, export) { fail Rejection.pending }
  if export.planning is not none {
    exporting.plan_batch(edit state, owner, id, batch_size)
    return false
  }

  state.mark_erased(owner)
  for (_, dropped) in state.exports.all().under(owner).keys() {
    sweeping.drop_export(edit state, owner, dropped)
  }

  true
}
