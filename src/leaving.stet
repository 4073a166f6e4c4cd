// The changes that take an account through leaving.
import ./export { ExportId }
import ./exporting
import ./rejection { Rejection }
import ./state { State }

// Closes the export and freezes the account, in one change so that no write can come between.
pub fn leave(edit state: State, owner: Str, id: ExportId, now: Moment) {
  export = state.export(owner, id)
  account = state.account(owner)
  if account.standing is :leaving(other) and other != id { fail Rejection.frozen }
  if export.supplement is some(closed) and closed.to != account.revision { fail Rejection.stale }

  exporting.close(edit state, owner, id, now)
  state.set_standing(owner, :leaving(id))
}

pub fn stay(edit state: State, owner: Str) {
  if state.account(owner).standing is :leaving(_) { state.set_standing(owner, :active) }
}
